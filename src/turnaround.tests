import calls { Edit }
import tasks
import test_tabs { css }
import server/scenarios { TestClient, becomes_true, kill, start }
import ./board
import ./main { play }
import ./shop { as_manager, as_printer, as_worker, refusal_of }
import ./sign_ins { invited }

with scenarios, test_tabs

fn turnaround_for(who: TestClient) -> Int { who.send(Server.board.overview()).schedule.turnaround }

test "everyone sees the turnaround, and a manager's change reaches an open board and is kept" {
  play(() => {
    (office, press) = (as_manager().open_tab("/"), as_printer().open_tab("/"))
    expect press.texts(css("#turnaround")) == ["Turnaround: 2 working days"]
    office.click("Change turnaround")
    office.type("Working days", "1")
    office.click("Save")
    expect becomes_true(5s, () => press.texts(css("#turnaround")) == ["Turnaround: 1 working day"])
    expect office.count(css("dialog")) == 0

    kill()
    start([])
    expect turnaround_for(as_worker()) == 1
  })
}

test "the turnaround is a whole number from 1 to 10" {
  play(() => {
    manager = as_manager()
    tab = manager.open_tab("/")
    tab.click("Change turnaround")
    for (typed, range) in [("0", " from 1 to 10"), ("11", " from 1 to 10"), ("1.5", "")] {
      tab.type("Working days", typed)
      tab.click("Save")
      expect tab.is_visible("Enter a whole number{range}.")
    }

    expect turnaround_for(manager) == 2
  })
}

test "the server refuses a turnaround that's out of range, whatever sent it" {
  play(() => {
    manager = as_manager()
    for (days, status, saved) in [(0, 400, 2), (11, 400, 2), (10, 200, 10)] {
      reply = manager.post("/_calls/turnaround/update", `{"change":{"was":2,"now":` + "{days}}}")
      expect (reply.status(), turnaround_for(manager)) == (status, saved)
    }
  })
}

test "a printer or a darkroom worker can't change the turnaround" {
  play(() => {
    for other in [as_printer(), as_worker()] {
      expect not other.open_tab("/").is_visible("Change turnaround")
      expect refusal_of(other, Server.turnaround.update(Edit.of(2, 3)))
        == "Only a manager can change the turnaround."
      expect turnaround_for(other) == 2
    }
  })
}

test "of two managers who change the turnaround at once, one is stopped" {
  play(() => {
    changes = [(as_manager(), 1), (invited("max", :manager).0, 3)]
    statuses = simulate(only: [], () => tasks.map(changes, ((manager, days)) => {
      manager.post_call(Server.turnaround.update(Edit.of(2, days))).status()
    }))

    expect statuses.count(status => status == 200) == 1
    expect turnaround_for(changes[0].0) == if statuses[0] == 200 { 1 } else { 3 }
  })
}
