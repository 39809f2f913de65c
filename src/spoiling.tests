// Stencils that are found ruined, on a job or in the rack.
import calls { Edit, Seen }
import test_tabs { css }
import server/scenarios { kill, start }
import ./holds
import ./jobs
import ./main { play }
import ./marks
import ./races { race }
import ./screens
import ./shop {
  add_screens, as_manager, as_printer, as_worker, look_at, mark_steps, prepare, refusal_of,
  seen_screen, summary, taking, wash_list,
}
import ./small_shops { repeat_club }

with scenarios

test "a repeat whose held stencil tears stops being ready, and is given another screen"
    with test_tabs {
  play(() => {
    (manager, dana) = (as_manager(), as_worker())
    add_screens(dana, 1, 110, count: 2)
    again = repeat_club(manager, will_repeat: true)
    dana.send(taking(dana, 1, again))
    expect summary(dana) == ["Club ready: ready 1"]

    mark_steps(dana, 1, [:spoil])
    expect summary(dana) == ["Club preparing: to_take 2"]
    printing = Server.jobs.mark_printed(Seen.of(again))
    expect refusal_of(manager, printing).starts_with("Club isn't ready.")
    torn = look_at(dana, 1)
    expect torn.stage is :finished and torn.purpose is none and torn.hold == "Repeat order expected"

    prepare(dana, 2, again)
    manager.send(printing)
    expect manager.open_tab("/jobs/1001").texts(css(".chore"))
      == ["2 White · 110 mesh Held: Repeat order expected"]
  })
}

test "a spoiled screen keeps all of its hold's protections until a manager releases it" {
  play(() => {
    (manager, dana) = (as_manager(), as_worker())
    add_screens(dana, 1, 110)
    again = repeat_club(manager, will_repeat: true)
    dana.send(taking(dana, 1, again))
    mark_steps(dana, 1, [:spoil])
    expect summary(dana) == ["Club short: missing"] and wash_list(dana).is_empty()

    seen = seen_screen(dana, 1)
    held = "Screen 1 is held for a repeat order. A manager has to release it first."
    expect refusal_of(dana, taking(dana, 1, again))
      == "Screen 1 hasn't been washed out, and doesn't have this design."
    expect refusal_of(dana, Server.marks.mark(seen, :wash)) == held
    expect refusal_of(dana, Server.screens.retire(seen)) == held
    expect refusal_of(dana, Server.screens.change_mesh(1, Edit.of(110, 156))) == held
    expect refusal_of(dana, Server.holds.release(seen)) == "Only a manager can release a hold."

    manager.send(Server.holds.release(seen))
    expect summary(dana) == ["Club needs_washing: to_wash 1"] and wash_list(dana) == ["1 for Club"]
  })
}

test "a stencil that's found torn in the rack is no longer offered, whether or not it's held" {
  is_held = each(false, true)
  play(() => {
    (manager, dana) = (as_manager(), as_worker())
    add_screens(dana, 1, 110)
    _ = repeat_club(manager, will_repeat: false)
    if is_held { dana.send(Server.holds.place(seen_screen(dana, 1), "May")) }
    expect summary(dana) == ["Club preparing: to_reuse 1"]

    spoiling = Server.marks.mark(seen_screen(dana, 1), :spoil)
    expect as_printer().send(spoiling) fails e and e.kind is :forbidden
    dana.send(spoiling)
    if is_held {
      expect summary(dana) == ["Club short: missing"] and wash_list(dana).is_empty()
    } else {
      expect summary(dana) == ["Club needs_washing: to_wash 1"]
      expect wash_list(dana) == ["1 for Club"]
    }

    expect refusal_of(dana, Server.marks.mark(seen_screen(dana, 1), :spoil))
      == "Screen 1 is already finished with."
  })
}

test "a worker is told that the hold stays, and a manager is shown that it's on a spoiled screen"
    with test_tabs {
  is_taken = each(true, false)
  play(() => {
    (manager, dana) = (as_manager(), as_worker())
    add_screens(dana, 1, 110)
    again = repeat_club(manager, will_repeat: true)
    if is_taken { dana.send(taking(dana, 1, again)) }

    // This one has no known design either, but isn't spoiled.
    add_screens(dana, 2, 110, :finished)
    dana.send(Server.holds.place(seen_screen(dana, 2), "Scouts"))

    tab = dana.open_tab("/screens/1")
    tab.click("Mark spoiled: screen 1")
    expect tab.has_text(css("dialog"), "Its hold stays until a manager releases it")
    tab.click("Yes, mark it")
    expect tab.is_visible("Held but spoiled: Repeat order expected")
    expect tab.texts(css(".facts dd")) == ["Finished with", "110"]
    expect tab.count(css("main button")) == 0

    kill()
    start([])
    office = manager.open_tab("/screens")
    expect office.texts(css("tbody tr")) == [
      "1 110 Finished with Held but spoiled: Repeat order expected",
      "2 110 Finished with Held: Scouts",
    ]
    office.click("Screen 1")
    office.click("Release hold")
    expect office.is_visible("It's spoiled, and may then be washed out.")
    office.click("Release it")
    office.click("Screens")
    expect office.texts(css("tbody tr"))[0]
      == "1 110 Finished with To wash out for Club · White Mark clean"
  })
}

test "if a stencil is reported just as it's taken, its job is only ready if the report is refused" {
  play(() => {
    people = [as_manager(), as_worker()]
    add_screens(people[0], 1, 110)
    again = repeat_club(people[0], will_repeat: true)
    requests = [taking(people[0], 1, again), Server.marks.mark(seen_screen(people[0], 1), :spoil)]
    replies = race(people, requests)
    expect replies.count(reply => reply.status() == 200) == 1
    expect summary(people[0])
      == [if replies[1].status() == 200 { "Club short: missing" } else { "Club ready: ready 1" }]
  })
}
