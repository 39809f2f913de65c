import calls { Edit, Seen }
import test_tabs { css }
import server/scenarios
import ../share/orders { Ink }
import ./jobs
import ./main { play }
import ./marks
import ./races { race }
import ./shop {
  add_job, add_screens, as_manager, as_printer, as_worker, change, look_at, mark_steps, prepare,
  refusal_of, seen_screen, summary, taking, wash_list,
}
import ./small_shops { repeat_club }

with scenarios

test "a hold takes a screen off the wash list until a manager releases it" with test_tabs {
  play(() => {
    manager = as_manager()
    add_screens(manager, 1, 110, :finished)
    _ = add_job(manager, "Tees", 2, [110])
    tab = as_worker().open_tab("/screens/1")
    expect tab.texts(css(".facts dd")) == ["Finished with", "110", "To wash out for Tees · White"]
    tab.type("What it's held for", "Scouts")
    tab.click("Hold screen")
    expect tab.is_visible("Held: Scouts") and tab.count(css("main button")) == 0
    expect summary(manager) == ["Tees short: missing"]

    office = manager.open_tab("/screens/1")
    office.click("Release hold")
    office.click("Release it")
    expect summary(manager) == ["Tees needs_washing: to_wash 1"]
    expect office.texts(css(".panel li"))
      == ["Hold released Manager · now", "Held: Scouts dana · now", "Added Manager · now"]
  })
}

test "a held screen can't be washed, retired or restretched, and only a manager releases it" {
  play(() => {
    (manager, dana) = (as_manager(), as_worker())
    add_screens(dana, 1, 110)
    expect refusal_of(dana, Server.holds.place(seen_screen(dana, 1), "May"))
      == "Screen 1 has no design to hold."
    prepare(dana, 1, add_job(manager, "Tees", 2, [110]))
    holding = Server.holds.place(seen_screen(dana, 1), "May")
    expect as_printer().send(holding) fails e and e.kind is :forbidden
    dana.send(holding)

    held = "Screen 1 is held for a repeat order. A manager has to release it first."
    mark_steps(dana, 1, [:finish])
    seen = seen_screen(dana, 1)
    expect refusal_of(manager, Server.marks.mark(seen, :wash)) == held
    expect refusal_of(manager, Server.screens.retire(seen)) == held
    expect refusal_of(manager, Server.screens.change_mesh(1, Edit.of(110, 156))) == held
    expect refusal_of(dana, Server.holds.place(seen, "June")) == "Screen 1 is already held."
    expect refusal_of(dana, Server.holds.release(seen)) == "Only a manager can release a hold."
  })
}

test "a repeating job's screen is held even if the darkroom finishes with it first" {
  play(() => {
    manager = as_manager()
    add_screens(manager, 1, 110)
    prepare(manager, 1, add_job(manager, "Tees", 2, [110], will_repeat: true))
    mark_steps(as_worker(), 1, [:finish])
    expect look_at(manager, 1).hold == "Repeat order expected"
  })
}

test "a stencil that a repeating job has stopped using isn't held, so it can be washed out" {
  play(() => {
    manager = as_manager()
    add_screens(manager, 1, 110)
    var tees = add_job(manager, "Tees", 2, [110], will_repeat: true)
    prepare(manager, 1, tees)
    _ = add_job(manager, "Caps", 1, [110])

    white = copy tees.order.inks[0]
    other = each(Ink { ..white, id: 7 }, Ink { ..white, mesh: 230 })
    change(manager, edit tees, order => { order.inks = [other] })
    expect summary(manager)[0] == "Caps needs_washing: to_wash 1"
  })
}

test "canceling a job that was expected to repeat frees its screens for other jobs" {
  play(() => {
    manager = as_manager()
    add_screens(manager, 1, 230)
    fair = add_job(manager, "Fair", 2, [230], will_repeat: true)
    prepare(manager, 1, fair)
    _ = add_job(manager, "Rush", 1, [230])
    expect summary(manager) == ["Rush short: missing", "Fair ready: ready 1"]

    manager.send(Server.jobs.cancel(Seen.of(fair)))
    screen = look_at(manager, 1)
    expect screen.stage is :finished and screen.hold is none
    expect wash_list(manager) == ["1 for Rush"]
  })
}

test "canceling a repeat order leaves its screen the hold and the design that it had" {
  play(() => {
    manager = as_manager()
    add_screens(manager, 1, 110)
    again = repeat_club(manager, will_repeat: true)
    manager.send(taking(manager, 1, again))
    manager.send(Server.jobs.cancel(Seen.of(again)))
    screen = look_at(manager, 1)
    expect screen.stage is :finished and screen.hold == "Repeat order expected"
    expect screen.purpose?.label == "Club · White"

    _ = add_job(manager, "Caps", 3, [110])
    expect summary(manager) == ["Caps short: missing"] and wash_list(manager).is_empty()
  })
}

test "if a hold and a washout arrive together, just one of them happens" {
  play(() => {
    people = [as_manager(), as_worker()]
    add_screens(people[0], 1, 110, :finished)
    seen = seen_screen(people[0], 1)
    requests = [Server.holds.place(seen, "May"), Server.marks.mark(seen, :wash)]
    replies = race(people, requests)
    screen = look_at(people[0], 1)
    expect replies.count(reply => reply.status() == 200) == 1
    expect replies.map(reply => reply.status() == 200)
      == [screen.hold == "May", screen.stage is :clean]
  })
}
