// Repeat orders and reopened jobs, which use designs that are still on screens.
import calls { Edit, Seen }
import test_tabs { css }
import server/scenarios { TestClient, wait }
import ./board
import ./busy_shop { busy }
import ./holds
import ./jobs { ShownJob }
import ./main { play }
import ./screens
import ./shop {
  add_job, add_screens, as_manager, as_printer, as_worker, change, look_at_job, mark_steps,
  order_for, order_repeat, prepare, print_with, refusal_of, seen_screen, summary, taking,
}
import ./small_shops { one_screen_shop }

with scenarios

test "a repeat is ready once its held screens are taken, and they stay held for the next"
    with test_tabs {
  play(() => {
    manager = busy()
    tab = manager.open_tab("/jobs/1001")
    for date in ["2027-03-20", "2027-06-20"] {
      expect tab.texts(css(".chore")) == [
        "1 White · 110 mesh Held: Repeat order expected",
        "14 Red · 230 mesh Held: Repeat order expected",
      ]
      tab.click("Order a repeat")
      tab.type("Print date", date)
      tab.type("Shirts", "25")
      tab.click("Add repeat")
      expect tab.has_text(css("hgroup"), "25 shirts")
      expect summary(manager).last() == "Station 9 tees preparing: to_reuse 1, to_reuse 14"

      for ink in ["White", "Red"] { tab.click("Take for Station 9 tees · {ink}") }
      tab.click("Mark printed: Station 9 tees")
      tab.click("Yes, it's printed")
    }
  })
}

test "a printed job's page says when its repeat has taken its screen" with test_tabs {
  play(() => {
    manager = one_screen_shop()
    club = add_job(manager, "Club", 1, [110])
    print_with(manager, 1, club)
    tab = manager.open_tab("/jobs/1001")
    expect tab.texts(css(".chore"))
      == ["1 White · 110 mesh It isn't held, so it may be washed out."]

    manager.send(taking(manager, 1, order_repeat(manager, club, 8)))
    wait(1s)
    expect tab.texts(css(".chore"))
      == ["1 White · 110 mesh It's in use for another order of this job."]
  })
}

test "a reopened job is offered the screens that haven't been washed out since" with test_tabs {
  play(() => {
    manager = busy()
    mark_steps(manager, 7, [:wash])
    tab = manager.open_tab("/jobs/1002")
    expect tab.texts(css(".chore")) == [
      "Gold · 156 mesh No screen has this design now.",
      "8 Black · 156 mesh It isn't held, so it may be washed out.",
      "15 Cream · 230 mesh It isn't held, so it may be washed out.",
    ]
    tab.click("Reopen")
    expect summary(manager)[0] == "Winter Jazz Fest preparing: to_take 13, to_reuse 8, to_reuse 15"
  })
}

test "a held screen can't be taken for another job, even one with the same name and colors" {
  play(() => {
    manager = as_manager()
    add_screens(manager, 1, 110)
    first = add_job(manager, "Tees", 2, [110], will_repeat: true)
    print_with(manager, 1, first)
    second = add_job(manager, "Tees", 2, [110])
    expect summary(manager) == ["Tees short: missing"]
    expect refusal_of(manager, taking(manager, 1, second)).contains("doesn't have this design")
  })
}

test "only a manager repeats a printed job, or reopens a closed one" {
  play(() => {
    manager = as_manager()
    tees = add_job(manager, "Tees", 2, [110])
    (repeating, reopening) =
      (Server.jobs.repeat(tees.number, tees.order.date, none), Server.jobs.reopen(Seen.of(tees)))
    expect refusal_of(manager, repeating) == "Tees hasn't been printed, so it can't be repeated."
    expect refusal_of(manager, reopening) == "Tees is already open."
    for other in [as_worker(), as_printer()] {
      expect other.send(repeating) fails e and e.kind is :forbidden
      expect other.send(reopening) fails e and e.kind is :forbidden
    }
  })
}

test "the darkroom counts a repeat's held screens as on hand, and is asked to take them"
    with test_tabs {
  play(() => {
    manager = busy()
    _ = order_repeat(manager, look_at_job(manager, 1_001), 20)
    tab = manager.open_tab("/darkroom")
    expect tab.texts(css("#take .frame")) == ["13", "12", "16", "6", "1", "14"]
    expect tab.texts(css(".frame:has(.lock)")) == ["1", "14"]
    expect tab.texts(css("#wash-out h3"))[1] == "230 mesh 4 needed, 2 on hand"
    expect tab.has_text(css(".still-short"), "1 finished screen is held for a repeat order.")
  })
}

test "a job that's short isn't told that there's nothing to wash out, when a screen is being kept"
    with test_tabs {
  play(() => {
    manager = as_manager()
    add_screens(manager, 1, 110)
    tees = add_job(manager, "Tees", 1, [110])
    print_with(manager, 1, tees)
    _ = order_repeat(manager, tees, 31)
    _ = add_job(manager, "Rush", 1, [110])

    short = "Still 1 short, starting with Rush on Mar 1."
    kept = "1 finished screen is kept for a job that needs its design."
    expect manager.open_tab("/").texts(css(".still-short")) == ["{short} {kept}"]

    add_screens(manager, 2, 110, :finished)
    manager.send(Server.holds.place(seen_screen(manager, 2), "May"))
    expect manager.open_tab("/").texts(css(".still-short"))
      == ["{short} 1 finished screen is held for a repeat order. {kept}"]
  })
}

// Leaves the same design on screens 1 and 2, and only 2 held.
fn print_with_a_second_stencil(manager: TestClient) -> ShownJob {
  add_screens(manager, 1, 110, count: 2)
  tees = add_job(manager, "Tees", 2, [110])
  prepare(manager, 1, tees)
  mark_steps(manager, 1, [:finish])
  prepare(manager, 2, tees)
  manager.send(Server.holds.place(seen_screen(manager, 2), "May"))
  manager.send(Server.jobs.mark_printed(Seen.of(tees)))
  tees
}

test "of two screens with one design, a repeat gets the held one, so the other can be washed" {
  play(() => {
    manager = as_manager()
    tees = print_with_a_second_stencil(manager)
    _ = order_repeat(manager, tees, 2)
    _ = add_job(manager, "Caps", 3, [110])
    expect summary(manager) == ["Tees preparing: to_reuse 2", "Caps needs_washing: to_wash 1"]
  })
}

test "of two screens with one design, a printed job's page shows the held one" with test_tabs {
  play(() => {
    manager = as_manager()
    _ = print_with_a_second_stencil(manager)
    expect manager.open_tab("/jobs/1001").texts(css(".chore")) == ["2 White · 110 mesh Held: May"]
  })
}

test "a color that was added to a repeat order is still named on its screen afterward"
    with test_tabs {
  play(() => {
    manager = busy()
    var finals = order_repeat(manager, look_at_job(manager, 1_003), 1)
    change(manager, edit finals, order => { order = order_for("Chess finals", 1, [110, 110]) })
    manager.send(taking(manager, 2, finals))
    prepare(manager, 6, finals, ink: 1)
    manager.send(Server.jobs.mark_printed(Seen.of(finals)))

    tab = manager.open_tab("/screens/6")
    expect tab.texts(css(".facts dd")) == ["Finished with", "110", "Chess finals · Navy"]
    tab.click("Chess finals · Navy")
    expect tab.address() == "/jobs/{finals.number}"
  })
}

test "a design is no use on the mesh that its color used to have" {
  play(() => {
    manager = as_manager()
    add_screens(manager, 1, 110)
    var tees = add_job(manager, "Tees", 2, [110])
    prepare(manager, 1, tees)
    change(manager, edit tees, order => { order.inks[0].mesh = 230 })
    expect summary(manager) == ["Tees short: missing"]

    manager.send(Server.jobs.cancel(Seen.of(tees)))
    expect manager.send(Server.board.one_job(tees.number)) is :closed(_, leftovers)
      and leftovers[0].screen is none
  })
}

test "a frame that's restretched with its color's new mesh needs a new stencil" {
  play(() => {
    manager = as_manager()
    add_screens(manager, 1, 110)
    var tees = add_job(manager, "Tees", 2, [110])
    prepare(manager, 1, tees)
    change(manager, edit tees, order => { order.inks[0].mesh = 230 })
    _ = manager.send(Server.screens.change_mesh(1, Edit.of(110, 230)))

    expect refusal_of(manager, taking(manager, 1, tees))
      == "Screen 1 hasn't been washed out, and doesn't have this design."
    expect summary(manager) == ["Tees needs_washing: to_wash 1"]
  })
}
