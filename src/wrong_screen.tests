// A press on a step's button, after its list or its screen has changed behind the worker's
// back. Each shop starts on Monday, 1 March 2027.
import calls { Seen }
import test_tabs { css }
import server/scenarios { wait }
import ../share/stages { Step }
import ./jobs
import ./main { play }
import ./shop {
  add_job, add_screens, as_manager, as_worker, look_at, mark_steps, moving, order_repeat, summary,
  taking, wash_list,
}
import ./small_shops {
  add_rush, kept_stencil_shop, one_gone, one_to_rush, print_club_and_tees, start_later,
  start_later_and_tees,
}
import ./tabs { no_alerts, press, stopped }

with scenarios, test_tabs

const changed_since_opened =
  "That wasn't saved, because this has changed since you opened it. Please check it and try again."

test "a screen isn't marked as exposed for a job that it went to while the worker was away" {
  play(() => {
    manager = as_manager()
    (_, rush, eli) = (start_later(manager), add_rush(manager), as_worker("eli"))
    dana = as_worker().open_tab("/darkroom")
    if each(true, false) {
      eli.send(moving(eli, 1, rush))
    } else {
      mark_steps(eli, 1, [:put_back])
      eli.send(taking(eli, 1, rush))
    }

    wait(1m)
    expect press(dana, "Mark exposed: screen 1") == stopped(one_to_rush)
    expect summary(manager)[0] == "Rush preparing: to_expose 1"
    expect press(dana, "Mark exposed: screen 1") == no_alerts
    expect summary(manager)[0] == "Rush ready: ready 1"
  })
}

test "nor is it marked as coated, if it was moved while it was clean" {
  play(() => {
    manager = as_manager()
    add_screens(manager, 1, 110)
    manager.send(taking(manager, 1, add_job(manager, "Later", 15, [110])))
    (rush, eli, dana) = (add_rush(manager), as_worker("eli"), as_worker().open_tab("/darkroom"))
    eli.send(moving(eli, 1, rush))
    expect press(dana, "Mark coated: screen 1") == stopped(one_to_rush)
    expect summary(manager)[0] == "Rush preparing: to_coat 1"
    expect press(dana, "Mark coated: screen 1") == no_alerts
    expect summary(manager)[0] == "Rush preparing: to_expose 1"
  })
}

test "a worker who moves a screen on that page isn't stopped" {
  play(() => {
    manager = as_manager()
    _ = (start_later(manager), add_rush(manager))
    add_screens(manager, 2, 110)
    dana = as_worker().open_tab("/darkroom")
    for target in ["Other screens for Rush · White", "Move screen 1", "Move it"] {
      dana.click(target)
    }

    expect press(dana, "Mark exposed: screen 1") == no_alerts
    expect summary(manager)[0] == "Rush ready: ready 1"
  })
}

test "the next row's press is stopped if a screen's job is canceled, but not if it's exposed" {
  play(() => {
    manager = as_manager()
    later = start_later_and_tees(manager)
    dana = as_worker().open_tab("/darkroom")
    if each(true, false) {
      manager.send(Server.jobs.cancel(Seen.of(later)))
      expect press(dana, "Mark exposed: screen 2") == stopped(one_gone)
      expect summary(manager) == ["Tees preparing: to_expose 2"]
    } else {
      mark_steps(as_worker("eli"), 1, [:expose])
    }

    expect press(dana, "Mark exposed: screen 2") == no_alerts
    expect summary(manager).last() == "Tees ready: ready 2"
  })
}

test "a screen isn't marked as clean in place of one that a repeat order took off the list" {
  (page, has_hats) = (each("/darkroom", "/"), each(false, true))
  play(() => {
    manager = as_manager()
    club = print_club_and_tees(manager)
    if has_hats { _ = add_job(manager, "Hats", 7, [110]) }
    dana = as_worker().open_tab(page)
    expect dana.texts(css("#wash-out .frame")).join(" ") == (if has_hats { "1 2" } else { "1" })
    _ = order_repeat(manager, club, 11)
    expect wash_list(manager) == ["2 for Caps"]

    expect press(dana, "Mark clean: screen 2") == stopped(one_gone)
    expect look_at(manager, 2).purpose?.job_name == "Tees"
    expect press(dana, "Mark clean: screen 2") == no_alerts
    expect look_at(manager, 2).stage is :clean
  })
}

test "screens that are now to be washed for other jobs stop nothing" {
  play(() => {
    manager = as_manager()
    _ = (print_club_and_tees(manager), add_job(manager, "Hats", 7, [110]))
    dana = as_worker().open_tab(each("/darkroom", "/"))
    _ = add_job(manager, "Rush", 5, [110])
    expect wash_list(manager) == ["1 for Rush", "2 for Caps"]
    for number in [1, 2] {
      expect press(dana, "Mark clean: screen {number}") == no_alerts
      expect look_at(manager, number).stage is :clean
    }
  })
}

test "a listed screen that's been spoiled stops its own row, but never on top of the list's stop" {
  has_stray = each(false, true)
  play(() => {
    manager = as_manager()
    (club, _) = (print_club_and_tees(manager), add_job(manager, "Hats", 7, [110]))
    dana = as_worker().open_tab("/darkroom")
    mark_steps(manager, 2, [:spoil])
    if has_stray { _ = order_repeat(manager, club, 11) }
    told = press(dana, "Mark clean: screen 2")
    expect if has_stray { told == stopped(one_gone) } else { told[0].contains("has changed since") }
    dana.click("Mark clean: screen 2")
    expect look_at(manager, 2).stage is :clean
  })
}

test "one stop names all of a list's strays, and leaves the other lists alone" {
  play(() => {
    manager = as_manager()
    add_screens(manager, 1, 110, :coated, count: 3)
    add_screens(manager, 4, 110)
    later = add_job(manager, "Later", 15, [110, 110, 110, 110])
    for ink in 0..4 { manager.send(taking(manager, ink + 1, later, ink)) }
    (rush, dana) = (add_rush(manager), as_worker().open_tab("/darkroom"))
    for number in [3, 2] { mark_steps(manager, number, [:put_back]) }
    manager.send(moving(manager, 1, rush))
    expect press(dana, "Mark coated: screen 4") == no_alerts
    expect press(dana, "Mark exposed: screen 4")
      == stopped("{one_to_rush} Screens 2, 3 were removed from it.")
    for number in [4, 1] {
      expect press(dana, "Mark exposed: screen {number}") == no_alerts
    }
  })
}

test "a new clean screen that shortens the wash list stops a press, but a washed one doesn't" {
  is_added = each(true, false)
  play(() => {
    manager = as_manager()
    add_screens(manager, 1, 110, :finished, count: 2)
    _ = add_job(manager, "Caps", 6, [110, 110])
    dana = as_worker().open_tab("/darkroom")
    expect dana.texts(css("#wash-out .frame")) == ["1", "2"]
    if is_added { add_screens(manager, 3, 110) } else { mark_steps(manager, 2, [:wash]) }
    wait(1s)
    expect dana.texts(css("#wash-out .frame")) == ["1"]

    if is_added {
      expect press(dana, "Mark clean: screen 1") == stopped("Screen 2 was removed from it.")
      expect look_at(manager, 1).stage is :finished
    }

    expect press(dana, "Mark clean: screen 1") == no_alerts
    expect look_at(manager, 1).stage is :clean
  })
}

test "outside the lists, a press is stopped once if its own screen has been moved" {
  page = each("/screens", "/screens/1")
  play(() => {
    manager = as_manager()
    (_, rush) = (start_later(manager), add_rush(manager))
    dana = as_worker().open_tab(page)
    manager.send(moving(manager, 1, rush))
    wait(1m)
    expect press(dana, "Mark exposed: screen 1") == [changed_since_opened]
    expect summary(manager)[0] == "Rush preparing: to_expose 1"
    expect press(dana, "Mark exposed: screen 1") == no_alerts
    expect summary(manager)[0] == "Rush ready: ready 1"
  })
}

test "a screen that changes while the worker is being asked isn't marked" {
  (page, step) = (each("/screens", "/screens/1"), each(Step.wash, Step.spoil))
  play(() => {
    manager = kept_stencil_shop()
    dana = as_worker().open_tab(page)
    dana.click("Mark clean: screen 1")
    mark_steps(manager, 1, [step])
    marked = look_at(manager, 1)
    wait(1s)
    if step is :wash {
      expect not dana.is_visible("Yes, mark it")  // The question goes with its button.
    } else {
      expect press(dana, "Yes, mark it") == [changed_since_opened]
    }

    expect look_at(manager, 1) == marked
  })
}
