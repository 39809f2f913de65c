// Stopping a press when the page is behind, or when a colleague's change comes with the worker's
// own. Each shop starts on Monday, 1 March 2027.
import calls { Seen }
import test_tabs { css }
import server/scenarios { TestClient, wait }
import ./holds
import ./jobs
import ./main { play }
import ./shop {
  add_job, add_screens, as_manager, as_worker, look_at, mark_steps, moving, order_repeat, prepare,
  seen_screen, summary, taking, wash_list,
}
import ./small_shops {
  add_rush, one_gone, one_to_rush, print_club_and_tees, start_later, start_later_and_tees,
}
import ./tabs { alerts, no_alerts, press, stopped }

with scenarios, test_tabs

test "a press that's on its way when a screen is moved is stopped, and only once" {
  number = each(1, 2)
  play(() => {
    manager = as_manager()
    (_, rush) = (start_later_and_tees(manager), add_rush(manager))
    dana = as_worker().open_tab("/darkroom")
    dana.set_network(:late_request(1s))
    dana.click("Mark exposed: screen {number}")
    manager.send(moving(manager, 1, rush))
    wait(3s)
    expect alerts(dana) == stopped(one_to_rush)
    expect look_at(manager, number).stage is :coated
    expect press(dana, "Mark exposed: screen {number}") == no_alerts
    expect look_at(manager, number).stage is :exposed
  })
}

test "so is one that's on its way when a repeat order takes a screen off the wash list" {
  number = each(1, 2)
  play(() => {
    manager = as_manager()
    (club, _) = (print_club_and_tees(manager), add_job(manager, "Hats", 7, [110]))
    dana = as_worker().open_tab("/")
    dana.set_network(:late_request(1s))
    dana.click("Mark clean: screen {number}")
    _ = order_repeat(manager, club, 11)
    wait(3s)
    expect alerts(dana) == stopped(one_gone)
    expect look_at(manager, number).stage is :finished
    expect press(dana, "Mark clean: screen 2") == no_alerts
  })
}

test "a press isn't stopped by a colleague's mark that the page hadn't heard of" {
  play(() => {
    manager = as_manager()
    _ = start_later_and_tees(manager)
    dana = as_worker().open_tab("/darkroom")
    dana.set_network(:late_request(1s))
    dana.click("Mark exposed: screen 2")
    mark_steps(manager, 1, [:expose])
    wait(3s)
    expect alerts(dana) == no_alerts and look_at(manager, 2).stage is :exposed
  })
}

test "a screen that has been away and back stops the press, even if the page was hidden" {
  is_hidden = each(false, true)
  play(() => {
    manager = as_manager()
    later = start_later_and_tees(manager)
    dana = as_worker().open_tab("/darkroom")
    if is_hidden { dana.hide() }
    mark_steps(manager, 1, [:put_back])
    wait(1m)
    manager.send(taking(manager, 1, later))
    if is_hidden { dana.show() }
    expect press(dana, "Mark exposed: screen 2")
      == stopped("Screen 1 is now taken for Later · White.")
    for number in [2, 1] {
      expect press(dana, "Mark exposed: screen {number}") == no_alerts
    }
  })
}

test "a page that can't tell whether a screen was washed stops the press, and names its job" {
  play(() => {
    manager = as_manager()
    (club, _) = (print_club_and_tees(manager), add_job(manager, "Hats", 7, [110]))
    dana = as_worker().open_tab("/")
    dana.hide()
    manager.send(taking(manager, 1, order_repeat(manager, club, 11)))
    dana.show()
    expect press(dana, "Mark clean: screen 2") == stopped("Screen 1 is now taken for Club · White.")
  })
}

test "a colleague's move isn't taken for the worker's own, if it comes with the answer to a save" {
  play(() => {
    manager = as_manager()
    (_, rush) = (start_later(manager), add_rush(manager))
    add_screens(manager, 2, 110)
    dana = as_worker().open_tab("/darkroom")
    dana.set_network(:late_request(1s))
    if each(true, false) {
      dana.click("Take for Rush · White")
      manager.send(moving(manager, 1, add_job(manager, "Middle", 12, [110])))
      wait(3s)
      expect press(dana, "Mark exposed: screen 1")
        == stopped("Screen 1 is now taken for Middle · White.")
    } else {
      // She loses the race to make the very same move.
      for target in ["Other screens for Rush · White", "Move screen 1", "Move it"] {
        dana.click(target)
      }

      manager.send(moving(manager, 1, rush))
      wait(3s)
      expect press(dana, "Mark exposed: screen 1") == stopped(one_to_rush)
    }
  })
}

// Screen 1 is kept for Club's repeat, which has coated screen 3. So Caps has 2 listed, until that
// exposure frees the older stencil.
fn shop_before_an_exposure() -> TestClient {
  manager = as_manager()
  repeat = order_repeat(manager, print_club_and_tees(manager), 11)
  add_screens(manager, 3, 110, :coated)
  manager.send(taking(manager, 3, repeat))
  expect wash_list(manager) == ["2 for Caps"]
  manager
}

test "a worker's own exposure may change the wash list, and stops nothing unless others did too" {
  is_alone = each(true, false)
  play(() => {
    manager = shop_before_an_exposure()
    dana = as_worker().open_tab("/darkroom")
    dana.set_network(:late_request(1s))
    dana.click("Mark exposed: screen 3")
    if not is_alone {
      manager.send(Server.holds.place(seen_screen(manager, 2), "May"))
    }

    wait(3s)
    expect wash_list(manager) == ["1 for Caps"]
    if not is_alone {
      expect press(dana, "Mark clean: screen 1") == stopped("Screen 2 was removed from it.")
    }

    expect press(dana, "Mark clean: screen 1") == no_alerts
  })
}

test "nor does it stop a press that's made before it has been answered" {
  play(() => {
    manager = shop_before_an_exposure()
    dana = as_worker().open_tab("/darkroom")
    dana.set_network(:late_request(1500ms))
    dana.click("Mark exposed: screen 3")
    expect press(dana, "Mark clean: screen 2") == no_alerts
    wait(3s)
    expect alerts(dana) == no_alerts and look_at(manager, 2).stage is :clean
  })
}

test "printing a job from the board only stops the others' presses in the wash list" {
  play(() => {
    manager = as_manager()
    club = print_club_and_tees(manager)
    add_screens(manager, 3, 110)
    prepare(manager, 3, order_repeat(manager, club, 2))
    mark_steps(manager, 1, [:spoil])
    _ = order_repeat(manager, club, 11)
    expect wash_list(manager) == ["1 for Caps", "2 for Club"]
    (office, dana) = (manager.open_tab("/"), as_worker().open_tab("/"))
    for target in ["Mark printed: Club", "Yes, it's printed"] { office.click(target) }
    expect wash_list(manager) == ["1 for Caps"]
    expect press(dana, "Mark clean: screen 1") == stopped("Screen 2 was removed from it.")
    expect press(office, "Mark clean: screen 1") == no_alerts
  })
}

test "a stop isn't used up by the second half of a double click, or by a press that's lost" {
  play(() => {
    manager = as_manager()
    (_, rush) = (start_later(manager), add_rush(manager))
    dana = as_worker().open_tab("/darkroom")
    manager.send(moving(manager, 1, rush))
    wait(1s)
    if each(true, false) {
      dana.set_network(:offline)
      dana.click("Mark exposed: screen 1")
      wait(1m)
      dana.set_network(:ok)
      wait(10s)
    }

    dana.double_click("Mark exposed: screen 1")
    expect alerts(dana) == stopped(one_to_rush)
    expect summary(manager)[0] == "Rush preparing: to_expose 1"
  })
}

test "a board that was empty for a while still remembers its wash list, but a new page doesn't" {
  play(() => {
    manager = as_manager()
    add_screens(manager, 1, 110, :finished)
    add_screens(manager, 2, 230, :finished)
    caps = add_job(manager, "Caps", 6, [110])
    dana = as_worker().open_tab("/")
    manager.send(Server.jobs.cancel(Seen.of(caps)))
    wait(1s)
    expect dana.count(css("#wash-out")) == 0
    _ = add_job(manager, "Hats", 7, [230])
    if each(true, false) {
      expect press(dana, "Mark clean: screen 2") == stopped(one_gone)
    } else {
      expect press(dana, "Darkroom") == no_alerts
    }

    expect press(dana, "Mark clean: screen 2") == no_alerts
  })
}
