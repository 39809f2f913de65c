import test_tabs { css }
import server/scenarios { anonymous, wait }
import ../share/orders { Ink }
import ./busy_shop { busy }
import ./main { play }
import ./shop {
  add_job, add_screens, as_manager, as_printer, as_worker, change, look_at, mark_steps, prepare,
  refusal_of, seen_screen,
}
import ./small_shops { one_screen_shop }

with scenarios

test "a new shop has no screens, and a visitor can't ask for them" with test_tabs {
  play(() => {
    expect as_manager().open_tab("/screens").is_visible("There are no screens yet.")
    expect anonymous().send(Server.screens.list()) fails e and e.kind is :signed_out
  })
}

test "a screen's page says so if there's no such screen" with test_tabs {
  number = each(0, 2, 10_000)
  play(() => {
    tab = one_screen_shop().open_tab("/screens/{number}")
    expect tab.is_visible("There's no screen {number}. It may have been retired.")
  })
}

test "a batch of screens is added whole or not at all" {
  play(() => {
    dana = as_worker()
    add_screens(dana, 4, 156, count: 2)
    for (batch, message) in [
      (Batch { first: 2, count: 3, mesh: 110 }, "There's already a screen 4."),
      (Batch { first: 9_999, count: 2, mesh: 110 }, "That would go past screen 9999."),
      (
        Batch { first: 1, mesh: 110, stage: :exposed },
        "Add it as coated, and then take it for its job.",
      ),
    ] {
      expect refusal_of(dana, Server.screens.add(batch)) == message
    }

    expect refusal_of(as_printer(), Server.screens.add(Batch { first: 1, mesh: 110 }))
      == "Only the darkroom or a manager can change screens."
    expect dana.send(Server.screens.list()).screens.map(it => "{it.number}: {it.mesh}")
      == ["4: 156", "5: 156"]
  })
}

test "a worker adds screens and marks one, and the counts follow" with test_tabs {
  play(() => {
    dana = as_worker()
    add_screens(dana, 7, 230, :finished)
    tab = dana.open_tab("/screens")
    tab.click("Add screens")
    expect tab.value("First number") == "8"
    tab.type("How many", "3")
    tab.type("Mesh count", "1560")
    tab.click("Add")
    expect tab.is_visible("Enter a mesh count from 20 to 500.")
    tab.type("Mesh count", "156")
    tab.click("Add")
    tab.click("Mark coated: screen 9")
    expect tab.texts(css(".stats dd")) == ["2", "1", "0", "1"]
    expect tab.texts(css("tbody tr")) == [
      "7 230 Finished with Mark clean",
      "8 156 Clean Mark coated",
      "9 156 Coated",
      "10 156 Clean Mark coated",
    ]
    expect not as_printer().open_tab("/screens").is_visible("Add screens")
  })
}

test "a double click marks one step, and not the next as well" with test_tabs {
  play(() => {
    dana = as_worker()
    add_screens(dana, 7, 230, :finished)
    dana.open_tab("/screens").double_click("Mark clean: screen 7")
    expect look_at(dana, 7).stage is :clean
  })
}

test "the rack says what each screen is for" with test_tabs {
  play(() => {
    _ = busy()
    tab = as_printer().open_tab("/screens")
    expect tab.texts(css(".stats dd")) == ["4", "2", "4", "6"]
    expect tab.texts(css("tbody tr"))[..7] == [
      "1 110 Finished with Used for Station 9 tees · White Held: Repeat order expected",
      "2 110 Finished with Used for Chess club · Black",
      "3 110 Carrying a design Harbor 10K · White",
      "4 110 Carrying a design Bakery aprons · Cream",
      "5 110 Clean Robotics team · White",
      "6 110 Clean Lined up for Spring Fair · Black",
      "7 156 Finished with To wash out for Moth Club tour · Pink",
    ]
    tab.type(css("input[type=search]"), "230")
    wait(1s)
    expect tab.texts(css("tbody .row-link")) == ["14", "15", "16"]
  })
}

test "a screen whose color has been removed names just its job, and says why it was let go"
    with test_tabs {
  play(() => {
    manager = one_screen_shop()
    var tees = add_job(manager, "Tees", 8, [110])
    prepare(manager, 1, tees)
    change(manager, edit tees, order => { order.inks = [Ink { id: 7, name: "Navy", mesh: 156 }] })
    tab = manager.open_tab("/screens")
    expect tab.texts(css("tbody tr")) == ["1 110 Finished with Used for Tees Mark clean"]
    tab.click("Screen 1")
    expect tab.texts(css("ul.list li"))[0] == "Let go when Tees was changed Manager · now"
  })
}

test "a worker spoils a screen, changes its mesh and retires it" with test_tabs {
  play(() => {
    dana = as_worker()
    add_screens(dana, 1, 110, :coated)
    tab = dana.open_tab("/screens/1")
    tab.click("Mark spoiled: screen 1")
    tab.click("Yes, mark it")
    tab.click("Change mesh")
    tab.type("Mesh count", "156")
    tab.click("Save")
    expect tab.texts(css(".facts dd")) == ["Finished with", "156"]
    tab.click("Retire")
    tab.click("Retire it")
    expect tab.is_visible("There are no screens yet.")

    add_screens(dana, 1, 230)
    expect dana.send(Server.screens.one(1)).history.size == 1
  })
}

test "a worker is told that another mesh will cost a screen its design" with test_tabs {
  play(() => {
    tab = busy().open_tab("/screens/2")
    tab.click("Change mesh")
    expect tab.is_visible("It will no longer count as having the design of Chess club · Black.")
    tab.type("Mesh count", "156")
    tab.click("Save")
    expect look_at(as_manager(), 2).purpose is none
  })
}

test "a taken screen can't be retired or given another mesh" {
  play(() => {
    manager = busy()
    message = "Screen 5 has already been taken for Robotics team."
    expect refusal_of(manager, Server.screens.retire(seen_screen(manager, 5))) == message
    expect refusal_of(manager, Server.screens.change_mesh(5, Edit.of(110, 156))) == message
  })
}

test "a screen's history has its last 30 changes, newest first" {
  play(() => {
    dana = as_worker()
    add_screens(dana, 1, 110)
    for _ in 0..10 { mark_steps(dana, 1, [:coat, :spoil, :wash]) }
    lines = dana.send(Server.screens.one(1)).history
    expect lines.size == 30 and lines[0].what == "Washed out" and lines[29].what == "Coated"
  })
}

test "a worker is asked before finishing with, or washing out, a design that a job needs"
    with test_tabs {
  play(() => {
    manager = busy()
    tab = manager.open_tab("/screens/3")
    tab.click("Mark finished: screen 3")
    expect tab.is_visible("Its job hasn't been marked as printed, and won't be ready without it.")
    tab.click("Yes, mark it")
    expect tab.is_visible("Needed again for Harbor 10K · White")
    tab.click("Mark clean: screen 3")
    expect tab.is_visible("An open job needs the design that's on it.")
    tab.click("Cancel")
    expect look_at(manager, 3).stage is :finished
  })
}
