import test_tabs { css }
import server/scenarios { anonymous }
import ./main { play }
import ./shop { add_screens, as_manager, as_printer, as_worker, look_at, refusal_of }

with scenarios

test "a new shop has no screens, and a visitor can't ask for them" with test_tabs {
  play(() => {
    expect as_manager().open_tab("/screens").is_visible("There are no screens yet.")
    expect anonymous().send(Server.screens.list()) fails e and e.kind is :signed_out
  })
}

test "a batch of screens is added whole or not at all" {
  play(() => {
    dana = as_worker()
    add_screens(dana, 4, 156, count: 2)
    for (batch, message) in [
      (Batch { first: 2, count: 3, mesh: 110 }, "There's already a screen 4."),
      (Batch { first: 9_999, count: 2, mesh: 110 }, "That would go past screen 9999."),
      (
        Batch { first: 1, mesh: 110, stage: :exposed },
        "Add it as coated, and then take it for its job.",
      ),
    ] {
      expect refusal_of(dana, Server.screens.add(batch)) == message
    }

    expect refusal_of(as_printer(), Server.screens.add(Batch { first: 1, mesh: 110 }))
      == "Only the darkroom or a manager can change screens."
    expect dana.send(Server.screens.list()).map(it => "{it.number}: {it.mesh}")
      == ["4: 156", "5: 156"]
  })
}

test "a worker adds screens and marks one, and the counts follow" with test_tabs {
  play(() => {
    dana = as_worker()
    add_screens(dana, 7, 230, :finished)
    tab = dana.open_tab("/screens")
    tab.click("Add screens")
    expect tab.value("First number") == "8"
    tab.type("How many", "3")
    tab.type("Mesh count", "1560")
    tab.click("Add")
    expect tab.is_visible("Enter a mesh count from 20 to 500.")
    tab.type("Mesh count", "156")
    tab.click("Add")
    tab.click("Mark coated: screen 9")
    expect tab.texts(css(".stats dd")) == ["2", "1", "0", "1"]
    expect tab.texts(css("tbody tr")) == [
      "7 230 Finished with Mark clean",
      "8 156 Clean Mark coated",
      "9 156 Coated",
      "10 156 Clean Mark coated",
    ]
    expect not as_printer().open_tab("/screens").is_visible("Add screens")
  })
}

test "a double click marks one step, and not the next as well" with test_tabs {
  play(() => {
    dana = as_worker()
    add_screens(dana, 7, 230, :finished)
    dana.open_tab("/screens").double_click("Mark clean: screen 7")
    expect look_at(dana, 7).stage is :clean
  })
}
