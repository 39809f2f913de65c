import test_tabs
import server/scenarios { anonymous }
import ./main { play }
import ./shop { add_screens, as_manager, as_printer, as_worker, refusal_of }

with scenarios

test "a new shop has no screens, and a visitor can't ask for them" with test_tabs {
  play(() => {
    expect as_manager().open_tab("/").is_visible("There are no screens yet.")
    expect anonymous().send(Server.screens.list()) fails e and e.kind is :signed_out
  })
}

test "a batch of screens is added whole or not at all" {
  play(() => {
    dana = as_worker()
    add_screens(dana, 4, 156, count: 2)
    for (batch, message) in [
      (Batch { first: 2, count: 3, mesh: 110 }, "There's already a screen 4."),
      (Batch { first: 9_999, count: 2, mesh: 110 }, "That would go past screen 9999."),
      (
        Batch { first: 1, mesh: 110, stage: :exposed },
        "Add it as coated, and then take it for its job.",
      ),
    ] {
      expect refusal_of(dana, Server.screens.add(batch)) == message
    }

    expect refusal_of(as_printer(), Server.screens.add(Batch { first: 1, mesh: 110 }))
      == "Only the darkroom or a manager can change screens."
    expect dana.send(Server.screens.list()).map(it => "{it.number}: {it.mesh}")
      == ["4: 156", "5: 156"]
  })
}
