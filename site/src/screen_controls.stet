// The rarer things that are done to a screen: holding it, changing its mesh and retiring it.
import calls
import editing { Draft }
import router
import widgets/dialog
import ../../src/holds
import ../../src/screens
import ../../src/shown_screens { ShownScreen }
import ./layout { Field }
import ./words

pub view HoldCard(screen: ShownScreen, may_hold: Bool, may_release: Bool) {
  live decision = calls.deciding_on(screen.version)

  fn release() {
    detail = if screen.is_spoiled {
      "It's spoiled, and may then be washed out."
    } else {
      "It may then be washed out, and its design lost."
    }

    if await dialog.confirm("Release screen {screen.number}?", detail, accept: "Release it") {
      await Server.holds.release(@decision.seen)
    }
  }

  if words.hold_on(screen) is some(hold) {
    <div class="card stack">
      <h2>{hold}</h2>
      <p class="muted">"It won't be washed out until a manager releases it."</p>
      if may_release {
        <div><button on.click={await release()}>"Release hold"</button></div>
      }
    </div>
  } else if may_hold {
    <form class="card" on.submit={await Server.holds.place(@decision.seen, form)}>
      <h2>"Hold for a repeat order"</h2>
      <p class="muted">
        "A held screen is never suggested for washing. Only a manager can release it."
      </p>
      <Field label="What it's held for" name="reason" placeholder="Reorder due in May" required/>
      <div><button>"Hold screen"</button></div>
    </form>
  }
}

pub view StockButtons(screen: ShownScreen) {
  live decision = calls.deciding_on(screen.version)
  var is_changing_mesh = false

  fn retire() {
    detail = "This erases its history, and frees its number."
    if await dialog.confirm(
      "Retire screen {screen.number}?",
      detail,
      accept: "Retire it",
      is_destructive: true,
    ) {
      await Server.screens.retire(@decision.seen)
      router.replace("/screens")
    }
  }

  <button class="ghost" on.click={@is_changing_mesh = true}>"Change mesh"</button>
  <button class="ghost" on.click={await retire()}>"Retire"</button>
  if @is_changing_mesh {
    <MeshDialog screen={screen} on.close={@is_changing_mesh = false}/>
  }
}

view MeshDialog(screen: ShownScreen, on.close) {
  var draft = Draft.of(screen.mesh)

  <dialog.Dialog aria-label="New mesh" on.close={on.close()}>
    <form
      edits={edit @draft}
      key={screen.number}
      on.submit={
        await Server.screens.change_mesh(screen.number, form)
        on.close()
      }
    >
      <h2>"New mesh"</h2>
      <p class="muted">"Use this if the frame has been restretched, or its mesh was mistyped."</p>
      if screen.purpose is some(purpose) {
        <p class="warning">"It will no longer count as having the design of {purpose.label}."</p>
      }
      <Field label="Mesh count" inputmode="numeric" value={edit @draft} required autofocus/>
      <footer>
        <button type="button" on.click={on.close()}>"Cancel"</button>
        <button class="primary">"Save"</button>
      </footer>
    </form>
  </dialog.Dialog>
}
