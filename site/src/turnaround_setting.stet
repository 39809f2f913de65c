// The shop's turnaround, which everyone sees and a manager can change.
import editing { Draft }
import widgets/dialog
import ../../share/turnarounds { Turnaround }
import ../../src/turnaround
import ./layout { Field }

pub view TurnaroundSetting(days: Turnaround, may_change: Bool) {
  var is_changing = false

  <div class="row" id="turnaround">
    <span class="muted">"Turnaround: {days.with_noun("working day", "working days")}"</span>
    if may_change {
      <button class="ghost small" aria-label="Change turnaround" on.click={@is_changing = true}>
        "Change"
      </button>
    }
  </div>
  if @is_changing {
    <TurnaroundDialog days={days} on.close={@is_changing = false}/>
  }
}

view TurnaroundDialog(days: Turnaround, on.close) {
  var draft = Draft.of(days)

  <dialog.Dialog aria-label="Turnaround" on.close={on.close()}>
    <form
      edits={edit @draft}
      key="turnaround"
      on.submit={
        await Server.turnaround.update(form)
        on.close()
      }
    >
      <h2>"Turnaround"</h2>
      <p class="muted">
        "How long it takes to wash out a printed screen and prepare it again. Working days are Monday to Friday."
      </p>
      <Field label="Working days" inputmode="numeric" value={edit @draft} required autofocus/>
      <footer>
        <button type="button" on.click={on.close()}>"Cancel"</button>
        <button class="primary">"Save"</button>
      </footer>
    </form>
  </dialog.Dialog>
}
