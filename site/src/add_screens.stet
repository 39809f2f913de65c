// The dialog that adds a run of numbered screens.
import widgets/dialog
import ../../share/stages { Stage }
import ../../src/screens
import ./layout { Field }

pub view AddScreens(next_number: Int, on.close) {
  <dialog.Dialog aria-label="New screens" on.close={on.close()}>
    <form
      on.submit={
        // allow(unchecked-edit): The first number is only a suggestion, and replaces nothing.
        await Server.screens.add(form)
        on.close()
      }
    >
      <h2>"New screens"</h2>
      <p class="muted">"They're numbered upward from the first, and all have the same mesh."</p>
      <div class="field-pair">
        <Field
          label="First number"
          name="first"
          inputmode="numeric"
          value="{next_number}"
          required
        />
        <Field label="How many" name="count" inputmode="numeric" value="1" required/>
        <Field label="Mesh count" name="mesh" inputmode="numeric" required autofocus/>
        <label>
          "Their stage"
          <select name="stage">
            for stage in Stage.all.filter(it => it is not :exposed) key stage {
              <option value={stage}>{stage.label}</option>
            }
          </select>
        </label>
      </div>
      <footer>
        <button type="button" on.click={on.close()}>"Cancel"</button>
        <button class="primary">"Add"</button>
      </footer>
    </form>
  </dialog.Dialog>
}
