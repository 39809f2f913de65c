// The button that marks a step as done.
import calls
import widgets/dialog
import ../../share/stages { Step }
import ../../src/darkroom
import ../../src/shown_screens { ShownScreen }

pub view StepButton(screen: ShownScreen, step: Step, ...button) {
  live decision = calls.deciding_on(screen.version)

  fn mark() {
    if step is :spoil {
      detail = "It will have to be washed out before it's used again."
      if not await dialog.confirm(
        "Is screen {screen.number} spoiled?",
        detail,
        accept: "Yes, it's spoiled",
      ) {
        return
      }
    }

    await Server.darkroom.mark(@decision.seen, step)
  }

  <button aria-label="{step.label}: screen {screen.number}" on.click={await mark()} ...>
    {step.label}
  </button>
}

// Offers the step that usually comes next, if this user may mark it.
pub view NextStepButton(screen: ShownScreen) {
  if screen.steps.first_where(it => it is not :put_back | :spoil) is some(step) {
    <StepButton class="small" key={step} screen={screen} step={step}/>
  }
}
