// The button that marks a step as done.
import calls
import widgets/dialog
import ../../share/stages { Step }
import ../../src/darkroom
import ../../src/shown_screens { Intention, ShownScreen }

pub view StepButton(screen: ShownScreen, intention: Intention?, step: Step, ...button) {
  live decision = calls.deciding_on(screen.version)

  fn mark() {
    if warning(screen, intention, step) is some(detail) {
      question = "{step.label}: screen {screen.number}?"
      if not await dialog.confirm(question, detail, accept: "Yes, mark it") { return }
    }

    await Server.darkroom.mark(@decision.seen, step)
  }

  <button aria-label="{step.label}: screen {screen.number}" on.click={await mark()} ...>
    {step.label}
  </button>
}

// A step that would set a job back is worth a second thought.
fn warning(screen: ShownScreen, intention: Intention?, step: Step) -> Text? {
  match step {
    :spoil if screen.hold is not none => "Its design can't be used again. Its hold stays until a manager releases it, and only then can it be washed out."
    :spoil => "It will have to be washed out before it's used again."
    :finish => "Its job hasn't been marked as printed, and won't be ready without it."
    :wash if intention?.is_needed_again == true => "An open job needs the design that's on it."
    else => none
  }
}

// Offers the step that usually comes next, if this user may mark it.
pub view NextStepButton(screen: ShownScreen, intention: Intention?) {
  if screen.steps.first_where(it => it is not :put_back | :spoil) is some(step) {
    <StepButton class="small" key={step} screen={screen} intention={intention} step={step}/>
  }
}
