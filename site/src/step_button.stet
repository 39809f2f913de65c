// The buttons that mark a step as done. Any of them is stopped once if its own screen has changed.
import calls { Seen }
import widgets/dialog
import ../../share/stages { Step }
import ../../share/work_lists { WorkList }
import ../../src/marks
import ../../src/shown_screens { Intention, ShownScreen, Version }
import ./list_watch { mark_in_list }

// Use this in the Wash out, Coat and Expose lists, on a page that draws `ListWatch`. It's also
// stopped if another of the list's screens has strayed. It never asks first, since those lists
// have no step that sets a job back.
pub view ListButton(list: WorkList, screen: ShownScreen) {
  if screen.steps.has(list.step) {
    <MarkButton
      class="small"
      screen={screen}
      step={list.step}
      warning={none}
      on.mark={await mark_in_list(list, value)}
    />
  }
}

// Use this anywhere else.
pub view StepButton(screen: ShownScreen, intention: Intention?, step: Step, ...button) {
  <MarkButton
    screen={screen}
    step={step}
    warning={warning_for(screen, intention, step)}
    on.mark={await Server.marks.mark(value, step)}
    ...
  />
}

// Offers the step that usually comes next, if this user may mark it.
pub view NextStepButton(screen: ShownScreen, intention: Intention?) {
  if screen.steps.first_where(it => it is not :put_back | :spoil) is some(step) {
    <StepButton class="small" key={step} screen={screen} intention={intention} step={step}/>
  }
}

// It asks first if there's a `warning`.
view MarkButton(
  screen: ShownScreen,
  step: Step,
  warning: Text?,
  on.mark: Seen<Version>,
  ...button,
) {
  live decision = calls.deciding_on(screen.version)
  live name = "{step.label}: screen {screen.number}"

  fn press() {
    if warning is some(detail) {
      if not await dialog.confirm("{@name}?", detail, accept: "Yes, mark it") { return }
    }

    await on.mark(@decision.seen)
  }

  <button aria-label={@name} on.click={await press()} ...>{step.label}</button>
}

// A step that would set a job back is worth a second thought.
fn warning_for(screen: ShownScreen, intention: Intention?, step: Step) -> Text? {
  match step {
    :spoil if screen.hold is not none => "Its design can't be used again. Its hold stays until a manager releases it, and only then can it be washed out."
    :spoil => "It will have to be washed out before it's used again."
    :finish => "Its job hasn't been marked as printed, and won't be ready without it."
    :wash if intention?.is_needed_again == true => "An open job needs the design that's on it."
    else => none
  }
}
