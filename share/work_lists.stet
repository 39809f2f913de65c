// The lists in which a worker marks a step as done. They go by what a list showed before they went
// to do the work, so the page and the server both watch for a screen that has *strayed* from it.
import ./orders { Slot }
import ./stages { ScreenNumber, Stage, Step }

pub table WorkList | step: Step {
  wash             | :wash
  coat             | :coat
  expose           | :expose
}

// The server's refusal of a press. The page begins with this too, and then names the strays.
pub const list_has_changed = "Nothing was saved, because this list has changed."

// A screen as a list showed it.
pub data Listed {
  number: ScreenNumber,
  taken_for: Slot?,
  revision: Text?,         // The page doesn't know this just after its own change.
  is_stray: Bool = false,  // The page has already seen it stray, though it may have come back.
}

// How a screen stands now.
pub data Standing { stage: Stage, taken_for: Slot?, revision: Text, is_to_wash: Bool }

pub fn Standing.list(self) -> WorkList? {
  match @stage {
    :finished if @is_to_wash => :wash
    :clean if @taken_for is not none => :coat
    :coated if @taken_for is not none => :expose
    else => none
  }
}

// Whether the screen has passed to another color, or left the list with no sign that the step was
// marked on it. `now` is none if there's no telling where it is.
pub fn has_strayed(list: WorkList, was: Listed, now: Standing?) -> Bool {
  screen = now else return true
  if was.is_stray { return true }

  // One that's on a job with a design may have been taken as a stencil, without being washed.
  if list is :wash {
    return not screen.is_to_wash and screen.stage is :exposed | :finished
  }

  if screen.taken_for != was.taken_for { return true }

  // A blank screen that has changed, but has the same color and stage, has been away and back.
  has_changed = was.revision is some(revision) and revision != screen.revision
  match (list, screen.stage) {
    (:coat, :coated) | (_, :exposed) => false
    else => has_changed or screen.list() != list
  }
}
