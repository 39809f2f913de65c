// How a screen gets from one stage to the next. These functions see one row, and save nothing.
import ../share/orders { Slot }
import ../share/stages { Stage, Step }
import ./rows { Job, Screen }
import ./shop_rules

// Says why the step can't be taken, in words that follow "Screen 12", or gives none if it can.
pub fn refusal(screen: Screen, step: Step) -> Str? {
  refusals(
    step,
    screen.stage,
    is_taken: screen.taken_for is not none,
    is_held: screen.hold is not none,
    has_design: screen.design is not none,
  )
}

pub const held_refusal = "is held for a repeat order. A manager has to release it first."

table refusals(step: Step, stage: Stage, is_taken: Bool, is_held: Bool, has_design: Bool) -> Str? {
  :wash             | _         | _     | true | _    => held_refusal
  :coat             | :clean    | _     | _    | _    => none
  :coat             | :coated   | _     | _    | _    => "has already been coated."
  :coat             | _         | _     | _    | _    => "has to be washed out before it's coated."
  :expose           | :coated   | true  | _    | _    => none
  :expose           | :coated   | false | _    | _    => "has to be taken for a job before it's exposed."
  :expose           | :exposed  | _     | _    | _    => "has already been exposed."
  :expose           | _         | _     | _    | _    => "has to be coated before it's exposed."
  :spoil            | :coated   | _     | _    | _    => none
  :spoil            | _         | _     | _    | true => none
  :finish           | :exposed  | _     | _    | _    => none
  :finish or :spoil | :finished | _     | _    | _    => "is already finished with."
  :finish or :spoil | _         | _     | _    | _    => "has no design on it."
  :wash             | :finished | _     | _    | _    => none
  :wash             | :clean    | _     | _    | _    => "has already been washed out."
  :wash             | _         | _     | _    | _    => "isn't finished with, so don't wash it out."
  :put_back         | :exposed  | _     | _    | _    => "has been exposed, so it can't go back in the rack."
  :put_back         | _         | true  | _    | _    => none
  :put_back         | _         | false | _    | _    => "isn't taken for a job."
}

// `job` is the one that the screen is taken for.
pub fn after_step(screen: Screen, step: Step, job: Job?) -> Screen {
  require refusal(screen, step) is none

  match step {
    :coat => Screen { ..screen, stage: :coated }
    :expose => exposed(screen, job else panic("a taken screen has a job"))
    :finish | :put_back => let_go(screen, job else panic("a taken screen has a job"))
    :spoil => Screen { mesh: screen.mesh, stage: :finished, hold: screen.hold, is_spoiled: true }
    :wash => Screen { mesh: screen.mesh, stage: :clean, is_spoiled: false }
  }
}

fn exposed(screen: Screen, job: Job) -> Screen {
  slot = screen.taken_for else panic("only a taken screen is exposed")
  Screen { ..screen, stage: :exposed, design: job.design_for(slot.ink) }
}

// A finished screen is only taken for the design that it still has, so it's ready at once.
pub fn taken(screen: Screen, slot: Slot) -> Screen {
  stage = if screen.stage is :finished { Stage.exposed } else { screen.stage }
  Screen { ..screen, stage, taken_for: slot }
}

// What becomes of a screen once its job has no more use for it.
pub fn let_go(screen: Screen, job: Job) -> Screen {
  claim result.taken_for is none and result.design == screen.design
  claim shop_rules.is_held_if_wanted(job, screen, result)

  if screen.stage is not :exposed { return Screen { ..screen, taken_for: none } }
  var finished = Screen { ..screen, stage: :finished, taken_for: none }
  if job.status is :canceled { return finished }  // Only a printed job can be repeated.

  // The screen's color may just have been removed, or given another mesh.
  ink = job.order.inks.first_where(it => it.id == screen.taken_for?.ink)
  if job.order.will_repeat and ink?.mesh == screen.mesh and screen.hold is none {
    finished.hold = "Repeat order expected"
  }

  finished
}
