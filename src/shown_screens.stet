// A screen as the page gets it.
import time
import server/backend { User }
import ../share/orders { Ink, Slot, color_label }
import ../share/stages { Mesh, ScreenNumber, Stage, Step }
import ./access
import ./lifecycle
import ./matching { Source }
import ./plan { Plan }
import ./rows { Design, Screen }
import ./state { State }

// The page sends this back with each decision. Stages come round again, so without the revision a
// late "Mark clean" could land on the next job's design.
pub data Version { number: ScreenNumber, revision: Text }

// A job's color, by name. `ink` is none if that has since been removed from the job.
pub data Purpose { job: Int, job_name: Text, date: time.Date, label: Text, ink: Ink? }

pub data ShownScreen {
  key number: ScreenNumber,
  version: Version,
  mesh: Mesh,
  stage: Stage,
  is_taken: Bool,
  purpose: Purpose?,  // This is what it's taken for, or else whose design it still has.
  hold: Text?,
  is_spoiled: Bool,
  steps: List<Step>,  // These are what this user may mark, with the usual one first.
}

// What the plan has in mind for a free screen. The label is as in "Lined up for Tees · White".
pub data Intention { label: Text, is_needed_again: Bool }

pub fn show(db: State, user: User, number: ScreenNumber, screen: Screen) -> ShownScreen {
  may_work = access.allowed(user).has(:work_screens)
  ShownScreen {
    number,
    version: Version { number, revision: screen.revision },
    mesh: screen.mesh,
    stage: screen.stage,
    is_taken: screen.taken_for is not none,
    purpose: purpose_of(db, screen),
    hold: screen.hold,
    is_spoiled: screen.is_spoiled,
    steps: Step.all.filter(step => may_work and lifecycle.refusal(screen, step) is none),
  }
}

// Gives the plan's intention for each screen that it has one for, and that `is_wanted`.
pub fn intentions(
  db: State,
  planned: Plan,
  is_wanted: fn(ScreenNumber) -> Bool,
) -> Map<ScreenNumber, Intention> {
  var found = Map<ScreenNumber, Intention>()
  for slot, pick in planned.offers {
    if is_wanted(pick.number) and describe(db, slot) is some(purpose) {
      label: Text = "{words_for(pick.source)} {purpose.label}"
      found[pick.number] = Intention { label, is_needed_again: pick.source is :same_design }
    }
  }

  for slot, number in planned.kept_stencils {
    if is_wanted(number) and describe(db, slot) is some(purpose) {
      found[number] = Intention { label: "Kept for {purpose.label}", is_needed_again: true }
    }
  }

  found
}

table words_for(source: Source) -> Str {
  :same_design      => "Needed again for"
  :coated or :clean => "Lined up for"
  :washing          => "To wash out for"
}

fn purpose_of(db: State, screen: Screen) -> Purpose? {
  if screen.taken_for is some(slot) { return describe(db, slot) }
  design = try screen.design
  describe(db, Slot { job: first_job_with(db, design) else design.original, ink: design.ink })
}

// That's a repeat order if the color was added there, and none if it has been removed since.
fn first_job_with(db: State, design: Design) -> Int? {
  for row in db.jobs.all_with_key(it => it.original, design.original) {
    if row.value().order.inks.any(ink => ink.id == design.ink) { return row.key() }
  }

  none
}

fn describe(db: State, slot: Slot) -> Purpose? {
  order = (try db.jobs.get(slot.job)).order
  ink = order.inks.first_where(it => it.id == slot.ink)
  label: Text = if ink is some(found) { color_label(order.name, found) } else { order.name }
  Purpose { job: slot.job, job_name: order.name, date: order.date, label, ink }
}
