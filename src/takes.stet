// Taking a free screen for a color.
import calls { Seen }
import server/backend { Tx, User }
import ../share/orders { Ink, Slot, color_label }
import ../share/roles
import ../share/stages { ScreenNumber }
import ./access
import ./history
import ./jobs
import ./lifecycle
import ./rows { Design, Job, Screen }
import ./screens
import ./shown_screens { Version }
import ./state { State }

// Changes are made one at a time, so of two workers who take the same screen, the second finds it
// taken.
export mutation take_screen(
  user: User,
  edit db: State,
  edit tx: Tx,
  seen: Seen<Version>,
  slot: Slot,
) {
  spec wanted = seen.value.number
  claim succeeds == may_take(old db, user, seen.value, slot)
  claim if succeeds {
    is_now_on(slot, (old db).screens.row(wanted), db.screens.row(wanted))
  }

  claim db.screens.differs_only_at((old db).screens, wanted) and identical(db.jobs, (old db).jobs)

  number = seen.value.number
  screen = access.screen_to_change(db, user, number)
  job = access.job(db, user, slot.job)
  ink = open_color(job, slot)
  screens.check_not_taken(db, number, screen)
  check_suitable(number, screen, ink, job.design_for(ink.id))
  check_has_no_screen(db, slot, ink)
  screens.check_unchanged(seen, screen)
  what = "Taken for {color_label(job.order.name, ink)}"
  history.save(edit db, edit tx, number, lifecycle.taken(screen, slot), what)
}

// A darkroom worker or a manager may take a free screen that's still as they saw it, for a color of
// an open job that has none. It has to have the color's mesh, and be blank or have its design.
spec fn may_take(db: State, user: User, seen: Version, slot: Slot) -> Bool {
  roles.with_rank(user.role) is :darkroom | :manager
    and db.screens.row(seen.number) is some(screen)
    and screen.taken_for is none
    and screen.revision == seen.revision
    and db.jobs.row(slot.job) is some(job)
    and job.status is :open
    and job.order.inks.any(ink => ink.id == slot.ink and ink.mesh == screen.mesh)
    and (screen.stage is :clean | :coated or screen.design == job.design_for(slot.ink))
    and not db.has_screen_for(slot)
}

// The screen was free, and now it's on that color, with its mesh, its design and its hold.
spec fn is_now_on(slot: Slot, was: Screen?, now: Screen?) -> Bool {
  was is some(free)
    and free.taken_for is none
    and now is some(taken)
    and taken.taken_for == slot
    and (taken.mesh, taken.design, taken.hold) == (free.mesh, free.design, free.hold)
    and if free.stage is :finished { taken.stage is :exposed } else { taken.stage == free.stage }
}

// Once a screen is on one color, nobody may take it, however fresh their page is.
pub proof fn is_taken_once(
  db: State,
  was: Screen?,
  won: Slot,
  rival: User,
  seen: Version,
  slot: Slot,
) {
  require is_now_on(won, was, db.screens.row(seen.number))

  claim not may_take(db, rival, seen, slot)
}

pub fn open_color(job: Job, slot: Slot) -> Ink {
  jobs.check_open(job)
  job.order.inks.first_where(it => it.id == slot.ink)
    else fail calls.invalid("That color is no longer part of {job.order.name}.")
}

pub fn check_has_no_screen(db: State, slot: Slot, ink: Ink) {
  if db.screen_for(slot) is some((other, _)) {
    fail calls.invalid("{ink.name} already has screen {other}.")
  }
}

pub fn check_suitable(number: ScreenNumber, screen: Screen, ink: Ink, design: Design) {
  if screen.mesh != ink.mesh {
    fail calls.invalid("Screen {number} is {screen.mesh} mesh, and {ink.name} needs {ink.mesh}.")
  }

  if screen.stage is :finished and screen.design != design {
    fail calls.invalid("Screen {number} hasn't been washed out, and doesn't have this design.")
  }
}
