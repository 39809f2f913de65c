// Moving a later job's blank screen to an earlier job's color.
import calls { Seen }
import server/backend { Tx, User }
import ../share/orders { Slot, color_label }
import ../share/roles
import ./access
import ./history
import ./lifecycle
import ./readiness
import ./rows { Job, Screen }
import ./shown_screens { Version }
import ./state { State }
import ./takes { check_has_no_screen, check_suitable, open_color }

// This is apart from `take_screen`, so that a worker who thinks that a screen is free never takes
// it from a job.
export mutation move_screen(
  user: User,
  edit db: State,
  edit tx: Tx,
  seen: Seen<Version>,
  slot: Slot,
) {
  spec wanted = seen.value.number
  claim succeeds == may_move(old db, user, seen.value, slot)
  claim if succeeds {
    is_now_moved(slot, (old db).screens.row(wanted), db.screens.row(wanted))
  }

  claim db.screens.differs_only_at((old db).screens, wanted) and identical(db.jobs, (old db).jobs)

  // No color loses a stencil, so a job that could go on the press still can.
  claim every job_number: Int {
    if db.jobs.row(job_number) is some(any_job) {
      readiness.has_all_its_screens(db, job_number, any_job)
        == readiness.has_all_its_screens(old db, job_number, any_job)
    }
  }

  number = seen.value.number
  screen = access.screen_to_change(db, user, number)
  job = access.job(db, user, slot.job)
  ink = open_color(job, slot)
  loser = job_to_move_from(db, seen, screen, job)
  check_suitable(number, screen, ink, job.design_for(ink.id))
  check_has_no_screen(db, slot, ink)
  what = "Moved from {loser.order.name} to {color_label(job.order.name, ink)}"
  history.save(edit db, edit tx, number, lifecycle.taken(screen, slot), what)
}

// A darkroom worker or a manager may move a blank screen that's still as they saw it, to a color of
// an open job that has none. It has to have the color's mesh, and be taken for a later job.
spec fn may_move(db: State, user: User, seen: Version, slot: Slot) -> Bool {
  roles.with_rank(user.role) is :darkroom | :manager
    and db.screens.row(seen.number) is some(screen)
    and screen.revision == seen.revision
    and screen.stage is :clean | :coated
    and screen.taken_for is some(from)
    and db.jobs.row(from.job) is some(later)
    and db.jobs.row(slot.job) is some(job)
    and later.order.date > job.order.date
    and job.status is :open
    and job.order.inks.any(ink => ink.id == slot.ink and ink.mesh == screen.mesh)
    and not db.has_screen_for(slot)
}

// The screen had no design, and now it's on that color and is otherwise as it was.
spec fn is_now_moved(slot: Slot, was: Screen?, now: Screen?) -> Bool {
  was is some(blank)
    and blank.design is none
    and now is some(moved)
    and moved.taken_for == slot
    and (moved.mesh, moved.stage) == (blank.mesh, blank.stage)
    and (moved.design, moved.hold) == (blank.design, blank.hold)
}

// Each refusal says where the screen is now, for a worker who has lost a race for it.
fn job_to_move_from(db: State, seen: Seen<Version>, screen: Screen, to: Job) -> Job {
  number = seen.value.number
  slot = screen.taken_for else fail calls.invalid("Screen {number} isn't taken for a job.")
  owner = db.jobs.get(slot.job) else panic("a taken screen has a job")
  name = owner.order.name
  if screen.stage is :exposed {
    fail calls.invalid("Screen {number} has been exposed for {name}, so it can't be moved.")
  }

  if owner.order.date <= to.order.date {
    fail calls.invalid("Screen {number} is taken for {name}, which isn't a later job.")
  }

  seen.check_unchanged(
    Version { number, revision: screen.revision },
    message: "Screen {number} has changed since you saw it, and is taken for {name}. Have another look, and try again.",
  )
  owner
}
