// The darkroom's daily work.
import calls { Seen }
import server/backend { Tx, User }
import ../share/orders { Ink, Slot }
import ../share/roles
import ../share/stages { ScreenNumber, Step }
import ../share/work_lists { Listed, Standing, WorkList }
import ./access
import ./history
import ./jobs
import ./lifecycle
import ./plan { plan_for }
import ./readiness
import ./rows { Design, Job, Screen }
import ./screens
import ./shown_screens { Version }
import ./state { State }

export mutation mark(user: User, edit db: State, edit tx: Tx, seen: Seen<Version>, step: Step) {
  spec marked = seen.value.number
  claim if step is :spoil { succeeds == may_spoil(old db, user, seen.value) }
  claim if step is :spoil and succeeds {
    is_now_spoiled((old db).screens.row(marked), db.screens.row(marked))
  }

  claim db.screens.differs_only_at((old db).screens, marked) and identical(db.jobs, (old db).jobs)

  save_step(user, edit db, edit tx, seen, step)
}

// Marks a screen from a list, which has to be as the page `shown` it. A worker who has another of
// its screens in their hands could otherwise mark this one in its place.
export mutation mark_listed(
  user: User,
  edit db: State,
  edit tx: Tx,
  seen: Seen<Version>,
  list: WorkList,
  shown: List<Listed>,
) {
  // Nothing is saved in Coat or Expose once one of its screens has gone to another color, or none.
  claim if succeeds and list is not :wash {
    every listed in shown {
      (old db).screens.row(listed.number) is some(screen) and screen.taken_for == listed.taken_for
    }
  }

  claim if succeeds {
    every listed in shown { not listed.is_stray }
  }

  access.permit(user, :work_screens)
  check_none_strayed(db, list, shown)
  save_step(user, edit db, edit tx, seen, list.step)
}

fn check_none_strayed(db: State, list: WorkList, shown: [Listed]) {
  picks = if list is :wash { plan_for(db).offers.values() } else { [] }
  to_wash = Set.of(picks.filter(pick => pick.source is :washing).map(pick => pick.number))
  for listed in shown {
    now = db.screens.get(listed.number).map(it => Standing {
      stage: it.stage,
      taken_for: it.taken_for,
      revision: it.revision,
      is_to_wash: to_wash.has(listed.number),
    })

    if work_lists.has_strayed(list, listed, now) { fail calls.invalid(work_lists.list_has_changed) }
  }
}

fn save_step(user: User, edit db: State, edit tx: Tx, seen: Seen<Version>, step: Step) {
  number = seen.value.number
  screen = access.screen_to_change(db, user, number)
  if lifecycle.refusal(screen, step) is some(reason) {
    fail calls.invalid("Screen {number} {reason}")
  }

  screens.check_unchanged(seen, screen)
  job = if screen.taken_for is some(slot) { db.jobs.get(slot.job) } else { none }
  history.save(edit db, edit tx, number, lifecycle.after_step(screen, step, job), step.done)
}

// A darkroom worker or a manager may report any coating or known design that's as they saw it.
spec fn may_spoil(db: State, user: User, seen: Version) -> Bool {
  roles.with_rank(user.role) is :darkroom | :manager
    and db.screens.row(seen.number) is some(screen)
    and screen.revision == seen.revision
    and (screen.stage is :coated or screen.design is not none)
}

// The screen is off its job and finished with. It has no design, and just the hold that it had.
spec fn is_now_spoiled(was: Screen?, now: Screen?) -> Bool {
  was is some(ruined)
    and now is some(spoiled)
    and spoiled.is_spoiled
    and spoiled.stage is :finished
    and spoiled.taken_for is none
    and spoiled.design is none
    and (spoiled.mesh, spoiled.hold) == (ruined.mesh, ruined.hold)
}

// Changes are made one at a time, so of two workers who take the same screen, the second finds it
// taken.
export mutation take_screen(
  user: User,
  edit db: State,
  edit tx: Tx,
  seen: Seen<Version>,
  slot: Slot,
) {
  spec wanted = seen.value.number
  claim succeeds == may_take(old db, user, seen.value, slot)
  claim if succeeds {
    is_now_on(slot, (old db).screens.row(wanted), db.screens.row(wanted))
  }

  claim db.screens.differs_only_at((old db).screens, wanted) and identical(db.jobs, (old db).jobs)

  number = seen.value.number
  screen = access.screen_to_change(db, user, number)
  job = access.job(db, user, slot.job)
  ink = open_color(job, slot)
  screens.check_not_taken(db, number, screen)
  check_suitable(number, screen, ink, job.design_for(ink.id))
  check_has_no_screen(db, slot, ink)
  screens.check_unchanged(seen, screen)
  what = "Taken for {job.order.name} · {ink.name}"
  history.save(edit db, edit tx, number, lifecycle.taken(screen, slot), what)
}

// Gives a color a blank screen that's taken for a later job. This is apart from `take_screen`, so
// that a worker who thinks that a screen is free never takes it from a job.
export mutation move_screen(
  user: User,
  edit db: State,
  edit tx: Tx,
  seen: Seen<Version>,
  slot: Slot,
) {
  spec wanted = seen.value.number
  claim succeeds == may_move(old db, user, seen.value, slot)
  claim if succeeds {
    is_now_moved(slot, (old db).screens.row(wanted), db.screens.row(wanted))
  }

  claim db.screens.differs_only_at((old db).screens, wanted) and identical(db.jobs, (old db).jobs)

  // No color loses a stencil, so a job that could go on the press still can.
  claim every job_number: Int {
    if db.jobs.row(job_number) is some(any_job) {
      readiness.has_all_its_screens(db, job_number, any_job)
        == readiness.has_all_its_screens(old db, job_number, any_job)
    }
  }

  number = seen.value.number
  screen = access.screen_to_change(db, user, number)
  job = access.job(db, user, slot.job)
  ink = open_color(job, slot)
  loser = job_to_move_from(db, seen, screen, job)
  check_suitable(number, screen, ink, job.design_for(ink.id))
  check_has_no_screen(db, slot, ink)
  what = "Moved from {loser.order.name} to {job.order.name} · {ink.name}"
  history.save(edit db, edit tx, number, lifecycle.taken(screen, slot), what)
}

// Each refusal says where the screen is now, for a worker who has lost a race for it.
fn job_to_move_from(db: State, seen: Seen<Version>, screen: Screen, to: Job) -> Job {
  number = seen.value.number
  slot = screen.taken_for else fail calls.invalid("Screen {number} isn't taken for a job.")
  owner = db.jobs.get(slot.job) else panic("a taken screen has a job")
  name = owner.order.name
  if screen.stage is :exposed {
    fail calls.invalid("Screen {number} has been exposed for {name}, so it can't be moved.")
  }

  if owner.order.date <= to.order.date {
    fail calls.invalid("Screen {number} is taken for {name}, which isn't a later job.")
  }

  seen.check_unchanged(
    Version { number, revision: screen.revision },
    message: "Screen {number} has changed since you saw it, and is taken for {name}. Have another look, and try again.",
  )
  owner
}

fn open_color(job: Job, slot: Slot) -> Ink {
  jobs.check_open(job)
  job.order.inks.first_where(it => it.id == slot.ink)
    else fail calls.invalid("That color is no longer part of {job.order.name}.")
}

fn check_has_no_screen(db: State, slot: Slot, ink: Ink) {
  if db.screen_for(slot) is some((other, _)) {
    fail calls.invalid("{ink.name} already has screen {other}.")
  }
}

fn check_suitable(number: ScreenNumber, screen: Screen, ink: Ink, design: Design) {
  if screen.mesh != ink.mesh {
    fail calls.invalid("Screen {number} is {screen.mesh} mesh, and {ink.name} needs {ink.mesh}.")
  }

  if screen.stage is :finished and screen.design != design {
    fail calls.invalid("Screen {number} hasn't been washed out, and doesn't have this design.")
  }
}

// A darkroom worker or a manager may take a free screen that's still as they saw it, for a color of
// an open job that has none. It has to have the color's mesh, and be blank or have its design.
spec fn may_take(db: State, user: User, seen: Version, slot: Slot) -> Bool {
  roles.with_rank(user.role) is :darkroom | :manager
    and db.screens.row(seen.number) is some(screen)
    and screen.taken_for is none
    and screen.revision == seen.revision
    and db.jobs.row(slot.job) is some(job)
    and job.status is :open
    and job.order.inks.any(ink => ink.id == slot.ink and ink.mesh == screen.mesh)
    and (screen.stage is :clean | :coated or screen.design == job.design_for(slot.ink))
    and not db.has_screen_for(slot)
}

// The screen was free, and now it's on that color, with its mesh, its design and its hold.
spec fn is_now_on(slot: Slot, was: Screen?, now: Screen?) -> Bool {
  was is some(free)
    and free.taken_for is none
    and now is some(taken)
    and taken.taken_for == slot
    and (taken.mesh, taken.design, taken.hold) == (free.mesh, free.design, free.hold)
    and if free.stage is :finished { taken.stage is :exposed } else { taken.stage == free.stage }
}

// A darkroom worker or a manager may move a blank screen that's still as they saw it, to a color of
// an open job that has none. It has to have the color's mesh, and be taken for a later job.
spec fn may_move(db: State, user: User, seen: Version, slot: Slot) -> Bool {
  roles.with_rank(user.role) is :darkroom | :manager
    and db.screens.row(seen.number) is some(screen)
    and screen.revision == seen.revision
    and screen.stage is :clean | :coated
    and screen.taken_for is some(from)
    and db.jobs.row(from.job) is some(later)
    and db.jobs.row(slot.job) is some(job)
    and later.order.date > job.order.date
    and job.status is :open
    and job.order.inks.any(ink => ink.id == slot.ink and ink.mesh == screen.mesh)
    and not db.has_screen_for(slot)
}

// The screen had no design, and now it's on that color and is otherwise as it was.
spec fn is_now_moved(slot: Slot, was: Screen?, now: Screen?) -> Bool {
  was is some(blank)
    and blank.design is none
    and now is some(moved)
    and moved.taken_for == slot
    and (moved.mesh, moved.stage) == (blank.mesh, blank.stage)
    and (moved.design, moved.hold) == (blank.design, blank.hold)
}

// Once a screen is on one color, nobody may take it, however fresh their page is.
pub proof fn is_taken_once(
  db: State,
  was: Screen?,
  won: Slot,
  rival: User,
  seen: Version,
  slot: Slot,
) {
  require is_now_on(won, was, db.screens.row(seen.number))

  claim not may_take(db, rival, seen, slot)
}
