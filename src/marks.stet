// Marking a step as done to a screen, such as coating it or washing it out.
import calls { Seen }
import server/backend { Tx, User }
import ../share/roles
import ../share/stages { Step }
import ./access
import ./history
import ./lifecycle
import ./rows { Screen }
import ./screens
import ./shown_screens { Version }
import ./state { State }

export mutation mark(user: User, edit db: State, edit tx: Tx, seen: Seen<Version>, step: Step) {
  spec marked = seen.value.number
  claim if step is :spoil { succeeds == may_spoil(old db, user, seen.value) }
  claim if step is :spoil and succeeds {
    is_now_spoiled((old db).screens.row(marked), db.screens.row(marked))
  }

  claim db.screens.differs_only_at((old db).screens, marked) and identical(db.jobs, (old db).jobs)

  save_step(user, edit db, edit tx, seen, step)
}

// A darkroom worker or a manager may report any coating or known design that's as they saw it.
spec fn may_spoil(db: State, user: User, seen: Version) -> Bool {
  roles.with_rank(user.role) is :darkroom | :manager
    and db.screens.row(seen.number) is some(screen)
    and screen.revision == seen.revision
    and (screen.stage is :coated or screen.design is not none)
}

// The screen is off its job and finished with. It has no design, and just the hold that it had.
spec fn is_now_spoiled(was: Screen?, now: Screen?) -> Bool {
  was is some(ruined)
    and now is some(spoiled)
    and spoiled.is_spoiled
    and spoiled.stage is :finished
    and spoiled.taken_for is none
    and spoiled.design is none
    and (spoiled.mesh, spoiled.hold) == (ruined.mesh, ruined.hold)
}

pub fn save_step(user: User, edit db: State, edit tx: Tx, seen: Seen<Version>, step: Step) {
  number = seen.value.number
  screen = access.screen_to_change(db, user, number)
  if lifecycle.refusal(screen, step) is some(reason) {
    fail calls.invalid("Screen {number} {reason}")
  }

  screens.check_unchanged(seen, screen)
  job = if screen.taken_for is some(slot) { db.jobs.get(slot.job) } else { none }
  history.save(edit db, edit tx, number, lifecycle.after_step(screen, step, job), step.done)
}
