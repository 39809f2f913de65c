// The darkroom's daily work.
import calls { Seen }
import server/backend { Tx, User }
import ../share/stages { Step }
import ./access
import ./history
import ./lifecycle
import ./screens
import ./shown_screens { Version }
import ./state { State }

export mutation mark(user: User, edit db: State, edit tx: Tx, seen: Seen<Version>, step: Step) {
  number = seen.value.number
  screen = access.screen_to_change(db, user, number)
  if lifecycle.refusal(screen, step) is some(reason) {
    fail calls.invalid("Screen {number} {reason}")
  }

  screens.check_unchanged(seen, screen)
  job = if screen.taken_for is some(slot) { db.jobs.get(slot.job) } else { none }
  history.save(edit db, edit tx, number, lifecycle.after_step(screen, step, job), step.done)
}
