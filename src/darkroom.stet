// The darkroom's daily work.
import calls { Seen }
import server/backend { Tx, User }
import ../share/orders { Ink, Slot }
import ../share/stages { ScreenNumber, Step }
import ./access
import ./history
import ./jobs
import ./lifecycle
import ./rows { Design, Screen }
import ./screens
import ./shown_screens { Version }
import ./state { State }

export mutation mark(user: User, edit db: State, edit tx: Tx, seen: Seen<Version>, step: Step) {
  number = seen.value.number
  screen = access.screen_to_change(db, user, number)
  if lifecycle.refusal(screen, step) is some(reason) {
    fail calls.invalid("Screen {number} {reason}")
  }

  screens.check_unchanged(seen, screen)
  job = if screen.taken_for is some(slot) { db.jobs.get(slot.job) } else { none }
  history.save(edit db, edit tx, number, lifecycle.after_step(screen, step, job), step.done)
}

// Changes are made one at a time, so of two workers who take the same screen, the second finds it
// taken.
export mutation take_screen(
  user: User,
  edit db: State,
  edit tx: Tx,
  seen: Seen<Version>,
  slot: Slot,
) {
  number = seen.value.number
  screen = access.screen_to_change(db, user, number)
  job = access.job(db, user, slot.job)
  jobs.check_open(job)
  ink = job.order.inks.first_where(it => it.id == slot.ink)
    else fail calls.invalid("That color is no longer part of {job.order.name}.")

  screens.check_not_taken(db, number, screen)
  check_suitable(number, screen, ink, job.design_for(ink.id))
  if db.screen_for(slot) is some((other, _)) {
    fail calls.invalid("{ink.name} already has screen {other}.")
  }

  screens.check_unchanged(seen, screen)
  what = "Taken for {job.order.name} · {ink.name}"
  history.save(edit db, edit tx, number, lifecycle.taken(screen, slot), what)
}

fn check_suitable(number: ScreenNumber, screen: Screen, ink: Ink, design: Design) {
  if screen.mesh != ink.mesh {
    fail calls.invalid("Screen {number} is {screen.mesh} mesh, and {ink.name} needs {ink.mesh}.")
  }

  if screen.stage is :finished and screen.design != design {
    fail calls.invalid("Screen {number} hasn't been washed out, and doesn't have this design.")
  }
}
