// Holding a screen for a repeat order, which keeps it from being washed out.
import calls { Seen }
import server/backend { Tx, User }
import ../share/stages { HoldReason }
import ./access
import ./history
import ./rows { Screen }
import ./screens
import ./shown_screens { Version }
import ./state { State }

export mutation place(
  user: User,
  edit db: State,
  edit tx: Tx,
  seen: Seen<Version>,
  reason: HoldReason,
) {
  number = seen.value.number
  screen = access.screen_to_change(db, user, number)
  if screen.stage is :clean | :coated {
    fail calls.invalid("Screen {number} has no design to hold.")
  }

  if screen.hold is not none { fail calls.invalid("Screen {number} is already held.") }

  screens.check_unchanged(seen, screen)
  history.save(edit db, edit tx, number, Screen { ..screen, hold: reason }, "Held: {reason}")
}

export mutation release(user: User, edit db: State, edit tx: Tx, seen: Seen<Version>) {
  number = seen.value.number
  screen = access.screen_to_change(db, user, number, action: :release_holds)
  if screen.hold is none { fail calls.invalid("Screen {number} isn't held.") }

  screens.check_unchanged(seen, screen)
  history.save(edit db, edit tx, number, Screen { ..screen, hold: none }, "Hold released")
}
