// The shop's stock of screens.
import calls { Seen }
import server/backend { Tx, User }
import ../share/stages { Mesh, ScreenNumber, Stage }
import ./access
import ./history
import ./rows { Screen }
import ./shown_screens { ShownScreen, Version }
import ./state { State }

export query list(user: User, db: State) -> List<ShownScreen> {
  db.screens.all().map(row => shown_screens.show(db, user, row.key(), row.value()))
}

pub type BatchSize = Int where 1 <= it <= 100, "Add from 1 to 100 screens at a time."

// Screens of one mesh, numbered upward from `first`.
pub data Batch { first: ScreenNumber, count: BatchSize = 1, mesh: Mesh, stage: Stage = :clean }

export mutation add(user: User, edit db: State, edit tx: Tx, batch: Batch) {
  access.permit(user, :work_screens)
  if batch.stage is :exposed {
    fail calls.invalid("Add it as coated, and then take it for its job.", field: "stage")
  }

  for offset in 0..batch.count {
    number = ScreenNumber.of(batch.first + offset)
      else fail calls.invalid("That would go past screen 9999.", field: "count")
    if db.screens.has(number) {
      fail calls.invalid("There's already a screen {number}.", field: "first")
    }

    history.save(edit db, edit tx, number, Screen { mesh: batch.mesh, stage: batch.stage }, "Added")
  }
}

pub fn check_unchanged(seen: Seen<Version>, screen: Screen) {
  number = seen.value.number
  seen.check_unchanged(
    Version { number, revision: screen.revision },
    message: "Screen {number} has changed since you saw it. Have another look, and try again.",
  )
}
