// The shop's stock of screens.
import calls { Seen }
import server/backend { Tx, User }
import ../share/stages { Mesh, ScreenNumber, Stage }
import ./access
import ./history
import ./rows { Screen }
import ./shown_screens { ShownScreen, Version }
import ./state { State }

export query list(user: User, db: State) -> List<ShownScreen> { shown_screens.show_all(db, user) }

pub type BatchSize = Int where 1 <= it <= 100, "Add from 1 to 100 screens at a time."

// Screens of one mesh, numbered upward from `first`.
pub data Batch { first: ScreenNumber, count: BatchSize = 1, mesh: Mesh, stage: Stage = :clean }

export mutation add(user: User, edit db: State, edit tx: Tx, batch: Batch) {
  access.permit(user, :work_screens)
  if batch.stage is :exposed {
    fail calls.invalid("Add it as coated, and then take it for its job.", field: "stage")
  }

  last = ScreenNumber.of(batch.first + batch.count - 1)
    else fail calls.invalid("That would go past screen 9999.", field: "count")
  check_unused(db, batch.first, last)
  spec stock = db.screens
  for number in batch.first..=last {
    invariant every other: ScreenNumber {
      stock.row(other) is none or identical(db.screens.row(other), stock.row(other))
    }

    history.save(edit db, edit tx, number, Screen { mesh: batch.mesh, stage: batch.stage }, "Added")
  }
}

fn check_unused(db: State, first: ScreenNumber, last: ScreenNumber) {
  claim if succeeds {
    every number in first..=last { db.screens.row(number) is none }
  }

  for number in first..=last {
    if db.screens.has(number) {
      fail calls.invalid("There's already a screen {number}.", field: "first")
    }
  }
}

pub fn check_unchanged(seen: Seen<Version>, screen: Screen) {
  number = seen.value.number
  seen.check_unchanged(
    Version { number, revision: screen.revision },
    message: "Screen {number} has changed since you saw it. Have another look, and try again.",
  )
}
