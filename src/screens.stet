// The shop's stock of screens.
import calls { Edit, Seen }
import server/backend { Tx, User }
import ../share/schedules { Schedule }
import ../share/stages { Mesh, ScreenNumber, Stage }
import ./access
import ./account
import ./history
import ./lifecycle
import ./plan { plan_for }
import ./rows { Screen }
import ./schedule { schedule_for }
import ./shown_screens { Intention, ShownScreen, Version }
import ./state { State }

// The screens are in number order.
pub data Rack { screens: List<ShownScreen>, intentions: Map<ScreenNumber, Intention> }

export query list(user: User, db: State) -> Rack {
  Rack {
    screens: db.screens.all().map(row => shown_screens.show(db, user, row.key(), row.value())),
    intentions: shown_screens.intentions(db, plan_for(db), _ => true),
  }
}

pub data HistoryLine { at: Moment, who: Text, what: Text }

pub data Details {
  screen: ShownScreen,
  intention: Intention?,
  history: List<HistoryLine>,
  schedule: Schedule,
}

export query one(user: User, db: State, number: Int) -> Details {
  wanted = ScreenNumber.of(number) else fail access.no_such_screen(number)
  screen = access.screen(db, user, wanted)
  planned = plan_for(db)
  events = db.history.get(wanted) else []
  Details {
    screen: shown_screens.show(db, user, wanted, screen),
    intention: shown_screens.intentions(db, planned, it => it == wanted).get(wanted),
    history: events.map(it => HistoryLine {
      at: it.at,
      who: account.name_of(db, it.user_id),
      what: it.what,
    }),
    schedule: schedule_for(db, planned.offers),
  }
}

pub type BatchSize = Int where 1 <= it <= 100, "Add from 1 to 100 screens at a time."

// Screens of one mesh, numbered upward from `first`.
pub data Batch { first: ScreenNumber, count: BatchSize = 1, mesh: Mesh, stage: Stage = :clean }

export mutation add(user: User, edit db: State, edit tx: Tx, batch: Batch) {
  access.permit(user, :work_screens)
  if batch.stage is :exposed {
    fail calls.invalid("Add it as coated, and then take it for its job.", field: "stage")
  }

  last = ScreenNumber.of(batch.first + batch.count - 1)
    else fail calls.invalid("That would go past screen 9999.", field: "count")
  check_unused(db, batch.first, last)
  spec stock = db.screens
  for number in batch.first..=last {
    invariant every other: ScreenNumber {
      (was, now) = (stock.row(other), db.screens.row(other))
      identical(now, was) or (was is none and now?.design is none)
    }

    history.save(edit db, edit tx, number, Screen { mesh: batch.mesh, stage: batch.stage }, "Added")
  }
}

fn check_unused(db: State, first: ScreenNumber, last: ScreenNumber) {
  claim if succeeds {
    every number in first..=last { db.screens.row(number) is none }
  }

  for number in first..=last {
    if db.screens.has(number) {
      fail calls.invalid("There's already a screen {number}.", field: "first")
    }
  }
}

// A mistyped count can't be told from a restretched frame, whose stencil went with its old mesh.
export mutation change_mesh(
  user: User,
  edit db: State,
  edit tx: Tx,
  number: ScreenNumber,
  change: Edit<Mesh>,
) -> Mesh {
  screen = access.screen_to_change(db, user, number)
  check_spare(db, number, screen)
  mesh = change.over(screen.mesh)
  if mesh != screen.mesh {
    what = "Mesh changed from {screen.mesh} to {mesh}"
    history.save(edit db, edit tx, number, Screen { ..screen, mesh, design: none }, what)
  }

  mesh
}

export mutation retire(user: User, edit db: State, seen: Seen<Version>) {
  number = seen.value.number
  screen = access.screen_to_change(db, user, number)
  check_spare(db, number, screen)
  check_unchanged(seen, screen)
  db.screens.remove(number)
  db.history.remove(number)
}

fn check_spare(db: State, number: ScreenNumber, screen: Screen) {
  check_not_taken(db, number, screen)
  if screen.hold is not none {
    fail calls.invalid("Screen {number} {lifecycle.held_refusal}")
  }
}

pub fn check_not_taken(db: State, number: ScreenNumber, screen: Screen) {
  slot = screen.taken_for else return
  owner = db.jobs.get(slot.job) else panic("a taken screen has a job")
  fail calls.invalid("Screen {number} has already been taken for {owner.order.name}.")
}

pub fn check_unchanged(seen: Seen<Version>, screen: Screen) {
  number = seen.value.number
  seen.check_unchanged(
    Version { number, revision: screen.revision },
    message: "Screen {number} has changed since you saw it. Have another look, and try again.",
  )
}
