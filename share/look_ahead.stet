// Which of the colors that have no screen can count on one coming back from an earlier job. That
// depends on the reader's calendar, so the server sends the bookings, and the page works it out.
import time
import ./orders { PrintDate, Slot }
import ./stages { Mesh, ScreenNumber }
import ./turnarounds { Turnaround }

// One color of an open job, with the screen that it has or is offered today.
pub data Booking {
  key slot: Slot,
  date: PrintDate,
  mesh: Mesh,
  original: Int,  // This and the slot's ink name the design.
  will_repeat: Bool,
  screen: ScreenNumber? = none,
  is_held: Bool = false,
}

// `giver` is the job that has the screen just before.
pub data Wait { screen: ScreenNumber, giver: Int, due: time.Date }

// A screen as the last color to use it leaves it. `kept_for` is a position among the bookings.
data GivenBack { wait: Wait, mesh: Mesh, is_held: Bool, kept_for: Int? }

// Gives what each booking waits for, if anything. They're in the board's order.
pub fn waits_for(bookings: [Booking], turnaround: Turnaround, today: time.Date) -> List<Wait?> {
  var waits = List<Wait?>(), given_back = Map<ScreenNumber, GivenBack>(), heirs = Set<Int>()
  for at, booking in bookings {
    day = print_day(booking, today)
    awaited = if booking.screen is none {
      first_due(given_back, at, booking.mesh, day)
    } else {
      none
    }

    waits.push(awaited?.wait)

    screen = booking.screen else awaited?.wait.screen else continue
    kept_for = next_with_design(bookings, at, heirs)
    if kept_for is some(heir) { heirs.add(heir) }
    due = if kept_for is none { turnarounds.due_after(day, turnaround) } else { day }
    given_back[screen] = GivenBack {
      wait: Wait { screen, giver: booking.slot.job, due },
      mesh: booking.mesh,
      is_held: booking.is_held or booking.will_repeat or awaited?.is_held == true,
      kept_for,
    }
  }

  waits
}

// A late job counts as dated today.
fn print_day(booking: Booking, today: time.Date) -> time.Date {
  if booking.date < today { today } else { booking.date }
}

// That's the screen that's kept for this color, or else the spare one that's due soonest.
fn first_due(
  given_back: Map<ScreenNumber, GivenBack>,
  at: Int,
  mesh: Mesh,
  day: time.Date,
) -> GivenBack? {
  var best: GivenBack? = none
  for _, it in given_back {
    if it.kept_for == at { return it }
    if it.kept_for is not none or it.is_held or it.mesh != mesh or it.wait.due > day { continue }
    if best is some(rival) and is_sooner(rival.wait, it.wait) { continue }
    best = it
  }

  best
}

fn is_sooner(first: Wait, second: Wait) -> Bool {
  (first.due, first.screen) < (second.due, second.screen)
}

// The next color that could print with the giver's stencil, and has no other screen to count on.
fn next_with_design(bookings: [Booking], giver_at: Size, heirs: Set<Int>) -> Int? {
  giver = bookings[giver_at]
  for at in giver_at + 1..bookings.size {
    later = bookings[at]
    is_same = later.original == giver.original and later.slot.ink == giver.slot.ink
    if is_same and later.mesh == giver.mesh and later.screen is none and not heirs.has(at) {
      return at
    }
  }

  none
}
