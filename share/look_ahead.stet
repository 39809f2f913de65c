// Which of the colors that have no screen can count on one coming back from an earlier job. That
// depends on the reader's calendar, so the server sends the bookings, and the page works it out.
import time
import ./orders { PrintDate, Slot }
import ./stages { Mesh, ScreenNumber }
import ./turnarounds { Turnaround }

// One color of an open job, with the screen that it has or is offered today.
pub data Booking {
  key slot: Slot,
  date: PrintDate,
  mesh: Mesh,
  original: Int,  // This and the slot's ink name the design.
  will_repeat: Bool,
  screen: ScreenNumber? = none,
  is_held: Bool = false,
}

// `giver` is the job that has the screen just before.
pub data Wait { screen: ScreenNumber, giver: Int, due: time.Date }

// A screen as the last color to use it leaves it. Its *heir* is the next color with that design,
// which gets it unwashed, and `heir_at` is that one's position among the bookings.
data GivenBack { wait: Wait, by: Booking, is_held: Bool, heir_at: Int? }

// Gives what each booking waits for, if anything. They're in the board's order.
pub fn waits_for(bookings: [Booking], turnaround: Turnaround, today: time.Date) -> List<Wait?> {
  claim result.size == bookings.size

  // Only a color with no screen waits. It's for one that its giver uses first, and that's due in
  // time.
  claim every at, awaited in result {
    if awaited is some(wait) {
      bookings[at].screen is none and any i in 0..at {
        counts_on(bookings, result, i) == wait.screen and bookings[i].slot.job == wait.giver
      }
    }
  }

  claim every at, awaited in result {
    if are_in_order(bookings) and awaited is some(wait) {
      today <= wait.due <= max(bookings[at].date, today)
    }
  }

  // No screen is counted on by two jobs at once, or for another design once it's held.
  claim if are_in_order(bookings) { take_turns(bookings, result, turnaround, today) }

  var waits = List<Wait?>(), given_back = Map<ScreenNumber, GivenBack>(), heirs = Set<Int>()
  for at, booking in bookings {
    invariant waits.size == at
    invariant if are_in_order(bookings) { take_turns(bookings, waits, turnaround, today) }
    invariant every screen, it in given_back {
      it.wait.screen == screen
        and it.wait.giver == it.by.slot.job
        and is_due_truly(it, bookings, turnaround, today)
        and any i in 0..at {
          bookings[i] == it.by and counts_on(bookings, waits, i) == screen
        }
        and any i in 0..at { bookings[i].screen == screen }
    }

    // Whoever has counted on a screen is done with it before its last user needs it.
    invariant if are_in_order(bookings) {
      every i in 0..at {
        if counts_on(bookings, waits, i) is some(screen) {
          given_back.get(screen) is some(it)
            and may_follow(bookings[i], it.by, turnaround, today)
            and (it.is_held or not leaves_it_held(bookings[i]))
        }
      }
    }

    day = print_day(booking, today)
    awaited = if booking.screen is none {
      first_due(given_back, at, booking.mesh, day)
    } else {
      none
    }

    prove if are_in_order(bookings) and awaited is some(it) {
      may_follow(it.by, booking, turnaround, today)
        and (not it.is_held or have_one_design(it.by, booking))
    }

    prove every i in 0..at {
      if are_in_order(bookings)
          and awaited is some(it)
          and counts_on(bookings, waits, i) == it.wait.screen {
        may_follow(bookings[i], booking, turnaround, today)
      }
    }

    waits.push(awaited?.wait)

    screen = booking.screen else awaited?.wait.screen else continue
    heir_at = next_with_design(bookings, at, heirs)
    if heir_at is some(heir) { heirs.add(heir) }
    due = if heir_at is none { turnarounds.due_after(day, turnaround) } else { day }
    given_back[screen] = GivenBack {
      wait: Wait { screen, giver: booking.slot.job, due },
      by: booking,
      is_held: booking.is_held or booking.will_repeat or awaited?.is_held == true,
      heir_at,
    }
  }

  waits
}

// A late job counts as dated today.
fn print_day(booking: Booking, today: time.Date) -> time.Date {
  if booking.date < today { today } else { booking.date }
}

// That's the screen that this color is the heir to, or else the spare one that's due soonest.
fn first_due(
  given_back: Map<ScreenNumber, GivenBack>,
  at: Int,
  mesh: Mesh,
  day: time.Date,
) -> GivenBack? {
  claim if result is some(it) { is_on_offer(given_back, it, at, mesh, day) }

  var best: GivenBack? = none
  for _, it in given_back {
    if it.heir_at == at { return it }
    if it.heir_at is not none or it.is_held or it.by.mesh != mesh or it.wait.due > day { continue }
    if best is some(rival) and is_sooner(rival.wait, it.wait) { continue }
    best = it
  }

  best
}

fn is_sooner(first: Wait, second: Wait) -> Bool {
  (first.due, first.screen) < (second.due, second.screen)
}

// The next color that could print with the giver's stencil, and has no other screen to count on.
fn next_with_design(bookings: [Booking], giver_at: Size, heirs: Set<Int>) -> Int? {
  claim if result is some(at) {
    bookings.get(at) is some(heir)
      and have_one_design(bookings[giver_at], heir)
      and heir.mesh == bookings[giver_at].mesh
  }

  giver = bookings[giver_at]
  for at in giver_at + 1..bookings.size {
    later = bookings[at]
    is_same = later.original == giver.original and later.slot.ink == giver.slot.ink
    if is_same and later.mesh == giver.mesh and later.screen is none and not heirs.has(at) {
      return at
    }
  }

  none
}

// The bookings are in date order, and no two of them have the same screen today.
pub spec fn are_in_order(bookings: [Booking]) -> Bool {
  every j, later in bookings {
    every i in 0..j {
      bookings[i].date <= later.date
        and (later.screen is none or later.screen != bookings[i].screen)
    }
  }
}

spec fn counts_on(bookings: [Booking], waits: [Wait?], at: Int) -> ScreenNumber? {
  (try bookings.get(at)).screen else (try waits.get(at))?.screen
}

spec fn take_turns(bookings: [Booking], waits: [Wait?], turnaround: Int, today: time.Date) -> Bool {
  every j in 0..waits.size {
    every i in 0..j {
      if counts_on(bookings, waits, i) is some(screen) and counts_on(bookings, waits, j) == screen {
        may_follow(bookings[i], bookings[j], turnaround, today)
      }
    }
  }
}

// Whether one screen can serve `first` and then `second`.
spec fn may_follow(first: Booking, second: Booking, turnaround: Int, today: time.Date) -> Bool {
  (start, end) = (max(first.date, today), max(second.date, today))
  has_time = turnarounds.working_days_from(start, end) >= turnaround
  first.mesh == second.mesh
    and start <= end
    and (have_one_design(first, second) or (has_time and not leaves_it_held(first)))
}

spec fn have_one_design(first: Booking, second: Booking) -> Bool {
  (first.original, first.slot.ink) == (second.original, second.slot.ink)
}

spec fn leaves_it_held(booking: Booking) -> Bool { booking.is_held or booking.will_repeat }

spec fn is_due_truly(
  it: GivenBack,
  bookings: [Booking],
  turnaround: Int,
  today: time.Date,
) -> Bool {
  day = max(it.by.date, today)
  heir_at = it.heir_at
    else return it.wait.due > day and turnarounds.working_days_from(day, it.wait.due) == turnaround
  bookings.get(heir_at) is some(heir)
    and have_one_design(it.by, heir)
    and heir.mesh == it.by.mesh
    and it.wait.due == day
}

spec fn is_on_offer(
  given_back: Map<ScreenNumber, GivenBack>,
  it: GivenBack,
  at: Int,
  mesh: Mesh,
  day: time.Date,
) -> Bool {
  is_spare = it.heir_at is none and not it.is_held and it.by.mesh == mesh and it.wait.due <= day
  (it.heir_at == at or is_spare) and any _, other in given_back { other == it }
}
