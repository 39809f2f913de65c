// What the server sends a page so that it can look ahead, and what the page makes of that.
import time
import ./look_ahead { Booking, Wait }
import ./orders { Slot }
import ./turnarounds { Turnaround }

// The bookings are every color of every open job, in the board's order.
pub data Schedule { turnaround: Turnaround, bookings: List<Booking>, job_names: Map<Int, Text> }

// A color that's waiting for a screen, with all that the pages say about it.
pub data Waiter {
  key slot: Slot,
  job_name: Text,
  date: time.Date,
  wait: Wait,
  giver_name: Text,
  is_giver_short: Bool,
}

// These are in the board's order.
pub fn Schedule.waiters_on(self, today: time.Date) -> Map<Slot, Waiter> {
  waits = look_ahead.waits_for(@bookings, @turnaround, today)
  var waiters = Map<Slot, Waiter>(), short_jobs = Set<Int>()
  for at, booking in @bookings {
    // A giver is an earlier job, so all of its colors have been seen by now.
    if waits[at] is some(wait) {
      waiters[booking.slot] = Waiter {
        slot: booking.slot,
        job_name: @name_of(booking.slot.job),
        date: booking.date,
        wait,
        giver_name: @name_of(wait.giver),
        is_giver_short: short_jobs.has(wait.giver),
      }
    } else if booking.screen is none {
      short_jobs.add(booking.slot.job)
    }
  }

  waiters
}

fn Schedule.name_of(self, job: Int) -> Text {
  @job_names.get(job) else panic("every booked job has a name")
}
