// What a page needs in order to look ahead: every color of every open job, in the board's order.
import ../share/look_ahead { Booking }
import ../share/orders { Ink, Slot }
import ../share/schedules { Schedule }
import ./plan { Pick }
import ./rows { Job }
import ./state { State }

pub fn schedule_for(db: State, picks: Map<Slot, Pick>) -> Schedule {
  proved require are_fair(db, picks)
  claim result.turnaround == db.turnaround
  claim every booking in result.bookings { is_true_to(db, picks, booking) }

  // Looking ahead relies on this.
  claim look_ahead.are_in_order(result.bookings)

  queue = plan.open_jobs(db)
  var bookings = List<Booking>()
  for done, (number, job) in queue {
    invariant every booking in bookings {
      is_true_to(db, picks, booking) and any j in 0..done { queue[j].0 == booking.slot.job }
    }

    invariant look_ahead.are_in_order(bookings)

    for at, ink in job.order.inks {
      invariant every booking in bookings {
        is_true_to(db, picks, booking)
          and if booking.slot.job == number {
            any k in 0..at { job.order.inks[k].id == booking.slot.ink }
          } else {
            any j in 0..done { queue[j].0 == booking.slot.job }
          }
      }

      invariant look_ahead.are_in_order(bookings)

      bookings.push(booking_for(db, picks, number, job, ink))
    }
  }

  job_names = Map.of(queue, ((number, job)) => (number, Text(job.order.name)))
  Schedule { turnaround: db.turnaround, bookings, job_names }
}

fn booking_for(db: State, picks: Map<Slot, Pick>, number: Int, job: Job, ink: Ink) -> Booking {
  slot = Slot { job: number, ink: ink.id }
  supply = db.screen_for(slot) else picks.get(slot).map(pick => (pick.number, pick.screen))
  Booking {
    slot,
    date: job.order.date,
    mesh: ink.mesh,
    original: job.original,
    will_repeat: job.order.will_repeat,
    screen: supply?.0,
    is_held: supply?.1.hold is not none,
  }
}

// Only free screens are offered, each to one color.
spec fn are_fair(db: State, picks: Map<Slot, Pick>) -> Bool {
  every slot, pick in picks {
    identical(db.screens.row(pick.number), some(pick.screen))
      and pick.screen.taken_for is none
      and every other, rival in picks { other == slot or rival.number != pick.number }
  }
}

// The booking has an open job's color as it's saved, and the screen that it has or is offered.
spec fn is_true_to(db: State, picks: Map<Slot, Pick>, booking: Booking) -> Bool {
  slot = booking.slot
  has_its_job = db.jobs.row(slot.job) is some(job)
    and job.status is :open
    and booking.date == job.order.date
    and (booking.original, booking.will_repeat) == (job.original, job.order.will_repeat)
    and any ink in job.order.inks { ink.id == slot.ink and ink.mesh == booking.mesh }
  number =
    booking.screen else return has_its_job and not db.has_screen_for(slot) and not picks.has(slot)
  has_its_job
    and db.screens.row(number) is some(screen)
    and booking.is_held == (screen.hold is not none)
    and if db.has_screen_for(slot) {
      screen.taken_for == slot
    } else {
      picks.get(slot)?.number == number
    }
}
