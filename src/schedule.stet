// What a page needs in order to look ahead: every color of every open job, in the board's order.
import ../share/look_ahead { Booking }
import ../share/orders { Ink, Slot }
import ../share/schedules { Schedule }
import ./plan { Pick }
import ./rows { Job }
import ./state { State }

pub fn schedule_for(db: State, offers: Map<Slot, Pick>) -> Schedule {
  proved require are_fair(db, offers)
  claim result.turnaround == db.turnaround
  claim every booking in result.bookings { is_true_to(db, offers, booking) }

  // Looking ahead relies on this.
  claim look_ahead.are_in_order(result.bookings)

  queue = plan.open_jobs(db)
  var bookings = List<Booking>()
  for done, (number, job) in queue {
    invariant every booking in bookings {
      is_true_to(db, offers, booking) and any j in 0..done { queue[j].0 == booking.slot.job }
    }

    invariant look_ahead.are_in_order(bookings)

    for at, ink in job.order.inks {
      invariant every booking in bookings {
        is_true_to(db, offers, booking)
          and if booking.slot.job == number {
            any k in 0..at { job.order.inks[k].id == booking.slot.ink }
          } else {
            any j in 0..done { queue[j].0 == booking.slot.job }
          }
      }

      invariant look_ahead.are_in_order(bookings)

      bookings.push(booking_for(db, offers, number, job, ink))
    }
  }

  job_names = Map.of(queue, ((number, job)) => (number, Text(job.order.name)))
  Schedule { turnaround: db.turnaround, bookings, job_names }
}

fn booking_for(db: State, offers: Map<Slot, Pick>, number: Int, job: Job, ink: Ink) -> Booking {
  slot = Slot { job: number, ink: ink.id }
  supply = db.screen_for(slot) else offers.get(slot).map(pick => (pick.number, pick.screen))
  Booking {
    slot,
    date: job.order.date,
    mesh: ink.mesh,
    original: job.original,
    will_repeat: job.order.will_repeat,
    screen: supply?.0,
    is_held: supply?.1.hold is not none,
  }
}

// Only free screens are offered, each to one color that has none.
spec fn are_fair(db: State, offers: Map<Slot, Pick>) -> Bool {
  every slot, pick in offers {
    identical(db.screens.row(pick.number), some(pick.screen))
      and pick.screen.taken_for is none
      and not db.has_screen_for(slot)
      and every other, rival in offers { other == slot or rival.number != pick.number }
  }
}

// The booking has an open job's color as it's saved, and the screen that it has or is offered.
spec fn is_true_to(db: State, offers: Map<Slot, Pick>, booking: Booking) -> Bool {
  slot = booking.slot
  has_its_job = db.jobs.row(slot.job) is some(job)
    and job.status is :open
    and booking.date == job.order.date
    and (booking.original, booking.will_repeat) == (job.original, job.order.will_repeat)
    and any ink in job.order.inks { ink.id == slot.ink and ink.mesh == booking.mesh }
  number =
    booking.screen else return has_its_job and not db.has_screen_for(slot) and not offers.has(slot)
  has_its_job
    and db.screens.row(number) is some(screen)
    and booking.is_held == (screen.hold is not none)
    and (screen.taken_for == slot or offers.get(slot)?.number == number)
}
