// What a page needs in order to look ahead: every color of every open job, in the board's order.
import ../share/look_ahead { Booking }
import ../share/orders { Ink, Slot }
import ../share/schedules { Schedule }
import ./plan { Pick }
import ./rows { Job }
import ./state { State }

pub fn schedule_for(db: State, picks: Map<Slot, Pick>) -> Schedule {
  queue = plan.open_jobs(db)
  Schedule {
    turnaround: db.turnaround,
    bookings: queue.flat_map(((number, job)) => {
      job.order.inks.map(ink => booking_for(db, picks, number, job, ink))
    }),
    job_names: Map.of(queue, ((number, job)) => (number, Text(job.order.name))),
  }
}

fn booking_for(db: State, picks: Map<Slot, Pick>, number: Int, job: Job, ink: Ink) -> Booking {
  slot = Slot { job: number, ink: ink.id }
  supply = db.screen_for(slot) else picks.get(slot).map(pick => (pick.number, pick.screen))
  Booking {
    slot,
    date: job.order.date,
    mesh: ink.mesh,
    original: job.original,
    will_repeat: job.order.will_repeat,
    screen: supply?.0,
    is_held: supply?.1.hold is not none,
  }
}
