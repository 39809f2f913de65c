// Helpers that turn the plain shop's values into the app's, and back, so that the two can be
// compared.
import time
import ../share/schedules { Schedule }
import ./board { JobCard }
import ./plain_board { PlainCard, PlainColor }
import ./plain_shop { PlainShop }
import ./plain_waits { PlainWait }
import ./rows { Design, Job, Screen }
import ./state { State }

pub fn as_state(shop: PlainShop) -> State {
  var db = State { turnaround: shop.turnaround }
  for job in shop.jobs {
    db.jobs.put(job.number, Job { order: job.order, status: job.status, original: job.original })
  }

  for it in shop.screens {
    db.screens.put(it.number, Screen {
      mesh: it.mesh,
      stage: it.stage,
      taken_for: it.color,
      design: it.design.map(((original, ink)) => Design { original, ink }),
      hold: if it.is_held { "May" } else { none },
      revision: it.touched.zero_pad(4),
    })
  }

  db
}

pub fn as_plain_card(card: JobCard) -> PlainCard {
  colors = card.colors.map(it => PlainColor {
    slot: it.slot,
    progress: it.progress,
    screen: it.screen.map(screen => Int(screen.number)),
    kept_stencil: it.kept_stencil.map(number => Int(number)),
  })

  PlainCard { job: card.job.number, readiness: card.readiness, colors }
}

// Gives the waits that a page works out from this schedule.
pub fn as_plain_waits(schedule: Schedule, today: time.Date) -> List<PlainWait> {
  schedule.waiters_on(today).values().map(it => PlainWait {
    slot: it.slot,
    screen: it.wait.screen,
    giver: it.wait.giver,
    due: it.wait.due,
    is_giver_short: it.is_giver_short,
  })
}
