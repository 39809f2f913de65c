// Which free screen each open job's colors are offered. A plan is worked out afresh for each query
// and never saved, so it can't fall out of step with the jobs and screens.
import ../share/orders { Slot }
import ../share/stages { ScreenNumber }
import ./matching { Need, Source }
import ./rows { Job, Screen }
import ./state { State }

pub data Pick { source: Source, number: ScreenNumber, screen: Screen }

// These are in date order, and then in the order that they were entered.
pub fn open_jobs(db: State) -> List<(Int, Job)> { db.jobs.all_by(it => it.open_by_date).to_list() }

pub fn picks(db: State) -> Map<Slot, Pick> {
  // This says of the saved rows what `share_out` says of its lists.
  claim every _, pick in result {
    db.screens.row(pick.number) is some(saved)
      and saved.taken_for is none
      and (pick.source is not :washing or (saved.stage is :finished and saved.hold is none))
  }

  (needs, rack) = (unmet_needs(db), preferred_first(db))
  slots = needs.keys()
  var picked = Map<Slot, Pick>()
  for i, offered in matching.share_out(needs.values(), rack.map(((_, screen)) => screen)) {
    offer = offered else continue
    (number, screen) = rack[offer.at]
    picked[slots[i]] = Pick { source: offer.source, number, screen }
  }

  picked
}

fn unmet_needs(db: State) -> Map<Slot, Need> {
  var needs = Map<Slot, Need>()
  for (number, job) in open_jobs(db) {
    for ink in job.order.inks {
      slot = Slot { job: number, ink: ink.id }
      if db.screen_for(slot) is none {
        needs[slot] = Need { mesh: ink.mesh, design: job.design_for(ink.id) }
      }
    }
  }

  needs
}

// A design that was printed lately is the likeliest to be wanted again, so it's washed out last. If
// two screens have the same design, using the held one leaves the other free to wash. The sort is
// stable, so blank screens stay in the order of their numbers.
fn preferred_first(db: State) -> List<(ScreenNumber, Screen)> {
  db.screens.all().to_list().sorted_by(((_, screen)) => {
    last_touched = if screen.stage is :finished { screen.revision[..] } else { "" }
    (screen.hold is none, screen.design is not none, last_touched)
  })
}
