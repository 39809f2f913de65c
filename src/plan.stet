// Which free screen each open job's colors are offered, or have kept for them. A plan is worked out
// afresh for each query and never saved, so it can't fall out of step with the jobs and screens.
import ../share/orders { Slot }
import ../share/stages { ScreenNumber }
import ./matching { Need, Offer, Source, can_supply, is_better, spares }
import ./rows { Design, Job, Screen }
import ./state { State }

pub data Pick { source: Source, number: ScreenNumber, screen: Screen }

// These are in date order, and then in the order that they were entered.
pub fn open_jobs(db: State) -> List<(Int, Job)> {
  claim every entry in result {
    identical(db.jobs.row(entry.0), some(entry.1)) and entry.1.status is :open
  }

  claim every number: Int {
    if db.jobs.row(number)?.status == :open {
      any entry in result { entry.0 == number }
    }
  }

  claim every i in 0..result.size {
    every j in 0..i { goes_before(db, result[j].0, result[i].0) }
  }

  // The index has this order too, but a proof can't tell how it breaks a tie or that it has no
  // repeats.
  by_number = db.jobs.all_by(it => it.open_by_date).to_map()
  by_number
    .map((number, job) => (number, job))
    .sorted_by(((number, job)) => (job.order.date, number))
}

pub spec fn goes_before(db: State, first: Int, second: Int) -> Bool {
  db.jobs.row(first) is some(a)
    and db.jobs.row(second) is some(b)
    and (a.order.date < b.order.date or (a.order.date == b.order.date and first < second))
}

// What a color is waiting for. That's none if it's exposed, or isn't part of an open job.
pub spec fn need_of(db: State, slot: Slot) -> Need? {
  job = try db.jobs.row(slot.job)
  ink = try job.order.inks.first_where(it => it.id == slot.ink)
  if job.status is not :open or is_exposed(db, slot) { return none }
  design = Design { original: job.original, ink: ink.id }
  Need { mesh: ink.mesh, design, has_blank: db.has_screen_for(slot) }
}

spec fn is_exposed(db: State, slot: Slot) -> Bool {
  any number: ScreenNumber {
    db.screens.row(number) is some(screen) and screen.taken_for == slot and screen.stage is :exposed
  }
}

pub fn picks(db: State) -> Map<Slot, Pick> {
  // No taken screen is offered, and none is washed out unless it's finished with and isn't held.
  claim every _, pick in result {
    db.screens.row(pick.number) is some(saved)
      and saved.taken_for is none
      and (pick.source is not :washing or (saved.stage is :finished and saved.hold is none))
  }

  // Only a color that's waiting is offered a screen, which has its mesh and will do for it.
  claim every slot, pick in result {
    identical(db.screens.row(pick.number), some(pick.screen))
      and need_of(db, slot) is some(need)
      and can_supply(pick.source, pick.screen, need)
  }

  // No screen is offered twice.
  claim every slot, pick in result {
    every other, rival in result { other == slot or rival.number != pick.number }
  }

  // Screens go in date order, and no more are washed out than are needed. If a screen would be less
  // work for a color than what it's offered, then the same job or an earlier one has been offered
  // it, or else it's being spared for its design.
  claim every slot: Slot {
    every number: ScreenNumber {
      every source: Source {
        if would_rather_have(db, result, slot, number, source) {
          is_spoken_for(db, result, slot, number, source)
        }
      }
    }
  }

  // Nobody is sent to wash out the last stencil that an open job could use.
  claim every _, pick in result {
    if pick.source is :washing { not is_last_needed_stencil(db, pick.number) }
  }

  (needs, rack) = (unmet_needs(db), preferred_first(db))
  slots = needs.keys()
  (wanted, screens) = (needs.values(), rack.map(((_, screen)) => screen))
  offers = matching.share_out(wanted, screens)
  var picked = Map<Slot, Pick>()
  for i, offered in offers {
    invariant every j, slot in slots {
      identical(picked.get(slot), if j < i { pick_for(offers[j], rack) } else { none })
    }

    offer = offered else continue
    (number, screen) = rack[offer.at]
    picked[slots[i]] = Pick { source: offer.source, number, screen }
  }

  // The picks and the offers match one to one.
  prove every slot, pick in picked {
    any j in 0..slots.size {
      slots[j] == slot and offers[j] is some(offer) and rack[offer.at].0 == pick.number
    }
  }

  prove every j, offered in offers {
    if offered is some(offer) {
      picked.get(slots[j]) is some(pick)
        and pick.number == rack[offer.at].0
        and pick.source == offer.source
    }
  }

  // An earlier place among the needs means the same job, or an earlier one.
  prove every i, slot in slots {
    every at, entry in rack {
      every source: Source {
        if can_supply(source, screens[at], wanted[i]) and is_better(source, offers[i]?.source) {
          is_spoken_for(db, picked, slot, entry.0, source)
        }
      }
    }
  }

  prove every slot: Slot {
    every stencil in screens {
      if is_yet_to_expose(db, slot, stencil) and stencil.taken_for is none {
        any i in 0..slots.size {
          slots[i] == slot and matching.is_stencil_for(stencil, wanted[i])
        }
      }
    }
  }

  prove every offered in offers {
    if offered is some(offer) and offer.source is :washing {
      not is_last_needed_stencil(db, rack[offer.at].0)
    }
  }

  picked
}

// No job is offered a blank screen while one with an earlier date has to wait for that mesh.
pub proof fn nobody_jumps_the_queue(db: State, early: Slot, late: Slot) {
  require db.jobs.row(early.job) is some(a)
    and db.jobs.row(late.job) is some(b)
    and a.order.date < b.order.date

  claim if picks(db) returns picked {
    if picked.get(late) is some(pick)
        and pick.screen.stage is :clean | :coated
        and need_of(db, early)?.mesh == pick.screen.mesh
        and not db.has_screen_for(early) {
      picked.get(early) is some(own) and own.source is not :washing
    }
  }
}

// Nobody is sent to wash out a screen while a blank one of that mesh lies idle.
pub proof fn nothing_is_washed_in_vain(db: State, slot: Slot, number: ScreenNumber, blank: Screen) {
  require db.screens.row(number) == blank
    and blank.stage is :clean | :coated
    and blank.taken_for is none

  claim if picks(db) returns picked {
    if picked.get(slot) is some(pick)
        and pick.source is :washing
        and pick.screen.mesh == blank.mesh {
      any _, other in picked { other.number == number }
    }
  }
}

// Whether the screen has the design and mesh of an open job's color, while that color has no
// exposed screen, and no other free screen has them.
pub spec fn is_last_needed_stencil(db: State, number: ScreenNumber) -> Bool {
  stencil = db.screens.row(number) else return false
  is_last = every other: ScreenNumber {
    if other != number and db.screens.row(other) is some(screen) and screen.taken_for is none {
      screen.mesh != stencil.mesh or screen.design != stencil.design
    }
  }

  is_last and any slot: Slot { is_yet_to_expose(db, slot, stencil) }
}

spec fn is_yet_to_expose(db: State, slot: Slot, stencil: Screen) -> Bool {
  db.jobs.row(slot.job) is some(job)
    and job.status is :open
    and stencil.design == Design { original: job.original, ink: slot.ink }
    and any ink in job.order.inks { ink.id == slot.ink and ink.mesh == stencil.mesh }
    and not is_exposed(db, slot)
}

spec fn pick_for(offered: Offer?, rack: [(ScreenNumber, Screen)]) -> Pick? {
  offer = try offered
  (number, screen) = try rack.get(offer.at)
  Pick { source: offer.source, number, screen }
}

spec fn would_rather_have(
  db: State,
  picked: Map<Slot, Pick>,
  slot: Slot,
  number: ScreenNumber,
  source: Source,
) -> Bool {
  need_of(db, slot) is some(need)
    and db.screens.row(number) is some(screen)
    and can_supply(source, screen, need)
    and is_better(source, picked.get(slot)?.source)
}

spec fn is_spoken_for(
  db: State,
  picked: Map<Slot, Pick>,
  slot: Slot,
  number: ScreenNumber,
  source: Source,
) -> Bool {
  any other, pick in picked {
    pick.number == number
      and (other.job == slot.job
        or goes_before(db, other.job, slot.job)
        or spares(pick.source, source))
  }
}

fn unmet_needs(db: State) -> Map<Slot, Need> {
  claim every slot: Slot { result.get(slot) == need_of(db, slot) }
  claim is_in_date_order(db, result.keys())

  var needs = Map<Slot, Need>()
  queue = open_jobs(db)
  for done, (number, job) in queue {
    // `needs` has just the waiting colors of the jobs that are done.
    invariant every slot, need in needs {
      need_of(db, slot) == need and any j in 0..done { queue[j].0 == slot.job }
    }

    invariant every j in 0..done {
      every slot: Slot {
        if slot.job == queue[j].0 and need_of(db, slot) is not none { needs.has(slot) }
      }
    }

    spec earlier = needs
    for at, ink in job.order.inks {
      invariant every slot, need in needs {
        need_of(db, slot) == need and (earlier.has(slot) or slot.job == number)
      }

      invariant every k in 0..at {
        slot = Slot { job: number, ink: job.order.inks[k].id }
        needs.has(slot) or is_exposed(db, slot)
      }

      invariant is_in_date_order(db, needs.keys())

      slot = Slot { job: number, ink: ink.id }
      stage = db.screen_for(slot)?.1.stage
      if stage != :exposed {
        design = job.design_for(ink.id)
        needs[slot] = Need { mesh: ink.mesh, design, has_blank: stage is not none }
      }
    }
  }

  needs
}

spec fn is_in_date_order(db: State, slots: [Slot]) -> Bool {
  every i, slot in slots {
    every j in 0..i {
      slots[j].job == slot.job or goes_before(db, slots[j].job, slot.job)
    }
  }
}

// A design that was printed lately is the likeliest to be wanted again, so it's washed out last. If
// two screens have the same design, using the held one leaves the other free to wash. The sort is
// stable, so blank screens stay in the order of their numbers.
fn preferred_first(db: State) -> List<(ScreenNumber, Screen)> {
  claim every entry in result { identical(db.screens.row(entry.0), some(entry.1)) }
  claim every number: ScreenNumber {
    if db.screens.row(number) is not none {
      any entry in result { entry.0 == number }
    }
  }

  claim every i in 0..result.size {
    every j in 0..i { result[j].0 != result[i].0 }
  }

  rack = db.screens.all().to_list()
  usable = Set.of(rack.filter(entry => has_usable_design(db, entry.1)).map(entry => entry.0))
  rack.sorted_by(((number, screen)) => {
    last_touched = if screen.stage is :finished { screen.revision[..] } else { "" }
    (screen.hold is none, usable.has(number), last_touched)
  })
}

// A closed job counts too, since it can be repeated or reopened.
fn has_usable_design(db: State, screen: Screen) -> Bool {
  design = screen.design else return false
  for row in db.jobs.all_with_key(it => it.original, design.original) {
    if row.value().order.inks.any(it => it.id == design.ink and it.mesh == screen.mesh) {
      return true
    }
  }

  false
}
