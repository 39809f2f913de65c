// What the open jobs' colors are to do with the free screens. A plan is worked out afresh for each
// query and never saved, so it can't fall out of step with the jobs and screens.
import ../share/orders { Slot }
import ../share/stages { ScreenNumber }
import ./matching { Need, Source, can_supply, is_better }
import ./rows { Design, Job, Screen }
import ./state { State }

pub data Pick { source: Source, number: ScreenNumber, screen: Screen }

// `offers` are for the colors that have no screen. A color that has taken a blank one is offered
// nothing, but until that's exposed, a stencil of its design is kept off the wash list.
pub data Plan { offers: Map<Slot, Pick>, kept_stencils: Map<Slot, ScreenNumber> }

// These are in date order, and then in the order that they were entered.
pub fn open_jobs(db: State) -> List<(Int, Job)> {
  claim every entry in result {
    identical(db.jobs.row(entry.0), some(entry.1)) and entry.1.status is :open
  }

  claim every number: Int {
    if db.jobs.row(number)?.status == :open {
      any entry in result { entry.0 == number }
    }
  }

  claim every i in 0..result.size {
    every j in 0..i { goes_before(db, result[j].0, result[i].0) }
  }

  // The index has this order too, but a proof can't tell how it breaks a tie or that it has no
  // repeats.
  by_number = db.jobs.all_by(it => it.open_by_date).to_map()
  by_number
    .map((number, job) => (number, job))
    .sorted_by(((number, job)) => (job.order.date, number))
}

pub spec fn goes_before(db: State, first: Int, second: Int) -> Bool {
  db.jobs.row(first) is some(a)
    and db.jobs.row(second) is some(b)
    and (a.order.date < b.order.date or (a.order.date == b.order.date and first < second))
}

// The mesh and design that a color has yet to expose. That's none if it's exposed, or isn't part of
// an open job.
pub spec fn need_of(db: State, slot: Slot) -> Need? {
  job = try db.jobs.row(slot.job)
  ink = try job.order.inks.first_where(it => it.id == slot.ink)
  if job.status is not :open or is_exposed(db, slot) { return none }
  Need { mesh: ink.mesh, design: Design { original: job.original, ink: ink.id } }
}

spec fn is_exposed(db: State, slot: Slot) -> Bool {
  any number: ScreenNumber {
    db.screens.row(number) is some(screen) and screen.taken_for == slot and screen.stage is :exposed
  }
}

pub fn plan_for(db: State) -> Plan {
  spec offers = result.offers
  spec kept_stencils = result.kept_stencils

  // No taken screen is offered, and none is washed out unless it's finished with and isn't held.
  claim every _, pick in offers {
    db.screens.row(pick.number) is some(saved)
      and saved.taken_for is none
      and (pick.source is not :washing or (saved.stage is :finished and saved.hold is none))
  }

  // Only an open job's color that has no screen is offered one, which has its mesh and will do.
  claim every slot, pick in offers {
    identical(db.screens.row(pick.number), some(pick.screen))
      and not db.has_screen_for(slot)
      and need_of(db, slot) is some(need)
      and can_supply(pick.source, pick.screen, need)
  }

  // Only a color that has a blank screen keeps a stencil, which is free and has its design and
  // mesh.
  claim every slot, number in kept_stencils { could_keep(db, slot, number) }

  // No screen is offered twice, kept twice, or both offered and kept.
  claim every slot, pick in offers {
    every other, rival in offers { other == slot or rival.number != pick.number }
  }

  claim every slot, number in kept_stencils {
    (every other, rival in kept_stencils { other == slot or rival != number })
      and every _, pick in offers { pick.number != number }
  }

  // Screens go in date order, and no more are washed out than are needed. If a screen would be less
  // work for a color than what it's offered, then the same job or an earlier one has been offered
  // it, or else it would have to be washed out while its design is wanted.
  claim every slot: Slot {
    every number: ScreenNumber {
      every source: Source {
        if would_rather_have(db, result, slot, number, source) {
          is_spoken_for(db, result, slot, number, source)
        }
      }
    }
  }

  // A color that could keep a stencil does, unless each is offered for its design or is kept for
  // the same job or an earlier one.
  claim every slot: Slot {
    every number: ScreenNumber {
      if could_keep(db, slot, number) and not kept_stencils.has(slot) {
        is_reused(result, number) or is_kept_ahead_of(db, result, slot, number)
      }
    }
  }

  // Nobody is sent to wash out the last stencil that an open job could use.
  claim every _, pick in offers {
    if pick.source is :washing { not is_last_needed_stencil(db, pick.number) }
  }

  (needs, keepers) = unexposed_colors(db)
  rack = preferred_first(db)
  screens = rack.map(((_, screen)) => screen)
  shares = matching.share_out(needs.values(), keepers.values(), screens)
  picks = shares.offers.map(offered => offered.map(offer => {
    Pick { source: offer.source, number: rack[offer.at].0, screen: rack[offer.at].1 }
  }))

  stencils = shares.kept_stencils.map(kept => kept.map(at => rack[at].0))
  planned = Plan { offers: by_slot(needs, picks), kept_stencils: by_slot(keepers, stencils) }

  // The plan and the shares match one to one.
  prove every slot, pick in planned.offers {
    any j, other in needs.keys() {
      other == slot and shares.offers[j] is some(offer) and rack[offer.at].0 == pick.number
    }
  }

  prove every j, offered in shares.offers {
    if offered is some(offer) {
      planned.offers.get(needs.keys()[j]) is some(pick)
        and pick.number == rack[offer.at].0
        and pick.source == offer.source
    }
  }

  prove every slot, number in planned.kept_stencils {
    any k, other in keepers.keys() {
      other == slot and shares.kept_stencils[k] is some(at) and rack[at].0 == number
    }
  }

  prove every k, kept in shares.kept_stencils {
    if kept is some(at) { planned.kept_stencils.get(keepers.keys()[k]) == rack[at].0 }
  }

  // An earlier place in either list means the same job, or an earlier one.
  prove every i, slot in needs.keys() {
    every at, entry in rack {
      every source: Source {
        if can_supply(source, screens[at], needs.values()[i])
            and is_better(source, shares.offers[i]?.source) {
          is_spoken_for(db, planned, slot, entry.0, source)
        }
      }
    }
  }

  prove every k, slot in keepers.keys() {
    every at, entry in rack {
      if can_supply(:same_design, screens[at], keepers.values()[k])
          and shares.kept_stencils[k] is none {
        is_reused(planned, entry.0) or is_kept_ahead_of(db, planned, slot, entry.0)
      }
    }
  }

  // A stencil that's wanted is only washed out if there's another, and then it isn't the last.
  prove every slot: Slot {
    every stencil in screens {
      if is_yet_to_expose(db, slot, stencil) and stencil.taken_for is none {
        (any i, it in needs.keys() {
          it == slot and matching.is_stencil_for(stencil, needs.values()[i])
        })
          or any k, it in keepers.keys() {
            it == slot and matching.is_stencil_for(stencil, keepers.values()[k])
          }
      }
    }
  }

  prove every at, stencil in screens {
    every own, other in screens {
      every need: Need {
        if own != at
            and matching.is_stencil_for(stencil, need)
            and matching.is_stencil_for(other, need) {
          not is_last_needed_stencil(db, rack[at].0)
        }
      }
    }
  }

  prove every offered in shares.offers {
    if offered is some(offer) and offer.source is :washing {
      not is_last_needed_stencil(db, rack[offer.at].0)
    }
  }

  planned
}

// Pairs each color with the entry at its place in the list, and leaves out those that have none.
fn by_slot<T: Copy + Owned>(colors: Map<Slot, Need>, entries: [T?]) -> Map<Slot, T> {
  proved require entries.size == colors.size
  claim every i, slot in colors.keys() { identical(result.get(slot), entries[i]) }
  claim every slot, _ in result { colors.has(slot) }

  var paired = Map<Slot, T>()
  slots = colors.keys()
  for i, slot in slots {
    invariant every j, other in slots {
      identical(paired.get(other), if j < i { entries[j] } else { none })
    }

    if entries[i] is some(entry) { paired[slot] = entry }
  }

  paired
}

// No job is offered a blank screen while one with an earlier date is short of that mesh.
pub proof fn nobody_jumps_the_queue(db: State, early: Slot, late: Slot) {
  require db.jobs.row(early.job) is some(a)
    and db.jobs.row(late.job) is some(b)
    and a.order.date < b.order.date

  claim if plan_for(db) returns planned {
    if planned.offers.get(late) is some(pick)
        and pick.screen.stage is :clean | :coated
        and need_of(db, early)?.mesh == pick.screen.mesh
        and not db.has_screen_for(early) {
      planned.offers.get(early) is some(own) and own.source is not :washing
    }
  }
}

// Nobody is sent to wash out a screen while a blank one of that mesh lies idle.
pub proof fn nothing_is_washed_in_vain(db: State, slot: Slot, number: ScreenNumber, blank: Screen) {
  require db.screens.row(number) == blank
    and blank.stage is :clean | :coated
    and blank.taken_for is none

  claim if plan_for(db) returns planned {
    if planned.offers.get(slot) is some(pick)
        and pick.source is :washing
        and pick.screen.mesh == blank.mesh {
      any _, other in planned.offers { other.number == number }
    }
  }
}

// Whether the screen has the design and mesh of an open job's color, while that color has no
// exposed screen, and no other free screen has them.
pub spec fn is_last_needed_stencil(db: State, number: ScreenNumber) -> Bool {
  stencil = db.screens.row(number) else return false
  is_last = every other: ScreenNumber {
    if other != number and db.screens.row(other) is some(screen) and screen.taken_for is none {
      screen.mesh != stencil.mesh or screen.design != stencil.design
    }
  }

  is_last and any slot: Slot { is_yet_to_expose(db, slot, stencil) }
}

spec fn is_yet_to_expose(db: State, slot: Slot, stencil: Screen) -> Bool {
  db.jobs.row(slot.job) is some(job)
    and job.status is :open
    and stencil.design == Design { original: job.original, ink: slot.ink }
    and any ink in job.order.inks { ink.id == slot.ink and ink.mesh == stencil.mesh }
    and not is_exposed(db, slot)
}

spec fn could_keep(db: State, slot: Slot, number: ScreenNumber) -> Bool {
  db.has_screen_for(slot)
    and need_of(db, slot) is some(need)
    and db.screens.row(number) is some(screen)
    and can_supply(:same_design, screen, need)
}

spec fn would_rather_have(
  db: State,
  planned: Plan,
  slot: Slot,
  number: ScreenNumber,
  source: Source,
) -> Bool {
  not db.has_screen_for(slot)
    and need_of(db, slot) is some(need)
    and db.screens.row(number) is some(screen)
    and can_supply(source, screen, need)
    and is_better(source, planned.offers.get(slot)?.source)
}

spec fn is_spoken_for(
  db: State,
  planned: Plan,
  slot: Slot,
  number: ScreenNumber,
  source: Source,
) -> Bool {
  is_offered_ahead = any other, pick in planned.offers {
    pick.number == number and is_no_later(db, other, slot)
  }

  is_kept = any _, kept in planned.kept_stencils { kept == number }
  is_offered_ahead or (source is :washing and (is_reused(planned, number) or is_kept))
}

spec fn is_reused(planned: Plan, number: ScreenNumber) -> Bool {
  any _, pick in planned.offers { pick.number == number and pick.source is :same_design }
}

spec fn is_kept_ahead_of(db: State, planned: Plan, slot: Slot, number: ScreenNumber) -> Bool {
  any other, kept in planned.kept_stencils { kept == number and is_no_later(db, other, slot) }
}

spec fn is_no_later(db: State, first: Slot, second: Slot) -> Bool {
  first.job == second.job or goes_before(db, first.job, second.job)
}

// Gives the colors that have no screen, and then those that have a blank one.
fn unexposed_colors(db: State) -> (Map<Slot, Need>, Map<Slot, Need>) {
  claim every slot: Slot {
    result.0.get(slot) == if db.has_screen_for(slot) { none } else { need_of(db, slot) }
  }

  claim every slot: Slot {
    result.1.get(slot) == if db.has_screen_for(slot) { need_of(db, slot) } else { none }
  }

  claim is_in_date_order(db, result.0.keys()) and is_in_date_order(db, result.1.keys())

  var needs = Map<Slot, Need>(), keepers = Map<Slot, Need>()
  unexposed = all_needs(db)
  (slots, wanted) = (unexposed.keys(), unexposed.values())
  for done, slot in slots {
    invariant every other, need in needs {
      not db.has_screen_for(other) and any j in 0..done { (slots[j], wanted[j]) == (other, need) }
    }

    invariant every other, need in keepers {
      db.has_screen_for(other) and any j in 0..done { (slots[j], wanted[j]) == (other, need) }
    }

    invariant every j in 0..done { needs.has(slots[j]) or keepers.has(slots[j]) }
    invariant is_in_date_order(db, needs.keys()) and is_in_date_order(db, keepers.keys())

    if db.screen_for(slot) is none {
      needs[slot] = wanted[done]
    } else {
      keepers[slot] = wanted[done]
    }
  }

  (needs, keepers)
}

fn all_needs(db: State) -> Map<Slot, Need> {
  claim every slot: Slot { result.get(slot) == need_of(db, slot) }
  claim is_in_date_order(db, result.keys())

  var needs = Map<Slot, Need>()
  queue = open_jobs(db)
  for done, (number, job) in queue {
    // `needs` has just the unexposed colors of the jobs that are done.
    invariant every slot, need in needs {
      need_of(db, slot) == need and any j in 0..done { queue[j].0 == slot.job }
    }

    invariant every j in 0..done {
      every slot: Slot {
        if slot.job == queue[j].0 and need_of(db, slot) is not none { needs.has(slot) }
      }
    }

    spec earlier = needs
    for at, ink in job.order.inks {
      invariant every slot, need in needs {
        need_of(db, slot) == need and (earlier.has(slot) or slot.job == number)
      }

      invariant every k in 0..at {
        slot = Slot { job: number, ink: job.order.inks[k].id }
        needs.has(slot) or is_exposed(db, slot)
      }

      invariant is_in_date_order(db, needs.keys())

      slot = Slot { job: number, ink: ink.id }
      if db.screen_for(slot)?.1.stage != :exposed {
        needs[slot] = Need { mesh: ink.mesh, design: job.design_for(ink.id) }
      }
    }
  }

  needs
}

spec fn is_in_date_order(db: State, slots: [Slot]) -> Bool {
  every i, slot in slots {
    every j in 0..i { is_no_later(db, slots[j], slot) }
  }
}

// A design that was printed lately is the likeliest to be wanted again, so it's washed out last. If
// two screens have the same design, using the held one leaves the other free to wash. The sort is
// stable, so blank screens stay in the order of their numbers.
fn preferred_first(db: State) -> List<(ScreenNumber, Screen)> {
  claim every entry in result { identical(db.screens.row(entry.0), some(entry.1)) }
  claim every number: ScreenNumber {
    if db.screens.row(number) is not none {
      any entry in result { entry.0 == number }
    }
  }

  claim every i in 0..result.size {
    every j in 0..i { result[j].0 != result[i].0 }
  }

  rack = db.screens.all().to_list()
  usable = Set.of(rack.filter(entry => has_usable_design(db, entry.1)).map(entry => entry.0))
  rack.sorted_by(((number, screen)) => {
    last_touched = if screen.stage is :finished { screen.revision[..] } else { "" }
    (screen.hold is none, usable.has(number), last_touched)
  })
}

// A closed job counts too, since it can be repeated or reopened.
fn has_usable_design(db: State, screen: Screen) -> Bool {
  design = screen.design else return false
  for row in db.jobs.all_with_key(it => it.original, design.original) {
    if row.value().order.inks.any(it => it.id == design.ink and it.mesh == screen.mesh) {
      return true
    }
  }

  false
}
