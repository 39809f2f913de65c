// Shares out the free screens among the colors that have no exposed one. This knows nothing of the
// store: plan.stet puts the colors in date order, and the screens in the order that it prefers
// them.
import ../share/stages { Mesh }
import ./rows { Design, Screen }

// A color that has taken a blank screen only needs its stencil to be kept.
pub data Need { mesh: Mesh, design: Design, has_blank: Bool = false }

// Where a color's screen can come from, with the least work first. A stencil is `kept` for a color
// that has a blank screen, and the rest are for those that have none.
pub type Source = same_design | kept | coated | clean | washing

// `at` is the screen's position in the rack.
pub data Offer { source: Source, at: Size }

// Gives an offer for each need, or none if the shop has nothing for it.
pub fn share_out(needs: [Need], rack: [Screen]) -> List<Offer?> {
  claim result.size == needs.size

  // An offered screen is free and has the right mesh, and nobody else is offered it.
  claim every i, offered in result {
    if offered is some(offer) {
      offer.at < rack.size
        and is_free_for(rack[offer.at], needs[i])
        and every j in 0..i { result[j]?.at != offer.at }
    }
  }

  // Only a finished screen is suggested for washing, and never one that's held. Any other is blank,
  // or has the very design that's needed.
  claim every i, offered in result {
    if offered is some(offer) and rack.get(offer.at) is some(screen) {
      if offer.source is :washing {
        screen.stage is :finished and screen.hold is none
      } else {
        screen.stage is :clean | :coated or screen.design == needs[i].design
      }
    }
  }

  // A color only waits for washing, or goes without, if each blank screen went to an earlier one.
  claim every i, offered in result {
    every at, screen in rack {
      if (offered is none or offered?.source == :washing)
          and not needs[i].has_blank
          and is_free_for(screen, needs[i])
          and screen.stage is :clean | :coated {
        any j in 0..i { result[j]?.at == at }
      }
    }
  }

  // It only goes without if each screen that could be washed for it went to an earlier color, or
  // is wanted for its design.
  claim every i, offered in result {
    every at, screen in rack {
      if offered is none
          and not needs[i].has_blank
          and is_free_for(screen, needs[i])
          and screen.stage is :finished
          and screen.hold is none {
        any j in 0..result.size {
          result[j]?.at == at and (j < i or result[j]?.source is some(:same_design | :kept))
        }
      }
    }
  }

  // Each offer says truly what has to be done to its screen.
  claim every i, offered in result {
    if offered is some(offer) { can_supply(offer.source, rack[offer.at], needs[i]) }
  }

  // A color only misses a screen that would be less work if that went to an earlier color, or is
  // wanted for its design by one that needs that more.
  claim every source: Source {
    every i, need in needs {
      every at, screen in rack {
        if can_supply(source, screen, need) and is_better(source, result[i]?.source) {
          any j, other in result {
            other is some(offer) and offer.at == at and (j < i or spares(offer.source, source))
          }
        }
      }
    }
  }

  // A stencil is only washed out if each color that has its design has been given another.
  claim every offered in result {
    if offered is some(offer) and offer.source is :washing {
      every i, need in needs {
        if is_stencil_for(rack[offer.at], need) {
          result[i] is some(own) and is_stencil_for(rack[own.at], need) and own.at != offer.at
        }
      }
    }
  }

  var deal = Deal { offers: List<Offer?>.filled(needs.size, none) }
  deal_round(edit deal, :same_design, needs, rack)
  deal_round(edit deal, :kept, needs, rack)
  deal_round(edit deal, :coated, needs, rack)
  deal_round(edit deal, :clean, needs, rack)
  deal_round(edit deal, :washing, needs, rack)
  deal.offers
}

spec fn is_free_for(screen: Screen, need: Need) -> Bool {
  screen.taken_for is none and screen.mesh == need.mesh
}

pub spec fn is_stencil_for(screen: Screen, need: Need) -> Bool {
  is_free_for(screen, need) and screen.design == need.design
}

// The claims use this, and the code uses `fits`, so that one slip can't change both.
pub spec fn can_supply(source: Source, screen: Screen, need: Need) -> Bool {
  is_free_for(screen, need) and need.has_blank == (source is :kept) and match screen.stage {
    :clean => source is :clean
    :coated => source is :coated
    :exposed => false
    :finished => (source is :same_design | :kept and screen.design == need.design)
      or (source is :washing and screen.hold is none)
  }
}

// Whether a screen from `source` is less work than what was offered. Any is better than none.
pub spec fn is_better(source: Source, offered: Source?) -> Bool {
  match offered {
    none => true
    some(:washing) => source is not :washing
    some(:clean) => source is :same_design | :coated
    some(:coated) => source is :same_design
    some(:same_design | :kept) => false
  }
}

// Whether one color has the design on a screen that another would have washed out, or uses one that
// another would only have kept.
pub spec fn spares(used_as: Source, wanted_as: Source) -> Bool {
  (used_as, wanted_as) is (:same_design | :kept, :washing) | (:same_design, :kept)
}

// `receivers` says which need each offered screen went to.
type Deal { offers: List<Offer?>, receivers: Map<Size, Size> = Map() }
  claim every i, offered in @offers {
    if offered is some(offer) { @receivers.get(offer.at) == i }
  }
  claim every at, i in @receivers { i < @offers.size and @offers[i]?.at == at }

// Offers one source's screens to the needs that have none yet, earliest first.
fn deal_round(edit deal: Deal, source: Source, needs: [Need], rack: [Screen]) {
  proved require is_dealt(deal, needs, rack, Int(source), 0)
  claim is_dealt(deal, needs, rack, Int(source) + 1, 0)

  for i, need in needs {
    invariant is_dealt(deal, needs, rack, Int(source), i)

    if deal.offers[i] is not none or not serves(source, need) { continue }
    at = first_unoffered(deal, source, need, rack) else continue
    deal.give(i, Offer { source, at })
  }
}

fn Deal.give(edit self, need_at: Size, offer: Offer) {
  require need_at < @offers.size and @offers[need_at] is none and not @receivers.has(offer.at)

  @offers[need_at] = offer
  @receivers[offer.at] = need_at
}

fn first_unoffered(deal: Deal, source: Source, need: Need, rack: [Screen]) -> Size? {
  claim if result is some(at) {
    at < rack.size and fits(source, rack[at], need) and not deal.receivers.has(at)
  } else {
    every at, screen in rack {
      if fits(source, screen, need) { deal.receivers.has(at) }
    }
  }

  for at, screen in rack {
    if fits(source, screen, need) and not deal.receivers.has(at) { return at }
  }

  none
}

fn serves(source: Source, need: Need) -> Bool { need.has_blank == (source is :kept) }

pub fn fits(source: Source, screen: Screen, need: Need) -> Bool {
  if screen.mesh != need.mesh or screen.taken_for is not none { return false }
  if not serves(source, need) { return false }
  match source {
    :same_design | :kept => screen.design == need.design
    :coated => screen.stage is :coated
    :clean => screen.stage is :clean
    :washing => screen.stage is :finished and screen.hold is none
  }
}

// What's true when the deal has reached need `next` in round `round`. Each offer fits, and a need
// has only missed a screen that had already gone when its turn came.
spec fn is_dealt(deal: Deal, needs: [Need], rack: [Screen], round: Int, next: Int) -> Bool {
  deal.offers.size == needs.size
    and every i, offered in deal.offers {
      if offered is some(offer) {
        offer.at < rack.size
          and fits(offer.source, rack[offer.at], needs[i])
          and comes_before(offer.source, i, round, next)
      }
    }
    and every source: Source {
      every i, need in needs {
        every at, screen in rack {
          if comes_before(source, i, round, next) and fits(source, screen, need) {
            is_served_by(deal, i, source) or had_gone(deal, at, source, i)
          }
        }
      }
    }
}

spec fn comes_before(source: Source, i: Int, round: Int, next: Int) -> Bool {
  Int(source) < round or (Int(source) == round and i < next)
}

spec fn is_served_by(deal: Deal, i: Int, source: Source) -> Bool {
  deal.offers.get(i) is some(some(offer)) and Int(offer.source) <= Int(source)
}

spec fn had_gone(deal: Deal, at: Size, source: Source, i: Int) -> Bool {
  deal.receivers.get(at) is some(j)
    and deal.offers.get(j) is some(some(offer))
    and comes_before(offer.source, j, Int(source), i)
}
