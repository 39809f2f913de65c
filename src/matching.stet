// Shares out the free screens among the colors that have no exposed one. This knows nothing of the
// store: plan.stet puts the colors in date order, and the screens in the order that it prefers
// them.
import ../share/stages { Mesh }
import ./rows { Design, Screen }

pub data Need { mesh: Mesh, design: Design }

// Where a color's screen can come from, with the least work first.
pub type Source = same_design | coated | clean | washing

// `at` is the screen's position in the rack.
pub data Offer { source: Source, at: Size }

// Each list has an entry for each color, which is none if the shop has nothing for it. A kept
// stencil is a position in the rack too.
pub data Shares { offers: List<Offer?>, kept_stencils: List<Size?> }

// The `needs` are the colors that have no screen, and each is offered one. The `keepers` have taken
// a blank screen, so they're offered nothing, but each keeps a stencil from being washed out.
pub fn share_out(needs: [Need], keepers: [Need], rack: [Screen]) -> Shares {
  spec offers = result.offers
  spec kept_stencils = result.kept_stencils
  claim offers.size == needs.size and kept_stencils.size == keepers.size

  // An offered screen is free and has the right mesh, and nobody else is offered it.
  claim every i, offered in offers {
    if offered is some(offer) {
      offer.at < rack.size
        and is_free_for(rack[offer.at], needs[i])
        and every j in 0..i { offers[j]?.at != offer.at }
    }
  }

  // Only a finished screen is suggested for washing, and never one that's held. Any other is blank,
  // or has the very design that's needed.
  claim every i, offered in offers {
    if offered is some(offer) and rack.get(offer.at) is some(screen) {
      if offer.source is :washing {
        screen.stage is :finished and screen.hold is none
      } else {
        screen.stage is :clean | :coated or screen.design == needs[i].design
      }
    }
  }

  // Each offer says truly what has to be done to its screen.
  claim every i, offered in offers {
    if offered is some(offer) { can_supply(offer.source, rack[offer.at], needs[i]) }
  }

  // A color only misses a screen that would be less work if that went to an earlier color, or would
  // have to be washed out while another color wants its design.
  claim every source: Source {
    every i, need in needs {
      every at, screen in rack {
        if can_supply(source, screen, need) and is_better(source, offers[i]?.source) {
          (any j in 0..i { offers[j]?.at == at })
            or (source is :washing and (is_reused(offers, at) or kept_stencils.has(at)))
        }
      }
    }
  }

  // A kept stencil has its color's design. It's offered to nobody, and kept for nobody else.
  claim every k, kept in kept_stencils {
    if kept is some(at) {
      at < rack.size
        and can_supply(:same_design, rack[at], keepers[k])
        and (every offered in offers { offered?.at != at })
        and every j in 0..k { kept_stencils[j] != at }
    }
  }

  // A color only keeps none if each of its stencils is offered for that design, or is kept for an
  // earlier color.
  claim every k, keeper in keepers {
    every at, screen in rack {
      if kept_stencils[k] is none and can_supply(:same_design, screen, keeper) {
        is_reused(offers, at) or any j in 0..k { kept_stencils[j] == at }
      }
    }
  }

  // A stencil is only washed out if each color that has its design has been given another.
  claim every offered in offers {
    if offered is some(offer) and offer.source is :washing {
      every i, need in needs {
        if is_stencil_for(rack[offer.at], need) {
          offers[i] is some(own) and is_stencil_for(rack[own.at], need) and own.at != offer.at
        }
      }
    }
  }

  claim every offered in offers {
    if offered is some(offer) and offer.source is :washing {
      every k, keeper in keepers {
        if is_stencil_for(rack[offer.at], keeper) {
          kept_stencils[k] is some(own) and is_stencil_for(rack[own], keeper) and own != offer.at
        }
      }
    }
  }

  var offering = Deal(needs.size), keeping = Deal(keepers.size)
  offering.round(:same_design, needs, rack, rival: keeping)
  keeping.round(:same_design, keepers, rack, rival: offering)
  offering.round(:coated, needs, rack, rival: keeping)
  offering.round(:clean, needs, rack, rival: keeping)
  offering.round(:washing, needs, rack, rival: keeping)
  Shares { offers: offering.offers, kept_stencils: keeping.offers.map(it => it?.at) }
}

spec fn is_free_for(screen: Screen, need: Need) -> Bool {
  screen.taken_for is none and screen.mesh == need.mesh
}

pub spec fn is_stencil_for(screen: Screen, need: Need) -> Bool {
  is_free_for(screen, need) and screen.design == need.design
}

// The claims use this, and the code uses `is_from` and `suits`, so one slip can't change both.
pub spec fn can_supply(source: Source, screen: Screen, need: Need) -> Bool {
  is_free_for(screen, need) and match screen.stage {
    :clean => source is :clean
    :coated => source is :coated
    :exposed => false
    :finished => (source is :same_design and screen.design == need.design)
      or (source is :washing and screen.hold is none)
  }
}

// Whether a screen from `source` is less work than what was offered. Any is better than none.
pub spec fn is_better(source: Source, offered: Source?) -> Bool {
  match offered {
    none => true
    some(:washing) => source is not :washing
    some(:clean) => source is :same_design | :coated
    some(:coated) => source is :same_design
    some(:same_design) => false
  }
}

// Whether the screen is offered to a color for the design that's on it.
spec fn is_reused(offers: [Offer?], at: Int) -> Bool {
  any offered in offers {
    offered is some(offer) and offer.at == at and offer.source is :same_design
  }
}

// The screens that one list of colors has been dealt. `receivers` says which color got each.
type Deal { offers: List<Offer?>, receivers: Map<Size, Size> = Map() }
  claim every i, offered in @offers {
    if offered is some(offer) { @receivers.get(offer.at) == i }
  }
  claim every at, i in @receivers { i < @offers.size and @offers[i]?.at == at }

fn Deal.new(colors: Size) -> Deal { Deal { offers: List<Offer?>.filled(colors, none) } }

// Deals one source's screens to the colors that have none yet, earliest first. It leaves alone
// those that the `rival` deal has.
fn Deal.round(edit self, source: Source, needs: [Need], rack: [Screen], rival: Deal) {
  proved require @offers.size == needs.size
  claim has_dealt(old self, self, source, needs, rack, rival, needs.size)

  stock = stock_of(source, rack, rival)
  for i, need in needs {
    invariant has_dealt(old self, self, source, needs, rack, rival, i)

    if @offers[i] is not none { continue }
    at = stock.first_where(it => suits(source, rack[it], need) and not @has(it)) else continue
    @give(i, Offer { source, at })
  }
}

fn Deal.give(edit self, need_at: Size, offer: Offer) {
  require need_at < @offers.size and @offers[need_at] is none and not @has(offer.at)

  @offers[need_at] = offer
  @receivers[offer.at] = need_at
}

fn Deal.has(self, at: Size) -> Bool { @receivers.has(at) }

// Gives the positions of the screens that a round can deal, in the rack's order.
fn stock_of(source: Source, rack: [Screen], rival: Deal) -> List<Size> {
  claim every at in result {
    at < rack.size and is_from(source, rack[at]) and not rival.has(at)
  }

  claim every at, screen in rack {
    if is_from(source, screen) and not rival.has(at) { result.has(at) }
  }

  var stock = List<Size>()
  for at, screen in rack {
    if is_from(source, screen) and not rival.has(at) { stock.push(at) }
  }

  stock
}

fn is_from(source: Source, screen: Screen) -> Bool {
  screen.taken_for is none and match source {
    :same_design => screen.design is not none
    :coated => screen.stage is :coated
    :clean => screen.stage is :clean
    :washing => screen.stage is :finished and screen.hold is none
  }
}

fn suits(source: Source, screen: Screen, need: Need) -> Bool {
  screen.mesh == need.mesh and (source is not :same_design or screen.design == need.design)
}

// What's true when a round has reached color `next`. Each new offer will do, and a color has only
// missed a screen that had already gone when its turn came.
spec fn has_dealt(
  was: Deal,
  now: Deal,
  source: Source,
  needs: [Need],
  rack: [Screen],
  rival: Deal,
  next: Int,
) -> Bool {
  now.offers.size == needs.size
    and was.offers.size == needs.size
    and every i, offered in now.offers {
      offered == was.offers[i]
        or (i < next
          and was.offers[i] is none
          and offered is some(offer)
          and offer.source == source
          and offer.at < rack.size
          and can_supply(source, rack[offer.at], needs[i])
          and not rival.has(offer.at))
    }
    and every i, need in needs {
      every at, screen in rack {
        if i < next and now.offers[i] is none and can_supply(source, screen, need) {
          rival.has(at) or was.has(at) or (now.receivers.get(at) is some(j) and j < i)
        }
      }
    }
}
