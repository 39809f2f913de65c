import ../share/orders { Slot }

// With so few meshes and designs, generated colors often compete for a screen.
type Fineness = coarse | fine
type Artwork = Int where 0 <= it <= 2
type Kind = clean | coated | taken | spoiled | used(Artwork) | held(Artwork)

table mesh_of(fineness: Fineness) -> Mesh {
  :coarse => 110
  :fine   => 230
}

fn need_for(fineness: Fineness, artwork: Int) -> Need {
  Need { mesh: mesh_of(fineness), design: Design { original: 1, ink: artwork } }
}

fn screen_of(fineness: Fineness, kind: Kind) -> Screen {
  mesh = mesh_of(fineness)
  finished = Screen { mesh, stage: :finished }
  match kind {
    :clean => Screen { mesh }
    :coated => Screen { mesh, stage: :coated }
    :taken => Screen { mesh, taken_for: Slot { job: 9, ink: 0 } }
    :spoiled => finished
    :used(ink) => Screen { ..finished, design: Design { original: 1, ink } }
    :held(ink) => Screen { ..finished, design: Design { original: 1, ink }, hold: "May" }
  }
}

test "the earliest color gets the screen that needs the least work" {
  kinds: List<Kind> = [:held(2), :spoiled, :clean, :taken, :coated]
  rack = kinds.map(kind => screen_of(:fine, kind))
  expect share_out(List.filled(4, need_for(:fine, 0)), [], rack).offers == [
    some(Offer { source: :coated, at: 4 }),
    some(Offer { source: :clean, at: 2 }),
    some(Offer { source: :washing, at: 1 }),
    none,
  ]
}

test "a screen isn't washed for one color if a later one needs its design" {
  rack = [screen_of(:fine, each(Kind.used(1), Kind.held(1)))]
  expect share_out([need_for(:fine, 0), need_for(:fine, 1)], [], rack).offers
    == [none, some(Offer { source: :same_design, at: 0 })]
}

test "a stencil is offered before it's kept, and kept before it's washed out" {
  (stencil, wanted) = (screen_of(:fine, :used(1)), need_for(:fine, 1))
  expect share_out([need_for(:fine, 0), wanted], [wanted, wanted], [stencil, stencil]) == Shares {
    offers: [none, some(Offer { source: :same_design, at: 0 })],
    kept_stencils: [some(1), none],
  }
}

test "the washing covers each mesh's shortfall as far as it can, and no further" (
  wanted: List<Fineness>,
  stock: List<(Fineness, Kind)>,
) {
  new_artwork = 7
  rack = stock.map(((fineness, kind)) => screen_of(fineness, kind))
  offers = share_out(wanted.map(fineness => need_for(fineness, new_artwork)), [], rack).offers
  for fineness in Fineness.all {
    blank = stock.count(it => it.0 == fineness and it.1 is :clean | :coated)
    dirty = stock.count(it => it.0 == fineness and it.1 is :spoiled | :used(_))
    shortfall = max(0, wanted.count(it => it == fineness) - blank)
    washed = offers.count(
      it => it is some(offer) and offer.source is :washing and stock[offer.at].0 == fineness
    )
    expect washed == min(shortfall, dirty)
  }
}
