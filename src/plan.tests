// Generated shops that are short of screens, and whose racks are full of old stencils.
import random { Rng }
import ../share/orders { Status }
import ../share/stages { Stage }
import ./draws { any_mesh }
import ./plain_board { plain_cards }
import ./plain_shop { PlainJob, PlainScreen, PlainShop }
import ./plain_terms { as_state }
import ./shop { order_for }

test "whatever stencils are in the rack, each color gets or keeps what it does in the plain shop" (
  seed: u32,
) {
  var rng = random.new(seed)
  shop = stocked_shop(edit rng)
  planned = plan_for(as_state(shop))
  for color in plain_cards(shop).flat_map(card => card.colors) {
    has_screen = shop.screens.any(it => it.color == color.slot)
    offer = planned.offers.get(color.slot).map(it => Int(it.number))
    expect (color.slot, offer) == (color.slot, if has_screen { none } else { color.screen })
    kept = planned.kept_stencils.get(color.slot).map(it => Int(it))
    expect (color.slot, kept) == (color.slot, color.kept_stencil)
  }
}

// Jobs 1001 to 1003 have their own artwork, and the rest repeat them, with colors that may differ.
fn stocked_shop(edit rng: Rng) -> PlainShop {
  var shop = PlainShop {}
  for at in 0..6 {
    meshes = List.filled_by(1 + rng.below(2), _ => any_mesh(edit rng))
    shop.jobs.push(PlainJob {
      number: 1_001 + at,
      order: order_for("Tees", 1 + rng.below(4), meshes),
      status: [Status.open, Status.open, Status.printed, Status.canceled][rng.below(4)],
      original: 1_001 + (if at < 3 { at } else { rng.below(3) }),
    })
  }

  for number in 1..=10 {
    screen = if rng.below(3) == 0 { taken_screen(edit rng, shop, number) } else { none }
    shop.screens.push(screen else finished_screen(edit rng, number))
  }

  shop
}

fn taken_screen(edit rng: Rng, shop: PlainShop, number: Int) -> PlainScreen? {
  job = shop.jobs[rng.below(shop.jobs.size)]
  ink = job.order.inks[rng.below(job.order.inks.size)]
  color = Slot { job: job.number, ink: ink.id }
  if job.status is not :open or shop.screens.any(it => it.color == color) { return none }
  stage = [Stage.clean, Stage.coated, Stage.exposed][rng.below(3)]
  design = if stage is :exposed { some((job.original, ink.id)) } else { none }
  PlainScreen { number, mesh: ink.mesh, stage, color, design }
}

// Its color may have been removed since, or given another mesh.
fn finished_screen(edit rng: Rng, number: Int) -> PlainScreen {
  PlainScreen {
    number,
    mesh: any_mesh(edit rng),
    stage: :finished,
    design: if rng.below(8) == 0 { none } else { some((1_001 + rng.below(3), rng.below(2))) },
    is_held: rng.below(5) == 0,
    touched: rng.below(100) * 20 + number,
  }
}
