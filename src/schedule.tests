// Generated shops that are booked weeks ahead, with few screens and many repeats.
import random { Rng }
import ../share/orders { Order }
import ../share/stages { Stage }
import ./draws { any_mesh }
import ./plain_shop { PlainJob, PlainScreen, PlainShop }
import ./plain_terms { as_plain_waits, as_state }
import ./plain_waits { plain_waits }
import ./shop { first_day, order_for }

test "whatever is booked, colors wait for what they do in the plain shop" (seed: u32) {
  var rng = random.new(seed)
  shop = booked_shop(edit rng)
  (db, today) = (as_state(shop), order_for("Any", 1 + rng.below(9), [110]).date)
  expect as_plain_waits(schedule_for(db, plan.plan_for(db).offers), today)
    == plain_waits(shop, today)
}

// Otherwise the test above could go on passing, while it tried less and less.
test "twenty booked shops have every kind of wait" {
  var met = Set<Text>()
  for seed in 0..20 {
    var rng = random.new(seed)
    shop = booked_shop(edit rng)
    waits = plain_waits(shop, first_day)
    for wait in waits {
      met.add(if wait.due == shop.job(wait.giver)?.order.date { "inherited" } else { "washed" })
      if shop.screen(wait.screen)?.is_held == true { met.add("held") }
      if waits.count(other => other.screen == wait.screen) > 2 { met.add("long_queue") }
      if wait.is_giver_short { met.add("short_giver") }
    }
  }

  expect met.keys().sorted() == ["held", "inherited", "long_queue", "short_giver", "washed"]
}

fn booked_shop(edit rng: Rng) -> PlainShop {
  var shop = PlainShop { turnaround: 1 + rng.below(4) }
  for at in 0..12 {
    meshes = List.filled_by(1 + rng.below(3), _ => any_mesh(edit rng))
    order = order_for("Tees", 1 + rng.below(21), meshes)
    original = if rng.below(2) == 0 {
      1_001 + at
    } else {
      shop.jobs.get(rng.below(3))?.original else 1_001
    }

    shop.jobs.push(PlainJob {
      number: 1_001 + at,
      order: Order { ..order, will_repeat: rng.below(5) == 0 },
      status: if rng.below(8) == 0 { :printed } else { :open },
      original,
    })
  }

  for number in 1..=6 { shop.screens.push(any_screen(edit rng, shop, number)) }
  shop
}

fn any_screen(edit rng: Rng, shop: PlainShop, number: Int) -> PlainScreen {
  job = shop.jobs[rng.below(shop.jobs.size)]
  ink = job.order.inks[rng.below(job.order.inks.size)]
  (color, stage) = (Slot { job: job.number, ink: ink.id }, Stage.all[rng.below(4)])
  var screen = PlainScreen { number, mesh: ink.mesh, stage, touched: number }
  is_lacking = job.status is :open and not shop.screens.any(it => it.color == color)
  if stage is not :finished and is_lacking and rng.below(2) == 0 { screen.color = color }
  if stage is :exposed | :finished {
    if screen.color is none { screen.stage = :finished }
    screen.design = (job.original, ink.id)
    screen.is_held = rng.below(3) == 0
  }

  screen
}
