// Generated days through which Dana leaves a page open, and now and then presses in one of its
// lists. The plain shop says when she has to be stopped, and what she's told.
import random { Rng }
import test_tabs { BrowserTab }
import server/scenarios { wait }
import ../share/orders { Slot }
import ../share/progress { Progress }
import ../share/stages { Step }
import ./drawn_deeds { valid_turn }
import ./main { play }
import ./plain_board { plain_cards }
import ./plain_shop { Deed, Number, PlainShop }
import ./tabs { press, stopped }
import ./workday { Workday, open_shop }

with scenarios, test_tabs

table Chore | step: Step | progress: Progress {
  wash      | :wash      | :to_wash
  coat      | :coat      | :to_coat
  expose    | :expose    | :to_expose
}

// `owed` is the screens that Dana has yet to be told of. `spoiled` is those that were spoiled in
// their place in the wash list, which only stops a press on that row.
type Watcher { tab: BrowserTab, owed: List<(Chore, Int)> = [], spoiled: List<Int> = [] }

test "whatever others do, a press is stopped once just when a screen has strayed from its list" (
  seed: u32,
) {
  set_time_limit(5m)
  play(() => {
    var day = open_shop(), rng = random.new(seed)
    is_board = rng.below(4) == 0
    chores: List<Chore> = if is_board { [:wash] } else { Chore.all }
    var dana = Watcher {
      tab: day.people[:darkroom].open_tab(if is_board { "/" } else { "/darkroom" }),
    }

    for _ in 0..60 {
      dana.sit_through_a_turn(edit day, edit rng)
      chore = chores[rng.below(chores.size)]
      listed = listed_for(day.plain, chore).keys().filter_map(it => Number.of(it))
      if listed.is_empty() or rng.below(2) == 0 { continue }
      dana.mark(edit day, chore, listed[rng.below(listed.size)])
    }
  })
}

// Gives the list's screens, each with the color that it's for.
fn listed_for(shop: PlainShop, chore: Chore) -> Map<Int, Slot> {
  colors = plain_cards(shop).flat_map(card => card.colors)
  Map.of(
    colors.filter(it => it.progress == chore.progress),
    it => (it.screen else panic("it has a screen"), it.slot),
  )
}

fn Watcher.sit_through_a_turn(edit self, edit day: Workday, edit rng: Rng) {
  before = copy day.plain
  (role, deed) = valid_turn(edit rng, before)
  expect day.take_turn(role, deed) is :done
  wait(1s)
  for chore in Chore.all {
    now = listed_for(day.plain, chore)
    for number, slot in listed_for(before, chore) {
      if is_marking(deed, number, chore.step) { continue }
      if not now.has(number) or (chore is not :wash and now.get(number) != slot) {
        @owed.push((chore, number))
      } else if is_marking(deed, number, :spoil) {
        @spoiled.push(number)
      }
    }
  }

  @spoiled.retain(number => {
    is_listed = listed_for(day.plain, :wash).has(number)
    is_listed and day.plain.screen(number)?.mesh == before.screen(number)?.mesh
  })
}

fn is_marking(deed: Deed, number: Int, step: Step) -> Bool {
  deed is :screen(marked, :mark(done)) and marked == number and done == step
}

fn Watcher.mark(edit self, edit day: Workday, chore: Chore, number: Number) {
  button = "{chore.step.label}: screen {number}"
  strays = Set.of(@owed.filter(it => it.0 == chore).map(it => it.1)).keys().sorted()
  if not strays.is_empty() {
    expect press(@tab, button) == stopped(news_of(day.plain, strays))
  } else if @spoiled.has(number) {
    expect press(@tab, button).any(it => it.contains("has changed since"))
  }

  day.check_rack_and_board(copy day.people[:darkroom])
  expect press(@tab, button).is_empty()
  expect day.plain.attempt(:darkroom, :screen(number, :mark(chore.step))) is :done
  day.check_rack_and_board(copy day.people[:darkroom])
  @owed.retain(it => it.0 != chore)
  @spoiled.retain(it => listed_for(day.plain, :wash).has(it))
}

fn news_of(shop: PlainShop, strays: [Int]) -> Text {
  var sentences = List<Text>(), free = List<Text>()
  for number in strays {
    if shop.screen(number)?.color is some(color) and shop.job(color.job) is some(job) {
      ink = job.order.inks[color.ink]
      sentences.push("Screen {number} is now taken for {job.order.name} · {ink.name}.")
    } else {
      free.push("{number}")
    }
  }

  if free.size == 1 { sentences.push("Screen {free[0]} was removed from it.") }
  if free.size > 1 {
    sentences.push("Screens {free.join(", ")} were removed from it.")
  }

  sentences.join(" ")
}
