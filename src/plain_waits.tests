// The looking ahead that NOTES.md asks for, worked out from the plain shop a job at a time. It
// mustn't call the code in share/ that the page uses.
import time
import ../share/orders { Ink, Slot }
import ./plain_board { PlainCard, plain_cards }
import ./plain_shop { PlainJob, PlainShop }

pub data PlainWait {
  slot: Slot,
  screen: Int,
  giver: Int,
  due: time.Date,
  is_giver_short: Bool = false,
}

// `lacking` are the colors that still say "No screen", in the board's order.
type Forecast {
  lacking: List<(PlainJob, Ink)> = [],
  waits: List<PlainWait> = [],
  spares: List<Spare> = [],
  held: List<Int> = [],
}

data Spare { screen: Int, mesh: Int, giver: Int, due: time.Date }

// These are in the board's order.
pub fn plain_waits(shop: PlainShop, today: time.Date) -> List<PlainWait> {
  cards = plain_cards(shop)
  var ahead = Forecast { held: shop.screens.filter(it => it.is_held).map(it => it.number) }
  for card in cards {
    job = job_on(shop, card)
    for i, ink in job.order.inks {
      if card.colors[i].progress is :missing { ahead.lacking.push((job, ink)) }
    }
  }

  for place, card in cards {
    job = job_on(shop, card)
    day = max(job.order.date, today)
    for ink in job.order.inks { ahead.find_spare(job, ink, day) }
    for i, ink in job.order.inks {
      screen = card.colors[i].screen else ahead.wait_of(card.colors[i].slot)?.screen else continue
      if job.order.will_repeat { ahead.held.push(screen) }
      spare = Spare { screen, mesh: ink.mesh, giver: job.number, due: day }
      ahead.give_back(spare, (job.original, ink.id), cards[place + 1..], shop.turnaround)
    }
  }

  cards.flat_map(card => card.colors).filter_map(color => ahead.wait_of(color.slot)).map(wait => {
    PlainWait { ..wait, is_giver_short: ahead.lacking.any(((job, _)) => job.number == wait.giver) }
  })
}

fn job_on(shop: PlainShop, card: PlainCard) -> PlainJob {
  shop.job(card.job) else panic("a card has a job")
}

fn Forecast.wait_of(self, slot: Slot) -> PlainWait? { @waits.first_where(it => it.slot == slot) }

fn Forecast.find_spare(edit self, job: PlainJob, ink: Ink, day: time.Date) {
  if not @lacking.has((job, ink)) { return }
  in_time = @spares.filter(it => it.mesh == ink.mesh and it.due <= day)
  spare = in_time.sorted_by(it => it.screen).sorted_by(it => it.due).first() else return
  @spares.retain(it => it != spare)
  @promise(job, ink, spare)
}

// The spare is due on its giver's date, unless it has to be washed.
fn Forecast.give_back(
  edit self,
  spare: Spare,
  design: (Int, Int),
  later: [PlainCard],
  turnaround: Int,
) {
  same = @lacking.first_where(((job, ink)) => {
    is_later = later.any(card => card.job == job.number)
    is_later and (job.original, ink.id) == design and ink.mesh == spare.mesh
  })

  if same is some((job, ink)) {
    @promise(job, ink, spare)
  } else if not @held.has(spare.screen) {
    next_days = List.filled_by(21, n => spare.due.plus_days(n + 1) else panic("it's near"))
    due = next_days.filter(day => day.weekday() <= 5)[turnaround - 1]
    @spares.push(Spare { ..spare, due })
  }
}

fn Forecast.promise(edit self, job: PlainJob, ink: Ink, spare: Spare) {
  @lacking.retain(it => it != (job, ink))
  slot = Slot { job: job.number, ink: ink.id }
  @waits.push(PlainWait { slot, screen: spare.screen, giver: spare.giver, due: spare.due })
}
