// The board once the screens that are due back are counted on. The server doesn't know the reader's
// calendar, so it sends each color that could wait for one as having no screen.
import time
import ../../share/orders { Slot }
import ../../share/schedules { Waiter }
import ../../src/board { Board, JobCard, JobColor, JobDetails, Shortfall }

pub fn board_on(board: Board, today: time.Date) -> Board {
  waiters = board.schedule.waiters_on(today)
  Board {
    ..board,
    cards: board.cards.map(card => card_with(waiters, card)),
    shortfalls: board.shortfalls.map(shortfall => shortfall_with(waiters, shortfall)),
  }
}

pub fn job_on(details: JobDetails, today: time.Date) -> JobDetails {
  :open(card, schedule) = details else return details
  :open(card_with(schedule.waiters_on(today), card), schedule)
}

fn card_with(waiters: Map<Slot, Waiter>, card: JobCard) -> JobCard {
  if card.readiness is not :short { return card }
  colors = card.colors.map(color => color_with(waiters, color))
  is_short = colors.any(color => color.progress is :missing)
  JobCard { ..card, colors, readiness: if is_short { :short } else { :due_back } }
}

fn color_with(waiters: Map<Slot, Waiter>, color: JobColor) -> JobColor {
  if color.progress is :missing and waiters.get(color.slot) is some(waiter) {
    JobColor { ..color, progress: :due_back, waiter }
  } else {
    color
  }
}

fn shortfall_with(waiters: Map<Slot, Waiter>, shortfall: Shortfall) -> Shortfall {
  missing = shortfall.missing.filter(color => not waiters.has(color.slot))
  Shortfall { ..shortfall, missing, waiting: shortfall.missing.size - missing.size }
}
