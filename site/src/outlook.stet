// The board once the screens that are due back are counted on. The server doesn't know the reader's
// calendar, so it sends each color that could wait for one as having no screen.
import time
import ../../share/orders { Slot }
import ../../share/progress { Readiness }
import ../../share/schedules { Waiter }
import ../../src/board { Board, JobCard, JobColor, JobDetails, Shortfall }

pub fn board_on(board: Board, today: time.Date) -> Board {
  // Looking ahead makes no job ready, and changes no offer and nothing that's listed for washing.
  claim result.cards.size == board.cards.size
    and every i, card in result.cards { only_adds_waits(board.cards[i], card) }

  claim result.shortfalls.size == board.shortfalls.size and every i, listed in result.shortfalls {
    was = board.shortfalls[i]
    identical(listed, Shortfall { ..was, missing: listed.missing, waiting: listed.waiting })
  }

  waiters = board.schedule.waiters_on(today)
  Board {
    ..board,
    cards: board.cards.map(card => card_with(waiters, card)),
    shortfalls: board.shortfalls.map(shortfall => shortfall_with(waiters, shortfall)),
  }
}

pub fn job_on(details: JobDetails, today: time.Date) -> JobDetails {
  claim if details is :open(was, _) { result is :open(now, _) and only_adds_waits(was, now) }

  :open(card, schedule) = details else return details
  :open(card_with(schedule.waiters_on(today), card), schedule)
}

fn card_with(waiters: Map<Slot, Waiter>, card: JobCard) -> JobCard {
  claim only_adds_waits(card, result)

  if card.readiness is not :short { return card }
  colors = card.colors.map(color => color_with(waiters, color))
  is_short = colors.any(color => color.progress is :missing)
  JobCard { ..card, colors, readiness: if is_short { :short } else { :due_back } }
}

fn color_with(waiters: Map<Slot, Waiter>, color: JobColor) -> JobColor {
  if color.progress is :missing and waiters.get(color.slot) is some(waiter) {
    JobColor { ..color, progress: :due_back, waiter }
  } else {
    color
  }
}

fn shortfall_with(waiters: Map<Slot, Waiter>, shortfall: Shortfall) -> Shortfall {
  missing = shortfall.missing.filter(color => not waiters.has(color.slot))
  Shortfall { ..shortfall, missing, waiting: shortfall.missing.size - missing.size }
}

// All that can change is that a color with no screen is due one, and a short job with no other such
// color is labeled so.
spec fn only_adds_waits(was: JobCard, now: JobCard) -> Bool {
  is_supplied = every color in now.colors { color.progress is not :missing }
  identical(now.job, was.job)
    and now.readiness
      == (if was.readiness is :short and is_supplied { Readiness.due_back } else { was.readiness })
    and now.colors.size == was.colors.size
    and every i, color in now.colors {
      before = was.colors[i]
      identical(color, before)
        or (before.progress is :missing
          and identical(color, JobColor { ..before, progress: :due_back, waiter: color.waiter }))
    }
}
