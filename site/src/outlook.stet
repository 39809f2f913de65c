// The board once the screens that are due back are counted on. That takes the reader's calendar, so
// the server's board only says how things stand today, and these types add the rest.
import time
import ../../share/orders { Slot }
import ../../share/progress { Readiness }
import ../../share/schedules { Schedule, Waiter }
import ../../src/board { Board, JobCard, JobColor, Shortfall }
import ../../src/jobs { ShownJob }

pub table Verdict | label: Str         | tone: Literal {
  ready           | "Ready for press"  | "success"
  preparing       | "In the darkroom"  | "primary"
  needs_washing   | "Needs a washout"  | "warning"
  due_back        | "Screens due back" | ""  // It's left gray, since it's no alarm.
  short           | "Short of screens" | "danger"
}

// There's a `waiter` if the color has no screen today, but one is due back in time.
pub data ColorOutlook { color: JobColor, waiter: Waiter? }

pub data JobOutlook { job: ShownJob, verdict: Verdict, colors: List<ColorOutlook> }

// Of the shortfall's missing colors, `waiting` have a screen due back, and the rest are `unmet`.
pub data MeshOutlook { shortfall: Shortfall, waiting: Int, unmet: List<JobColor> }

pub data BoardOutlook { jobs: List<JobOutlook>, meshes: List<MeshOutlook> }

pub fn board_on(board: Board, today: time.Date) -> BoardOutlook {
  // Looking ahead makes no job ready, and changes no offer and nothing that's listed for washing.
  claim result.jobs.size == board.cards.size
    and every i, job in result.jobs { only_adds_waits(board.cards[i], job) }

  claim result.meshes.size == board.shortfalls.size
    and every i, mesh in result.meshes { identical(mesh.shortfall, board.shortfalls[i]) }

  waiters = board.schedule.waiters_on(today)
  BoardOutlook {
    jobs: board.cards.map(card => job_with(waiters, card)),
    meshes: board.shortfalls.map(shortfall => mesh_with(waiters, shortfall)),
  }
}

pub fn job_on(card: JobCard, schedule: Schedule, today: time.Date) -> JobOutlook {
  claim only_adds_waits(card, result)

  job_with(schedule.waiters_on(today), card)
}

pub fn ColorOutlook.is_unmet(self) -> Bool { @color.progress is :missing and @waiter is none }

fn job_with(waiters: Map<Slot, Waiter>, card: JobCard) -> JobOutlook {
  claim only_adds_waits(card, result)

  colors = card.colors.map(color => ColorOutlook {
    color,
    waiter: if color.progress is :missing { waiters.get(color.slot) } else { none },
  })

  verdict = verdict_of(card.readiness, has_unmet: colors.any(it => it.is_unmet()))
  JobOutlook { job: card.job, verdict, colors }
}

table verdict_of(readiness: Readiness, has_unmet: Bool) -> Verdict {
  :ready         | _     => :ready
  :preparing     | _     => :preparing
  :needs_washing | _     => :needs_washing
  :short         | false => :due_back
  :short         | true  => :short
}

fn mesh_with(waiters: Map<Slot, Waiter>, shortfall: Shortfall) -> MeshOutlook {
  unmet = shortfall.missing.filter(color => not waiters.has(color.slot))
  MeshOutlook { shortfall, waiting: shortfall.missing.size - unmet.size, unmet }
}

// All that's added is that a color with no screen is due one, and that a short job with no other
// such color is labeled so.
spec fn only_adds_waits(card: JobCard, ahead: JobOutlook) -> Bool {
  is_supplied = every it in ahead.colors {
    it.color.progress is not :missing or it.waiter is not none
  }

  is_labeled_truly = match ahead.verdict {
    :ready => card.readiness is :ready
    :preparing => card.readiness is :preparing
    :needs_washing => card.readiness is :needs_washing
    :due_back => card.readiness is :short and is_supplied
    :short => card.readiness is :short and not is_supplied
  }

  is_labeled_truly
    and identical(ahead.job, card.job)
    and ahead.colors.size == card.colors.size
    and every i, it in ahead.colors {
      identical(it.color, card.colors[i]) and (it.waiter is none or it.color.progress is :missing)
    }
}
