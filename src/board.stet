// The readiness board: how far along each open job is, and what to wash out for those that are
// short. It goes by the screens that are in the shop today, and sends the page a schedule to look
// ahead with.
import time
import server/backend { User }
import ../share/orders { Ink, Slot }
import ../share/progress { Progress, Readiness }
import ../share/schedules { Schedule }
import ../share/stages { Mesh, ScreenNumber, Stage }
import ./access
import ./jobs { ShownJob }
import ./matching { Source }
import ./plan { Plan, plan_for }
import ./readiness { is_ready }
import ./rows { Design, Job, Screen }
import ./schedule { schedule_for }
import ./shown_screens { ShownScreen }
import ./state { State }

// One color of one job, with the screen that it has or is offered.
pub data JobColor {
  key slot: Slot,
  job_name: Text,
  date: time.Date,
  ink: Ink,
  progress: Progress = :missing,
  screen: ShownScreen? = none,
  kept_stencil: ScreenNumber? = none,  // This has its design, while its own screen is blank.
}

pub data JobCard { job: ShownJob, readiness: Readiness, colors: List<JobColor> }

// A mesh that has too few screens on hand for the colors that still need one.
pub data Shortfall {
  key mesh: Mesh,
  needed: Int,
  on_hand: Int,
  to_wash: List<JobColor>,
  missing: List<JobColor>,
  // These two count the finished screens that aren't listed. While a color is missing, each of
  // those is held, or else is kept for its design, as an offer or as a kept stencil.
  held: Int,
  kept: Int,
}

pub data Board { cards: List<JobCard>, shortfalls: List<Shortfall>, schedule: Schedule }

// A color of a job that's over, with a screen that still has its design.
pub data Leftover { ink: Ink, screen: ShownScreen? }

pub type JobDetails = open(JobCard, Schedule) | closed(ShownJob, List<Leftover>)

export query overview(user: User, db: State) -> Board {
  claim succeeds and identical(result, board_for(db, user))

  board_for(db, user)
}

fn board_for(db: State, user: User) -> Board {
  // Each open job has one card, and they're in date order.
  claim result.cards.map(card => card.job.number) == plan.open_jobs(db).map(entry => entry.0)

  // A card says that its job is ready just when it is.
  claim every card in result.cards { shows_its_job(db, card) }

  // The cards offer just what the plan does, so its claims are true of them too.
  claim if plan_for(db) returns planned {
    every card in result.cards {
      every color in card.colors { shows_its_screen(db, planned, color) }
    }
  }

  // The wash list only has screens that are finished with, and none that's held.
  claim every listed in result.shortfalls {
    every color in listed.to_wash { color.ink.mesh == listed.mesh and is_safe_to_wash(db, color) }
  }

  // It never has the only stencil that an open job could use for a color that isn't exposed yet.
  claim every listed in result.shortfalls {
    every color in listed.to_wash {
      color.screen is some(shown) and not plan.is_last_needed_stencil(db, shown.number)
    }
  }

  // It leaves out nothing that a card is short of.
  claim covers_what_is_short(result.shortfalls, result.cards.flat_map(card => card.colors))

  planned = plan_for(db)
  cards = plan.open_jobs(db).map(((number, job)) => card_for(db, user, planned, number, job))
  colors = cards.flat_map(card => card.colors)
  prove every color in colors { shows_its_screen(db, planned, color) }
  prove every card in cards {
    every color in card.colors {
      if plan.need_of(db, color.slot) is some(need) { need.mesh == color.ink.mesh }
    }
  }

  prove every color in colors {
    if color.progress is :to_wash {
      is_safe_to_wash(db, color)
        and color.screen is some(shown)
        and not plan.is_last_needed_stencil(db, shown.number)
    }
  }

  shortfalls = shortfalls_of(db, colors)
  prove every listed in shortfalls {
    every color in listed.to_wash {
      color.progress is :to_wash and any it in colors { identical(it, color) }
    }
  }

  Board { cards, shortfalls, schedule: schedule_for(db, planned.offers) }
}

export query one_job(user: User, db: State, number: Int) -> JobDetails {
  claim if succeeds and result is :open(card, _) {
    card.job.number == number and shows_its_job(db, card)
  }

  claim if succeeds and result is :closed(_, leftovers) and db.jobs.row(number) is some(closed) {
    leftovers.size == closed.order.inks.size and every i, leftover in leftovers {
      shows_its_design(db, closed, closed.order.inks[i], leftover)
    }
  }

  job = access.job(db, user, number)
  if job.status is :open {
    planned = plan_for(db)
    return :open(card_for(db, user, planned, number, job), schedule_for(db, planned.offers))
  }

  :closed(jobs.show(number, job), job.order.inks.map(ink => leftover_of(db, user, job, ink)))
}

fn leftover_of(db: State, user: User, job: Job, ink: Ink) -> Leftover {
  claim shows_its_design(db, job, ink, result)

  stencils = db.screens.all().to_list().filter(((_, screen)) => {
    screen.design == job.design_for(ink.id) and screen.mesh == ink.mesh
  })

  held = stencils.first_where(((_, screen)) => screen.hold is not none)
  (number, screen) = held else stencils.first() else return Leftover { ink, screen: none }
  Leftover { ink, screen: shown_screens.show(db, user, number, screen) }
}

fn card_for(db: State, user: User, planned: Plan, number: Int, job: Job) -> JobCard {
  proved require every _, pick in planned.offers { pick.screen.taken_for is none }
  proved require identical(db.jobs.row(number), some(job))
  claim result.job.number == number and shows_its_job(db, result)
  claim every color in result.colors { shows_its_screen(db, planned, color) }

  shown = jobs.show(number, job)
  colors = job.order.inks.map(ink => color_for(db, user, planned, shown, ink))
  readiness = readiness_of(
    is_ready(db, number, job),
    colors.any(color => color.progress is :missing),
    colors.any(color => color.progress is :to_wash),
  )
  JobCard { job: shown, readiness, colors }
}

table readiness_of(can_print: Bool, has_missing: Bool, has_washing: Bool) -> Readiness {
  true | _    | _    => :ready
  _    | true | _    => :short
  _    | _    | true => :needs_washing
  _    | _    | _    => :preparing
}

fn color_for(db: State, user: User, planned: Plan, job: ShownJob, ink: Ink) -> JobColor {
  proved require every _, pick in planned.offers { pick.screen.taken_for is none }
  claim result.slot == Slot { job: job.number, ink: ink.id } and identical(result.ink, ink)
  claim shows_its_screen(db, planned, result)

  slot = Slot { job: job.number, ink: ink.id }
  var color = JobColor { slot, job_name: job.order.name, date: job.order.date, ink }
  if db.screen_for(slot) is some((number, screen)) {
    color.progress = progress_of_taken(screen.stage)
    color.screen = shown_screens.show(db, user, number, screen)
    color.kept_stencil = planned.kept_stencils.get(slot)
  } else if planned.offers.get(slot) is some(pick) {
    color.progress = progress_of_offered(pick.source)
    color.screen = shown_screens.show(db, user, pick.number, pick.screen)
  }

  color
}

table progress_of_taken(stage: Stage) -> Progress {
  :clean    => :to_coat
  :coated   => :to_expose
  :exposed  => :ready
  :finished => panic("a finished screen is never taken")
}

table progress_of_offered(source: Source) -> Progress {
  :same_design      => :to_reuse
  :coated or :clean => :to_take
  :washing          => :to_wash
}

// The mesh that's needed soonest comes first.
fn shortfalls_of(db: State, colors: [JobColor]) -> List<Shortfall> {
  claim covers_what_is_short(result, colors)

  var short_meshes = Set<Mesh>()
  for at, color in colors {
    invariant every earlier in colors[..at] {
      if earlier.progress is :to_wash | :missing { short_meshes.has(earlier.ink.mesh) }
    }

    if color.progress is :to_wash | :missing { short_meshes.add(color.ink.mesh) }
  }

  short_meshes.keys().map(mesh => shortfall(db, mesh, colors))
}

fn shortfall(db: State, mesh: Mesh, all_colors: [JobColor]) -> Shortfall {
  claim result.mesh == mesh and lists_its_colors(result, all_colors)

  colors = all_colors.filter(color => color.ink.mesh == mesh)
  to_wash = colors.filter(color => color.progress is :to_wash)
  finished = db.screens.all().values().filter(it => it.mesh == mesh and it.stage is :finished)
  held = finished.count(it => it.hold is not none)
  Shortfall {
    mesh,
    needed: colors.count(color => color.screen?.is_taken != true),
    on_hand: colors.count(color => color.progress is :to_take | :to_reuse),
    to_wash,
    missing: colors.filter(color => color.progress is :missing),
    held,
    kept: finished.size - held - to_wash.size,
  }
}

// The card has each of its job's colors, and its verdict is true of them.
spec fn shows_its_job(db: State, card: JobCard) -> Bool {
  number = card.job.number
  db.jobs.row(number) is some(job)
    and (card.readiness is :ready) == readiness.has_all_its_screens(db, number, job)
    and identical(card.job.order, job.order)
    and card.colors.size == job.order.inks.size
    and every i, color in card.colors {
      identical(color.ink, job.order.inks[i])
        and color.slot == Slot { job: number, ink: color.ink.id }
    }
}

// A color shows the screen that it has and its kept stencil, or else the one that it's offered.
spec fn shows_its_screen(db: State, planned: Plan, color: JobColor) -> Bool {
  shown = color.screen
    else return color.progress is :missing
      and not db.has_screen_for(color.slot)
      and not planned.offers.has(color.slot)

  if shown.is_taken {
    db.screens.row(shown.number) is some(screen)
      and screen.taken_for == color.slot
      and color.kept_stencil == planned.kept_stencils.get(color.slot)
      and (screen.stage, color.progress) is (:clean, :to_coat)
        | (:coated, :to_expose)
        | (:exposed, :ready)
  } else {
    planned.offers.get(color.slot) is some(pick)
      and pick.number == shown.number
      and (pick.source, color.progress) is (:same_design, :to_reuse)
        | (:coated | :clean, :to_take)
        | (:washing, :to_wash)
  }
}

// A design is only shown as gone if no screen has it, and as unheld if no held screen has it.
spec fn shows_its_design(db: State, job: Job, ink: Ink, leftover: Leftover) -> Bool {
  misses_none = every number: ScreenNumber {
    if db.screens.row(number) is some(screen) and has_design(screen, job, ink) {
      leftover.screen is some(chosen) and (screen.hold is none or chosen.hold is not none)
    }
  }

  shown = leftover.screen else return misses_none
  misses_none
    and db.screens.row(shown.number) is some(screen)
    and has_design(screen, job, ink)
    and (shown.hold is none) == (screen.hold is none)
}

spec fn has_design(screen: Screen, job: Job, ink: Ink) -> Bool {
  screen.mesh == ink.mesh and screen.design == Design { original: job.original, ink: ink.id }
}

spec fn is_safe_to_wash(db: State, color: JobColor) -> Bool {
  color.screen is some(shown)
    and db.screens.row(shown.number) is some(screen)
    and screen.stage is :finished
    and screen.hold is none
    and screen.mesh == color.ink.mesh
}

// Each mesh that's short is listed once.
spec fn covers_what_is_short(shortfalls: [Shortfall], colors: [JobColor]) -> Bool {
  has_every_mesh = every color in colors {
    if color.progress is :to_wash | :missing {
      any listed in shortfalls { listed.mesh == color.ink.mesh }
    }
  }

  has_every_mesh and every i, listed in shortfalls {
    lists_its_colors(listed, colors) and every j in 0..i { shortfalls[j].mesh != listed.mesh }
  }
}

spec fn lists_its_colors(listed: Shortfall, colors: [JobColor]) -> Bool {
  of_mesh = colors.filter(color => color.ink.mesh == listed.mesh)
  identical(listed.to_wash, of_mesh.filter(color => color.progress is :to_wash))
    and identical(listed.missing, of_mesh.filter(color => color.progress is :missing))
}
