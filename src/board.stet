// The readiness board: how far along each open job is, and what to wash out for those that are
// short.
import time
import server/backend { User }
import ../share/orders { Ink, Slot }
import ../share/progress { Progress, Readiness }
import ../share/stages { Mesh, Stage }
import ./access
import ./jobs { ShownJob }
import ./matching { Source }
import ./plan { Pick }
import ./readiness { is_ready }
import ./rows { Job }
import ./shown_screens { ShownScreen }
import ./state { State }

// One color of one job, with the screen that it has or is offered.
pub data JobColor {
  key slot: Slot,
  job_name: Text,
  date: time.Date,
  ink: Ink,
  progress: Progress = :missing,
  screen: ShownScreen? = none,
}

pub data JobCard { job: ShownJob, readiness: Readiness, colors: List<JobColor> }

// A mesh that has too few screens on hand for the colors that still need one.
pub data Shortfall {
  key mesh: Mesh,
  needed: Int,
  on_hand: Int,
  to_wash: List<JobColor>,
  missing: List<JobColor>,
  held: Int,  // This many more could be washed out if their holds were released.
}

pub data Board { cards: List<JobCard>, shortfalls: List<Shortfall> }

// A color of a job that's over, with a screen that still has its design.
pub data Leftover { ink: Ink, screen: ShownScreen? }

pub type JobDetails = open(JobCard) | closed(ShownJob, List<Leftover>)

export query overview(user: User, db: State) -> Board {
  picks = plan.picks(db)
  cards = plan.open_jobs(db).map(((number, job)) => card_for(db, user, picks, number, job))
  colors = cards.flat_map(card => card.colors)

  // The mesh that's needed soonest comes first.
  var short_meshes = Set<Mesh>(), shortfalls = List<Shortfall>()
  for color in colors {
    if color.progress is :to_wash | :missing { short_meshes.add(color.ink.mesh) }
  }

  for mesh in short_meshes { shortfalls.push(shortfall(db, mesh, colors)) }
  Board { cards, shortfalls }
}

export query one_job(user: User, db: State, number: Int) -> JobDetails {
  job = access.job(db, user, number)
  if job.status is :open {
    return :open(card_for(db, user, plan.picks(db), number, job))
  }

  rack = db.screens.all().to_list()
  leftovers = job.order.inks.map(ink => {
    found = rack.first_where(((_, screen)) => {
      screen.design == job.design_for(ink.id) and screen.mesh == ink.mesh
    })

    Leftover { ink, screen: found.map(it => shown_screens.show(db, user, it.0, it.1)) }
  })

  :closed(jobs.show(number, job), leftovers)
}

fn card_for(db: State, user: User, picks: Map<Slot, Pick>, number: Int, job: Job) -> JobCard {
  shown = jobs.show(number, job)
  colors = job.order.inks.map(ink => color_for(db, user, picks, shown, ink))
  readiness = readiness_of(
    is_ready(db, number, job),
    colors.any(color => color.progress is :missing),
    colors.any(color => color.progress is :to_wash),
  )
  JobCard { job: shown, readiness, colors }
}

table readiness_of(can_print: Bool, has_missing: Bool, has_washing: Bool) -> Readiness {
  true | _    | _    => :ready
  _    | true | _    => :short
  _    | _    | true => :needs_washing
  _    | _    | _    => :preparing
}

fn color_for(db: State, user: User, picks: Map<Slot, Pick>, job: ShownJob, ink: Ink) -> JobColor {
  slot = Slot { job: job.number, ink: ink.id }
  var color = JobColor { slot, job_name: job.order.name, date: job.order.date, ink }
  if db.screen_for(slot) is some((number, screen)) {
    color.progress = progress_of_taken(screen.stage)
    color.screen = shown_screens.show(db, user, number, screen)
  } else if picks.get(slot) is some(pick) {
    color.progress = progress_of_offered(pick.source)
    color.screen = shown_screens.show(db, user, pick.number, pick.screen)
  }

  color
}

table progress_of_taken(stage: Stage) -> Progress {
  :clean    => :to_coat
  :coated   => :to_expose
  :exposed  => :ready
  :finished => panic("a finished screen is never taken")
}

table progress_of_offered(source: Source) -> Progress {
  :same_design      => :to_reuse
  :coated or :clean => :to_take
  :washing          => :to_wash
}

fn shortfall(db: State, mesh: Mesh, all_colors: [JobColor]) -> Shortfall {
  colors = all_colors.filter(color => color.ink.mesh == mesh and color.screen?.is_taken != true)
  offered = Set.of(colors.filter_map(color => color.screen?.number))
  Shortfall {
    mesh,
    needed: colors.size,
    on_hand: colors.count(color => color.progress is :to_take | :to_reuse),
    to_wash: colors.filter(color => color.progress is :to_wash),
    missing: colors.filter(color => color.progress is :missing),
    held: db.screens.all().to_list().count(((number, screen)) => {
      is_shelved = screen.stage is :finished and screen.hold is not none
      is_shelved and screen.mesh == mesh and not offered.has(number)
    }),
  }
}
