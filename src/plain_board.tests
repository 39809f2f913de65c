// The board that NOTES.md asks for, worked out from the plain shop without the server's code.
import ../share/orders { Ink, Slot }
import ../share/progress { Progress, Readiness }
import ./plain_shop { PlainJob, PlainScreen, PlainShop }

pub data PlainColor { slot: Slot, progress: Progress, screen: Int?, kept_stencil: Int? = none }
pub data PlainCard { job: Int, readiness: Readiness, colors: List<PlainColor> }

type Supply = own_design | coated | clean | dirty

pub fn plain_cards(shop: PlainShop) -> List<PlainCard> {
  queue = shop.jobs.filter(job => job.status is :open).sorted_by(job => job.order.date)
  var placed = shop.screens.filter_map(screen => screen.color.map(slot => {
    progress: Progress = match screen.stage {
      :clean => :to_coat
      :coated => :to_expose
      else => :ready
    }

    PlainColor { slot, progress, screen: screen.number }
  }))

  for supply in Supply.all {
    for job in queue {
      for ink in job.order.inks { offer(edit placed, shop, supply, job, ink) }
    }

    if supply is not :own_design { continue }
    for job in queue {
      for ink in job.order.inks { keep_stencil(edit placed, shop, job, ink) }
    }
  }

  queue.map(job => card_for(job, placed))
}

fn offer(edit placed: List<PlainColor>, shop: PlainShop, supply: Supply, job: PlainJob, ink: Ink) {
  slot = Slot { job: job.number, ink: ink.id }
  if placed.any(color => color.slot == slot) { return }
  free = unclaimed(placed, shop, ink)
  finished = free.filter(it => it.stage is :finished).sorted_by(it => it.touched)
  (progress, choices) = match supply {
    :own_design => (Progress.to_reuse, stencils_among(free, job, ink))
    :coated => (Progress.to_take, free.filter(it => it.stage is :coated))
    :clean => (Progress.to_take, free.filter(it => it.stage is :clean))
    :dirty =>
      (Progress.to_wash, finished.filter(it => not it.is_held).sorted_by(it => is_usable(shop, it)))
  }

  best = choices.first() else return
  placed.push(PlainColor { slot, progress, screen: best.number })
}

fn keep_stencil(edit placed: List<PlainColor>, shop: PlainShop, job: PlainJob, ink: Ink) {
  at = placed.find_where(it => it.slot == Slot { job: job.number, ink: ink.id }) else return
  if placed[at].progress is not :to_coat | :to_expose { return }
  best = stencils_among(unclaimed(placed, shop, ink), job, ink).first()?.number
  placed[at].kept_stencil = best
}

fn unclaimed(placed: [PlainColor], shop: PlainShop, ink: Ink) -> List<PlainScreen> {
  shop.screens.filter(it => {
    is_claimed = placed.any(color => color.screen == it.number or color.kept_stencil == it.number)
    it.mesh == ink.mesh and not is_claimed
  })
}

fn stencils_among(free: [PlainScreen], job: PlainJob, ink: Ink) -> List<PlainScreen> {
  stencils = free.filter(it => it.design == (job.original, ink.id))
  stencils.sorted_by(it => it.touched).sorted_by(it => not it.is_held)
}

fn is_usable(shop: PlainShop, screen: PlainScreen) -> Bool {
  shop.jobs.any(job => job.order.inks.any(ink => {
    screen.design == (job.original, ink.id) and screen.mesh == ink.mesh
  }))
}

fn card_for(job: PlainJob, placed: [PlainColor]) -> PlainCard {
  colors = job.order.inks.map(ink => {
    slot = Slot { job: job.number, ink: ink.id }
    placed.first_where(it => it.slot == slot)
      else PlainColor { slot, progress: :missing, screen: none }
  })

  var readiness = Readiness.preparing
  if colors.all(color => color.progress is :ready) { readiness = :ready }
  if colors.any(color => color.progress is :to_wash) { readiness = :needs_washing }
  if colors.any(color => color.progress is :missing) { readiness = :short }
  PlainCard { job: job.number, readiness, colors }
}
