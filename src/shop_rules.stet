// The tests behind `State.rules` and `State.invariants`. Most compare one row as it `was` with how
// it is `now`, where none means that it's being added or removed.
import server/members { Member }
import ../share/orders { Slot }
import ../share/roles { Role }
import ../share/stages { Stage }
import ./readiness
import ./rows { Job, Screen }
import ./state { State }

pub fn is_active_manager(account: Member?) -> Bool {
  account is some(member) and not member.disabled and roles.with_rank(member.role) is :manager
}

pub fn may_change_job(role: Role, was: Job?, now: Job?) -> Bool {
  match role {
    :manager => true
    :darkroom => false
    :printer => was is some(job) and job.status is :open and now == Job { ..job, status: :printed }
  }
}

// Reopening is all that can happen to a job that has been printed or canceled.
pub fn is_edited_while_open(was: Job?, now: Job?) -> Bool {
  job = was else return true
  job.status is :open or now == job or now == Job { ..job, status: :open }
}

// A printer only lets screens go, by printing the job that they're on.
pub fn may_change_screen(role: Role, after: State, was: Screen?, now: Screen?) -> Bool {
  if role is not :printer { return true }
  slot = was?.taken_for else return false
  is_let_go(was, now) and after.jobs.get(slot.job)?.status == :printed
}

// Whether the screen has left its job, and kept its mesh, its design and any hold.
pub fn is_let_go(was: Screen?, now: Screen?) -> Bool {
  (some(taken), some(freed)) = (was, now) else return false
  freed.taken_for is none
    and freed.stage == (if taken.stage is :exposed { Stage.finished } else { taken.stage })
    and freed.mesh == taken.mesh
    and freed.design == taken.design
    and (taken.hold is none or freed.hold == taken.hold)
}

// A taken screen is never retired. It stays on its color or is let go, unless it's blank and goes
// as it is to an earlier job.
pub fn only_moves_earlier(after: State, was: Screen?, now: Screen?) -> Bool {
  taken = was else return true
  slot = taken.taken_for else return true
  screen = now else return false
  next = screen.taken_for else return true
  if next == slot { return true }

  taken.stage is :clean | :coated
    and (screen.stage, screen.mesh) == (taken.stage, taken.mesh)
    and after.jobs.get(slot.job) is some(loser)
    and after.jobs.get(next.job) is some(winner)
    and winner.order.date < loser.order.date
}

pub fn respects_hold(role: Role, was: Screen?, now: Screen?) -> Bool {
  held = was else return true
  if held.hold is none { return true }
  now is some(screen)
    and screen.stage is :exposed | :finished
    and screen.mesh == held.mesh
    and (screen.design == held.design or screen.is_spoiled)
    and (screen.hold is not none or role is :manager)
}

// A screen that leaves its job gets a hold just when the expected repeat could print with it. One
// hold too few would lose a design, and one too many would leave other jobs short.
pub fn is_held_if_wanted(job: Job, was: Screen?, now: Screen?) -> Bool {
  (some(taken), some(freed)) = (was, now) else return true
  slot = taken.taken_for else return true
  if freed.taken_for is not none or taken.hold is not none { return true }

  is_wanted = job.order.will_repeat
    and job.status is not :canceled
    and freed.design is not none
    and job.order.inks.any(ink => ink.id == slot.ink and ink.mesh == freed.mesh)
  (freed.hold is not none) == is_wanted
}

// Otherwise a job could count as ready on a screen that has no stencil, or has another job's.
pub fn follows_the_stages(was: Screen?, now: Screen?) -> Bool {
  (some(earlier), some(later)) = (was, now) else return true
  keeps_design = later.design == earlier.design
  match (earlier.stage, later.stage) {
    (:clean, :coated) | (:finished, :clean) => true
    (:coated, :exposed) => earlier.taken_for is not none
    (:coated | :exposed, :finished) => keeps_design or later.design is none
    (:finished, :exposed) => keeps_design
    (:finished, :finished) =>
      keeps_design or later.is_spoiled or (later.mesh != earlier.mesh and later.design is none)
    else => later.stage == earlier.stage and keeps_design
  }
}

// A stencil is part of the mesh that it was exposed on. Readiness trusts a screen's design, so one
// mustn't outlast its mesh, or arrive with a new screen.
pub fn has_real_stencil(was: Screen?, now: Screen?) -> Bool {
  later = now else return true
  if later.design is none { return true }
  was is some(earlier)
    and earlier.mesh == later.mesh
    and (earlier.design == later.design or (earlier.stage, later.stage) is (:coated, :exposed))
}

// A spoiled screen has no design, so until it's washed, it can't be offered for one or make a job
// ready.
pub fn stays_spoiled(was: Screen?, now: Screen?) -> Bool {
  (some(earlier), some(later)) = (was, now) else return true
  not earlier.is_spoiled or later.is_spoiled or later.stage is :clean
}

pub fn is_printed_when_ready(before: State, number: Int, was: Job?, now: Job?) -> Bool {
  job = now else return true
  job.status is not :printed or was?.status == :printed or readiness.is_ready(before, number, job)
}

// Whether the screen is free, or else is right for the color that it's taken for.
pub fn suits_its_job(db: State, screen: Screen) -> Bool {
  slot = screen.taken_for else return true
  db.jobs.get(slot.job) is some(job) and suits(job, slot, screen)
}

pub fn suits(job: Job, slot: Slot, screen: Screen) -> Bool {
  job.status is :open
    and job.order.inks.any(ink => ink.id == slot.ink and ink.mesh == screen.mesh)
    and (screen.design is none or screen.design == job.design_for(slot.ink))
}
