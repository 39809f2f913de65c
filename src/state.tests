// These tests break each rule on purpose. The mutations never do, so nothing else would notice if a
// rule were weakened or removed.
import ../share/orders { Ink, Order, Status }
import ./lifecycle
import ./readiness
import ./rows { Design }

const white = Slot { job: 1, ink: 1 }
const navy = Slot { job: 1, ink: 2 }
const other_white = Slot { job: 2, ink: 1 }

fn two_color_job(original: Int, status: Status = :open) -> Job {
  inks: List<Ink> = [
    Ink { id: 1, name: "White", mesh: 110 },
    Ink { id: 2, name: "Navy", mesh: 156 },
  ]
  date = time.Date { year: 2027, month: 3, day: 2 }
  Job { order: Order { name: "Tees", date, inks }, status, original }
}

fn exposed_for(slot: Slot, mesh: Int) -> Screen {
  Screen {
    mesh,
    stage: :exposed,
    taken_for: slot,
    design: Design { original: slot.job, ink: slot.ink },
  }
}

// Job 1 has screen 1 exposed and screen 2 coated, and job 2 has none. Screen 3 is held.
fn sample_state() -> State {
  var db = State {}
  for number in 1..=2 { db.jobs.put(number, two_color_job(number)) }
  db.screens.put(1, exposed_for(white, 110))
  db.screens.put(2, Screen { mesh: 156, stage: :coated, taken_for: navy })
  db.screens.put(3, Screen {
    mesh: 110,
    stage: :finished,
    design: Design { original: 2, ink: 1 },
    hold: "May",
  })

  db
}

fn broken_rule(before: State, role: Role, make_edit: fn(edit State)) -> Text? {
  var after = copy before, tx = saved_state.fake_tx("ann", Moment.epoch(), role.rank())
  make_edit(edit after)
  saved_state.run_rules(before, after, edit tx)
  tx.broken_rule.map(rule => "{rule.text()}")
}

fn is_allowed(role: Role, make_edit: fn(edit State)) -> Bool {
  broken_rule(sample_state(), role, make_edit) is none
}

// One bad change can break several rules, so naming the rule shows that it's still at work.
fn rule_against(role: Role, make_edit: fn(edit State)) -> Text? {
  broken_rule(sample_state(), role, make_edit)
}

fn rule_against_edit(role: Role, number: Int, make_edit: fn(edit Screen)) -> Text? {
  rule_against(role, db => { _ = db.screens.update(number, make_edit) })
}

// Screen 9 is finished with, and is then taken for the design that it still has.
fn rule_against_reusing(role: Role, taken: Screen) -> Text? {
  var before = sample_state()
  before.screens.put(9, Screen { ..taken, stage: :finished, taken_for: none })
  broken_rule(before, role, db => db.screens.put(9, taken))
}

fn close_first_job(edit db: State, status: Status) {
  db.jobs.put(1, two_color_job(1, status))
  for number in 1..=2 {
    _ = db.screens.update(number, screen => { screen = lifecycle.let_go(screen, two_color_job(1)) })
  }
}

test "only a manager can set someone else's name" {
  expect is_allowed(:printer, db => db.names.put("ann", "Ann"))
  expect not is_allowed(:darkroom, db => db.names.put("bo", "Bo"))
  expect is_allowed(:manager, db => db.names.put("bo", "Bo"))
}

fn add_member(edit tx: saved_state.Tx, name: Str, role: Role) -> Text {
  member = members.add_account(edit tx, "{name}@example.com", members.no_password(), database)
  members.set_role(edit tx, member.id, role.rank(), members.allowed_by_app(), database)
  member.id
}

test "an invitation's sender is still a manager" {
  (role, is_disabled) = (each(Role.printer, Role.darkroom, Role.manager), each(false, true))
  var db = State {}, tx = saved_state.fake_tx("ann", Moment.epoch(), Role.manager.rank())
  sender = add_member(edit tx, "bo", role)
  db.invitations.put(add_member(edit tx, "cy", :printer), sender)
  if is_disabled {
    members.disable(edit tx, sender, members.allowed_by_app(), database)
  }

  saved_state.run_rules(db, db, edit tx)
  if role is :manager and not is_disabled {
    expect tx.broken_rule is none
  } else {
    expect tx.broken_rule?.text() == "an invitation's sender is still a manager"
  }
}

test "an invitation keeps its sender until it's accepted or withdrawn" {
  var before = State {}, tx = saved_state.fake_tx("ann", Moment.epoch(), Role.manager.rank())
  before.invitations.put(add_member(edit tx, "cy", :printer), "bo")
  saved_state.run_rules(before, State {}, edit tx)
  expect tx.broken_rule?.text() == "an invitation keeps its sender until it's accepted or withdrawn"
}

test "only a manager enters or cancels a job" {
  role = each(Role.printer, Role.darkroom, Role.manager)
  expect is_allowed(role, db => db.jobs.put(3, two_color_job(3))) == (role is :manager)
  expect is_allowed(role, db => close_first_job(edit db, :canceled)) == (role is :manager)
}

test "only a manager changes the turnaround" {
  role = each(Role.printer, Role.darkroom, Role.manager)
  broken = rule_against(role, db => { db.turnaround = 3 })
  expect if role is :manager {
    broken is none
  } else {
    broken == "only a manager changes the turnaround"
  }
}

test "a job is never deleted, even one that's closed or has no screens" {
  var before = sample_state()
  before.jobs.put(2, two_color_job(2, each(Status.open, Status.printed, Status.canceled)))
  expect broken_rule(before, :manager, db => db.jobs.remove(2)) == "a job is never deleted"
}

test "a closed job can be reopened, but not edited" {
  closed = two_color_job(2, each(Status.printed, Status.canceled))
  var before = sample_state()
  before.jobs.put(2, closed)
  expect broken_rule(before, :manager, db => db.jobs.put(2, two_color_job(2))) is none

  order = Order { ..closed.order, name: "Polos" }
  edited = each(
    Job { ..closed, order },
    Job { ..closed, order, status: :open },
    Job { ..closed, original: 1 },
    Job { ..closed, status: if closed.status is :printed { :canceled } else { :printed } },
  )
  expect broken_rule(before, :manager, db => db.jobs.put(2, edited)) == "a closed job isn't edited"
}

test "a printer only changes screens by printing" {
  (role, number) = (each(Role.printer, Role.darkroom), each(1, 9))
  finished = Screen { mesh: 110, stage: :finished }
  expect is_allowed(role, db => db.screens.put(number, finished)) == (role is :darkroom)
}

const moving_rule = "a taken screen only moves blank to an earlier job"

test "a taken screen isn't taken again for a job with the same date, or retired" {
  rule = moving_rule
  expect rule_against_edit(:darkroom, 2, it => { it.taken_for = none }) is none
  expect rule_against_edit(:manager, 2, it => { it.taken_for = Slot { job: 2, ink: 2 } }) == rule
  expect rule_against(:manager, db => db.screens.remove(2)) == rule
}

// Job 1 is dated 2 March. Job 2 is given this day, and repeats job 1, so its designs would suit.
fn rule_against_moving(role: Role, day: Int, number: Int, moved: Screen) -> Text? {
  var before = sample_state(), rush = two_color_job(1)
  rush.order.date = rush.order.date.with_day(day)
  before.jobs.put(2, rush)
  broken_rule(before, role, db => db.screens.put(number, moved))
}

test "a screen only moves to an earlier job, while it's blank, and not for a printer" {
  moved = Screen { mesh: 156, stage: :coated, taken_for: Slot { job: 2, ink: 2 } }
  for role in [Role.darkroom, Role.manager] {
    expect rule_against_moving(role, 1, 2, moved) is none
  }

  expect rule_against_moving(:printer, 1, 2, moved) == "a printer only changes screens by printing"

  (day, number, wrong) = each(
    (3, 2, moved),
    (1, 1, Screen { ..exposed_for(white, 110), taken_for: other_white }),
    (1, 2, Screen { ..exposed_for(navy, 156), taken_for: moved.taken_for }),
    (1, 2, Screen { ..moved, mesh: 110, taken_for: other_white }),
  )
  expect rule_against_moving(:manager, day, number, wrong) == moving_rule
}

test "a held screen is kept until a manager releases it" {
  rule = "a held screen is kept until a manager releases it"
  expect rule_against(:manager, db => db.screens.put(3, Screen { mesh: 110 })) == rule
  expect rule_against(:manager, db => db.screens.remove(3)) == rule
  expect rule_against_edit(:manager, 3, screen => { screen.design = none }) == rule
  expect rule_against_edit(:manager, 3, screen => { screen.mesh = 156 }) == rule
  expect rule_against_edit(:darkroom, 3, screen => { screen.hold = none }) == rule
  expect rule_against_edit(:manager, 3, screen => { screen.hold = none }) is none
}

test "a held screen can be spoiled, but that doesn't end its hold or change its mesh" {
  rule = "a held screen is kept until a manager releases it"
  torn = Screen { mesh: 110, stage: :finished, hold: "May", is_spoiled: true }
  expect is_allowed(:darkroom, db => db.screens.put(3, torn))
  wrong = each(Screen { ..torn, hold: none }, Screen { ..torn, mesh: 156 }, Screen { mesh: 110 })
  expect rule_against(:darkroom, db => db.screens.put(3, wrong)) == rule

  var before = sample_state()
  before.screens.put(3, torn)
  expect broken_rule(before, :darkroom, db => db.screens.put(3, wrong)) == rule
}

test "a screen is spoiled until it's washed out" {
  var before = sample_state()
  before.screens.put(9, Screen { mesh: 110, stage: :finished, is_spoiled: true })
  expect broken_rule(before, :manager, db => db.screens.put(9, Screen { mesh: 110 })) is none
  expect broken_rule(before, :manager, db => db.screens.put(9, Screen {
    mesh: 110,
    stage: :finished,
  })) == "a screen is spoiled until it's washed out"
}

test "a job holds just the screens that its repeat needs" {
  (will_repeat, mesh, is_held) = (each(true, false), each(110, 230), each(true, false))
  broken = rule_against(:manager, db => {
    _ = db.jobs.update(1, job => {
      job.order.will_repeat = will_repeat
      job.order.inks[0].mesh = mesh
    })

    hold: Text? = if is_held { "May" } else { none }
    db.screens.put(1, Screen { ..exposed_for(white, 110), stage: :finished, taken_for: none, hold })
  })

  if is_held == (will_repeat and mesh == 110) {
    expect broken is none
  } else {
    expect broken == "a job holds just the screens that its repeat needs"
  }
}

test "a canceled job holds nothing, even if it was expected to repeat" {
  hold = each(some("May"), none)
  broken = rule_against(:manager, db => {
    close_first_job(edit db, :canceled)
    _ = db.jobs.update(1, job => { job.order.will_repeat = true })
    _ = db.screens.update(1, screen => { screen.hold = hold })
  })

  expect broken == hold.map(_ => "a job holds just the screens that its repeat needs")
}

test "a screen doesn't skip a stage, or swap its design" {
  (clean, coated) = (Screen { mesh: 110 }, Screen { mesh: 110, stage: :coated })
  spoiled = Screen { mesh: 110, stage: :finished }
  from_first_job = Screen { ..spoiled, design: Design { original: 1, ink: 1 } }
  exposed = exposed_for(other_white, 110)
  (was, now) = each(
    (Screen { ..clean, taken_for: other_white }, exposed),
    (clean, spoiled),
    (coated, exposed),
    (coated, from_first_job),
    (exposed, clean),
    (exposed, from_first_job),
    (spoiled, coated),
    (spoiled, exposed),
    (spoiled, from_first_job),
    (from_first_job, exposed),
  )
  var before = sample_state()
  before.screens.put(9, was)
  expect broken_rule(before, :manager, db => db.screens.put(9, now))
    == "a screen doesn't skip a stage, or swap its design"
}

test "a design is only on the mesh that it was exposed on" {
  rule = "a design is only on the mesh that it was exposed on"
  used = Screen { mesh: 110, stage: :finished, design: Design { original: 1, ink: 1 } }
  expect rule_against(:manager, db => db.screens.put(9, used)) == rule

  var before = sample_state()
  before.screens.put(9, used)
  (finer, bare) = (Screen { ..used, mesh: 230 }, Screen { mesh: 230, stage: :finished })
  expect broken_rule(before, :manager, db => db.screens.put(9, finer)) == rule
  expect broken_rule(before, :manager, db => db.screens.put(9, bare)) is none
}

test "only a job that's ready is printed, and not by the darkroom" {
  var before = sample_state()
  expect broken_rule(before, :manager, db => close_first_job(edit db, :printed))
    == "only a job that's ready is printed"

  before.screens.put(2, exposed_for(navy, 156))
  expect broken_rule(before, :printer, db => close_first_job(edit db, :printed)) is none
  expect broken_rule(before, :darkroom, db => close_first_job(edit db, :printed)) is not none
}

test "a printer can't slip another change in with the printing" {
  var before = sample_state()
  before.screens.put(2, exposed_for(navy, 156))
  before.screens.put(4, exposed_for(other_white, 110))
  number = each(1, 3, 4)
  expect broken_rule(before, :printer, db => {
    close_first_job(edit db, :printed)
    _ = db.screens.update(number, screen => {
      if number == 4 {
        screen = lifecycle.let_go(screen, two_color_job(2))
      } else {
        screen.mesh = 230
      }
    })
  }) == "a printer only changes screens by printing"

  expect broken_rule(before, :printer, db => {
    close_first_job(edit db, :printed)
    _ = db.jobs.update(1, job => { job.order.name = "Polos" })
  }) == "a manager changes jobs, and a printer prints them"
}

test "a screen of the wrong mesh, or with another design, doesn't make a job ready" {
  var db = sample_state()
  db.screens.put(2, exposed_for(navy, 156))
  expect readiness.is_ready(db, 1, two_color_job(1))

  wrong = each(
    exposed_for(navy, 110),
    Screen { ..exposed_for(white, 156), taken_for: navy },
    Screen { ..exposed_for(Slot { job: 2, ink: 2 }, 156), taken_for: navy },
  )
  db.screens.put(2, wrong)
  expect not readiness.is_ready(db, 1, two_color_job(1))
}

test "a screen is only taken for an open job's color that it suits" {
  expect rule_against_reusing(:darkroom, exposed_for(other_white, 110)) is none
  wrong = each(
    exposed_for(other_white, 156),
    exposed_for(Slot { job: 2, ink: 7 }, 110),
    exposed_for(Slot { job: 7, ink: 1 }, 110),
    Screen { ..exposed_for(white, 110), taken_for: other_white },
  )
  expect rule_against_reusing(:manager, wrong)
    == "a screen is only taken for an open job's color that it suits"
}

test "a job lets go of the screens that no longer suit it" {
  var finer = two_color_job(1), fewer = two_color_job(1)
  finer.order.inks[1].mesh = 230
  fewer.order.inks = [fewer.order.inks[0]]
  changed = each(two_color_job(1, :canceled), two_color_job(2), finer, fewer)
  expect rule_against(:manager, db => db.jobs.put(1, changed))
    == "a job lets go of the screens that no longer suit it"
  expect not is_allowed(:manager, db => db.jobs.remove(1))
}

test "a color never has two screens" {
  expect sample_state().screens.has_conflict(9, exposed_for(white, 110))
}
