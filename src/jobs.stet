// Entering jobs, and closing them.
import calls { Edit, Seen }
import server/backend { Tx, User }
import ../share/orders { Order, PrintDate, Shirts, Status }
import ../share/roles
import ../share/stages { ScreenNumber }
import ./access
import ./history
import ./lifecycle
import ./readiness
import ./rows { Job }
import ./shop_rules
import ./state { State }

// A job as someone saw it. The page sends this back with each decision.
pub data ShownJob { number: Int, order: Order, status: Status }

pub fn show(number: Int, job: Job) -> ShownJob {
  ShownJob { number, order: job.order, status: job.status }
}

// Starting high keeps a job's number from being mistaken for a screen's. No job is ever removed.
fn next_number(db: State) -> Int { 1_001 + db.jobs.size() }

// The job form suggests these, and warns of any other.
export query meshes_in_stock(user: User, db: State) -> List<Int> {
  access.permit(user, :manage_jobs)
  Set.of(db.screens.all().map(row => Int(row.value().mesh))).keys().sorted()
}

export query order_to_edit(user: User, db: State, number: Int) -> Order {
  job = access.job_to_change(db, user, number, :manage_jobs)
  check_open(job)
  job.order
}

export mutation add(user: User, edit db: State, order: Order) -> Int {
  access.permit(user, :manage_jobs)
  number = next_number(db)
  db.jobs.insert(number, Job { order, original: number })
  number
}

export mutation repeat(
  user: User,
  edit db: State,
  earlier: Int,
  date: PrintDate,
  shirts: Shirts?,
) -> Int {
  job = access.job_to_change(db, user, earlier, :manage_jobs)
  if job.status is not :printed {
    fail calls.invalid("{job.order.name} hasn't been printed, so it can't be repeated.")
  }

  number = next_number(db)
  db.jobs.insert(number, Job { order: Order { ..job.order, date, shirts }, original: job.original })
  number
}

export mutation update(
  user: User,
  edit db: State,
  edit tx: Tx,
  number: Int,
  change: Edit<Order>,
) -> Order {
  job = access.job_to_change(db, user, number, :manage_jobs)
  check_open(job)
  order = change.over(job.order)
  save(edit db, edit tx, number, Job { ..job, order }, "changed")
  order
}

export mutation mark_printed(user: User, edit db: State, edit tx: Tx, seen: Seen<ShownJob>) {
  claim succeeds == may_print(old db, user, seen.value)
  claim if succeeds { db.jobs.row(seen.value.number)?.status == :printed }

  number = seen.value.number
  job = access.job_to_change(db, user, number, :print_jobs)
  check_open(job)
  if not readiness.is_ready(db, number, job) {
    fail calls.invalid("{job.order.name} isn't ready. Every color needs its own exposed screen.")
  }

  seen.check_unchanged(show(number, job))
  save(edit db, edit tx, number, Job { ..job, status: :printed }, "printed")
}

// A printer or a manager may print an open job that has all its screens, and is as they saw it.
spec fn may_print(db: State, user: User, seen: ShownJob) -> Bool {
  roles.with_rank(user.role) is :printer | :manager
    and db.jobs.row(seen.number) is some(job)
    and job.status is :open
    and seen.status is :open
    and seen.order == job.order
    and readiness.has_all_its_screens(db, seen.number, job)
}

export mutation cancel(user: User, edit db: State, edit tx: Tx, seen: Seen<ShownJob>) {
  // Canceling neither places a hold nor ends one.
  claim every screen: ScreenNumber {
    db.screens.row(screen)?.hold == (old db).screens.row(screen)?.hold
  }

  number = seen.value.number
  job = access.job_to_change(db, user, number, :manage_jobs)
  check_open(job)
  seen.check_unchanged(show(number, job))
  save(edit db, edit tx, number, Job { ..job, status: :canceled }, "canceled")
}

// For a job that was printed or canceled by mistake.
export mutation reopen(user: User, edit db: State, seen: Seen<ShownJob>) {
  number = seen.value.number
  job = access.job_to_change(db, user, number, :manage_jobs)
  if job.status is :open { fail calls.invalid("{job.order.name} is already open.") }

  seen.check_unchanged(show(number, job))
  db.jobs.put(number, Job { ..job, status: :open })
}

pub fn check_open(job: Job) {
  if job.status is not :open {
    fail calls.invalid("{job.order.name} has already been {job.status.name}.")
  }
}

// Saves the job, and lets go of the screens that it no longer has a use for.
fn save(edit db: State, edit tx: Tx, job_number: Int, job: Job, verb: Str) {
  claim if (old db).is_valid() { db.is_valid() }

  db.jobs.put(job_number, job)
  spec stock = db.screens
  taken = db.screens.all_with_key(it => it.job, job_number).keys()
  for done, number in taken {
    invariant every other: ScreenNumber {
      (was, now) = (stock.row(other), db.screens.row(other))
      identical(was, now)
        or (was?.taken_for?.job == job_number
          and shop_rules.is_let_go(was, now)
          and shop_rules.is_held_if_wanted(job, was, now))
    }

    invariant every other: ScreenNumber {
      if db.screens.row(other) is some(left)
          and left.taken_for is some(slot)
          and slot.job == job_number {
        shop_rules.suits(job, slot, left) or any i in done..taken.size { taken[i] == other }
      }
    }

    screen = db.screens.get(number) else panic("the index has just listed it")
    if screen.taken_for is some(slot) and not shop_rules.suits(job, slot, screen) {
      what = "Let go when {job.order.name} was {verb}"
      history.save(edit db, edit tx, number, lifecycle.let_go(screen, job), what)
    }
  }
}
