// A slow, plain shop that's written from NOTES.md, for the generated days to compare the server
// with. It mustn't call the server's code, or one slip would be in both.
import ../share/orders { Order, Slot, Status }
import ../share/roles { Role }
import ../share/stages { Stage, Step }
import ./shop { order_for }

// With so few of each, deeds often meet at the same screen, job or date.
pub type Number = Int where 1 <= it <= 6
pub type JobNumber = Int where 1_001 <= it <= 1_006
pub type InkId = Int where 0 <= it <= 1
pub type Day = Int where 1 <= it <= 3
pub type Days = Int where 1 <= it <= 2
pub type Count = Int where 1 <= it <= 2

pub table Fineness | mesh: Int {
  coarse           | 110
  fine             | 230
}

pub type Colors = one(Fineness) | two(Fineness, Fineness)

pub type ScreenDeed =
  | mark(Step)
  | take_for(JobNumber, InkId)
  | move_for(JobNumber, InkId)
  | hold
  | release
  | change_mesh(Fineness)
  | retire

pub type JobDeed = print | cancel | reopen | repeat(Day) | change(JobEdit)
pub type JobEdit = recolor(Colors) | move_to(Day) | expect_repeat(Bool)

pub type Deed =
  | add(Number, Count, Fineness, Stage)
  | enter(Day, Colors, Bool)
  | screen(Number, ScreenDeed)
  | job(JobNumber, JobDeed)
  | set_turnaround(Days)

pub type Outcome = done | forbidden | not_found | invalid

pub data PlainScreen {
  number: Int,
  mesh: Int,
  stage: Stage,
  color: Slot? = none,
  design: (Int, Int)? = none,  // the original job, and the ink
  is_held: Bool = false,
  is_spoiled: Bool = false,
  touched: Int = 0,
}

pub data PlainJob { number: Int, order: Order, status: Status = :open, original: Int }

// Both lists are in the order of their numbers.
pub data PlainShop {
  screens: List<PlainScreen> = [],
  jobs: List<PlainJob> = [],
  turnaround: Int = 2,
  clock: Int = 0,
}

pub fn PlainShop.screen(self, number: Int) -> PlainScreen? {
  @screens.first_where(it => it.number == number)
}

pub fn PlainShop.job(self, number: Int) -> PlainJob? {
  @jobs.first_where(it => it.number == number)
}

// This is the job that it's taken for, or else the first that has a color with its design. If that
// color has been removed from them all, it's the original.
pub fn PlainShop.job_named_on(self, screen: PlainScreen) -> Int? {
  if screen.color is some(color) { return color.job }
  (original, ink) = try screen.design
  orders = @jobs.filter(job => job.original == original)
  orders.first_where(job => job.order.inks.any(it => it.id == ink))?.number else original
}

pub fn PlainShop.is_ready(self, job: PlainJob) -> Bool {
  @screens.count(it => it.color?.job == job.number and it.stage is :exposed) == job.order.inks.size
}

pub fn new_order(day: Day, colors: Colors, will_repeat: Bool) -> Order {
  meshes: List<Int> = match colors {
    :one(only) => [only.mesh]
    :two(first, second) => [first.mesh, second.mesh]
  }

  Order { ..order_for("Tees", day, meshes), will_repeat }
}

pub fn edited(order: Order, change: JobEdit) -> Order {
  match change {
    :recolor(colors) => Order { ..order, inks: new_order(1, colors, false).inks }
    :move_to(day) => Order { ..order, date: order.date.with_day(day) }
    :expect_repeat(will_repeat) => Order { ..order, will_repeat }
  }
}

fn is_allowed(role: Role, deed: Deed) -> Bool {
  role is :manager or match deed {
    :job(_, :print) => role is :printer
    :enter(_, _, _) | :job(_, _) | :screen(_, :release) | :set_turnaround(_) => false
    :add(_, _, _, _) | :screen(_, _) => role is :darkroom
  }
}

pub fn PlainShop.attempt(edit self, role: Role, deed: Deed) -> Outcome {
  if not is_allowed(role, deed) { return :forbidden }
  if deed is :screen(_, :take_for(job, _) | :move_for(job, _)) and @job(job) is none {
    return :not_found
  }

  is_done = match deed {
    :add(first, count, fineness, stage) => @add_screens(first, count, fineness.mesh, stage)
    :enter(day, colors, will_repeat) => {
      @enter(new_order(day, colors, will_repeat), none)
      true
    }
    :screen(number, what) => @work_on_screen(@screen(number) else return :not_found, what)
    :job(number, what) => @work_on_job(@job(number) else return :not_found, what)
    :set_turnaround(days) => {
      @turnaround = days
      true
    }
  }

  if is_done { :done } else { :invalid }
}

fn PlainShop.add_screens(edit self, first: Int, count: Int, mesh: Int, stage: Stage) -> Bool {
  if stage is :exposed or @screens.any(it => first <= it.number < first + count) { return false }
  for number in first..first + count { @put(PlainScreen { number, mesh, stage }) }
  true
}

fn PlainShop.put(edit self, screen: PlainScreen) {
  @clock += 1
  @screens.retain(it => it.number != screen.number)
  @screens.push(PlainScreen { ..screen, touched: @clock })
  @screens.sort_by(it => it.number)
}

fn PlainShop.work_on_screen(edit self, screen: PlainScreen, what: ScreenDeed) -> Bool {
  is_spare = screen.color is none and not screen.is_held
  match what {
    :mark(step) => @put(@marked(screen, step) else return false)
    :take_for(job, ink) => @put(@taken(screen, Slot { job, ink }) else return false)
    :move_for(job, ink) => @put(@moved(screen, Slot { job, ink }) else return false)
    :hold if screen.stage is :exposed | :finished and not screen.is_held =>
      @put(PlainScreen { ..screen, is_held: true })
    :release if screen.is_held => @put(PlainScreen { ..screen, is_held: false })
    :change_mesh(fineness) if is_spare => if fineness.mesh != screen.mesh {
      @put(PlainScreen { ..screen, mesh: fineness.mesh, design: none })
    }
    :retire if is_spare => @screens.retain(it => it.number != screen.number)
    else => return false
  }

  true
}

fn PlainShop.marked(self, screen: PlainScreen, step: Step) -> PlainScreen? {
  match (step, screen.stage) {
    (:coat, :clean) => PlainScreen { ..screen, stage: :coated }
    (:expose, :coated) => {
      color = try screen.color
      PlainScreen { ..screen, stage: :exposed, design: ((try @job(color.job)).original, color.ink) }
    }
    (:finish, :exposed) | (:put_back, :clean | :coated) =>
      let_go(screen, try @job((try screen.color).job))
    (:spoil, _) if screen.stage is :coated or screen.design is not none => PlainScreen {
      ..screen,
      stage: :finished,
      color: none,
      design: none,
      is_spoiled: true,
    }
    (:wash, :finished) if not screen.is_held => PlainScreen {
      ..screen,
      stage: :clean,
      design: none,
      is_spoiled: false,
    }
    else => none
  }
}

fn PlainShop.taken(self, screen: PlainScreen, color: Slot) -> PlainScreen? {
  job = try @job(color.job)
  ink = try job.order.inks.first_where(it => it.id == color.ink)
  if job.status is not :open or ink.mesh != screen.mesh { return none }
  if screen.color is not none or @screens.any(it => it.color == color) { return none }
  if screen.stage is not :finished { return PlainScreen { ..screen, color } }
  if screen.design != (job.original, ink.id) { return none }
  PlainScreen { ..screen, color, stage: :exposed }
}

fn PlainShop.moved(self, screen: PlainScreen, color: Slot) -> PlainScreen? {
  (loser, winner) = (try @job((try screen.color).job), try @job(color.job))
  if screen.design is not none or not (loser.order.date > winner.order.date) { return none }
  @taken(PlainScreen { ..screen, color: none }, color)
}

fn let_go(screen: PlainScreen, job: PlainJob) -> PlainScreen {
  if screen.stage is not :exposed { return PlainScreen { ..screen, color: none } }
  if job.status is :canceled {
    return PlainScreen { ..screen, color: none, stage: :finished }
  }

  PlainScreen {
    ..screen,
    color: none,
    stage: :finished,
    is_held: screen.is_held or (job.order.will_repeat and has_color_for(job, screen)),
  }
}

fn has_color_for(job: PlainJob, screen: PlainScreen) -> Bool {
  job.order.inks.any(it => it.id == screen.color?.ink and it.mesh == screen.mesh)
}

fn PlainShop.enter(edit self, order: Order, original: Int?) {
  number = (@jobs.last()?.number else 1_000) + 1
  @jobs.push(PlainJob { number, order, original: original else number })
}

fn PlainShop.work_on_job(edit self, job: PlainJob, what: JobDeed) -> Bool {
  match (what, job.status) {
    (:print, :open) if @is_ready(job) => @put_job(PlainJob { ..job, status: :printed })
    (:cancel, :open) => @put_job(PlainJob { ..job, status: :canceled })
    (:change(change), :open) => @put_job(PlainJob { ..job, order: edited(job.order, change) })
    (:reopen, :printed | :canceled) => @put_job(PlainJob { ..job, status: :open })
    (:repeat(day), :printed) => @enter(edited(job.order, :move_to(day)), job.original)
    else => return false
  }

  true
}

fn PlainShop.put_job(edit self, job: PlainJob) {
  @jobs[job.number - 1_001] = job
  for screen in @screens.filter(it => it.color?.job == job.number) {
    if job.status is not :open or not has_color_for(job, screen) { @put(let_go(screen, job)) }
  }
}
