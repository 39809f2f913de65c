// What the scenes share: the shop's people, and short ways to do their work.
import calls { Edit, ExportCall, Seen }
import time
import server/scenarios { TestClient }
import ../share/orders { Ink, Order, Slot }
import ../share/stages { Stage, Step }
import ./board
import ./jobs { ShownJob }
import ./marks
import ./moves
import ./screens { Batch }
import ./shown_screens { ShownScreen, Version }
import ./sign_ins { invited, signed_in }
import ./takes

pub const first_day = time.Date { year: 2027, month: 3, day: 1 }

pub fn as_manager() -> TestClient { signed_in("admin") }
pub fn as_worker(name: Str = "dana") -> TestClient { invited(name, :darkroom).0 }
pub fn as_printer() -> TestClient { invited("pat", :printer).0 }

pub fn add_screens(who: TestClient, first: Int, mesh: Int, stage: Stage = :clean, count: Int = 1) {
  who.send(Server.screens.add(Batch { first, count, mesh, stage }))
}

pub fn look_at(who: TestClient, number: Int) -> ShownScreen {
  rack = who.send(Server.screens.list()).screens
  rack.first_where(screen => screen.number == number) else panic("no such screen")
}

pub fn seen_screen(who: TestClient, number: Int) -> Seen<Version> {
  Seen.of(look_at(who, number).version)
}

pub fn mark_steps(who: TestClient, number: Int, steps: [Step]) {
  for step in steps { who.send(Server.marks.mark(seen_screen(who, number), step)) }
}

// Scenes start on 1 March 2027, and `day` is in that month. The inks have the ids 0, 1 and so on.
pub fn order_for(name: Str, day: Int, meshes: [Int]) -> Order {
  ink_names = ["White", "Navy", "Red", "Gold"]
  inks = List.filled_by(meshes.size, id => Ink { id, name: ink_names[id], mesh: meshes[id] })
  Order { name, date: time.Date.of(2027, 3, day) else panic("that's not in March"), inks }
}

pub fn add_job(
  manager: TestClient,
  name: Str,
  day: Int,
  meshes: [Int],
  will_repeat: Bool = false,
) -> ShownJob {
  order = Order { ..order_for(name, day, meshes), will_repeat }
  ShownJob { number: manager.send(Server.jobs.add(order)), order, status: :open }
}

pub fn look_at_job(who: TestClient, number: Int) -> ShownJob {
  match who.send(Server.board.one_job(number)) {
    :open(card, _) => card.job
    :closed(job, _) => job
  }
}

pub fn change(manager: TestClient, edit job: ShownJob, make_edit: fn(edit Order)) {
  var order = copy job.order
  make_edit(edit order)
  job.order = manager.send(Server.jobs.update(job.number, Edit.of(job.order, order)))
}

pub fn taking(who: TestClient, number: Int, job: ShownJob, ink: Int = 0) -> ExportCall<()> {
  Server.takes.take_screen(seen_screen(who, number), Slot { job: job.number, ink })
}

pub fn moving(who: TestClient, number: Int, job: ShownJob, ink: Int = 0) -> ExportCall<()> {
  Server.moves.move_screen(seen_screen(who, number), Slot { job: job.number, ink })
}

// Takes a clean screen, and puts the color's design on it.
pub fn prepare(who: TestClient, number: Int, job: ShownJob, ink: Int = 0) {
  who.send(taking(who, number, job, ink))
  mark_steps(who, number, [:coat, :expose])
}

// Puts a job's only design on a clean screen, and prints it.
pub fn print_with(manager: TestClient, number: Int, job: ShownJob) {
  prepare(manager, number, job)
  manager.send(Server.jobs.mark_printed(Seen.of(job)))
}

pub fn order_repeat(manager: TestClient, job: ShownJob, day: Int) -> ShownJob {
  order = Order { ..job.order, date: first_day.with_day(day), shirts: none }
  number = manager.send(Server.jobs.repeat(job.number, order.date, none))
  ShownJob { number, order, status: :open }
}

// Gives a line for each job, as in "Tees short: to_take 4, missing".
pub fn summary(who: TestClient) -> List<Text> {
  who.send(Server.board.overview()).cards.map(card => {
    colors = card.colors.map(color => {
      if color.screen is some(screen) { "{color.progress.name} {screen.number}" } else { "missing" }
    })

    "{card.job.order.name} {card.readiness.name}: {colors.join(", ")}"
  })
}

// Gives a line for each screen that's listed for washing, as in "4 for Tees".
pub fn wash_list(who: TestClient) -> List<Text> {
  colors = who.send(Server.board.overview()).shortfalls.flat_map(it => it.to_wash)
  colors.map(color => "{color.screen?.number else panic("it has no screen")} for {color.job_name}")
}

// Gives what the person is told when their call is refused.
pub fn refusal_of<T: Owned>(who: TestClient, call: ExportCall<T>) -> Text {
  _ = who.send(call) catch error { return error.message }
  "It wasn't refused."
}
