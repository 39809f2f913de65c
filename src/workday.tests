// Helpers that play a day on the server and in the plain shop at once, and compare the two.
import calls { Edit, Seen }
import server/scenarios { TestClient }
import ../share/orders { Order, Slot }
import ../share/roles { Role }
import ./board { Board, JobCard, JobColor }
import ./drawn_deeds { morning }
import ./holds
import ./jobs { ShownJob }
import ./marks
import ./moves
import ./plain_board { PlainCard, plain_cards }
import ./plain_shop { Deed, JobDeed, Outcome, PlainJob, PlainShop, ScreenDeed, edited, new_order }
import ./plain_terms { as_plain_card, as_plain_waits }
import ./plain_waits { PlainWait, plain_waits }
import ./screens { Rack }
import ./shop { add_screens, as_manager, as_printer, as_worker, first_day }
import ./shown_screens { ShownScreen, Version }
import ./takes
import ./turnaround

// The server and the plain shop, side by side. `rack` is what the server last showed.
pub type Workday {
  pub people: Map<Role, TestClient>,
  pub plain: PlainShop = PlainShop {},
  rack: List<ShownScreen> = [],
}

pub fn open_shop() -> Workday {
  var day = Workday { people: Map() }
  day.people[:manager] = as_manager()
  day.people[:darkroom] = as_worker()
  day.people[:printer] = as_printer()
  for deed in morning { expect day.take_turn(:manager, deed) is :done }
  day
}

pub fn Workday.take_turn(edit self, role: Role, deed: Deed) -> Outcome {
  outcome = @outcome_of(role, deed)
  expected = @plain.attempt(role, deed)
  expect (role, deed, outcome) == (role, deed, expected)
  @check_rack_and_board(@people[role])
  if deed is :screen(number, _) and @rack.any(it => it.number == number) {
    check_one_screen(@people[role], number)
  }

  if deed is :job(number, _) and @plain.job(number) is some(job) {
    @check_one_job(@people[role], job)
  }

  outcome
}

// Finds an order of the deeds that were done, in which the plain shop ends as the server did.
pub fn Workday.settle_race(edit self, turns: [(Role, Deed)], outcomes: [Outcome]) {
  manager = copy @people[:manager]
  actual =
    server_view(manager.send(Server.screens.list()).screens, manager.send(Server.board.overview()))
  for order in [[0, 1, 2], [0, 2, 1], [1, 0, 2], [1, 2, 0], [2, 0, 1], [2, 1, 0]] {
    var trial = copy @plain
    all_fit =
      order.all(i => outcomes[i] is not :done or trial.attempt(turns[i].0, turns[i].1) is :done)
    if all_fit and plain_view(trial) == actual {
      @plain = trial
      @check_rack_and_board(manager)
      return
    }
  }

  panic("no order of the deeds explains the rack and the board")
}

pub fn Workday.outcome_of(self, role: Role, deed: Deed) -> Outcome {
  @send(role, deed) catch refusal {
    return match refusal.kind {
      :forbidden => :forbidden
      :not_found => :not_found
      :invalid => :invalid
      else => panic("a call has to work, or be refused in words")
    }
  }

  :done
}

// Nobody has seen a screen or a job that doesn't exist, so what they saw of one is made up.
pub fn Workday.send(self, role: Role, deed: Deed) {
  who = @people[role]
  match deed {
    :add(first, count, fineness, stage) => add_screens(who, first, fineness.mesh, stage, count)
    :enter(day, colors, will_repeat) =>
      _ = who.send(Server.jobs.add(new_order(day, colors, will_repeat)))
    :screen(number, what) => {
      screen = @rack.first_where(it => it.number == number)
      version = screen?.version else Version { number, revision: "" }
      send_for_screen(who, version, screen?.mesh else 110, what)
    }
    :job(number, what) => {
      job = @plain.job(number) else @plain.jobs[0]
      send_for_job(who, ShownJob { number, order: job.order, status: job.status }, what)
    }
    :set_turnaround(days) =>
      _ = who.send(Server.turnaround.update(Edit.of(@plain.turnaround, days)))
  }
}

fn send_for_screen(who: TestClient, version: Version, mesh: Int, what: ScreenDeed) {
  seen = Seen.of(version)
  match what {
    :mark(step) => who.send(Server.marks.mark(seen, step))
    :take_for(job, ink) => who.send(Server.takes.take_screen(seen, Slot { job, ink }))
    :move_for(job, ink) => who.send(Server.moves.move_screen(seen, Slot { job, ink }))
    :hold => who.send(Server.holds.place(seen, "May"))
    :release => who.send(Server.holds.release(seen))
    :change_mesh(to) =>
      _ = who.send(Server.screens.change_mesh(version.number, Edit.of(mesh, to.mesh)))
    :retire => who.send(Server.screens.retire(seen))
  }
}

fn send_for_job(who: TestClient, job: ShownJob, what: JobDeed) {
  match what {
    :print => who.send(Server.jobs.mark_printed(Seen.of(job)))
    :cancel => who.send(Server.jobs.cancel(Seen.of(job)))
    :reopen => who.send(Server.jobs.reopen(Seen.of(job)))
    :repeat(day) => _ = who.send(Server.jobs.repeat(job.number, job.order.date.with_day(day), none))
    :change(change) =>
      _ = who.send(Server.jobs.update(job.number, Edit.of(job.order, edited(job.order, change))))
  }
}

// This asks the server's queries, and opens no page.
pub fn Workday.check_rack_and_board(edit self, take who: TestClient) {
  rack = who.send(Server.screens.list())
  @rack = rack.screens
  shown = who.send(Server.board.overview())
  expect server_view(@rack, shown) == plain_view(@plain)
  check_cards_against_rack(shown.cards, rack)
  check_shortfalls_against_rack(shown, @rack)
  check_date_order(shown.cards.flat_map(card => card.colors))
}

fn Workday.check_one_job(self, who: TestClient, job: PlainJob) {
  expected = ShownJob { number: job.number, order: job.order, status: job.status }
  match who.send(Server.board.one_job(job.number)) {
    :open(card, booked) => {
      expect card.job == expected and plain_cards(@plain).has(as_plain_card(card))
      expect as_plain_waits(booked, first_day) == plain_waits(@plain, first_day)
    }
    :closed(shown, _) => expect shown == expected and job.status is not :open
  }
}

fn check_one_screen(who: TestClient, number: Int) {
  (one, rack) = (who.send(Server.screens.one(number)), who.send(Server.screens.list()))
  expect rack.screens.has(one.screen) and one.intention == rack.intentions.get(one.screen.number)
}

// What the server and the plain shop have to agree on. The last screen is the latest to be touched.
data ShopView {
  rack: List<Text>,
  orders: List<Order>,
  originals: List<Int?>,  // for each color, since a new job and a repeat may have the same order
  cards: List<PlainCard>,
  turnaround: Int,
  waits: List<PlainWait>,
}

fn server_view(rack: [ShownScreen], shown: Board) -> ShopView {
  ShopView {
    rack: rack.sorted_by(it => it.version.revision).map(it => {
      (job, is_held) = (it.purpose?.job else 0, it.hold is not none)
      "{it.number} {it.mesh} {it.stage.name} {it.is_taken} {is_held} {it.is_spoiled} {job}"
    }),
    orders: shown.cards.map(card => card.job.order),
    originals: shown.schedule.bookings.map(booking => some(booking.original)),
    cards: shown.cards.map(as_plain_card),
    turnaround: shown.schedule.turnaround,
    waits: as_plain_waits(shown.schedule, first_day),
  }
}

fn plain_view(plain: PlainShop) -> ShopView {
  cards = plain_cards(plain)
  ShopView {
    rack: plain.screens.sorted_by(it => it.touched).map(it => {
      (job, is_taken) = (plain.job_named_on(it) else 0, it.color is not none)
      "{it.number} {it.mesh} {it.stage.name} {is_taken} {it.is_held} {it.is_spoiled} {job}"
    }),
    orders: cards.filter_map(card => plain.job(card.job)?.order),
    originals: cards.flat_map(card => card.colors).map(it => plain.job(it.slot.job)?.original),
    cards,
    turnaround: plain.turnaround,
    waits: plain_waits(plain, first_day),
  }
}

// This and the checks below don't use the plain shop, in case that has the server's mistake too.
fn check_date_order(colors: [JobColor]) {
  for waiting in colors.filter(color => color.progress is :to_wash | :missing) {
    rivals = colors.filter(it => it.ink.mesh == waiting.ink.mesh and it.date > waiting.date)
    expect not rivals.any(it => it.progress is :to_take)
    expect waiting.progress is :to_wash or not rivals.any(it => it.progress is :to_wash)
  }
}

// A job is ready just when all its screens are exposed. Each screen that a card names is in the
// rack, suits its color, and is named once.
fn check_cards_against_rack(cards: [JobCard], rack: Rack) {
  var used = List<Int>()
  for card in cards {
    exposed = rack.screens.count(it => it.stage is :exposed and it.purpose?.job == card.job.number)
    expect (card.readiness is :ready) == (exposed == card.job.order.inks.size)
    for color in card.colors {
      number = color.screen?.number else continue
      screen =
        rack.screens.first_where(it => it.number == number) else panic("it isn't in the rack")
      expect screen.mesh == color.ink.mesh and not used.has(number)
      if color.progress is :to_wash { expect screen.stage is :finished and screen.hold is none }
      used.push(number)
      if color.kept_stencil is some(stencil) {
        expect not used.has(stencil) and rack.screens.any(it => it.number == stencil)
        expect rack.intentions.get(stencil)?.is_needed_again == true
        used.push(stencil)
      }
    }
  }
}

// A mesh is only short once its screens are in use, and its counts add up.
fn check_shortfalls_against_rack(shown: Board, rack: [ShownScreen]) {
  colors = shown.cards.flat_map(card => card.colors)
  used = colors.filter_map(it => it.screen?.number) + colors.filter_map(it => it.kept_stencil)
  for shortfall in shown.shortfalls {
    idle = rack.filter(it => it.mesh == shortfall.mesh and not used.has(it.number))
    expect idle.all(it => it.stage is :finished)
    expect shortfall.missing.is_empty() or idle.all(it => it.hold is not none)
    expect shortfall.needed == shortfall.on_hand + shortfall.to_wash.size + shortfall.missing.size

    // If a color goes without, the list accounts for each finished screen exactly once.
    if shortfall.missing.is_empty() { continue }
    finished = rack.filter(it => it.mesh == shortfall.mesh and it.stage is :finished)
    expect finished.size == shortfall.to_wash.size + shortfall.held + shortfall.kept
    expect shortfall.held == finished.count(it => it.hold is not none)
  }
}
