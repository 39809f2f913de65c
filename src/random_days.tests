// Generated days in a small shop, in which people try anything in any order. Each call has to work
// or be refused in words, and the board has to agree with the rack afterward.
import calls { Edit, Seen }
import server/scenarios { TestClient }
import ../share/orders { Order }
import ../share/stages { Step }
import ./board { Board }
import ./darkroom
import ./holds
import ./jobs { ShownJob }
import ./main { play }
import ./screens
import ./shop { add_job, add_screens, as_manager, order_for, prepare, seen_screen, taking }
import ./shown_screens { ShownScreen }

type Number = Int where 1 <= it <= 4
type JobNumber = Int where 1_001 <= it <= 1_002
type InkId = Int where 0 <= it <= 1

type Deed =
  | mark(Number, Step)
  | take_for(Number, JobNumber, InkId)
  | hold(Number)
  | release(Number)
  | print(JobNumber)
  | cancel(JobNumber)
  | reopen(JobNumber)
  | repeat(JobNumber)
  | recolor(JobNumber, Bool)

test "whatever happens in a day, the board agrees with the rack" (deeds: List<Deed>)
    with scenarios {
  set_time_limit(5m)
  play(() => {
    manager = as_manager()
    add_screens(manager, 1, 110, count: 3)
    add_screens(manager, 4, 230, :coated)
    prepare(manager, 1, add_job(manager, "Tees", 3, [110], will_repeat: true))
    prepare(manager, 2, add_job(manager, "Caps", 2, [110, 230]))
    for deed in deeds {
      attempt(manager, deed) catch refusal { expect refusal.kind is :invalid }
      compare(manager.send(Server.board.overview()), manager.send(Server.screens.list()))
    }
  })
}

fn attempt(who: TestClient, deed: Deed) {
  match deed {
    :mark(number, step) => who.send(Server.darkroom.mark(seen_screen(who, number), step))
    :take_for(number, job, ink) => who.send(taking(who, number, current(who, job), ink))
    :hold(number) => who.send(Server.holds.place(seen_screen(who, number), "May"))
    :release(number) => who.send(Server.holds.release(seen_screen(who, number)))
    :print(job) => who.send(Server.jobs.mark_printed(Seen.of(current(who, job))))
    :cancel(job) => who.send(Server.jobs.cancel(Seen.of(current(who, job))))
    :reopen(job) => who.send(Server.jobs.reopen(Seen.of(current(who, job))))
    :repeat(job) => _ = who.send(Server.jobs.repeat(job, current(who, job).order.date, none))
    :recolor(job, is_fine) => {
      was = current(who, job).order
      other = if is_fine { order_for("Any", 1, [230]) } else { order_for("Any", 1, [110, 110]) }
      _ = who.send(Server.jobs.update(job, Edit.of(was, Order { ..was, inks: other.inks })))
    }
  }
}

fn current(who: TestClient, number: Int) -> ShownJob {
  match who.send(Server.board.one_job(number)) {
    :open(card) => card.job
    :closed(job, _) => job
  }
}

fn compare(shown: Board, rack: [ShownScreen]) {
  var used = List<Int>()
  for card in shown.cards {
    exposed = rack.count(it => it.stage is :exposed and it.purpose?.job == card.job.number)
    expect (card.readiness is :ready) == (exposed == card.job.order.inks.size)
    for color in card.colors {
      number = color.screen?.number else continue
      screen = rack[number - 1]
      expect screen.mesh == color.ink.mesh and not used.has(number)
      if color.progress is :to_wash { expect screen.stage is :finished and screen.hold is none }
      used.push(number)
    }
  }

  for shortfall in shown.shortfalls {
    idle = rack.filter(it => it.mesh == shortfall.mesh and not used.has(it.number))
    expect idle.all(it => it.stage is :finished)
    expect shortfall.held == idle.count(it => it.hold is not none)
    expect shortfall.missing.is_empty() or shortfall.held == idle.size
    expect shortfall.needed == shortfall.on_hand + shortfall.to_wash.size + shortfall.missing.size
  }
}
