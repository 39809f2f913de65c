// A shop in the middle of its week, with a job in each state. Page tests read it back, and it's
// good for screenshots.
import calls { Seen }
import server/scenarios { TestClient }
import ../share/orders { Ink, Order }
import ../share/usual_inks
import ./jobs { ShownJob }
import ./shop { add_screens, as_manager, first_day, mark_steps, prepare, taking }

// Returns the manager. Screens 1 to 6 are 110 mesh, 7 to 13 are 156, and 14 to 16 are 230.
pub fn busy() -> TestClient {
  manager = as_manager()
  add_screens(manager, 1, 110, count: 6)
  add_screens(manager, 7, 156, count: 7)
  add_screens(manager, 14, 230, count: 3)
  mark_steps(manager, 13, [:coat])
  print_last_weeks_jobs(manager)
  start_this_weeks_jobs(manager)
  manager
}

// These are jobs 1001 to 1003. They leave screens 1 and 14 held, and 2, 7, 8 and 15 to be washed.
fn print_last_weeks_jobs(manager: TestClient) {
  station = order("Station 9 tees", "Fire Department", -9, 60, [("White", 110), ("Red", 230)])
  jazz = order("Winter Jazz Fest", "Arts Council", -6, 300, [
    ("Gold", 156), ("Black", 156), ("Cream", 230),
  ])
  chess = order("Chess club", "Lincoln School", -5, 24, [("Black", 110)])
  for job in [
    start(manager, Order { ..station, will_repeat: true }, [1, 14]),
    start(manager, jazz, [7, 8, 15]),
    start(manager, chess, [2]),
  ] {
    manager.send(Server.jobs.mark_printed(Seen.of(job)))
  }
}

// These are jobs 1004 to 1008, which aren't entered in date order.
fn start_this_weeks_jobs(manager: TestClient) {
  fair =
    order("Spring Fair", "Parks Office", 8, 150, [("Gold", 156), ("Green", 230), ("Black", 110)])
  _ = start(manager, fair, [])

  race = order("Harbor 10K", "Harbor Runners", 0, 1_200, [
    ("White", 110), ("Navy", 156), ("Orange", 156),
  ])
  _ = start(manager, Order { ..race, notes: "Flash after the white." }, [3, 9, 10])

  aprons = start(
    manager,
    order("Bakery aprons", "Blue Door", -3, 40, [("Cream", 110), ("Navy", 156)]),
    [4],
  )
  manager.send(taking(manager, 11, aprons, ink: 1))
  mark_steps(manager, 11, [:coat])

  robots =
    order("Robotics team", "Eastside High", 1, 85, [("White", 110), ("Green", 156), ("Black", 156)])
  manager.send(taking(manager, 5, start(manager, robots, [])))

  tour = order("Moth Club tour", "", 3, 400, [("Pink", 156), ("Teal", 230), ("Black", 230)])
  _ = start(manager, Order { ..tour, will_repeat: true }, [])  // So Spring Fair can't wait for it.
}

// Enters the job, and exposes these screens for its first colors.
fn start(manager: TestClient, entered: Order, numbers: [Int]) -> ShownJob {
  job = ShownJob { number: manager.send(Server.jobs.add(entered)), order: entered, status: :open }
  for ink, number in numbers { prepare(manager, number, job, ink) }
  job
}

fn order(name: Str, customer: Str, days_ahead: Int, shirts: Int, colors: [(Str, Int)]) -> Order {
  date = first_day.plus_days(days_ahead) else panic("it's near")
  inks = List.filled_by(colors.size, id => {
    (color, mesh) = colors[id]
    Ink { id, name: color, swatch: usual_inks.swatch_for(color) else panic("unusual"), mesh }
  })

  Order { name, customer, date, shirts, inks }
}
