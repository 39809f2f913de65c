// Helpers that set up the small shops that several features' scenes start from. Every screen is
// 110 mesh.
import server/scenarios { TestClient }
import ./jobs { ShownJob }
import ./shop { add_job, add_screens, as_manager, mark_steps, order_repeat, print_with, taking }

// Returns the manager of a shop whose only screen is number 1, which is clean.
pub fn one_screen_shop() -> TestClient {
  manager = as_manager()
  add_screens(manager, 1, 110)
  manager
}

// Adds screen 1, and has it taken and coated for Later.
pub fn start_later(manager: TestClient, day: Int = 15) -> ShownJob {
  add_screens(manager, 1, 110)
  later = add_job(manager, "Later", day, [110])
  manager.send(taking(manager, 1, later))
  mark_steps(manager, 1, [:coat])
  later
}

// Later has screen 1 and Tees has 2, and both are coated. Returns Later.
pub fn start_later_and_tees(manager: TestClient) -> ShownJob {
  later = start_later(manager)
  add_screens(manager, 2, 110)
  manager.send(taking(manager, 2, add_job(manager, "Tees", 16, [110])))
  mark_steps(manager, 2, [:coat])
  later
}

pub fn add_rush(manager: TestClient) -> ShownJob { add_job(manager, "Rush", 8, [110]) }

// Prints Club with screen 1, and returns its repeat order.
pub fn repeat_club(manager: TestClient, will_repeat: Bool) -> ShownJob {
  club = add_job(manager, "Club", 2, [110], will_repeat)
  print_with(manager, 1, club)
  order_repeat(manager, club, 2)
}

// Club is printed with screen 1, and then Tees with 2, and Caps needs one. Returns Club.
pub fn print_club_and_tees(manager: TestClient) -> ShownJob {
  add_screens(manager, 1, 110, count: 2)
  club = add_job(manager, "Club", 1, [110])
  print_with(manager, 1, club)
  print_with(manager, 2, add_job(manager, "Tees", 1, [110]))
  _ = add_job(manager, "Caps", 6, [110])
  club
}

// Tees is printed with screen 1, which is kept for its repeat, job 1002. That's dated 8 March, and
// has taken screen 2. Returns the manager.
pub fn kept_stencil_shop() -> TestClient {
  manager = as_manager()
  add_screens(manager, 1, 110, count: 2)
  tees = add_job(manager, "Tees", 1, [110])
  print_with(manager, 1, tees)
  manager.send(taking(manager, 2, order_repeat(manager, tees, 8)))
  manager
}

// What a stopped press says of screen 1 in these shops.
pub const one_to_rush = "Screen 1 is now taken for Rush · White."
pub const one_gone = "Screen 1 was removed from it."
