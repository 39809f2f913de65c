// The longest text that the forms accept has to fit on a page, even with nowhere to break it.
import calls { Edit }
import test_tabs { BrowserTab, css }
import server/scenarios { TestClient, wait }
import ../share/orders { Ink, Order }
import ../share/stages { Step }
import ./account
import ./holds
import ./jobs { ShownJob }
import ./main { play }
import ./shop {
  add_job, add_screens, as_manager, change, mark_steps, moving, order_for, prepare, print_with,
  seen_screen, taking,
}
import ./tabs { press, stopped }

with scenarios, test_tabs

const phone_width = 375

fn widest(size: Int) -> Text { "W".repeat(size) }

fn add_widest_job(manager: TestClient, mesh: Int = 110, day: Int = 2) -> ShownJob {
  order = Order {
    ..order_for(widest(80), day, [mesh]),
    customer: widest(80),
    inks: [Ink { id: 0, name: widest(40), mesh }],
    notes: widest(1_000),
  }

  ShownJob { number: manager.send(Server.jobs.add(order)), order, status: :open }
}

test "a job with a file's name doesn't make its page scroll sideways on a phone" {
  play(() => {
    manager = as_manager()
    _ = add_job(manager, "Riverside_Marathon_2027_Volunteer_Shirts_FINAL_v3", 2, [110])
    tab = manager.open_tab("/jobs/1001")
    tab.resize(phone_width, 800)
    expect not tab.overflows_horizontally(css("html"))
  })
}

test "all of the longest text can be read on a phone, on a job's page and its screen's" {
  play(() => {
    manager = as_manager()
    add_screens(manager, 1, 110)
    prepare(manager, 1, add_widest_job(manager))
    manager.send(Server.holds.place(seen_screen(manager, 1), widest(80)))

    tab = manager.open_tab("/jobs/1001")
    tab.resize(phone_width, 800)
    check_readable(tab, "h1", widest(80))
    check_readable(tab, "hgroup p", "#1001 · {widest(80)}")
    check_readable(tab, ".destination b", "{widest(40)} · 110 mesh")
    check_readable(tab, ".notes", widest(1_000))

    tab.visit("/screens/1")
    check_readable(tab, ".facts dd", "{widest(80)} · {widest(40)}")
    check_readable(tab, ".card h2", "Held: {widest(80)}")
    check_readable(tab, ".list li > div", "Held: {widest(80)} Manager · now")
  })
}

test "the longest names can be read on a phone when one job waits for another's screen" {
  set_time_limit(2m)
  play(() => {
    manager = as_manager()
    add_screens(manager, 1, 110)
    manager.send(taking(manager, 1, add_widest_job(manager, day: 4)))
    _ = add_widest_job(manager, day: 8)

    tab = manager.open_tab("/")
    tab.resize(phone_width, 800)
    check_readable(tab, ".progress", "Due back Mar 8")
    tab.visit("/jobs/1002")
    check_readable(tab, ".destination p", "Due back Mar 8: screen 1, from {widest(80)}.")
    tab.visit("/screens/1")
    check_readable(tab, "#waiters small", "Dated Mar 8 · due back from {widest(80)} on Mar 8")
    expect fits(tab, phone_width)
  })
}

test "the longest names can be read on a phone while a later job's screen is moved" {
  set_time_limit(2m)
  play(() => {
    manager = as_manager()
    add_screens(manager, 1, 110, :coated)
    manager.send(taking(manager, 1, add_widest_job(manager, day: 15)))
    _ = add_widest_job(manager, day: 8)
    (job, color) = (widest(80), "{widest(80)} · {widest(40)}")

    tab = manager.open_tab("/jobs/1002")
    tab.resize(phone_width, 800)
    expect fits(tab, phone_width)
    tab.click("Other screens for {color}")
    check_readable(tab, ".choice small", "Coated · Taken for {job} on Mar 15")
    expect fits(tab, phone_width)
    tab.click("Move screen 1")
    check_readable(tab, "dialog h2", "Move screen 1 to {color}?")
    check_readable(tab, "dialog p", "{job} on Mar 15 will lose it, and may be left short.")
    expect fits(tab, phone_width)
    tab.click("Move it")
    expect tab.is_visible("Screen 1 is yours, for {color}.") and fits(tab, phone_width)
    tab.visit("/screens/1")
    check_readable(tab, ".list li > div", "Moved from {job} to {color} Manager · now")
  })
}

test "the longest names can be read on a phone when a press is stopped" {
  set_time_limit(2m)
  play(() => {
    manager = as_manager()
    add_screens(manager, 1, 110, :coated)
    manager.send(taking(manager, 1, add_widest_job(manager, day: 15)))
    rush = add_widest_job(manager, day: 8)

    tab = manager.open_tab("/darkroom")
    tab.resize(phone_width, 800)
    manager.send(moving(manager, 1, rush))
    told = stopped("Screen 1 is now taken for {widest(80)} · {widest(40)}.")
    expect press(tab, "Mark exposed: screen 1") == told
    check_readable(tab, "[role=alert] > *", told[0])
  })
}

fn check_readable(tab: BrowserTab, selector: Str, text: Str) {
  target = css(selector, text: text)
  box = tab.bounding_box(target)
  expect 0.0 <= box.x and box.x + box.width <= F64(phone_width)
  expect not tab.overflows_horizontally(target) and not tab.overflows_horizontally(css("html"))
}

// Each is a page's address, and what's then pressed there.
fn places() -> List<(Text, List<Text>)> {
  (job, color) = (widest(80), "{widest(80)} · {widest(40)}")
  [
    ("/", []),
    ("/", ["Mark printed: {job}"]),
    ("/", ["Change turnaround"]),
    ("/darkroom", []),
    ("/jobs", []),
    ("/jobs/1001", ["Order a repeat"]),
    ("/jobs/1001/edit", []),  // This is refused, with the job's name.
    ("/jobs/1002", ["Cancel job"]),
    ("/jobs/1002/edit", []),
    ("/jobs/1003", ["Other screens for {color}"]),
    ("/jobs/1003", ["Take for {color}"]),
    ("/jobs/1008", []),
    ("/screens", []),
    ("/screens/1", ["Release hold"]),
    ("/screens/2", []),
    ("/screens/3", ["Change mesh"]),
    ("/screens/4", []),
    ("/screens/6", []),
    ("/screens/7", []),
    ("/people", []),
  ]
}

// Job 1001 is printed, and its screens are 1, which is held, and 3. 1002 is ready with 2. 1003 and
// 1004 are offered 4 and 5, 1005 needs 6 washed, and 1006 is short. 7 is held but spoiled. 1007
// and 1008 wait for 6 in turn.
fn shop_of_widest_text() -> TestClient {
  manager = as_manager()
  _ = manager.send(Server.account.rename(Edit.of("Manager", widest(100))))
  add_screens(manager, 1, 110, count: 5)
  add_screens(manager, 6, 230, :finished)
  add_screens(manager, 7, 110)
  printed = add_widest_job(manager)
  for (number, step) in [(7, Step.spoil), (3, Step.finish)] {
    prepare(manager, number, printed)
    mark_steps(manager, number, [step])
  }

  print_with(manager, 1, printed)
  for number in [1, 7] {
    manager.send(Server.holds.place(seen_screen(manager, number), widest(80)))
  }

  prepare(manager, 2, add_widest_job(manager))
  for mesh in [110, 110, 230, 230] { _ = add_widest_job(manager, mesh) }
  for day in [10, 20] { _ = add_widest_job(manager, 230, day) }
  manager
}

test "the longest text fits wherever it's shown, in any page, dialog, menu or toast" {
  set_time_limit(5m)
  width = each(phone_width, 768, 1_280)
  play(() => {
    tab = shop_of_widest_text().open_tab("/")
    tab.resize(width, 800)
    for (path, presses) in places() {
      tab.visit(path)
      expect (path, fits(tab, width)) == (path, true)
      for target in presses {
        tab.click(target)
        expect (target, fits(tab, width)) == (target, true)
      }
    }
  })
}

test "the longest text fits when two managers' edits of a job clash" {
  play(() => {
    manager = as_manager()
    var job = add_widest_job(manager)
    tab = manager.open_tab("/jobs/1001/edit")
    tab.resize(phone_width, 800)
    tab.type("Job name", "{widest(79)}A")
    theirs: Text = "{widest(79)}B"
    change(manager, edit job, order => { order.name = theirs })
    wait(2s)
    tab.click("Save")
    expect tab.screen().contains(theirs) and fits(tab, phone_width)
  })
}

// This leaves out the bar, which shortens the reader's own name on purpose, and two of a data
// table's boxes, which are overhung whatever the text. Its scroller, rows and cells are measured.
fn fits(tab: BrowserTab, width: Int) -> Bool {
  layers = "main, dialog, .floating-panel, .toast"
  long = css(":is({layers}) :not(.table-layout, table)", showing: widest(40))
  tab.bounding_boxes(css(layers)).all(box => 0.0 <= box.x and box.x + box.width <= F64(width))
    and not tab.overflows_horizontally(css("html, {layers}"))
    and (tab.count(long) == 0 or not tab.overflows_horizontally(long))
}
