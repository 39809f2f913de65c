// The longest text that the forms accept has to fit on a page, even with nowhere to break it.
import test_tabs { BrowserTab, css }
import server/scenarios { TestClient }
import ../share/orders { Ink, Order }
import ./holds
import ./jobs { ShownJob }
import ./main { play }
import ./shop { add_job, add_screens, as_manager, order_for, prepare, seen_screen }

with scenarios, test_tabs

const phone_width = 375

fn widest(size: Int) -> Text { "W".repeat(size) }

fn add_widest_job(manager: TestClient) -> ShownJob {
  order = Order {
    ..order_for(widest(80), 2, [110]),
    customer: widest(80),
    inks: [Ink { id: 0, name: widest(40), mesh: 110 }],
    notes: widest(1_000),
  }

  ShownJob { number: manager.send(Server.jobs.add(order)), order, status: :open }
}

test "a job with a file's name doesn't make its page scroll sideways on a phone" {
  play(() => {
    manager = as_manager()
    _ = add_job(manager, "Riverside_Marathon_2027_Volunteer_Shirts_FINAL_v3", 2, [110])
    tab = manager.open_tab("/jobs/1001")
    tab.resize(phone_width, 800)
    expect not tab.overflows_horizontally(css("html"))
  })
}

test "all of the longest text can be read on a phone, on a job's page and its screen's" {
  play(() => {
    manager = as_manager()
    add_screens(manager, 1, 110)
    prepare(manager, 1, add_widest_job(manager))
    manager.send(Server.holds.place(seen_screen(manager, 1), widest(80)))

    tab = manager.open_tab("/jobs/1001")
    tab.resize(phone_width, 800)
    check_readable(tab, "h1", widest(80))
    check_readable(tab, "hgroup p", "#1001 · {widest(80)}")
    check_readable(tab, ".destination b", "{widest(40)} · 110 mesh")
    check_readable(tab, ".notes", widest(1_000))

    tab.visit("/screens/1")
    check_readable(tab, ".facts dd", "{widest(80)} · {widest(40)}")
    check_readable(tab, ".card h2", "Held: {widest(80)}")
    check_readable(tab, ".list li > div", "Held: {widest(80)} Manager · now")
  })
}

fn check_readable(tab: BrowserTab, selector: Str, text: Str) {
  target = css(selector, text: text)
  box = tab.bounding_box(target)
  expect 0.0 <= box.x and box.x + box.width <= F64(phone_width)
  expect not tab.overflows_horizontally(target) and not tab.overflows_horizontally(css("html"))
}
