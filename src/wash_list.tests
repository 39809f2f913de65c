// Which stencils the wash list has, and what it says of the others. Each shop starts on Monday,
// 1 March 2027.
import test_tabs { BrowserTab, css }
import server/scenarios { wait }
import ./holds
import ./main { play }
import ./shop { add_job, add_screens, as_manager, order_repeat, print_with, seen_screen }

with scenarios, test_tabs

const one_short = "Still 1 short, starting with Caps on Mar 4."
const one_held = "1 finished screen is held for a repeat order."
const one_kept = "1 finished screen is kept for a job that needs its design."

// Gives the listed screens' numbers, and then what's said of the shortage, once the tab has caught
// up.
fn washing(tab: BrowserTab) -> List<Text> {
  wait(1s)
  tab.texts(css("#wash-out .frame, .still-short"))
}

test "a held screen is still counted once its repeat is ordered, and is kept once it's released" {
  play(() => {
    manager = as_manager()
    add_screens(manager, 1, 110)
    club = add_job(manager, "Club", 1, [110], will_repeat: true)
    print_with(manager, 1, club)
    _ = add_job(manager, "Caps", 4, [110])
    tab = manager.open_tab(each("/", "/darkroom"))
    expect washing(tab) == ["{one_short} {one_held}"]

    _ = order_repeat(manager, club, 21)
    expect washing(tab) == ["{one_short} {one_held}"]

    manager.send(Server.holds.release(seen_screen(manager, 1)))
    expect washing(tab) == ["{one_short} {one_kept}"]
  })
}
