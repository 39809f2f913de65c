// Which stencils the wash list has, and what it says of the others. Each shop starts on Monday,
// 1 March 2027.
import calls { Seen }
import test_tabs { BrowserTab, css }
import server/scenarios { wait }
import ./due_back { change }
import ./holds
import ./jobs
import ./main { play }
import ./shop {
  add_job, add_screens, as_manager, order_repeat, prepare, print_with, seen_screen, wash_list,
}

with scenarios, test_tabs

const one_short = "Still 1 short, starting with Caps on Mar 4."
const one_held = "1 finished screen is held for a repeat order."
const one_kept = "1 finished screen is kept for a job that needs its design."

// Gives the listed screens' numbers, and then what's said of the shortage, once the tab has caught
// up.
fn washing(tab: BrowserTab) -> List<Text> {
  wait(1s)
  tab.texts(css("#wash-out .frame, .still-short"))
}

test "a held screen is still counted once its repeat is ordered, and is kept once it's released" {
  play(() => {
    manager = as_manager()
    add_screens(manager, 1, 110)
    club = add_job(manager, "Club", 1, [110], will_repeat: true)
    print_with(manager, 1, club)
    _ = add_job(manager, "Caps", 4, [110])
    tab = manager.open_tab(each("/", "/darkroom"))
    expect washing(tab) == ["{one_short} {one_held}"]

    _ = order_repeat(manager, club, 21)
    expect washing(tab) == ["{one_short} {one_held}"]

    manager.send(Server.holds.release(seen_screen(manager, 1)))
    expect washing(tab) == ["{one_short} {one_kept}"]
  })
}

type Fate = new_artwork | finer_mesh | canceled

test "a stencil that no job can use is washed out before an older one that can be" {
  (fate, listed) = each(
    (Fate.new_artwork, "2 for Tees"),
    (Fate.finer_mesh, "2 for Caps"),
    (Fate.canceled, "1 for Caps"),
  )
  play(() => {
    manager = as_manager()
    add_screens(manager, 1, 110, count: 2)
    print_with(manager, 1, add_job(manager, "Club", 1, [110]))
    var tees = add_job(manager, "Tees", 8, [110])
    prepare(manager, 2, tees)
    match fate {
      :new_artwork => change(manager, edit tees, order => { order.inks[0].id = 7 })
      :finer_mesh => change(manager, edit tees, order => { order.inks[0].mesh = 156 })
      :canceled => manager.send(Server.jobs.cancel(Seen.of(tees)))
    }

    if fate is not :new_artwork { _ = add_job(manager, "Caps", 4, [110]) }
    expect wash_list(manager) == [listed]
  })
}
