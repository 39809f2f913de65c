// Which stencils the wash list has, and what it says of the others. Each shop starts on Monday,
// 1 March 2027.
import calls { Seen }
import test_tabs { BrowserTab, css }
import server/scenarios { TestClient, wait }
import ../share/stages { Step }
import ./holds
import ./jobs { ShownJob }
import ./main { play }
import ./shop {
  add_job, add_screens, as_manager, as_worker, change, mark_steps, moving, order_repeat, prepare,
  print_with, seen_screen, summary, taking, wash_list,
}
import ./small_shops { kept_stencil_shop }
import ./tabs { notes_on }

with scenarios, test_tabs

const one_short = "Still 1 short, starting with Caps on Mar 4."
const one_held = "1 finished screen is held for a repeat order."
const one_kept = "1 finished screen is kept for a job that needs its design."
const one_blank = "1 blank screen is taken for a later job."

// Gives the listed screens' numbers, and then what's said of the shortage, once the tab has caught
// up.
fn washing(tab: BrowserTab) -> List<Text> {
  wait(1s)
  tab.texts(css("#wash-out .frame, .still-short"))
}

test "a held screen is still counted once its repeat is ordered, and is kept once it's released" {
  play(() => {
    manager = as_manager()
    add_screens(manager, 1, 110)
    club = add_job(manager, "Club", 1, [110], will_repeat: true)
    print_with(manager, 1, club)
    _ = add_job(manager, "Caps", 4, [110])
    tab = manager.open_tab(each("/", "/darkroom"))
    expect washing(tab) == ["{one_short} {one_held}"]

    _ = order_repeat(manager, club, 21)
    expect washing(tab) == ["{one_short} {one_held}"]

    manager.send(Server.holds.release(seen_screen(manager, 1)))
    expect washing(tab) == ["{one_short} {one_kept}"]
  })
}

test "held screens are only counted once a job is short" {
  play(() => {
    manager = as_manager()
    add_screens(manager, 1, 110, :finished, count: 2)
    for number in 1..=2 {
      manager.send(Server.holds.place(seen_screen(manager, number), "May"))
    }

    dana = as_worker().open_tab("/darkroom")
    expect dana.texts(css("#wash-out p")) == ["No job is short of screens."]

    _ = add_job(manager, "Caps", 4, [110])
    expect washing(dana) == ["{one_short} 2 finished screens are held for repeat orders."]
  })
}

type Fate = new_artwork | finer_mesh | canceled

test "a stencil that no job can use is washed out before an older one that can be" {
  (fate, listed) = each(
    (Fate.new_artwork, "2 for Tees"),
    (Fate.finer_mesh, "2 for Caps"),
    (Fate.canceled, "1 for Caps"),
  )
  play(() => {
    manager = as_manager()
    add_screens(manager, 1, 110, count: 2)
    print_with(manager, 1, add_job(manager, "Club", 1, [110]))
    var tees = add_job(manager, "Tees", 8, [110])
    prepare(manager, 2, tees)
    match fate {
      :new_artwork => change(manager, edit tees, order => { order.inks[0].id = 7 })
      :finer_mesh => change(manager, edit tees, order => { order.inks[0].mesh = 156 })
      :canceled => manager.send(Server.jobs.cancel(Seen.of(tees)))
    }

    if fate is not :new_artwork { _ = add_job(manager, "Caps", 4, [110]) }
    expect wash_list(manager) == [listed]
  })
}

const to_coat = "has been taken, and needs coating."

fn kept_note(stencil: Int, blank: Int) -> Text {
  "Screen {stencil} still has this design. Putting screen {blank} back would let it be used."
}

test "a color that has taken a blank screen keeps its stencil, though an earlier job goes short" {
  (is_coated, situation) = each((false, to_coat), (true, "is coated, and waiting to be exposed."))
  play(() => {
    manager = kept_stencil_shop()
    _ = add_job(manager, "Caps", 4, [110])
    if is_coated { mark_steps(manager, 2, [:coat]) }
    tab = manager.open_tab("/")
    expect washing(tab) == ["{one_short} {one_kept} {one_blank}"]
    expect summary(manager)[0] == "Caps short: missing"
    expect notes_on(tab, 1_002) == ["Screen 2 {situation} {kept_note(1, 2)}"]

    tab.click("Screen 1")
    expect tab.texts(css(".facts dd")).last() == "Kept for Tees · White"
    tab.click("Mark clean: screen 1")
    expect tab.is_visible("An open job needs the design that's on it.")
    tab.click("Yes, mark it")
    expect summary(manager)[0] == "Caps preparing: to_take 1"
  })
}

test "a stencil is only kept until the blank screen is put back or exposed, or it's spoiled" {
  play(() => {
    manager = kept_stencil_shop()
    _ = add_job(manager, "Caps", 4, [110])
    tab = manager.open_tab("/")
    match each(Step.put_back, Step.expose, Step.spoil) {
      :put_back => {
        mark_steps(manager, 2, [:put_back])
        expect summary(manager) == ["Caps preparing: to_take 2", "Tees preparing: to_reuse 1"]
      }
      :expose => {
        mark_steps(manager, 2, [:coat, :expose])
        expect wash_list(manager) == ["1 for Caps"]
        expect notes_on(tab, 1_002) == ["Screen 2 carries the design."]
      }
      else => {
        mark_steps(manager, 1, [:spoil])
        expect wash_list(manager) == ["1 for Caps"]
        expect notes_on(tab, 1_002) == ["Screen 2 {to_coat}"]
      }
    }
  })
}

test "the Screens list asks before a kept stencil is washed, and offers it once the blank is moved" {
  play(() => {
    manager = kept_stencil_shop()
    rush = add_job(manager, "Rush", 4, [110])
    dana = as_worker().open_tab("/screens")
    expect dana.texts(css("tbody tr"))[0] == "1 110 Finished with Kept for Tees · White Mark clean"
    dana.click("Mark clean: screen 1")
    expect dana.is_visible("An open job needs the design that's on it.")
    dana.click("Cancel")

    manager.send(moving(manager, 2, rush))
    wait(1s)
    expect dana.texts(css("tbody tr"))[0]
      == "1 110 Finished with Needed again for Tees · White Mark clean"
    dana.click("Board")
    expect dana.texts(css(".job h3, .job li"))
      == ["Rush", "2 White 110 mesh To coat", "Tees", "1 White 110 mesh To reuse"]
    expect dana.texts(css("#wash-out p")) == ["No job is short of screens."]
  })
}

// Screens 1 and 2 have Tees's design, and its second repeat, job 1003, has taken screen 3. Caps has
// two colors. Returns Tees.
fn print_tees_twice(manager: TestClient) -> ShownJob {
  add_screens(manager, 1, 110, count: 3)
  tees = add_job(manager, "Tees", 1, [110])
  print_with(manager, 1, tees)
  print_with(manager, 2, order_repeat(manager, tees, 1))
  manager.send(taking(manager, 3, order_repeat(manager, tees, 8)))
  _ = add_job(manager, "Caps", 4, [110, 110])
  tees
}

test "of two stencils only one is kept, which is the held one, or else the older" {
  play(() => {
    manager = as_manager()
    _ = print_tees_twice(manager)
    tab = manager.open_tab("/")
    expect washing(tab) == ["2", "{one_short} {one_kept} {one_blank}"]

    manager.send(Server.holds.place(seen_screen(manager, 2), "May"))
    expect washing(tab) == ["1", "{one_short} {one_held} {one_blank}"]
    expect notes_on(tab, 1_003) == ["Screen 3 {to_coat} {kept_note(2, 3)}"]
  })
}

test "a later color with no screen gets its stencil before an earlier one that has a blank" {
  play(() => {
    manager = as_manager()
    _ = order_repeat(manager, print_tees_twice(manager), 20)
    expect summary(manager).last() == "Tees preparing: to_reuse 1"
    tab = manager.open_tab("/")
    two_kept = "2 finished screens are kept for jobs that need their designs."
    expect washing(tab) == ["Still 2 short, starting with Caps on Mar 4. {two_kept} {one_blank}"]
    expect notes_on(tab, 1_003) == ["Screen 3 {to_coat} {kept_note(2, 3)}"]
  })
}
