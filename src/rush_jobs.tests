// Giving a rush job a later job's blank screen, through the pages. Each shop starts on Monday,
// 1 March 2027.
import test_tabs { BrowserTab, css }
import server/scenarios { wait }
import ./main { play }
import ./screens
import ./shop {
  add_job, add_screens, as_manager, as_printer, as_worker, change, mark_steps, moving, prepare,
  refusal_of, summary, taking,
}
import ./small_shops { add_rush, start_later }
import ./tabs { cards, notes_on }

with scenarios, test_tabs

const rush_menu = "Other screens for Rush · White"
const no_screen = "No screen of this mesh is left to take or wash out."
const has_later = "No screen of this mesh is left to take or wash out. A later job has a blank one."
const still_short = "Still 1 short, starting with Rush on Mar 8. There's nothing more to wash out."

// Opens the menu, and gives its entries.
fn entries(tab: BrowserTab, menu: Str = rush_menu) -> List<Text> {
  tab.click(menu)
  tab.texts(css("[role=menuitem]"))
}

fn move_by_menu(tab: BrowserTab, number: Int, menu: Str = rush_menu) {
  for target in [menu, "Move screen {number}", "Move it"] { tab.click(target) }
  wait(1s)
}

test "a worker moves a later job's screen to a rush job, and the later job waits for it" {
  play(() => {
    manager = as_manager()
    _ = (start_later(manager), add_rush(manager))
    (dana, board) = (as_worker(), as_printer().open_tab("/"))
    at_first: List<Text> = [
      "Rush, Short of screens: No screen",
      "Later, In the darkroom: To expose",
    ]
    expect cards(board) == at_first
    for page in [board, dana.open_tab("/darkroom")] {
      expect page.texts(css(".still-short"))
        == ["{still_short} 1 blank screen is taken for a later job."]
    }

    tab = dana.open_tab("/")
    expect notes_on(tab, 1_002) == [has_later]
    expect tab.texts(css("main button")) == ["Other screens"]
    expect entries(tab) == ["Move screen 1 Coated · Taken for Later on Mar 15"]
    before = dana.send(Server.screens.one(1))
    tab.click("Move screen 1")
    expect tab.is_visible("Move screen 1 to Rush · White?")
    expect tab.is_visible("Later on Mar 15 will lose it, and may be left short.")
    tab.click("Cancel")
    expect cards(board) == at_first and dana.send(Server.screens.one(1)) == before

    move_by_menu(tab, 1)
    expect tab.is_visible("Screen 1 is yours, for Rush · White.")
    expect cards(board)
      == ["Rush, In the darkroom: To expose", "Later, Screens due back: Due back Mar 10"]
    expect board.count(css(".still-short")) == 0
    expect notes_on(tab, 1_001) == ["Due back Mar 10: screen 1, from Rush."]
    tab.visit("/screens/1")
    expect tab.texts(css("ul.list li"))[0] == "Moved from Later to Rush · White dana · now"
    tab.click("Mark exposed: screen 1")
    expect cards(board)[0] == "Rush, Mark printed: Ready"
  })
}

test "the job that loses a screen is short if that can't come back in time" {
  (day, will_repeat) = each((9, false), (15, true))
  play(() => {
    manager = as_manager()
    _ = (start_later(manager, day), add_job(manager, "Rush", 8, [110], will_repeat))
    tab = as_worker().open_tab("/jobs/1002")
    move_by_menu(tab, 1)
    expect notes_on(tab, 1_001) == [no_screen] and tab.count(css("main button")) == 0
    tab.visit("/")
    expect cards(tab) == ["Rush, In the darkroom: To expose", "Later, Short of screens: No screen"]
    expect tab.texts(css(".still-short"))
      == ["Still 1 short, starting with Later on Mar {day}. There's nothing more to wash out."]
  })
}

test "the darkroom's menu has the free screens, and then the latest job's blank ones" {
  play(() => {
    manager = as_manager()
    add_screens(manager, 1, 110, count: 7)
    add_screens(manager, 8, 230)
    manager.send(taking(manager, 1, add_job(manager, "A", 10, [110])))
    b = add_job(manager, "B", 20, [110, 110, 110])
    for ink, number in [3, 2] { manager.send(taking(manager, number, b, ink)) }
    mark_steps(manager, 3, [:coat])
    prepare(manager, 4, b, ink: 2)
    manager.send(taking(manager, 5, add_job(manager, "C", 5, [110])))
    manager.send(taking(manager, 8, add_job(manager, "D", 25, [230])))
    _ = add_rush(manager)

    tab = manager.open_tab("/darkroom")
    expect tab.texts(css("#take .chore")) == ["6 For Rush White · 110 · In 7 days Take"]
    expect entries(tab) == [
      "Take screen 7 Clean · Spare",
      "Move screen 2 Clean · Taken for B on Mar 20",
      "Move screen 3 Coated · Taken for B on Mar 20",
      "Move screen 1 Clean · Taken for A on Mar 10",
    ]
    for target in ["Move screen 3", "Move it"] { tab.click(target) }
    expect summary(manager) == [
      "C preparing: to_coat 5",
      "Rush preparing: to_expose 3",
      "A preparing: to_coat 1",
      "B preparing: to_take 6, to_coat 2, ready 4",
      "D preparing: to_coat 8",
    ]
  })
}

test "the same date isn't later, and an open page follows a change of date" {
  play(() => {
    manager = as_manager()
    var later = start_later(manager, 8)
    (rush, dana) = (add_rush(manager), as_worker())
    tab = dana.open_tab("/")
    expect tab.texts(css(".still-short")) == [still_short]
    expect notes_on(tab, 1_002) == [no_screen] and tab.count(css("main button")) == 0
    expect refusal_of(dana, moving(dana, 1, rush))
      == "Screen 1 is taken for Later, which isn't a later job."

    change(manager, edit later, order => { order.date = order.date.with_day(9) })
    wait(1s)
    expect entries(tab) == ["Move screen 1 Coated · Taken for Later on Mar 9"]
  })
}

test "late jobs go by their dates as entered, though both would print today" {
  play(() => {
    manager = as_manager()
    _ = (start_later(manager, 2), add_job(manager, "Rush", 1, [110]))
    wait(72h)
    move_by_menu(as_worker().open_tab("/jobs/1002"), 1)
    expect summary(manager) == ["Rush preparing: to_expose 1", "Later short: missing"]
  })
}

test "a printer can't move a screen, and nobody can once it's exposed" {
  play(() => {
    manager = as_manager()
    (_, rush, pat) = (start_later(manager), add_rush(manager), as_printer())
    (press, office) = (pat.open_tab("/jobs/1002"), manager.open_tab("/jobs/1002"))
    board = pat.open_tab("/")
    expect press.texts(css(".destination p")) == [has_later]
    expect press.count(css("main button")) == 0 and office.is_visible(rush_menu)
    expect refusal_of(pat, moving(pat, 1, rush))
      == "Only the darkroom or a manager can change screens."

    mark_steps(manager, 1, [:expose])
    wait(1s)
    expect not office.is_visible(rush_menu)
    expect press.texts(css(".destination p")) == [no_screen]
    expect board.texts(css(".still-short")) == [still_short]
    expect refusal_of(manager, moving(manager, 1, rush))
      == "Screen 1 has been exposed for Later, so it can't be moved."
    expect summary(manager) == ["Rush short: missing", "Later ready: ready 1"]
  })
}

test "a rush job gets a later job's two blank screens, but not its exposed one" {
  play(() => {
    manager = as_manager()
    add_screens(manager, 1, 110, count: 3)
    later = add_job(manager, "Later", 15, [110, 110, 110])
    for ink in 0..3 { manager.send(taking(manager, ink + 1, later, ink)) }
    mark_steps(manager, 2, [:coat])
    mark_steps(manager, 3, [:coat, :expose])
    _ = add_job(manager, "Rush", 8, [110, 110, 110])
    (tab, board) = (as_worker().open_tab("/jobs/1002"), manager.open_tab("/"))
    expect board.texts(css(".shortfall p")) == [
      "Still 3 short, starting with Rush on Mar 8. There's nothing more to wash out. 2 blank screens are taken for later jobs.",
    ]

    move_by_menu(tab, 1)
    move_by_menu(tab, 2, "Other screens for Rush · Navy")
    expect not tab.is_visible("Other screens for Rush · Red")
    expect cards(board) == [
      "Rush, Short of screens: To coat, To expose, No screen",
      "Later, Screens due back: Due back Mar 10, Due back Mar 10, Ready",
    ]
    expect tab.texts(css(".destination p"))[2] == no_screen
    expect board.texts(css(".shortfall p"))
      == ["2 colors are waiting for screens due back.", still_short]
  })
}

// Waiter would be named if nothing were due back, and Middle's screen would then count too.
test "the wash list only counts the mesh's blank screens for jobs after the one that it names" {
  play(() => {
    manager = as_manager()
    add_screens(manager, 1, 110, count: 3)
    add_screens(manager, 4, 230)
    for number, (name, day, mesh) in [
      ("Early", 1, 110), ("Middle", 8, 110), ("Later", 15, 110), ("Fine", 15, 230),
    ] {
      manager.send(taking(manager, number + 1, add_job(manager, name, day, [mesh])))
    }

    _ = (add_job(manager, "Waiter", 5, [110]), add_rush(manager))
    tab = manager.open_tab("/")
    expect tab.texts(css(".still-short"))
      == ["{still_short} 1 blank screen is taken for a later job."]

    // A color that waits has the menu, but no note.
    expect notes_on(tab, 1_005) == ["Due back Mar 3: screen 1, from Early."]
    expect tab.texts(css(".chore button")) == ["Other screens"]
    expect entries(tab, "Other screens for Waiter · White") == [
      "Move screen 3 Clean · Taken for Later on Mar 15",
      "Move screen 2 Clean · Taken for Middle on Mar 8",
    ]
  })
}

test "a color that needs a washout can have a later job's screen instead" {
  play(() => {
    manager = as_manager()
    _ = (start_later(manager), add_rush(manager))
    add_screens(manager, 2, 110, :finished)
    tab = as_worker().open_tab("/")
    expect notes_on(tab, 1_002) == ["Screen 2 has to be washed out first."]
    expect tab.texts(css("main button")) == ["Other screens"]
    move_by_menu(tab, 1)
    expect summary(manager) == ["Rush preparing: to_expose 1", "Later needs_washing: to_wash 2"]
  })
}

test "a screen isn't moved from another job than the one that the question names" {
  play(() => {
    manager = as_manager()
    (_, _, middle) =
      (start_later(manager), add_rush(manager), add_job(manager, "Middle", 12, [110]))
    tab = as_worker().open_tab("/jobs/1002")
    for target in [rush_menu, "Move screen 1"] { tab.click(target) }
    manager.send(moving(manager, 1, middle))
    wait(2s)
    tab.click("Move it")
    expect tab.has_text(css("body"), "has changed since you saw it, and is taken for Middle.")
    expect summary(manager)[..2] == ["Rush short: missing", "Middle preparing: to_expose 1"]

    wait(2s)
    move_by_menu(tab, 1)
    expect summary(manager)[0] == "Rush preparing: to_expose 1"
  })
}

test "a worker is told if the screen was exposed while they were being asked" {
  play(() => {
    manager = as_manager()
    _ = (start_later(manager), add_rush(manager))
    tab = as_worker().open_tab("/jobs/1002")
    for target in [rush_menu, "Move screen 1"] { tab.click(target) }
    mark_steps(manager, 1, [:expose])
    wait(2s)
    tab.click("Move it")
    expect tab.is_visible("Screen 1 has been exposed for Later, so it can't be moved.")
    expect summary(manager) == ["Rush short: missing", "Later ready: ready 1"]
  })
}
