// Looking ahead, as the pages show it. Each shop starts on Monday, 1 March 2027.
import calls { Edit, Seen }
import test_tabs { css, open_blank_tab }
import time
import server/scenarios { TestClient, kill, start, wait }
import ../share/orders { Order }
import ./holds
import ./jobs { ShownJob }
import ./main { play }
import ./screens
import ./shop {
  add_job, add_screens, as_manager, as_printer, as_worker, change, mark_steps, order_for,
  order_repeat, prepare, print_with, refusal_of, seen_screen, taking,
}
import ./sign_ins { sign_in_by_form }
import ./small_shops { kept_stencil_shop, one_screen_shop }
import ./tabs { cards, notes_on }
import ./turnaround

with scenarios, test_tabs

fn add_four_jobs(manager: TestClient) -> List<ShownJob> {
  [("A", 1), ("B", 3), ("C", 4), ("D", 5)].map(((name, day)) => add_job(manager, name, day, [110]))
}

test "one screen serves three jobs in turn, and only the fourth is short" {
  play(() => {
    manager = one_screen_shop()
    [a, b, _, _] = add_four_jobs(manager) else panic("there are four")
    (dana, tab) = (as_worker(), as_printer().open_tab("/"))
    later: List<Text> = [
      "B, Screens due back: Due back Mar 3",
      "C, Short of screens: No screen",
      "D, Screens due back: Due back Mar 5",
    ]
    expect cards(tab) == ["A, In the darkroom: To take"] + later
    expect tab.texts(css(".stats > div")) == [
      "Ready for press 0",
      "In the darkroom 1",
      "Needs a washout 0",
      "Screens due back 2",
      "Short of screens 1",
    ]
    expect tab.texts(css(".job .danger, .job .warning, .frame.gap")) == ["Short of screens", "?"]
    for page in [tab, dana.open_tab("/darkroom")] {
      expect page.count(css("#wash-out .chore")) == 0
      expect page.texts(css(".shortfall > *")) == [
        "110 mesh 4 needed, 1 on hand",
        "2 colors are waiting for screens due back.",
        "Still 1 short, starting with C on Mar 4. There's nothing more to wash out.",
      ]
    }

    prepare(dana, 1, a)
    expect cards(tab) == ["A, Mark printed: Ready"] + later
    expect refusal_of(dana, taking(dana, 1, b)) == "Screen 1 has already been taken for A."
    expect refusal_of(manager, Server.jobs.mark_printed(Seen.of(b))).starts_with("B isn't ready.")

    manager.send(Server.jobs.mark_printed(Seen.of(a)))
    expect cards(tab) == ["B, Needs a washout: To wash out", later[1], later[2]]
    expect tab.texts(css("#wash-out .chore")) == ["1 For B White · 110 · In 2 days"]
    expect tab.texts(css("#wash-out .waiting")) == ["1 color is waiting for a screen due back."]
    expect notes_on(tab, 1_004) == ["Due back Mar 5: screen 1, from B."]
  })
}

test "a waiting job's page links to its giver and its screen, whose page lists who is waiting" {
  play(() => {
    manager = one_screen_shop()
    _ = add_four_jobs(manager)
    tab = as_worker().open_tab("/")
    expect notes_on(tab, 1_004) == ["Due back Mar 5: screen 1, from B."]
    expect tab.texts(css(".facts .badge")) == ["Screens due back"]

    // Nobody has taken the screen yet, so the darkroom may still overrule its offer, as it could.
    expect tab.count(css("main button")) == 1 and tab.is_visible("Other screens for D · White")
    tab.click("B")
    expect tab.texts(css(".destination p")) == ["Due back Mar 3: screen 1, from A."]
    tab.click("screen 1")
    expect tab.texts(css("#waiters li"))
      == ["B Dated Mar 3 · due back from A on Mar 3", "D Dated Mar 5 · due back from B on Mar 5"]

    _ = manager.send(Server.turnaround.update(Edit.of(2, 1)))
    wait(1s)
    expect tab.texts(css("#waiters a")) == ["B", "C", "D"]
    expect notes_on(tab, 1_003) == ["Due back Mar 4: screen 1, from B."]
    expect notes_on(tab, 1_004) == ["Due back Mar 5: screen 1, from C."]
    _ = manager.send(Server.turnaround.update(Edit.of(1, 3)))
    wait(1s)
    expect tab.texts(css(".facts .badge")) == ["Short of screens"]
    expect notes_on(tab, 1_003) == ["Due back Mar 4: screen 1, from A."]
  })
}

test "a screen that jobs are waiting for can still be retired" {
  play(() => {
    manager = one_screen_shop()
    _ = add_four_jobs(manager)
    tab = manager.open_tab("/")
    manager.send(Server.screens.retire(seen_screen(manager, 1)))
    expect cards(tab).count(card => card.ends_with("Short of screens: No screen")) == 4
  })
}

test "an open board follows the turnaround" {
  play(() => {
    manager = one_screen_shop()
    _ = add_four_jobs(manager)
    printer = as_printer()
    tab = printer.open_tab("/")
    _ = manager.send(Server.turnaround.update(Edit.of(2, 1)))
    expect cards(tab)[1..] == [
      "B, Screens due back: Due back Mar 2",
      "C, Screens due back: Due back Mar 4",
      "D, Screens due back: Due back Mar 5",
    ]
    expect tab.texts(css(".stats dd")) == ["0", "1", "0", "3", "0"]
    expect tab.texts(css(".shortfall p")) == ["3 colors are waiting for screens due back."]

    _ = manager.send(Server.turnaround.update(Edit.of(1, 3)))
    at_three: List<Text> = [
      "B, Short of screens: No screen",
      "C, Screens due back: Due back Mar 4",
      "D, Short of screens: No screen",
    ]
    expect cards(tab)[1..] == at_three
    kill()
    start([])
    expect cards(printer.open_tab("/"))[1..] == at_three
  })
}

test "a weekend doesn't count toward the turnaround" {
  play(() => {
    manager = one_screen_shop()
    _ = add_job(manager, "A", 4, [110])
    var b = add_job(manager, "B", 6, [110])
    tab = manager.open_tab("/")
    expect cards(tab)[1] == "B, Short of screens: No screen"
    expect tab.count(css("#wash-out .waiting")) == 0
    change(manager, edit b, order => { order.date = order.date.with_day(8) })
    expect cards(tab)[1] == "B, Screens due back: Due back Mar 8"
  })
}

test "a late job counts as dated today, by the calendar of a page that's left open" {
  (path, words) = each(
    ("/", "Due back Mar 3"),
    ("/darkroom", "1 color is waiting"),
    ("/jobs/1002", "Due back Mar 3"),
    ("/screens/1", "due back from A on Mar 3"),
  )
  play(() => {
    manager = one_screen_shop()
    date = time.Date { year: 2027, month: 2, day: 22 }
    _ = manager.send(Server.jobs.add(Order { ..order_for("A", 1, [110]), date }))
    _ = add_job(manager, "B", 3, [110])
    tab = open_blank_tab()
    tab.set_time_zone("Pacific/Kiritimati")  // It's 23:00 there.
    tab.visit(path)
    sign_in_by_form(tab, "admin", "a-password")
    expect tab.has_text(css("main"), words)
    wait(62m)
    expect not tab.has_text(css("main"), words)
    if path != "/" { tab.click("Board") }
    expect cards(tab)[1] == "B, Short of screens: No screen"
  })
}

test "a screen that's held, or will be, doesn't come back" {
  play(() => {
    manager = one_screen_shop()
    var a = add_job(manager, "A", 1, [110], will_repeat: true)
    _ = add_job(manager, "B", 15, [110])
    (dana, tab) = (as_worker(), manager.open_tab("/"))
    (short, waiting) = ("B, Short of screens: No screen", "B, Screens due back: Due back Mar 3")
    expect cards(tab)[1] == short
    change(manager, edit a, order => { order.will_repeat = false })
    expect cards(tab)[1] == waiting

    prepare(dana, 1, a)
    dana.send(Server.holds.place(seen_screen(dana, 1), "May"))
    expect cards(tab)[1] == short
    manager.send(Server.holds.release(seen_screen(manager, 1)))
    expect cards(tab)[1] == waiting
  })
}

// Prints Club with screen 1, and returns its repeats, which are named First and Second.
fn repeat_club_twice(manager: TestClient, will_repeat: Bool, days: (Int, Int)) -> List<ShownJob> {
  club = add_job(manager, "Club", 1, [110], will_repeat)
  print_with(manager, 1, club)
  [("First", days.0), ("Second", days.1)].map(((name, day)) => {
    var job = order_repeat(manager, club, day)
    change(manager, edit job, order => { order.name = name })
    job
  })
}

test "a held screen passes between repeats on one day, and to nobody else until it's released" {
  play(() => {
    manager = one_screen_shop()
    var repeats = repeat_club_twice(manager, will_repeat: true, days: (2, 2))
    _ = add_job(manager, "Other", 15, [110])
    tab = manager.open_tab("/")
    both: List<Text> = [
      "First, In the darkroom: To reuse",
      "Second, Screens due back: Due back Mar 2",
    ]
    expect cards(tab) == both + ["Other, Short of screens: No screen"]
    for edit job in repeats {
      change(manager, edit job, order => { order.will_repeat = false })
    }

    expect cards(tab) == both + ["Other, Short of screens: No screen"]
    manager.send(Server.holds.release(seen_screen(manager, 1)))
    expect cards(tab) == both + ["Other, Screens due back: Due back Mar 4"]
    expect notes_on(tab, 1_003) == ["Due back Mar 2: screen 1, from First."]
    expect notes_on(tab, 1_004) == ["Due back Mar 4: screen 1, from Second."]
  })
}

test "a design passes to its next repeat, even if a job between them goes short" {
  play(() => {
    manager = one_screen_shop()
    repeats = repeat_club_twice(manager, will_repeat: false, days: (1, 15))
    _ = add_job(manager, "Other", 8, [110])
    tab = manager.open_tab("/")
    expect cards(tab) == [
      "First, In the darkroom: To reuse",
      "Other, Short of screens: No screen",
      "Second, Screens due back: Due back Mar 1",
    ]
    manager.send(Server.jobs.cancel(Seen.of(repeats[1])))
    expect cards(tab)[1..] == ["Other, Screens due back: Due back Mar 3"]
    expect notes_on(tab, 1_004) == ["Due back Mar 3: screen 1, from First."]
  })
}

test "a short job gives its screens back, and keeps what it's waiting for" {
  play(() => {
    manager = as_manager()
    add_screens(manager, 1, 110, count: 3)
    _ = add_job(manager, "A", 1, [110, 230])
    for (name, day) in [("B", 2), ("C", 8), ("D", 8)] {
      _ = add_job(manager, name, day, [110, 110])
    }

    tab = manager.open_tab("/")
    expect cards(tab) == [
      "A, Short of screens: To take, No screen",
      "B, In the darkroom: To take, To take",
      "C, Screens due back: Due back Mar 3, Due back Mar 4",
      "D, Short of screens: Due back Mar 4, No screen",
    ]
    expect tab.texts(css(".frame.offered")) == ["1", "2", "3"]
    expect notes_on(tab, 1_003) == [
      "Due back Mar 3: screen 1, from A, which is short of screens.",
      "Due back Mar 4: screen 2, from B.",
    ]
    expect notes_on(tab, 1_004) == [
      "Due back Mar 4: screen 3, from B.",
      "No screen of this mesh is left to take or wash out.",
    ]
    tab.visit("/screens/3")
    expect tab.texts(css("#waiters a")) == ["D"]
  })
}

test "a screen that a later job has taken only comes back once that job is moved earlier" {
  play(() => {
    manager = one_screen_shop()
    var later = add_job(manager, "Later", 15, [110])
    manager.send(taking(manager, 1, later))
    _ = add_job(manager, "Rush", 8, [110])
    tab = manager.open_tab("/")
    expect cards(tab) == ["Rush, Short of screens: No screen", "Later, In the darkroom: To coat"]
    change(manager, edit later, order => { order.date = order.date.with_day(4) })
    expect cards(tab)
      == ["Later, In the darkroom: To coat", "Rush, Screens due back: Due back Mar 8"]
  })
}

test "a job that waits for one screen is labeled so, even if another needs a washout" {
  play(() => {
    manager = one_screen_shop()
    add_screens(manager, 2, 230, :finished)
    _ = (add_job(manager, "A", 1, [110]), add_job(manager, "B", 3, [110, 230]))
    tab = manager.open_tab("/")
    expect cards(tab)[1] == "B, Screens due back: Due back Mar 3, To wash out"
    expect tab.texts(css("#wash-out .frame")) == ["2"]
  })
}

test "a kept stencil isn't counted on, though it's listed for washing once it's no longer kept" {
  play(() => {
    manager = kept_stencil_shop()
    _ = add_job(manager, "Caps", 15, [110, 110])
    (board, tab) = (manager.open_tab("/"), manager.open_tab("/"))
    due_back = "Due back Mar 10: screen 2, from Tees."
    expect cards(board)[1] == "Caps, Short of screens: Due back Mar 10, No screen"
    expect notes_on(tab, 1_003) == [due_back, "No screen of this mesh is left to take or wash out."]

    mark_steps(manager, 2, [:coat, :expose])
    expect cards(board)[1] == "Caps, Screens due back: To wash out, Due back Mar 10"
    expect board.texts(css("#wash-out .chore"))
      == ["1 For Caps White · 110 · In 14 days Mark clean"]
    expect notes_on(tab, 1_003) == ["Screen 1 has to be washed out first.", due_back]
  })
}
