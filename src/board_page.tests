// The board, as the page shows it. The answers were worked out by hand from busy_shop.tests.
import test_tabs { css, open_blank_tab }
import server/scenarios { becomes_true, kill, start, wait }
import ./busy_shop { busy }
import ./main { play }
import ./shop { as_manager, as_printer, as_worker, mark_steps }
import ./sign_ins { sign_in_by_form }

with scenarios, test_tabs

test "the board shows what can start, and how far along the rest are, in date order" {
  play(() => {
    _ = busy()
    kill()
    start([])
    tab = as_printer().open_tab("/")
    expect tab.texts(css(".stats dd")) == ["1", "2", "1", "0", "1"]
    expect tab.texts(css("#ready .names"))
      == ["Harbor 10K Today · #1005 · Harbor Runners · 1,200 shirts"]
    expect tab.is_visible("Flash after the white.")
    expect tab.texts(css("#waiting .names")) == [
      "Bakery aprons 3 days late · #1006 · Blue Door · 40 shirts",
      "Robotics team Tomorrow · #1007 · Eastside High · 85 shirts",
      "Moth Club tour In 3 days · #1008 · 400 shirts",
      "Spring Fair In 8 days · #1004 · Parks Office · 150 shirts",
    ]
    expect tab.texts(css(".leaf b")) == ["Mar 1", "Feb 26", "Mar 2", "Mar 4", "Mar 9"]
    expect tab.texts(css("#waiting .badge"))
      == ["In the darkroom", "In the darkroom", "Needs a washout", "Short of screens"]
    expect tab.texts(css("#waiting li")) == [
      "4 Cream 110 mesh Ready",
      "11 Navy 156 mesh To expose",
      "5 White 110 mesh To coat",
      "13 Green 156 mesh To take",
      "12 Black 156 mesh To take",
      "7 Pink 156 mesh To wash out",
      "16 Teal 230 mesh To take",
      "15 Black 230 mesh To wash out",
      "8 Gold 156 mesh To wash out",
      "? Green 230 mesh No screen",
      "6 Black 110 mesh To take",
    ]
    expect tab.texts(css(".job .frame.exposed")) == ["3", "9", "10", "4"]
    expect tab.texts(css(".frame.offered")) == ["13", "12", "7", "16", "15", "8", "6"]
  })
}

test "the wash list leaves out held screens and spare meshes, and shrinks as screens are washed" {
  play(() => {
    _ = busy()
    tab = as_worker().open_tab("/")
    expect tab.texts(css("#wash-out h3"))
      == ["156 mesh 4 needed, 2 on hand", "230 mesh 3 needed, 1 on hand"]
    expect tab.texts(css("#wash-out .chore")) == [
      "7 For Moth Club tour Pink · 156 · In 3 days Mark clean",
      "8 For Spring Fair Gold · 156 · In 8 days Mark clean",
      "15 For Moth Club tour Black · 230 · In 3 days Mark clean",
    ]
    expect tab.texts(css("#wash-out .badge")) == ["3"]
    expect tab.texts(css(".still-short")) == [
      "Still 1 short, starting with Spring Fair on Mar 9. 1 finished screen is held for a repeat order.",
    ]

    // That covers the tour's 156, so 230 is now the mesh that's needed soonest.
    tab.click("Mark clean: screen 8")
    expect tab.texts(css("#wash-out .frame")) == ["15", "7"]
    tab.click("Mark clean: screen 7")
    expect tab.texts(css("#wash-out h3")) == ["230 mesh 3 needed, 1 on hand"]
    expect not tab.is_visible("Mark printed: Harbor 10K")
  })
}

test "a printer sees a job become ready, and prints it" {
  play(() => {
    manager = busy()
    tab = as_printer().open_tab("/")
    expect tab.texts(css("main button")) == ["Mark printed"]
    mark_steps(manager, 11, [:expose])
    expect becomes_true(5s, () => tab.texts(css("#ready h3")) == ["Bakery aprons", "Harbor 10K"])

    tab.click("Mark printed: Harbor 10K")
    tab.set_network(each(:ok, :lost_reply(1)))
    tab.click("Yes, it's printed")
    expect becomes_true(40s, () => tab.is_visible("Harbor 10K is printed."))
    expect tab.texts(css("#ready h3")) == ["Bakery aprons"]
  })
}

test "a printer is told if a screen was spoiled while their press was on its way" {
  play(() => {
    manager = busy()
    tab = as_printer().open_tab("/")
    tab.click("Mark printed: Harbor 10K")
    tab.set_network(:late_request(2s))
    tab.click("Yes, it's printed")
    mark_steps(manager, 9, [:spoil])
    expect becomes_true(10s, () => tab.has_text(css("body"), "Harbor 10K isn't ready."))
  })
}

test "a board that's left on overnight shows yesterday's job as late" {
  play(() => {
    (_, tab) = (busy(), open_blank_tab())
    tab.set_time_zone("Pacific/Kiritimati")  // It's 23:00 there.
    tab.visit("/")
    sign_in_by_form(tab, "admin", "a-password")
    expect tab.has_text(css("#ready"), "Today")
    wait(62m)
    expect tab.texts(css("#ready .late")) == ["1 day late"]
  })
}

test "an empty board says so" {
  play(() => {
    expect as_manager().open_tab("/").is_visible("No jobs are waiting to be printed.")
  })
}
