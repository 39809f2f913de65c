// A job's own page, and the forms for one.
import test_tabs { css }
import server/scenarios { wait }
import ../share/orders { Ink }
import ./busy_shop { busy }
import ./jobs
import ./main { play }
import ./shop {
  add_job, add_screens, as_manager, as_printer, as_worker, change, order_for, prepare, summary,
}

with scenarios, test_tabs

test "a manager enters a job once, even if the reply is lost, and is warned of likely slips" {
  play(() => {
    manager = as_manager()
    add_screens(manager, 1, 110)
    tab = manager.open_tab("/")
    tab.click("New job")
    tab.type("Job name", "Tees")
    tab.type("Ink 1", "navy")
    tab.type("Mesh 1", "110")
    expect tab.value("Swatch 1") == "#1e3a8a" and tab.is_disabled("Remove color 1")
    tab.click("Add a color")
    tab.type("Ink 2", "PMS 186")
    tab.type("Mesh 2", "165")
    tab.type("Print date", "2207-03-02")
    tab.click("Add job")
    expect tab.is_visible("Enter a year from 2000 to 2099.")

    tab.type("Print date", "2027-02-28")
    expect tab.texts(css("form .warning"))
      == ["That day has passed, so the job will show as late.", "The shop has no 165 mesh screens."]
    tab.set_network(:lost_reply(1))
    tab.click("Add job")
    wait(45s)
    expect summary(manager) == ["Tees short: to_take 1, missing"]
    expect tab.texts(css(".facts dd")) == [
      "Short of screens",
      "Sunday, February 28, 2027 · 1 day late",
      "No repeat order is expected",
    ]

    for link in ["Board", "New job"] { tab.click(link) }
    expect tab.value("Job name") == "" and tab.value("Ink 1") == "" and not tab.is_visible("Ink 2")
  })
}

test "a job that's half entered or edited is still there after a reload, or a look at the screens" {
  set_time_limit(2m)
  (path, number) = each(("/jobs/new", 1_002), ("/jobs/1001/edit", 1_001))
  is_reloaded = each(true, false)
  play(() => {
    manager = as_manager()
    _ = add_job(manager, "Tees", 2, [110])
    tab = manager.open_tab(path)
    tab.type("Job name", "Polos")
    tab.type("Print date", "2027-03-05")
    tab.click("Add a color")
    for (row, ink, mesh) in [(1, "PMS 186", 156), (2, "PMS 300", 230)] {
      tab.type("Ink {row}", ink)
      tab.type("Mesh {row}", "{mesh}")
    }

    if is_reloaded {
      tab.reload()
    } else {
      tab.click("Screens")
      tab.back()
    }

    expect tab.value("Job name") == "Polos"
    tab.click(css("form .primary"))
    saved = manager.send(Server.jobs.order_to_edit(number))
    expect "{saved.name} {saved.date}" == "Polos 2027-03-05"
    expect saved.inks.map(ink => "{ink.name} {ink.mesh}") == ["PMS 186 156", "PMS 300 230"]
  })
}

test "a job form's draft is gone once it's canceled" {
  (path, name) = each(("/jobs/new", ""), ("/jobs/1001/edit", "Tees"))
  play(() => {
    manager = as_manager()
    _ = add_job(manager, "Tees", 2, [110])
    tab = manager.open_tab(path)
    tab.type("Job name", "Polos")
    wait(2s)
    tab.click("Cancel")
    tab.visit(path)
    expect tab.value("Job name") == name and not tab.screen().contains("Polos")
  })
}

test "a job's page says where each color stands" {
  play(() => {
    tab = busy().open_tab("/jobs/1004")
    expect tab.texts(css(".destination")) == [
      "Gold · 156 mesh Screen 8 has to be washed out first.",
      "Green · 230 mesh No screen of this mesh is left to take or wash out.",
      "Black · 110 mesh Screen 6 is lined up, but nobody has taken it yet.",
    ]
    tab.visit("/jobs/1006")
    expect tab.is_visible("1 of 2 ready")
    expect tab.texts(css(".destination p"))
      == ["Screen 4 carries the design.", "Screen 11 is coated, and waiting to be exposed."]
    tab.visit("/jobs/7")
    expect tab.is_visible("There's no job 7.")
  })
}

test "a color that's removed and added again needs a new stencil" {
  play(() => {
    manager = as_manager()
    add_screens(manager, 1, 110)
    prepare(manager, 1, add_job(manager, "Tees", 2, [110]))
    tab = manager.open_tab("/jobs/1001")
    tab.click("Edit")
    tab.click("Add a color")
    tab.click("Remove color 1")
    tab.type("Ink 1", "White")
    tab.type("Mesh 1", "110")
    tab.click("Save")
    expect tab.is_visible("Screen 1 has to be washed out first.")
  })
}

test "two managers' edits of one job are both kept" {
  play(() => {
    manager = as_manager()
    var tees = add_job(manager, "Tees", 2, [110])
    tab = manager.open_tab("/jobs/1001/edit")
    tab.type("Job name", "Polos")
    change(manager, edit tees, order => { order.date = order.date.with_day(9) })
    wait(2s)
    tab.click("Save")  // This shows the other change, and stops.
    tab.click("Save")
    expect manager.send(Server.jobs.order_to_edit(1_001)) == order_for("Polos", 9, [110])
  })
}

test "only a manager is offered the forms, and can cancel a job" {
  play(() => {
    manager = as_manager()
    _ = add_job(manager, "Tees", 2, [110])
    for other in [as_worker(), as_printer()] {
      tab = other.open_tab("/")
      expect not tab.is_visible("New job")
      tab.click("Tees")
      expect not tab.is_visible("Edit") and not tab.is_visible("Cancel job")
      tab.visit("/jobs/new")
      expect tab.is_visible("Only a manager can enter or change jobs.")
    }

    office = manager.open_tab("/jobs/1001")
    office.click("Cancel job")
    office.click("Cancel it")
    expect office.is_visible("Canceled") and summary(manager).is_empty()
  })
}

test "an ink and a mesh can be picked from the suggestions, and a bad mesh is explained" {
  play(() => {
    manager = as_manager()
    add_screens(manager, 1, 156)
    _ = add_job(manager, "Tees", 2, [110])
    tab = manager.open_tab("/jobs/1001/edit")
    tab.type("Ink 1", "mar")
    tab.click(css("[role=option]", text: "Maroon"))
    tab.type("Mesh 1", "1")
    tab.press_in("Mesh 1", "enter")
    expect tab.is_visible("Enter a mesh count from 20 to 500.")
    tab.type("Mesh 1", "15")
    tab.click(css("[role=option]", text: "156"))
    tab.click("Save")
    expect manager.send(Server.jobs.order_to_edit(1_001)).inks[0]
      == Ink { id: 0, name: "Maroon", swatch: "#7f1d1d", mesh: 156 }
  })
}
