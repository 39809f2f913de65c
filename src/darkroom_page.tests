// The darkroom's lists, and taking screens through the page.
import test_tabs { css }
import server/scenarios { becomes_true, wait }
import ./busy_shop { busy }
import ./main { play }
import ./shop { as_printer, as_worker, summary }

with scenarios, test_tabs

test "a screen moves through the lists as it's taken, coated and exposed" {
  play(() => {
    manager = busy()
    tab = as_worker().open_tab("/darkroom")
    expect tab.texts(css("h2 .badge")) == ["3", "4", "1", "1"]
    expect tab.texts(css("#take .chore")) == [
      "13 For Robotics team Green · 156 · Tomorrow Take",
      "12 For Robotics team Black · 156 · Tomorrow Take",
      "16 For Moth Club tour Teal · 230 · In 3 days Take",
      "6 For Spring Fair Black · 110 · In 8 days Take",
    ]

    expect tab.is_visible("Other screens for Robotics team · Green")
    expect not tab.is_visible("Other screens for Moth Club tour · Teal")

    for ink in ["Green", "Black"] { tab.click("Take for Robotics team · {ink}") }
    expect tab.texts(css("#coat .frame")) == ["5", "12"]
    expect tab.texts(css("#expose .frame")) == ["11", "13"]
    for number in [5, 12] { tab.click("Mark coated: screen {number}") }
    for number in [5, 12, 13] { tab.click("Mark exposed: screen {number}") }
    expect tab.texts(css("h2 .badge")) == ["3", "2", "0", "1"]
    expect summary(manager).has("Robotics team ready: ready 5, ready 13, ready 12")
  })
}

test "of two workers who both see a screen as free, the slower is told which job has it" {
  play(() => {
    _ = busy()
    (dana, eli) = (as_worker("dana").open_tab("/darkroom"), as_worker("eli").open_tab("/jobs/1004"))
    dana.set_network(:late_request(2s))
    dana.click("Take for Robotics team · Green")
    eli.click("Other screens for Spring Fair · Gold")
    expect eli.texts(css("[role=menuitem]")) == [
      "Take screen 12 Clean · Lined up for Robotics team · Black",
      "Take screen 13 Coated · Lined up for Robotics team · Green",
    ]
    eli.click("Take screen 13")
    expect eli.is_visible("Screen 13 is yours, for Spring Fair · Gold.")

    expect becomes_true(
      5s,
      () => dana.is_visible("Screen 13 has already been taken for Spring Fair."),
    )
    expect not dana.has_text(css("body"), "is yours")
  })
}

test "a worker is stopped once if the screen that's lined up has changed under their finger" {
  play(() => {
    _ = busy()
    (dana, eli) = (as_worker("dana").open_tab("/darkroom"), as_worker("eli").open_tab("/jobs/1004"))
    eli.click("Other screens for Spring Fair · Gold")
    eli.click("Take screen 13")
    wait(2s)
    dana.click("Take for Robotics team · Green")
    expect dana.has_text(css("body"), "has changed since")
    wait(2s)
    dana.click("Take for Robotics team · Green")
    expect dana.is_visible("Screen 12 is yours, for Robotics team · Green.")
  })
}

test "a printer can read the lists and the jobs, but has no buttons for screens" {
  play(() => {
    _ = busy()
    tab = as_printer().open_tab(each("/darkroom", "/jobs/1007"))
    expect tab.count(css(".chore")) > 0 and tab.count(css("main button")) == 0
  })
}
