// The example in README.md, step by step. Change the two together.
import test_tabs { BrowserTab, css, open_tab }
import server/scenarios { wait }
import ./main { play }
import ./sign_ins { sign_in_by_form }
import ./tabs { cards }

with scenarios, test_tabs

test "a new manager gets from an empty shop to a ready job, and on to a screen to wash out" {
  play(() => {
    tab = open_tab("/")
    sign_in_by_form(tab, "admin", "a-password")
    for target in ["Screens", "Add screens"] { tab.click(target) }
    tab.type("Mesh count", "110")
    tab.click("Add")
    expect tab.texts(css("tbody tr")) == ["1 110 Clean Mark coated"]

    enter_job(tab, "Tees")
    expect tab.is_visible("Screen 1 is lined up, but nobody has taken it yet.")

    tab.click("Darkroom")
    for target in ["Take for Tees · White", "Mark coated: screen 1", "Mark exposed: screen 1"] {
      wait(1s)
      tab.click(target)
    }

    tab.click("Board")
    expect tab.texts(css("#ready h2, #ready h3")) == ["Can start now", "Tees"]
    for target in ["Mark printed: Tees", "Yes, it's printed"] { tab.click(target) }

    enter_job(tab, "Caps")
    tab.click("Board")
    expect cards(tab) == ["Caps, Needs a washout: To wash out"]
    expect tab.texts(css("#wash-out .chore")) == ["1 For Caps White · 110 · Today Mark clean"]
  })
}

fn enter_job(tab: BrowserTab, name: Str) {
  for target in ["Board", "New job"] { tab.click(target) }
  tab.type("Job name", name)
  tab.type("Print date", "2027-03-01")
  tab.type("Ink 1", "White")
  tab.type("Mesh 1", "110")
  tab.click("Add job")
}
