// Helpers that press a page's buttons, and read back what it shows.
import test_tabs { BrowserTab, css }
import server/scenarios { wait }

// Gives a line for each card, as in "B, Screens due back: Due back Mar 3". It lets the tab catch up
// first.
pub fn cards(tab: BrowserTab) -> List<Text> {
  wait(1s)
  tab.texts(css(".job h3")).map(name => {
    card = ".job[aria-label={name}]"
    label = tab.texts(css("{card} .badge")).first() else "Mark printed"
    "{name}, {label}: {tab.texts(css("{card} .progress")).join(", ")}"
  })
}

// Gives what a job's page says of each color.
pub fn notes_on(tab: BrowserTab, job: Int) -> List<Text> {
  tab.visit("/jobs/{job}")
  tab.texts(css(".destination p"))
}

// Lets the tab catch up, presses the button, and gives what the worker is told.
pub fn press(tab: BrowserTab, button: Str) -> List<Text> {
  wait(1s)
  tab.click(button)
  alerts(tab)
}

pub fn alerts(tab: BrowserTab) -> List<Text> { tab.texts(css("[role=alert] > :not(button)")) }

// What `press` gives when the step is saved.
pub const no_alerts: List<Text> = []

// What it gives when a screen has strayed from the list.
pub fn stopped(news: Str) -> List<Text> {
  [
    "Nothing was saved, because this list has changed. {news} Check which screen you have, and press again.",
  ]
}
