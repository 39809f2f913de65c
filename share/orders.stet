// What a manager enters for a job. A form shows the message that follows each `where`.
import time
import ./stages { Mesh }

pub const max_inks = 12

pub type JobName = Text
  where not it.is_blank() and it.char_count() <= 80, "Name the job, in up to 80 characters."

pub type Customer = Text where it.char_count() <= 80, "Keep the customer to 80 characters."
pub type Notes = Text where it.char_count() <= 1_000, "Keep the notes to 1,000 characters."
pub type Shirts = Int where 1 <= it <= 1_000_000, "Enter a number from 1 to 1,000,000."

// A mistyped year would put its job ahead of all the others, or behind them for good.
pub type PrintDate = time.Date where 2000 <= it.year <= 2099, "Enter a year from 2000 to 2099."

pub type InkName = Text
  where not it.is_blank() and it.char_count() <= 40, "Name the ink, in up to 40 characters."

pub type Swatch = Text where is_hex_color(it), "Choose a color, such as #1e3a8a."

pub fn is_hex_color(text: Str) -> Bool {
  text.size == 7 and text.strip_prefix("#")?.parse_digits(16) is not none
}

expect is_hex_color("#1e3A8a")
expect not is_hex_color(each("", "navy", "#fff", "01e3a8a", "#1e3a8g"))

// One color of a job. Its id stays the same when it's renamed or moved.
pub data Ink { key id: Int, name: InkName, swatch: Swatch = "#9ca3af", mesh: Mesh }

// A job's color by name, as in "Tees · White".
pub fn color_label(job_name: Str, ink: Ink) -> Text { "{job_name} · {ink.name}" }

pub type Inks = List<Ink>
  where 1 <= it.size <= max_inks and have_own_ids(it), "A job needs 1 to 12 separate colors."

// Two colors with the same id would share a screen.
pub fn have_own_ids(inks: [Ink]) -> Bool {
  claim result == every i in 0..inks.size {
    every j in 0..i { inks[j].id != inks[i].id }
  }

  for i, ink in inks {
    if inks[..i].any(earlier => earlier.id == ink.id) { return false }
  }

  true
}

pub data Order {
  name: JobName,
  customer: Customer = "",
  date: PrintDate,
  shirts: Shirts? = none,
  inks: Inks,
  notes: Notes = "",
  will_repeat: Bool = false,
}

pub table Status | label: Str {
  open           | "Open"
  printed        | "Printed"
  canceled       | "Canceled"
}

// One color of one job, which needs a screen of its own.
pub data Slot { job: Int, ink: Int }
