// How long a printed screen takes to wash out and prepare again.
import time

// This is in working days. A form shows the message that follows `where`.
pub type Turnaround = Int where 1 <= it <= 10, "Enter a whole number from 1 to 10."

// When a screen that's printed on `day` can be ready with another design. Counting starts on the
// next working day, and holidays aren't known.
pub fn due_after(day: time.Date, turnaround: Turnaround) -> time.Date {
  var due = day
  for _ in 0..turnaround { due = next_working_day(due) }
  due
}

fn next_working_day(day: time.Date) -> time.Date {
  gap = match day.weekday() {
    5 => 3  // from Friday
    6 => 2  // from Saturday
    else => 1
  }

  day.plus_days(gap) else panic("the calendar has run out")
}
