// How long a printed screen takes to wash out and prepare again.
import time

// This is in working days. A form shows the message that follows `where`.
pub type Turnaround = Int where 1 <= it <= 10, "Enter a whole number from 1 to 10."

// When a screen that's printed on `day` can be ready with another design. Counting starts on the
// next working day, and holidays aren't known.
pub fn due_after(day: time.Date, turnaround: Turnaround) -> time.Date {
  claim result > day and is_working_day(result) and working_days_from(day, result) == turnaround

  var due = day
  for _ in 0..turnaround { due = next_working_day(due) }
  due
}

fn next_working_day(day: time.Date) -> time.Date {
  gap = match day.weekday() {
    5 => 3  // from Friday
    6 => 2  // from Saturday
    else => 1
  }

  day.plus_days(gap) else panic("the calendar has run out")
}

spec fn is_working_day(day: time.Date) -> Bool { day.weekday() <= 5 }

// This counts those after `first`, up to and including `last`.
pub spec fn working_days_from(first: time.Date, last: time.Date) -> Int {
  claim if first <= last { result >= 0 }

  working_days_through(last) - working_days_through(first)
}

// Day number -3 is a Monday.
spec fn working_days_through(day: time.Date) -> Int {
  5 * (Int(day.day_number()) + 3).floor_div(7) + min(day.weekday(), 5)
}

// So the formula above does count Monday to Friday, and nothing else.
pub proof fn counts_each_working_day(day: time.Date, next: time.Date) {
  require day.plus_days(1) == next

  claim working_days_from(day, next) == if is_working_day(next) { 1 } else { 0 }
}
