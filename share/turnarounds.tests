// 1 March 2027 is a Monday.
fn due_in_march(day: Int, turnaround: Turnaround) -> Int {
  due_after(time.Date { year: 2027, month: 3, day }, turnaround).day
}

test due_in_march {
  1, 2  => 3
  4, 1  => 5
  4, 2  => 8
  5, 1  => 8
  5, 2  => 9
  6, 2  => 9
  7, 2  => 9
  1, 10 => 15
  6, 10 => 19
}

expect "{due_after(time.Date { year: 2099, month: 12, day: 31 }, 2)}" == "2100-01-04"
