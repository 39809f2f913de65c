fn march(day: Int) -> time.Date { time.Date { year: 2027, month: 3, day } }

// The only color of a job that isn't a repeat.
fn booked(job: Int, day: Int, screen: ScreenNumber? = none) -> Booking {
  slot = Slot { job, ink: 0 }
  Booking { slot, date: march(day), mesh: 110, original: job, will_repeat: false, screen }
}

fn repeating(original: Int, job: Int, day: Int, screen: ScreenNumber? = none) -> Booking {
  Booking { ..booked(job, day, screen), original }
}

// Gives a line for each booking, with a turnaround of 2.
fn outlook(bookings: [Booking], today: Int = 1) -> List<Text> {
  waits_for(bookings, 2, march(today)).map(awaited => {
    wait = awaited else return "-"
    "screen {wait.screen} from {wait.giver} on {wait.due.day}"
  })
}

test "one screen serves several jobs in turn, but none that comes too soon" {
  expect outlook([booked(1, 1, screen: 7), booked(2, 3), booked(3, 4), booked(4, 5)])
    == ["-", "screen 7 from 1 on 3", "-", "screen 7 from 2 on 5"]
}

test "the screen that's due soonest goes first, and then the lowest number" {
  givers = [booked(1, 1, screen: 9), booked(2, 5, screen: 8), booked(3, 6, screen: 7)]
  expect outlook(givers + [booked(4, 9), booked(5, 9), booked(6, 9)])[3..]
    == ["screen 9 from 1 on 3", "screen 7 from 3 on 9", "screen 8 from 2 on 9"]
}

test "a screen only comes back for its own mesh, even with the same design" {
  finer = Booking { ..each(booked(2, 9), repeating(1, 2, 9)), mesh: 230 }
  expect outlook([booked(1, 1, screen: 7), finer]) == ["-", "-"]
}

test "late jobs count as dated today" {
  expect outlook([booked(1, 1, screen: 7), booked(2, 4), booked(3, 10)], today: 8)
    == ["-", "-", "screen 7 from 1 on 10"]
  expect outlook([booked(1, 1, screen: 7), repeating(1, 2, 4)], today: 8)
    == ["-", "screen 7 from 1 on 8"]
}

test "a color waits for its own design, even if a blank screen is due sooner" {
  expect outlook([booked(1, 1, screen: 7), booked(2, 8, screen: 8), repeating(2, 3, 8)])[2]
    == "screen 8 from 2 on 8"
}

test "two screens with one design are kept for two colors" {
  givers = [booked(1, 1, screen: 8), repeating(1, 2, 2, screen: 7)]
  expect outlook(givers + [repeating(1, 3, 3), repeating(1, 4, 3)])[2..]
    == ["screen 8 from 1 on 1", "screen 7 from 2 on 2"]
}

test "a hold that's there or expected follows the screen through later repeats" {
  first = booked(1, 1, screen: 7)
  held = each(Booking { ..first, is_held: true }, Booking { ..first, will_repeat: true })
  expect outlook([held, repeating(1, 2, 2), booked(3, 15)]) == ["-", "screen 7 from 1 on 1", "-"]
}

expect outlook([]).is_empty()

test "of 300 twelve-color jobs, the later half each wait for the screens of one in the first" {
  bookings = List.filled_by(3_600, at => {
    job = at / 12
    booking = if at < 1_800 { booked(job, 1, screen: at + 1) } else { booked(job, 3) }
    Booking { ..booking, slot: Slot { job, ink: at % 12 } }
  })

  expect outlook(bookings)[1_800..]
    == List.filled_by(1_800, at => "screen {at + 1} from {at / 12} on 3")
}
