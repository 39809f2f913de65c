// Dates as the reader's own calendar has them.
import locale
import time

fn local_today() -> time.Date { locale.local_date(Clock.now()) else time.date(Clock.now()) }

pub var today = local_today()

// The board may be left on overnight.
task follow_calendar {
  loop {
    await sleep(1m)
    @today = local_today()
  }
}

pub fn when(date: time.Date, from: time.Date) -> Text {
  days = Int(date.day_number()) - Int(from.day_number())
  match days {
    0 => "Today"
    1 => "Tomorrow"
    _ if days < 0 => "{(-days).with_noun("day", "days")} late"
    else => "In {days} days"
  }
}

// A leaf from a tear-off calendar.
pub view DateLeaf(date: time.Date) {
  <time class="leaf" datetime="{date}">
    <small>{locale.date(date, :short_weekday)}</small>
    <b>{locale.date(date, :month_and_day)}</b>
  </time>
}

pub view Due(date: time.Date) {
  <span class="due" class.late={date < @today}>{when(date, @today)}</span>
}
