// Plans count whole minutes from midnight, by the site's own clock.
import time
import tzdata

pub const minutes_per_day = 1_440

// It can be past the day's end, if a long meeting or a new map delays the walk out.
pub type Minute = Int where 0 <= it <= 1_000_000

pub const last_minute: Minute = 1_000_000

// The minutes from `start` up to, but not including, `end`.
pub data Span { start: Minute, end: Minute }

pub fn Span.overlaps(self, start: Int, end: Int) -> Bool { @start < end and start < @end }

// A time in a request, from 00:00 to 24:00.
pub data ClockTime { minute: Minute } where minute <= minutes_per_day

pub ClockTime is Shown {
  fn text(self) -> Text { show(@minute) }
}

pub ClockTime is FromText {
  misfit = "must be a time such as 09:30"

  fn read(text: Str) -> ClockTime? {
    if text.size != 5 { return none }
    (hour_digits, minute_digits) = text.cut(':')
    if hour_digits.size != 2 { return none }
    hour = try hour_digits.to_u64()
    minute = try (try minute_digits).to_u64()
    if minute >= 60 or hour > 24 or (hour == 24 and minute > 0) { return none }
    ClockTime { minute: Int(hour * 60 + minute) }
  }
}

pub fn show(minute: Minute) -> Text { "{(minute / 60).zero_pad(2)}:{(minute % 60).zero_pad(2)}" }

// The date and time at the site.
pub data Now { date: time.Date, minute: Minute }

pub fn Now.at(moment: Moment, time_zone: Str) -> Now {
  site_zone = tzdata.load(time_zone) else panic("a map's time zone is checked as it comes in")
  var local = site_zone.to_local(moment)

  // An hour that's repeated has already happened, so it mustn't be planned again (rule 5).
  if site_zone.previous_change(moment + 1ms) is some(change) {
    last = site_zone.to_local(change - 1ms)
    if (local.date, local.time) < (last.date, last.time) { local = last }
  }

  Now { date: local.date, minute: local.time.hour * 60 + local.time.minute }
}

// The first minute of `date` that can still be planned, or none if that day is over.
pub fn Now.first_open_minute(self, date: time.Date) -> Minute? {
  if date < @date { none } else if date == @date { @minute } else { 0 }
}
