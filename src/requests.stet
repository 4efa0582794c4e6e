// Checks of what a request sends, which several routes share.
import error
import time
import ./clock { ClockTime, Minute, Now, Span }
import ./site { PlaceId, Site }

const max_days_ahead = 731

// A 400 that says which field of the request is wrong.
pub fn invalid(field: Str, take reason: error.Sentence) -> error.Error {
  error.with_field(error.bad_request(reason), field)
}

// Looks up the place that a request names in `field`.
pub fn named_place(known: Site, name: Str, field: Str) -> PlaceId {
  known.find_place(name) else fail invalid(field, "isn't a place on the map")
}

pub fn span(start: ClockTime, end: ClockTime, end_field: Str) -> Span {
  if end.minute <= start.minute { fail invalid(end_field, "must be after the start") }
  Span { start: start.minute, end: end.minute }
}

// Returns the first minute of `date` that a request may still change.
pub fn open_day(now: Now, date: time.Date) -> Minute {
  if time.days_between(now.date, date) > max_days_ahead {
    fail error.conflict("that day is more than two years away", code: "too_far_ahead")
  }

  now.first_open_minute(date) else fail error.conflict("that day is over", code: "day_is_over")
}
