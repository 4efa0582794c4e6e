// A new booking for a visit that's already booked, and whether it may take the old one's place.
import error
import ./booking { BookedMeeting, Booking }
import ./clock { Minute, Now, minutes_per_day }
import ./itinerary { Itinerary }
import ./parties
import ./passage { Passage }
import ./requests { invalid }
import ./site { Site }
import ./state { State }
import ./visit { Meeting, Party, Visit }
import ./walking { Walker }

// The visit as `sent` has it, with itineraries that stop at `now`, or none if that changes nothing.
// `was` has its plan as it's shown.
pub fn applied(state: State, was: Visit, sent: Booking, now: Now) -> Visit? {
  minute = requests.open_day(now, was.date)
  if was.is_ended {
    fail error.conflict("that visit has been ended", code: "ended")
  }

  if was.is_over(minute) {
    fail error.conflict("its guests are back in the lobby", code: "over")
  }

  known = state.required_site()
  has_set_out = was.has_set_out(minute)
  if has_set_out and not keeps_what_is_fixed(known, was, sent, minute) {
    fail error.conflict("that can't change, since the guests have set out", code: "has_begun")
  }

  from = requests.open_day(now, sent.date)
  keeps_arrival = (sent.date, sent.arrives.minute) == (was.date, was.arrives)
  if not keeps_arrival and sent.arrives.minute < from { fail invalid("arrives", "has passed") }

  var changed = sent.as_written(state, was.host, listed: was.meetings.flat_map(it => it.attendees))
  if changed == was.booked() { return none }

  var walker = Walker(known)
  if has_set_out {
    changed.parties = was.parties.map(party => party.before(from))
  } else {
    // So far, every party has had the same wait in the lobby.
    wait = if keeps_arrival { was.parties[0].itinerary.before(from) } else { Itinerary() }
    changed.parties = parties.needed(edit walker, changed, wait.legs.last())
    for edit party in changed.parties { party.itinerary = copy wait }
  }

  // On another day, every meeting is new.
  former = if sent.date == was.date { was } else { Visit { ..was, meetings: [], parties: [] } }
  check_times(former, changed, from)
  check_fit(former, routed(edit walker, changed, from), from)
  changed
}

// Whether `sent` has the same arrival and guests, and each meeting that they've been in.
fn keeps_what_is_fixed(known: Site, was: Visit, sent: Booking, now: Minute) -> Bool {
  (sent.date, sent.arrives.minute) == (was.date, was.arrives)
    and sent.guests.map(name => Text(name)) == was.guests()
    and every number, meeting in was.meetings {
      not was.has_attended(number, now)
        or sent.meetings.any(it => restates(known, it, meeting, now))
    }
}

// Whether `sent` is the meeting as it stands, but for an end that hasn't passed.
fn restates(known: Site, sent: BookedMeeting, meeting: Meeting, now: Minute) -> Bool {
  sent.room == known.places[meeting.room].name
    and sent.start.minute == meeting.start
    and (sent.end.minute == meeting.end or now <= meeting.end)
    and Set.of(sent.attendees.map(name => Text(name))).keys() == meeting.attendees
}

fn check_times(was: Visit, changed: Visit, now: Minute) {
  for number, meeting in changed.meetings {
    field = "meetings[{number}]"
    if changed.meetings[..number].any(it => meeting.start < it.start or it.is_same_as(meeting)) {
      fail invalid("{field}.start", "must be after the meetings before it")
    }

    former = was.meetings.find_where(it => it.is_same_as(meeting)) else {
      if meeting.start < now { fail invalid("{field}.start", "has passed") }
      continue
    }

    if meeting.end != was.meetings[former].end and meeting.end < now {
      fail invalid("{field}.end", "has passed")
    }

    // A meeting that was missed mustn't take the minutes of a later one in its room.
    if changed.has_attended(number, now) and not was.has_attended(former, now) {
      fail invalid("{field}.end", "is after the guests began another meeting there")
    }
  }
}

// The visit with the routes that a repair starts from. The search for escorts never makes a party
// later for a meeting, so a lack of them can't refuse a change.
fn routed(edit walker: Walker, visit: Visit, now: Minute) -> Visit {
  var whole = copy visit
  for edit party in whole.parties {
    for Passage { legs, .. } in passage.remaining(edit walker, visit, party, [], now) {
      for leg in legs { party.itinerary.add(leg) }
    }
  }

  whole
}

// Rule 11, and the walk out by 24:00.
fn check_fit(was: Visit, changed: Visit, now: Minute) {
  claim if succeeds {
    every number in 0..changed.meetings.size {
      every at in 0..changed.parties.size { is_punctual(was, changed, at, number, now) }
    }
  }

  for number in 0..changed.meetings.size {
    if any at in 0..changed.parties.size { is_late(was, changed, at, number, now) } {
      fail invalid("meetings[{number}].start", "is before the guests can get there")
    }
  }

  for at, party in changed.parties {
    out = party.itinerary.legs.last()?.end else continue
    was_out = counterparts(was, party, at).filter_map(it => it.itinerary.legs.last()?.end).min()
    if out > max(minutes_per_day, was_out else minutes_per_day) {
      last = changed.meetings.find_max_by(it => it.end) else panic("a booking has a meeting")
      fail invalid("meetings[{last}].end", "leaves no time to walk out by 24:00")
    }
  }
}

// A party is in a new meeting from its start. It's in an old one by each minute of it that the
// party was to have.
spec fn is_punctual(was: Visit, changed: Visit, at: Size, number: Size, now: Minute) -> Bool {
  party = changed.parties.get(at) else return true
  meeting = changed.meetings.get(number) else return true
  former = was.meetings.find_where(it => it.room == meeting.room and it.start == meeting.start)
    else return meeting.end <= meeting.start
      or (now <= meeting.start and changed.is_in(number, party, meeting.start))

  every before in counterparts(was, party, at) {
    every minute in now..meeting.end {
      if was.is_in(former, before, minute) {
        any sooner in now..=minute { changed.is_in(number, party, sooner) }
      }
    }
  }
}

fn is_late(was: Visit, changed: Visit, at: Size, number: Size, now: Minute) -> Bool {
  require at < changed.parties.size, number < changed.meetings.size
  claim result == not is_punctual(was, changed, at, number, now)

  (party, meeting) = (changed.parties[at], changed.meetings[number])
  var due = meeting.start
  if was.meetings.find_where(it => it.is_same_as(meeting)) is some(former) {
    entries = counterparts(was, party, at).filter_map(it => was.first_minute_in(former, it, now))
    due = entries.min() else return false
  }

  due < meeting.end and (changed.first_minute_in(number, party, now) else meeting.end) > due
}

// The old parties that this one may be no later than. Parties of one size take the same way.
fn counterparts(was: Visit, party: Party, at: Size) -> [Party] {
  if was.parties.get(at)?.guests.size == party.guests.size {
    was.parties[at..at + 1]
  } else {
    was.parties[..]
  }
}
