// What a host submits, and whether it makes a visit.
import json { Json }
import time
import ./clock { ClockTime, Now, minutes_per_day }
import ./names { Name }
import ./requests { invalid }
import ./site { Site }
import ./state { State }
import ./visit { Meeting, Party, Visit }
import ./walking { Walker }

pub type GuestName = Text where it.size <= 200 and not it.is_blank(), "must have 1 to 200 bytes"
pub type Guests = List<GuestName> where 1 <= it.size <= 50
pub type Attendees = List<Name> where it.size <= 10
pub type Meetings = List<BookedMeeting> where 1 <= it.size <= 20

pub data BookedMeeting { room: Name, start: ClockTime, end: ClockTime, attendees: Attendees = [] }
pub data Booking { date: time.Date, arrives: ClockTime, guests: Guests, meetings: Meetings }
pub Booking is Json

// The visit has no itinerary yet.
pub fn Booking.to_visit(self, state: State, host: Str, now: Now) -> Visit {
  if @arrives.minute < requests.open_day(now, @date) { fail invalid("arrives", "has passed") }

  visit = @as_written(state, host)
  check_walks(state.required_site(), visit)
  visit
}

// This doesn't check that the times fit. Attendees who are already `listed` may have left.
pub fn Booking.as_written(self, state: State, host: Str, listed: [Text] = []) -> Visit {
  known = state.required_site()
  var meetings = List<Meeting>()
  for at, meeting in @meetings {
    meetings.push(meeting.to_meeting(state, known, listed, "meetings[{at}]"))
  }

  guests = @guests.map(name => Text(name))
  Visit { date: @date, host, arrives: @arrives.minute, meetings, parties: [Party { guests }] }
}

fn BookedMeeting.to_meeting(
  self,
  state: State,
  known: Site,
  listed: [Text],
  field: Str,
) -> Meeting {
  room = requests.named_place(known, @room, "{field}.room")
  span = requests.span(@start, @end, "{field}.end")
  var attendees = List<Text>()
  for at, name in @attendees {
    if state.employee(name) is none and not listed.has(name) {
      fail invalid("{field}.attendees[{at}]", "isn't an employee")
    }

    attendees.push_unique(name)
  }

  Meeting { room, start: span.start, end: span.end, attendees }
}

// The guests need time to reach each meeting, and to be out by midnight.
fn check_walks(known: Site, visit: Visit) {
  var walker = Walker(known), place = known.lobby, minute = visit.arrives
  for at, meeting in visit.meetings {
    early_by = minute + walker.shortest_minutes(place, meeting.room) - meeting.start
    if early_by > 0 {
      fail invalid("meetings[{at}].start", "is {early_by} min before the guests can get there")
    }

    (place, minute) = (meeting.room, meeting.end)
  }

  if minute + walker.shortest_minutes(place, known.lobby) > minutes_per_day {
    fail invalid("meetings[{visit.meetings.size - 1}].end", "leaves no time to walk out by 24:00")
  }
}
