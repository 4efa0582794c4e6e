// A host's day of meetings, and the plan for its guests.
import time
import ./clock { Minute, Span }
import ./itinerary { Itinerary, Leg }
import ./site { PlaceId }

pub data Meeting { room: PlaceId, start: Minute, end: Minute, attendees: List<Text> = [] }

// Meetings have no ids, so this is how one is known from one booking of a day to the next.
pub fn Meeting.is_same_as(self, other: Meeting) -> Bool {
  @room == other.room and @start == other.start
}

// The parts of these legs that are spent meeting in its room during its hours, even if a long
// meeting has taken those minutes. To ask who is in this meeting, use `Visit.parts_in`.
pub fn Meeting.parts_in_room(self, legs: [Leg]) -> List<Leg> {
  legs.filter_map(leg => {
    if leg.activity != :meeting or leg.from != @room { return none }
    leg.within(Span { start: @start, end: @end })
  })
}

// Guests who stay together all day.
pub data Party { guests: List<Text>, itinerary: Itinerary = Itinerary() }

pub fn Party.before(self, now: Minute) -> Party {
  Party { guests: @guests, itinerary: @itinerary.before(now) }
}

// Whether they've done more than wait in the lobby by `now`. A wait is only in private if a new map
// has moved the lobby. It then has an escort or a gap, which has to stay on record.
pub fn Party.has_set_out(self, now: Minute) -> Bool {
  @itinerary.legs.any(
    leg => leg.start < now and (leg.activity != :waiting or leg.limit is not none)
  )
}

pub data Visit {
  date: time.Date,
  host: Text,
  arrives: Minute,          // When the guests are in the lobby.
  meetings: List<Meeting>,  // In order of their starts.
  parties: List<Party>,
  is_ended: Bool = false,  // By its host or reception, and not just by running its course.
}

// The host and the attendees, who may be asked to escort this visit even if they haven't
// volunteered.
pub fn Visit.helpers(self) -> List<Text> {
  var names = Set.of([@host])
  for meeting in @meetings { names.extend(meeting.attendees) }
  names.keys()
}

pub fn Visit.guests(self) -> List<Text> { @parties.flat_map(party => party.guests) }

// The visit as its host asked for it, without what the planner decides.
pub fn Visit.booked(self) -> Visit { Visit { ..self, parties: [Party { guests: @guests() }] } }

// Whether these are the same visits, each with the same meetings and all of its guests.
pub spec fn same_bookings(visits: [Visit], others: [Visit]) -> Bool {
  visits.size == others.size and every i in 0..visits.size { is_same_booking(visits[i], others[i]) }
}

spec fn is_same_booking(a: Visit, b: Visit) -> Bool {
  a.date == b.date
    and a.host == b.host
    and a.arrives == b.arrives
    and a.meetings == b.meetings
    and a.is_ended == b.is_ended
    and a.parties.flat_map(party => party.guests) == b.parties.flat_map(party => party.guests)
}

// Each party that has arrived by `now`, with what it has done.
pub fn Visit.history(self, now: Minute) -> List<Party> {
  @parties.map(party => party.before(now)).filter(party => not party.itinerary.legs.is_empty())
}

pub fn Visit.has_set_out(self, now: Minute) -> Bool {
  @parties.any(party => party.has_set_out(now))
}

// Whether one of the parties is back in the lobby for good.
pub fn Visit.is_over(self, now: Minute) -> Bool {
  @parties.any(party => {
    last = party.itinerary.legs.last() else return @arrives < now
    last.end <= now
  })
}

// Whether the leg spends this minute in a meeting. A long meeting may overlap the next ones in its
// room, and those minutes are its own.
pub spec fn Visit.is_spent_in(self, number: Int, leg: Leg, minute: Int) -> Bool {
  meeting = @meetings.get(number) else return false
  meeting.start <= minute < meeting.end
    and (every earlier in @meetings[..number] {
      earlier.room != meeting.room or earlier.end <= minute
    })
    and leg.activity == :meeting
    and leg.from == meeting.room
    and leg.start <= minute < leg.end
}

// Whether the party spends this minute in a meeting.
pub spec fn Visit.is_in(self, number: Int, party: Party, minute: Int) -> Bool {
  any leg in party.itinerary.legs { @is_spent_in(number, leg, minute) }
}

// The parts of these legs that are spent in a meeting, from `from` on. They leave out the minutes
// that an earlier meeting in its room has taken by running long.
pub fn Visit.parts_in(self, number: Size, legs: [Leg], from: Minute = 0) -> List<Leg> {
  require number < @meetings.size

  meeting = @meetings[number]
  ends = @meetings[..number].filter(it => it.room == meeting.room).map(it => it.end)
  start = max(max(meeting.start, from), ends.max() else from)
  Meeting { ..meeting, start }.parts_in_room(legs)
}

// The numbers of the meetings in which these legs spend a minute, in order.
pub fn Visit.meetings_in(self, legs: [Leg]) -> List<Size> {
  claim every i in 1..result.size { result[i - 1] < result[i] }
  claim every number: Size { result.has(number) == @comes_to(number, legs) }

  var numbers = List<Size>()
  for number in 0..@meetings.size {
    if @has_part_in(number, legs) { numbers.push(number) }
  }

  numbers
}

pub spec fn Visit.comes_to(self, number: Int, legs: [Leg]) -> Bool {
  any leg in legs {
    any minute in leg.start..leg.end { @is_spent_in(number, leg, minute) }
  }
}

fn Visit.has_part_in(self, number: Size, legs: [Leg]) -> Bool {
  require number < @meetings.size
  claim result == @comes_to(number, legs)

  part = @parts_in(number, legs).first() else return false
  prove any leg in legs { @is_spent_in(number, leg, part.start) }
  true
}

// The first minute from `from` on that the party spends in a meeting.
pub fn Visit.first_minute_in(self, number: Size, party: Party, from: Minute) -> Minute? {
  require number < @meetings.size
  claim if result is some(first) { from <= first and @is_in(number, party, first) }
  claim every minute: Int {
    if from <= minute and @is_in(number, party, minute) {
      result is some(first) and first <= minute
    }
  }

  @parts_in(number, party.itinerary.legs, from).map(leg => leg.start).min()
}

// Whether any guest has spent a minute in a meeting by `now`.
pub fn Visit.has_attended(self, number: Size, now: Minute) -> Bool {
  require number < @meetings.size
  claim result == any party in @parties {
    any minute in 0..now { @is_in(number, party, minute) }
  }

  @parties.any(party => @first_minute_in(number, party, 0) is some(minute) and minute < now)
}

// Whether no guest spends a minute in a meeting.
pub fn Visit.is_missed(self, number: Size) -> Bool {
  require number < @meetings.size
  claim result == not any party in @parties { @comes_to(number, party.itinerary.legs) }

  not @parties.any(party => @has_part_in(number, party.itinerary.legs))
}

// The party's turn in a meeting's last minute, or none if it doesn't spend that minute in it.
pub fn Visit.last_part_in(self, number: Size, party: Party) -> Leg? {
  require number < @meetings.size
  claim (result is not none) == @is_in(number, party, @meetings[number].end - 1)

  last = @meetings[number].end - 1
  @parts_in(number, party.itinerary.legs).first_where(leg => leg.covers(last))
}

// Whether any guest spends a meeting's last minute in it.
pub fn Visit.has_guests_at_end(self, number: Size) -> Bool {
  require number < @meetings.size
  claim result == any party in @parties { @is_in(number, party, @meetings[number].end - 1) }

  @parties.any(party => @last_part_in(number, party) is not none)
}

// Whether `name` leads any guests in a meeting at `now`, or did in its last minute if it's over.
pub spec fn Visit.is_led_by(self, number: Int, name: Text, now: Int) -> Bool {
  meeting = @meetings.get(number) else return false
  minute = if now < meeting.end { now } else { meeting.end - 1 }
  any party in @parties {
    any leg in party.itinerary.legs { leg.escort == name and @is_spent_in(number, leg, minute) }
  }
}

pub fn Visit.is_escort_in(self, number: Size, name: Text, now: Minute) -> Bool {
  claim result == @is_led_by(number, name, now)

  meeting = @meetings.get(number) else return false
  minute = min(now, meeting.end - 1)
  @parties.any(party => {
    @parts_in(number, party.itinerary.legs).any(leg => leg.escort == name and leg.covers(minute))
  })
}

// Ends the visit for good. It drops what's left of the meetings at `now`, so that a repair walks
// the guests out.
pub fn Visit.cut_short(edit self, now: Minute) {
  @is_ended = true
  @meetings.retain(meeting => meeting.start < now)
  for edit meeting in @meetings { meeting.end = min(meeting.end, now) }
}
