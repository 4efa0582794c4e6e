// A long meeting is often reported only after the plan had its guests leaving. This corrects the
// minutes since then, which rule 5 allows, and decides whom they're credited to (rule 9).
import ./availability { legs_of }
import ./clock { Minute, Span }
import ./employee { Person, Seat, Trip }
import ./itinerary { Leg }
import ./site { PlaceId, Site }
import ./visit { Party, Visit }
import ./walking { Areas, Walker }

pub data Correction {
  // Those that were in the meeting at its planned end are in it until the report, and stop there.
  parties: List<Party>,

  // The meeting's escorts. Each is now held in any other meeting that they had to leave for.
  escorts: List<Person>,

  // Where the escorts went whose duties are undone.
  trips: Map<Text, Trip>,
}

// For a report at `now` that `overrun.extended` has accepted. `visit` still has the planned end,
// `others` are the day's other visits, and `people` leaves out anyone who has left.
pub fn correction(
  visit: Visit,
  number: Size,
  now: Minute,
  known: Site,
  others: [Visit],
  people: [Person],
) -> Correction {
  require number < visit.meetings.size, visit.meetings[number].end < now

  var delay = Delay(known, visit, number, now, others)
  led = visitors_by_escort(visit, number)
  var escorts = people.filter(person => led.has(person.name))

  var parties = copy visit.parties, undone = List<Leg>(), put_back = List<Leg>()
  for edit party in parties {
    last = visit.last_part_in(number, party) else continue
    stay = delay.stay_after(last, escorts, led)
    undone.append(party.itinerary.before(now).since(stay.start))
    put_back.push(stay)
    party.itinerary = party.itinerary.before(stay.start)
    party.itinerary.add(stay)
  }

  for edit person in escorts {
    person.seats = person.seats.map(seat => Seat {
      ..seat,
      is_held: seat.is_held or delay.left_for(person, seat),
    })
  }

  Correction { parties, escorts, trips: trips_for(put_back, undone, now) }
}

// How many visitors each escort had in the meeting's last minute.
fn visitors_by_escort(visit: Visit, number: Size) -> Map<Text, Int> {
  var led = Map<Text, Int>()
  for party in visit.parties {
    escort = visit.last_part_in(number, party)?.escort else continue
    led.get_or_insert(escort, 0) += party.guests.size
  }

  led
}

// Each escort came for the first of their duties that are `undone`. They're still there if they
// stayed with guests who were `put_back`, or if the plan had them on duty until `now`.
fn trips_for(put_back: [Leg], undone: [Leg], now: Minute) -> Map<Text, Trip> {
  var trips = Map<Text, Trip>()
  for leg in put_back + undone.sorted_by(leg => leg.start) {
    edit trip =
      trips.get_or_insert(leg.escort else continue, Trip { place: leg.from, minute: leg.start })
    if leg.end >= now { trip.minute = now }
  }

  trips
}

// The minutes from a meeting's planned end to its late report.
type Delay {
  walker: Walker,
  room: PlaceId,
  span: Span,
  // The day's visits, without the parties that the report puts back in the room.
  rest: List<Visit>,
  on_duty: Set<Text>,  // Who was escorting those during the delay.
}

fn Delay.new(known: Site, visit: Visit, number: Size, now: Minute, others: [Visit]) -> Delay {
  meeting = visit.meetings[number]
  parties = visit.parties.filter(party => visit.last_part_in(number, party) is none)
  rest = others + [Visit { ..visit, parties }]
  span = Span { start: meeting.end, end: now }
  on_duty = Set.of(legs_of(rest).filter_map(leg => try leg.within(span)?.escort))
  Delay { walker: Walker(known), room: meeting.room, span, rest, on_duty }
}

// How a party spends the delay, after its `last` part of the meeting. `led` has how many visitors
// each of the meeting's `escorts` had then.
fn Delay.stay_after(edit self, last: Leg, escorts: [Person], led: Map<Text, Int>) -> Leg {
  area = copy @walker.site.areas[@walker.site.places[@room].area]

  // The map may have changed since the planned end, so the stricter of its limits applies.
  limit = [last.limit, area.limit].filter_map(it => it).min()

  // Whoever was in the room is taken to have stayed, if they could and weren't due elsewhere.
  has_stayed = escorts.first_where(it => it.name == last.escort) is some(person)
    and not @had_to_leave(person)
    and person.employee.may_enter(area)
    and led[person.name] <= (limit else led[person.name])
  Leg {
    ..last,
    start: @span.start,
    end: @span.end,
    limit,
    escort: if has_stayed { last.escort } else { none },
  }
}

// Whether they were withdrawn, due elsewhere or on their way there, for any of the delay.
fn Delay.had_to_leave(edit self, person: Person) -> Bool {
  if @on_duty.has(person.name) or not person.calendar.is_clear(@span) { return true }

  @is_fetching_others(person)
    or person.seats.any(seat => @left_for(person, seat))
    or person.calendar.appointments.any(it => {
      @keeps_away(person, it.place else person.employee.desk, Span { start: it.start, end: it.end })
    })
}

// Whether they've set out for a duty that the report leaves in place.
fn Delay.is_fetching_others(self, person: Person) -> Bool {
  trip = person.trip else return false
  trip.place != @room and @span.end <= trip.minute and @rest.any(visit => {
    legs_of([visit]).any(leg => leg.escort == person.name and leg.start == trip.minute)
  })
}

// Whether they had to leave for this seat. A meeting doesn't go ahead without its guests, so one
// with those who were still in the room doesn't count.
fn Delay.left_for(edit self, person: Person, seat: Seat) -> Bool {
  span = seat.span()
  if seat.room == @room or not @keeps_away(person, seat.room, span) { return false }

  // They went to the room, so it's enough that guests were there, even in a long meeting.
  var parts = List<Leg>()
  for visit in @rest {
    for meeting in visit.meetings {
      if meeting.room != seat.room or not meeting.attendees.has(person.name) { continue }
      for party in visit.parties { parts.append(meeting.parts_in_room(party.itinerary.legs)) }
    }
  }

  parts.any(leg => leg.within(span) is some(part) and @keeps_away(person, seat.room, part.span()))
}

// Whether being in `place` for `span` takes any of the delay, if they leave as late as they can.
fn Delay.keeps_away(edit self, person: Person, place: PlaceId, span: Span) -> Bool {
  areas = Areas.of(@walker.site, area => person.employee.may_enter(area))
  walk = @walker.minutes_let_through(areas, @room, place)
  @span.overlaps(span.start - walk, span.end)
}
