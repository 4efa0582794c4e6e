// A meeting that runs long. It's often reported only after the plan had its guests leaving, and
// that's the one case in which the past is corrected.
import ./availability { legs_of }
import ./clock { Minute, Span }
import ./employee { Person, Seat, Trip }
import ./itinerary { Leg }
import ./site { PlaceId, Site }
import ./visit { Meeting, Visit }
import ./walking { Areas, Walker }

// How long after a meeting's end it can still be said to be running.
pub const max_report_delay = 30

pub type Refusal = not_later | already_over | reported_too_late | guests_not_there | visit_ended

// Moves the end of a meeting. The rest of the visit then needs a repair. `others` are the day's
// other visits, and `person_named` returns none for someone who has left.
pub fn extended(
  take visit: Visit,
  number: Size,
  end: Minute,
  now: Minute,
  known: Site,
  others: [Visit],
  person_named: fn(Str) -> Person?,
) -> Visit {
  require number < visit.meetings.size

  // A report is refused only if it can't be true, is too old, or is for a visit that was ended.
  // That reason is only given if there's no other.
  claim succeeds == (is_believable(old visit, number, end, now) and not (old visit).is_ended)
  claim (fails :visit_ended)
    == (is_believable(old visit, number, end, now) and (old visit).is_ended)
  claim if succeeds {
    result.meetings.size == (old visit).meetings.size and result.meetings[number].end == end
  }

  meeting = visit.meetings[number]
  if end <= meeting.end { fail Refusal.not_later }
  if end < now { fail Refusal.already_over }
  if now > meeting.end + max_report_delay { fail Refusal.reported_too_late }
  if now > meeting.end and not visit.has_guests_at_end(number) { fail Refusal.guests_not_there }
  if visit.is_ended { fail Refusal.visit_ended }

  if now <= meeting.end {
    visit.meetings[number].end = end
    return visit
  }

  var delay = Delay(known, visit, number, now, others)
  visitors_led = visitors_by_escort(visit, number)
  last_parts = visit.parties.map(party => visit.last_part_in(number, party))
  visit.meetings[number].end = end
  area = known.areas[known.places[meeting.room].area]
  for at, edit party in visit.parties {
    last = last_parts[at] else continue

    // The map may have changed since the planned end, so the stricter of its limits applies.
    limit = [last.limit, area.limit].filter_map(it => it).min()

    // Whoever was in the room is taken to have stayed, if they could and weren't due elsewhere.
    has_stayed = last.escort is some(name)
      and person_named(name) is some(person)
      and not delay.had_to_leave(person)
      and person.employee.may_enter(area)
      and visitors_led[name] <= (limit else visitors_led[name])
    party.itinerary = party.itinerary.before(meeting.end)
    party.itinerary.add(Leg {
      ..last,
      start: meeting.end,
      end: now,
      limit,
      escort: if has_stayed { last.escort } else { none },
    })
  }

  visit
}

// The minutes from a meeting's planned end to its late report.
type Delay {
  walker: Walker,
  room: PlaceId,
  span: Span,
  // The day's visits, without the parties that the report puts back in the room.
  rest: List<Visit>,
  on_duty: Set<Text>,  // Who was escorting those during the delay.
}

fn Delay.new(known: Site, visit: Visit, number: Size, now: Minute, others: [Visit]) -> Delay {
  meeting = visit.meetings[number]
  parties = visit.parties.filter(party => visit.last_part_in(number, party) is none)
  rest = others + [Visit { ..visit, parties }]
  span = Span { start: meeting.end, end: now }
  on_duty = Set.of(legs_of(rest).filter_map(leg => try leg.within(span)?.escort))
  Delay { walker: Walker(known), room: meeting.room, span, rest, on_duty }
}

// Whether they were withdrawn, due elsewhere or on their way there, for any of the delay.
fn Delay.had_to_leave(edit self, person: Person) -> Bool {
  if @on_duty.has(person.name) or not person.calendar.is_clear(@span) { return true }

  @is_fetching_others(person)
    or person.seats.any(seat => @left_for(person, seat))
    or person.calendar.appointments.any(it => {
      @keeps_away(person, it.place else person.employee.desk, Span { start: it.start, end: it.end })
    })
}

// Whether they've set out for a duty that the report leaves in place.
fn Delay.is_fetching_others(self, person: Person) -> Bool {
  trip = person.trip else return false
  trip.place != @room and @span.end <= trip.minute and @rest.any(visit => {
    legs_of([visit]).any(leg => leg.escort == person.name and leg.start == trip.minute)
  })
}

// Whether they had to leave for this seat. A meeting doesn't go ahead without its guests, so one
// with those who were still in the room doesn't count.
fn Delay.left_for(edit self, person: Person, seat: Seat) -> Bool {
  span = Span { start: seat.start, end: seat.end }
  if seat.room == @room or not @keeps_away(person, seat.room, span) { return false }

  // They went to the room, so it's enough that guests were there, even in a long meeting.
  var parts = List<Leg>()
  for visit in @rest {
    for meeting in visit.meetings {
      if meeting.room != seat.room or not meeting.attendees.has(person.name) { continue }
      for party in visit.parties { parts.append(meeting.parts_in_room(party.itinerary.legs)) }
    }
  }

  parts.any(leg => leg.within(span) is some(part) and @keeps_away(person, seat.room, part.span()))
}

// Whether being in `place` for `span` takes any of the delay, if they leave as late as they can.
fn Delay.keeps_away(edit self, person: Person, place: PlaceId, span: Span) -> Bool {
  areas = Areas.of(@walker.site, area => person.employee.may_enter(area))
  walk = @walker.minutes_let_through(areas, @room, place)
  @span.overlaps(span.start - walk, span.end)
}

// After a late report, keeps each of the meeting's escorts in any other that they had to leave for.
// `was` is the visit before the report.
pub fn hold_seats(
  edit people: List<Person>,
  was: Visit,
  number: Size,
  now: Minute,
  known: Site,
  others: [Visit],
) {
  escorts = visitors_by_escort(was, number)
  var delay = Delay(known, was, number, now, others)
  for edit person in people {
    if not escorts.has(person.name) { continue }
    person.seats = person.seats.map(seat => Seat {
      ..seat,
      is_held: seat.is_held or delay.left_for(person, seat),
    })
  }
}

// Where the escorts went whose duties a late report has undone, given a visit as it `was` and as
// `extended` left it. Each came for the first of those duties. They're still there if they stayed
// with the guests, or if the plan had them on duty until `now`.
pub fn trips(was: Visit, longer: Visit, number: Size, now: Minute) -> Map<Text, Trip> {
  meeting = was.meetings[number]
  var trips = Map<Text, Trip>(), undone = List<Leg>(), put_back = List<Leg>()
  for at, party in was.parties {
    if was.last_part_in(number, party) is none { continue }
    undone.append(party.itinerary.before(now).since(meeting.end))
    put_back.append(longer.parties[at].itinerary.since(meeting.end))
  }

  for leg in put_back + undone.sorted_by(leg => leg.start) {
    edit trip =
      trips.get_or_insert(leg.escort else continue, Trip { place: leg.from, minute: leg.start })
    if leg.end >= now { trip.minute = now }
  }

  trips
}

spec fn is_believable(visit: Visit, number: Size, end: Minute, now: Minute) -> Bool {
  meeting = visit.meetings.get(number) else return false
  was_attended = any party in visit.parties { visit.is_in(number, party, meeting.end - 1) }
  meeting.end < end
    and now <= end
    and (now <= meeting.end or (now <= meeting.end + 30 and was_attended))
}

// The minute before which a change from `was` to `changed` has to leave the visit as it is.
pub fn settled_until(was: Visit, changed: Visit, now: Minute) -> Minute {
  var settled = now
  for number, meeting in was.meetings {
    // A change to the visit may put another meeting at this number, or extend one that was missed.
    later = changed.meetings.get(number) else continue
    if later.is_same_as(meeting)
        and later.end > meeting.end
        and now <= meeting.end + max_report_delay
        and was.has_guests_at_end(number) {
      settled = min(settled, meeting.end)
    }
  }

  settled
}

// The number of the meeting that ends later, if that's the only change to what was booked.
pub fn lengthened(was: Visit, changed: Visit) -> Size? {
  claim if result is some(number) { only_lengthens(was, changed, number) }

  var booked = was.booked()
  for number, meeting in changed.meetings {
    if booked.meetings.get(number) is some(former) and former.end < meeting.end {
      booked.meetings[number].end = meeting.end
      return if booked == changed.booked() { number } else { none }
    }
  }

  none
}

spec fn only_lengthens(was: Visit, changed: Visit, number: Size) -> Bool {
  (some(former), some(later)) =
    (was.meetings.get(number), changed.meetings.get(number)) else return false
  former.end < later.end
    and later == Meeting { ..former, end: later.end }
    and (changed.date, changed.host, changed.arrives) == (was.date, was.host, was.arrives)
    and changed.is_ended == was.is_ended
    and changed.parties.flat_map(party => party.guests)
      == was.parties.flat_map(party => party.guests)
    and changed.meetings.size == was.meetings.size
    and every other in 0..was.meetings.size {
      other == number or changed.meetings[other] == was.meetings[other]
    }
}

// How many visitors each escort had in the meeting's last minute.
fn visitors_by_escort(visit: Visit, number: Size) -> Map<Text, Int> {
  var led = Map<Text, Int>()
  for party in visit.parties {
    escort = visit.last_part_in(number, party)?.escort else continue
    led.get_or_insert(escort, 0) += party.guests.size
  }

  led
}
