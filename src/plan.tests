// Plays random days, and judges each plan by a slow model that's written from the rules in
// NOTES.md. It goes minute by minute, and calls none of the program's checks or searches.
import random { Rng }
import ./clock { Span }
import ./employee { Trip }
import ./itinerary { Itinerary, Leg }
import ./late_report
import ./overrun
import ./plain_walks { all_pairs, unreachable }
import ./site { Area }
import ./visit { Meeting }
import ./random_days {
  place_count, random_people, random_person, random_site, random_span, random_visit,
}
import ./whereabouts

data Day { known: Site, people: List<Person>, visits: List<Visit> = [], now: Minute = 0 }

test "every plan keeps the rules, whatever happens during the day" (seed: u64) {
  var rng = random.new(seed)
  var day = Day { known: random_site(edit rng), people: random_people(edit rng) }
  for step in 0..12 {
    day.wait(if step >= 4 { rng.below(20) } else { 0 })
    if step < 3 { day.visits.push(random_visit(edit rng, day.now)) } else { day.disturb(edit rng) }

    before = copy day.visits
    day.visits = repaired(day.known, day.people, day.visits, day.now)
    day.judge(before)
  }
}

test "a late report keeps the rules, whatever has happened since the meeting's end" (seed: u64) {
  var rng = random.new(seed)
  var day = Day { known: random_site(edit rng), people: random_people(edit rng) }
  day.visits = repaired(day.known, day.people, List.filled_by(3, _ => random_visit(edit rng, 0)), 0)
  day.now = day.visits[0].meetings[0].end
  if rng.below(2) == 0 { day.known = random_site(edit rng) }
  if rng.below(2) == 0 { day.people = random_people(edit rng) }
  day.visits = repaired(day.known, day.people, day.visits, day.now)

  day.now += rng.below(30)
  day.run_long(edit rng, 0)
  _ = repaired(day.known, day.people, day.visits, day.now)
}

test "no change of limits leaves guests alone for a break that they could spend in a lounge" (
  seed: u64,
) {
  var rng = random.new(seed), visit = random_visit(edit rng, 0)
  var day = Day { known: random_site(edit rng), people: random_people(edit rng) }

  // The guests go back to one of two rooms, with breaks of any length.
  rooms = [rng.below(place_count), rng.below(place_count)]
  visit.meetings = List.filled_by(4, number => {
    start = 40 * (number + 1)
    Meeting { room: rooms[rng.below(2)], start, end: start + 1 + rng.below(40) }
  })

  day.visits = repaired(day.known, day.people, [visit], 0)
  for _ in 0..4 {
    day.wait(rng.below(40))
    day.known.areas[1 + rng.below(3)].limit = 1 + rng.below(3)
    before = copy day.visits
    day.visits = repaired(day.known, day.people, day.visits, day.now)
    day.judge(before)
  }
}

test "guests only leave the lobby early if that gets them an escort" (seed: u64) {
  var rng = random.new(seed)
  var day = Day { known: random_site(edit rng), people: random_people(edit rng) }
  for step in 0..8 {
    if step < 3 {
      var visit = random_visit(edit rng, 60)
      for edit meeting in visit.meetings { meeting.attendees.clear() }
      day.visits.push(visit)
    } else {
      day.people[rng.below(day.people.size)].calendar = random_person(edit rng, "").calendar
    }

    day.visits = repaired(day.known, day.people, day.visits, 0)
    for visit in day.visits {
      for party in visit.parties { day.judge_departure(visit, party) }
    }
  }
}

test "no change of walking times leaves guests alone in their meeting" (seed: u64) {
  var rng = random.new(seed), known = random_site(edit rng), visit = random_visit(edit rng, 20)
  for edit meeting in visit.meetings { meeting.attendees.clear() }
  visit.parties[0].guests.truncate(1)
  now = visit.meetings[visit.meetings.size - 1].start + 1 + rng.below(4)

  // Nobody has an appointment to leave for.
  var people = random_people(edit rng)
  for edit person in people { person.calendar.appointments.retain(it => it.end <= now) }
  before = repaired(known, people, [visit], 0)
  for edit way in known.walkways { way.minutes += rng.below(30) }
  after = repaired(known, people, before, now)

  [leg] = before[0].parties[0].itinerary.legs.filter(it => it.start < now < it.end) else return
  if leg.activity == :meeting and leg.escort is not none {
    expect after[0].parties[0].itinerary.since(now)[0].escort is not none
  }
}

test "whoever escorts late at night can still do their duties on the next day" (seed: u64) {
  var rng = random.new(seed)
  (known, people) = (random_site(edit rng), random_people(edit rng))
  night = repaired(known, people, List.filled_by(3, _ => random_visit(edit rng, 1_380)), 0)
  morning = repaired(known, people, List.filled_by(3, _ => random_visit(edit rng, 0)), 0)
  minutes = all_pairs(known, List.filled(place_count, true))
  for person in people {
    for (late, _) in duties_of(person.name, night) {
      for (early, _) in duties_of(person.name, morning) {
        expect late.end + minutes[late.to][early.from] <= 1_440 + early.start
      }
    }
  }
}

// The checks are proved to match their own statement of the rules. This tests that statement.
test "the checks refuse a change of escort exactly if the model does" (seed: u64) {
  var rng = random.new(seed)
  (known, people) = (random_site(edit rng), random_people(edit rng))
  planned = repaired(known, people, List.filled_by(3, _ => random_visit(edit rng, 0)), 0)
  for _ in 0..10 {
    var day = Day { known, people, visits: planned, now: rng.below(60) }
    day.reassign(edit rng)

    // The model knows nothing of notice, so everyone is taken to be on their way to their next
    // duty.
    for edit person in day.people {
      to_come = duties_of(person.name, day.visits).filter(((piece, _)) => piece.start >= day.now)
      (next, _) = to_come.min_by(((piece, _)) => piece.start) else continue
      person.trip = Trip { place: next.from, minute: next.start }
    }

    fault = Plan {
      known,
      people: day.people,
      earlier: day.visits,
      visits: day.visits,
      now: day.now,
    }.fault()

    expect (fault is none) == people.all(person => day.can_do_all(person))
  }
}

// Everyone follows the plan that has just been made.
fn Day.wait(edit self, minutes: Size) {
  @people = whereabouts.by_plan(Walker(@known), @people, @visits, @now, @now + minutes)
  @now += minutes
}

// Gives a few legs in a row to anyone at all.
fn Day.reassign(edit self, edit rng: Rng) {
  name = @people[rng.below(@people.size)].name
  edit visit = @visits[rng.below(@visits.size)]
  edit party = visit.parties[rng.below(visit.parties.size)]
  first = rng.below(party.itinerary.legs.size + 1)
  last = first + rng.below(3)

  var changed = Itinerary()
  for at, leg in party.itinerary.legs {
    is_given = first <= at <= last and leg.start >= @now and leg.limit is not none
    changed.add(if is_given { Leg { ..leg, escort: name } } else { leg })
  }

  party.itinerary = changed
}

fn Day.disturb(edit self, edit rng: Rng) {
  (person, visit) = (rng.below(@people.size), rng.below(@visits.size))
  match rng.below(14) {
    0 | 1 => @visits.push(random_visit(edit rng, @now))
    2 | 3 => @people[person].calendar.withdrawals.push(random_span(edit rng))
    4 => @people[person] = random_person(edit rng, @people[person].name)
    5 => if @people.size < 4 or rng.below(2) == 0 {
      @known = random_site(edit rng)
    } else {
      _ = @people.remove(person)
    }
    6 => if @now > @visits[visit].arrives { @visits[visit].cut_short(@now) }
    7 => @people[person].calendar = random_person(edit rng, "").calendar
    8 => @known.walkways[rng.below(@known.walkways.size)].minutes = 1 + rng.below(4)
    9 => @known.areas[1 + rng.below(3)].limit = 1 + rng.below(5)
    10 => if @now <= @visits[visit].arrives and @visits.size > 1 { _ = @visits.remove(visit) }
    else => @run_long(edit rng, visit)
  }
}

fn Day.run_long(edit self, edit rng: Rng, at: Size) {
  if @visits[at].meetings.is_empty() { return }
  number = rng.below(@visits[at].meetings.size)
  end = max(@visits[at].meetings[number].end, @now) + rng.below(20)
  others = @visits[..at] + @visits[at + 1..]
  var longer = overrun.extended(@visits[at], number, end, @now) catch _ { return }
  planned_end = @visits[at].meetings[number].end
  if planned_end < @now {
    longer.parties =
      late_report.correction(@visits[at], number, @now, @known, others, @people).parties
  }

  before = replace(edit @visits[at], longer)
  for party_at, party in @visits[at].parties {
    if party == before.parties[party_at] { continue }
    for piece in party.itinerary.legs.flat_map(leg => pieces(leg)) {
      if piece.start >= planned_end { @judge_correction(piece) }
    }
  }
}

// A late report writes minutes that are already past, so no check of a plan will see them.
fn Day.judge_correction(self, piece: Leg) {
  limit = @limit(piece)
  if limit is not none { expect piece.limit is not none }

  name = piece.escort else return
  [person] = @people.filter(it => it.name == name) else panic("an escort works here")
  area = @known.areas[@known.places[piece.from].area]
  expect area.limit is none or person.employee.areas.has(area.name)
  expect not person.calendar.withdrawals.any(it => it.start <= piece.start < it.end)
  expect not person.calendar.appointments.any(it => it.start <= piece.start < it.end)

  at_once = duties_of(name, @visits).filter(((duty, _)) => duty.start <= piece.start < duty.end)
  expect at_once.all(((duty, _)) => duty.activity == :meeting and duty.from == piece.from)
  led = at_once.sum(((_, visitors)) => visitors)
  expect led <= (limit else led)
}

fn Day.judge(self, before: [Visit]) {
  for at, visit in @visits {
    expect visit.guests() == before[at].guests()
    expect visit.history(@now) == before[at].history(@now)
    for party in visit.parties {
      @judge_route(visit, party, before[at])
      @judge_cover(visit, party)
    }
  }

  for person in @people { @judge_escort(person, before) }
}

// The party is in each meeting as soon as it can be, and at no other time. It ends up in the lobby.
fn Day.judge_route(self, visit: Visit, party: Party, before: Visit) {
  legs = party.itinerary.legs
  var place = @known.lobby, free_from = visit.arrives
  if @now > visit.arrives {
    [leg] = legs.filter(it => it.start < @now <= it.end) else {
      expect before.parties.has(party)  // Its visit is over.
      return
    }

    (place, free_from) = (leg.to, if leg.activity == :walking { leg.end } else { @now })
  } else {
    expect (legs.first()?.from else place) == place
  }

  expect (legs.first()?.start else visit.arrives) == visit.arrives
  expect (legs.last()?.to else place) == @known.lobby

  minutes = @times_through(area => party.guests.size <= (area.limit else party.guests.size))
  var due = List<(Int, Int)>()
  for meeting in visit.meetings {
    start = max(meeting.start, free_from + minutes.between(place, meeting.room))
    for minute in start..meeting.end { due.push((minute, meeting.room)) }
    if start >= meeting.end { continue }
    @judge_break(party, minutes, place, meeting.room, Span { start: free_from, end: start })
    (place, free_from) = (meeting.room, meeting.end)
  }

  attended =
    legs.flat_map(leg => pieces(leg)).filter(it => it.activity == :meeting and it.start >= @now)
  expect attended.map(piece => (Int(piece.start), Int(piece.from))) == due
}

// With time for five minutes in a lounge, a party is alone for no longer than the walks there and
// back. One that can be led all the way between its rooms keeps to where it can be led.
fn Day.judge_break(self, party: Party, minutes: Times, from: Size, to: Size, span: Span) {
  limit = @known.areas[@known.places[from].area].limit
  can_be_led =
    party.guests.size <= (limit else party.guests.size) and minutes.allowed[from][to] < unreachable
  walks = if can_be_led { minutes.allowed } else { minutes.shortest }
  alone =
    party.itinerary.gaps().sum(gap => max(0, min(gap.end, span.end) - max(gap.start, span.start)))
  for id, place in @known.places {
    walking = walks[from][id] + walks[id][to]
    if (place.is_lounge or id == @known.lobby) and span.start + walking + 5 <= span.end {
      expect alone <= walking
    }
  }
}

// A party that stops on its way to its first meeting is alone for less than all of its walk, and
// nobody is free to lead it that way at the last minute.
fn Day.judge_departure(self, visit: Visit, party: Party) {
  legs = party.itinerary.legs
  first = legs.find_where(leg => leg.activity == :meeting) else return
  way_in = legs[(legs[..first].find_where(leg => leg.activity == :walking) else return)..first]
  if way_in.all(leg => leg.activity == :walking) { return }

  var late = List<Leg>(), end = legs[first].start
  for leg in reverse way_in.filter(leg => leg.activity == :walking) {
    start = end - (leg.end - leg.start)
    if @limit(leg) is not none { late.push(Leg { ..leg, start, end }) }
    end = start
  }

  alone = way_in.filter(leg => @limit(leg) is not none and leg.escort is none)
  expect alone.sum(leg => leg.end - leg.start) < late.sum(leg => leg.end - leg.start)
  for person in @people.filter(it => may_be_asked(it, visit)) {
    var other = duties_of(person.name, @visits)
    for piece in way_in.flat_map(leg => pieces(leg)) {
      _ = other.remove(other.find((piece, party.guests.size)) else continue)
    }

    minutes = @walking_times(person)
    expect not late.all(piece => @can_take(person, minutes, other, piece, party.guests.size))
  }
}

fn Day.judge_cover(self, visit: Visit, party: Party) {
  legs = party.itinerary.legs
  gaps = party.itinerary.gaps()
  for minute in max(visit.arrives, @now)..(legs.last()?.end else 0) {
    [leg] = legs.filter(it => it.start <= minute < it.end) else panic("one leg at a time")
    if not @is_open(leg) { continue }
    is_reported = gaps.any(gap => gap.start <= minute < gap.end)
    if @limit(leg) is none {
      expect leg.escort is none and not is_reported
    } else {
      expect (leg.escort is none) == is_reported
    }

    if leg.escort is some(name) { expect @people.any(person => person.name == name) }
  }
}

fn Day.can_do_all(self, person: Person) -> Bool {
  minutes = @walking_times(person)
  duties = duties_of(person.name, @visits)
  for at, (piece, visitors) in duties {
    if not @is_open(piece) { continue }
    if not @can_take(person, minutes, duties[..at] + duties[at + 1..], piece, visitors) {
      return false
    }
  }

  closed_to_them = @visits.filter(visit => not may_be_asked(person, visit))
  not duties_of(person.name, closed_to_them).any(((piece, _)) => @is_open(piece))
}

fn Day.judge_escort(self, person: Person, before: [Visit]) {
  expect @can_do_all(person)
  minutes = @walking_times(person)
  duties = duties_of(person.name, @visits)

  // Someone who had nothing to do today is at their desk when they're called.
  is_attendee = @visits.any(visit => visit.meetings.any(it => it.attendees.has(person.name)))
  if not is_attendee
      and person.trip is none
      and person.calendar.appointments.is_empty()
      and duties_of(person.name, before).is_empty() {
    for (piece, _) in duties {
      expect piece.start >= @now + minutes.between(person.employee.desk, piece.from)
    }
  }

  // Nothing is left uncovered that they could have taken, given time to get there.
  if is_attendee { return }
  soonest = max(@now, person.trip?.minute else 0) + 48
  for visit in @visits.filter(visit => may_be_asked(person, visit)) {
    for party in visit.parties {
      for piece in party.itinerary.legs.flat_map(leg => pieces(leg)) {
        if piece.escort is not none or @limit(piece) is none or piece.start < soonest { continue }
        expect not @can_take(person, minutes, duties, piece, party.guests.size)
      }
    }
  }
}

// Whether `person` can lead these visitors on `piece`, besides their `other` duties.
fn Day.can_take(
  self,
  person: Person,
  minutes: Times,
  other: [(Leg, Int)],
  piece: Leg,
  visitors: Int,
) -> Bool {
  if not [piece.from, piece.to].all(place => minutes.allowed[@known.lobby][place] < unreachable) {
    return false
  }

  if person.calendar.withdrawals.any(it => it.start < piece.end and piece.start < it.end) {
    return false
  }

  // They did get to their last past duty, so whatever was over before it no longer matters.
  seen = other.filter(((duty, _)) => duty.start < @now).map(((duty, _)) => duty.end).max() else 0
  for it in person.calendar.appointments.filter(it => it.end >= seen) {
    place = it.place else person.employee.desk
    if not minutes.fits(piece, it.start, it.end, place, place) { return false }
  }

  var led = visitors
  for (duty, count) in other.filter(((duty, _)) => duty.end >= seen) {
    if (Leg { ..duty, escort: piece.escort, limit: piece.limit }) == piece {
      led += count
    } else if not minutes.fits(piece, duty.start, duty.end, duty.from, duty.to) {
      return false
    }
  }

  led <= (@limit(piece) else 0)
}

fn may_be_asked(person: Person, visit: Visit) -> Bool {
  person.employee.is_volunteer
    or visit.host == person.name
    or visit.meetings.any(it => it.attendees.has(person.name))
}

// Whether a repair could still change the end of this leg.
fn Day.is_open(self, leg: Leg) -> Bool {
  if leg.activity == :walking { leg.start >= @now } else { leg.end > @now }
}

fn Day.limit(self, leg: Leg) -> Int? {
  [leg.from, leg.to]
    .filter_map(place => @known.areas[@known.places[place].area].limit.map(n => Int(n)))
    .min()
}

// A walk is one piece, and a stay has one for each minute.
fn pieces(leg: Leg) -> List<Leg> {
  if leg.activity == :walking { return [leg] }
  List.filled_by(leg.end - leg.start, at => Leg {
    ..leg,
    start: leg.start + at,
    end: leg.start + at + 1,
  })
}

fn duties_of(name: Str, visits: [Visit]) -> List<(Leg, Int)> {
  parties_of(visits).flat_map(party => {
    party.itinerary.legs
      .filter(leg => leg.escort == name)
      .flat_map(leg => pieces(leg))
      .map(piece => (piece, Int(party.guests.size)))
  })
}

// The minutes between any two places, through the areas that someone may enter and through all.
data Times { allowed: List<List<Int>>, shortest: List<List<Int>> }

fn Times.between(self, a: Size, b: Size) -> Int {
  if @allowed[a][b] < unreachable { @allowed[a][b] } else { @shortest[a][b] }
}

fn Times.fits(self, piece: Leg, start: Int, end: Int, from: Size, to: Size) -> Bool {
  piece.end + @between(piece.to, from) <= start or end + @between(to, piece.from) <= piece.start
}

fn Day.walking_times(self, person: Person) -> Times {
  @times_through(area => area.limit is none or person.employee.areas.has(area.name))
}

fn Day.times_through(self, is_open: fn(Area) -> Bool) -> Times {
  may_enter = @known.places.map(place => is_open(@known.areas[place.area]))
  Times {
    allowed: all_pairs(@known, may_enter),
    shortest: all_pairs(@known, List.filled(place_count, true)),
  }
}
