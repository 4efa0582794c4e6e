// Plays random days, and judges each plan by a slow model that's written from the rules in
// NOTES.md. It goes minute by minute, and calls none of the program's checks or searches.
import random { Rng }
import ./itinerary { Leg }
import ./overrun
import ./plain_walks { all_pairs, unreachable }
import ./random_days {
  place_count, random_people, random_person, random_site, random_span, random_visit,
}

data Day { known: Site, people: List<Person>, visits: List<Visit> = [], now: Minute = 0 }

test "every plan keeps the rules, whatever happens during the day" (seed: u64) {
  var rng = random.new(seed)
  var day = Day { known: random_site(edit rng), people: random_people(edit rng) }
  for step in 0..12 {
    if step >= 4 { day.now += rng.below(20) }
    if step < 3 { day.visits.push(random_visit(edit rng, day.now)) } else { day.disturb(edit rng) }

    before = copy day.visits
    day.visits = repaired(day.known, day.people, day.visits, day.now)
    day.judge(before)
  }
}

fn Day.disturb(edit self, edit rng: Rng) {
  (person, visit) = (rng.below(@people.size), rng.below(@visits.size))
  match rng.below(10) {
    0 | 1 => @visits.push(random_visit(edit rng, @now))
    2 | 3 => @people[person].calendar.withdrawals.push(random_span(edit rng))
    4 => @people[person] = random_person(edit rng, @people[person].name)
    5 => if @people.size < 4 or rng.below(2) == 0 {
      @known = random_site(edit rng)
    } else {
      _ = @people.remove(person)
    }
    6 => if @now > @visits[visit].arrives { @visits[visit].cut_short(@now) }
    else => @run_long(edit rng, visit)
  }
}

fn Day.run_long(edit self, edit rng: Rng, at: Size) {
  if @visits[at].meetings.is_empty() { return }
  number = rng.below(@visits[at].meetings.size)
  end = max(@visits[at].meetings[number].end, @now) + rng.below(20)
  others = @visits[..at] + @visits[at + 1..]
  longer = overrun.extended(@visits[at], number, end, @now, others, name => {
    @people.first_where(person => person.name == name)?.calendar
  }) catch _ {
    return
  }

  @visits[at] = longer
}

fn Day.judge(self, before: [Visit]) {
  for at, visit in @visits {
    expect visit.guests() == before[at].guests()
    expect visit.history(@now) == before[at].history(@now)
    for party in visit.parties { @judge_party(visit, party) }
  }

  for person in @people { @judge_escort(person, before) }
}

fn Day.judge_party(self, visit: Visit, party: Party) {
  legs = party.itinerary.legs
  if legs.is_empty() { return }  // It missed all of its meetings, and never left the lobby.
  (first, last) = (legs[0], legs[legs.size - 1])
  expect first.start == visit.arrives and first.from == @known.lobby and last.to == @known.lobby

  gaps = party.itinerary.gaps()
  for minute in max(first.start, @now)..last.end {
    [leg] = legs.filter(it => it.start <= minute < it.end) else panic("one leg at a time")
    if not @is_open(leg) { continue }
    is_reported = gaps.any(gap => gap.start <= minute < gap.end)
    if @limit(leg) is none {
      expect leg.escort is none and not is_reported
    } else {
      expect (leg.escort is none) == is_reported
    }

    if leg.escort is some(name) {
      expect @people.any(person => person.name == name and may_be_asked(person, visit))
    }

    if leg.activity == :meeting {
      expect visit.meetings.any(it => it.room == leg.from and it.start <= minute < it.end)
    }
  }
}

fn Day.judge_escort(self, person: Person, before: [Visit]) {
  minutes = @walking_times(person)
  duties = duties_of(person.name, @visits)
  for at, (piece, visitors) in duties {
    if not @is_open(piece) { continue }
    expect @can_take(person, minutes, duties[..at] + duties[at + 1..], piece, visitors)
  }

  // Someone who had nothing to do today is at their desk when they're called.
  is_attendee = @visits.any(visit => visit.meetings.any(it => it.attendees.has(person.name)))
  if not is_attendee
      and person.calendar.appointments.is_empty()
      and duties_of(person.name, before).is_empty() {
    for (piece, _) in duties {
      expect piece.start >= @now + minutes.between(person.employee.desk, piece.from)
    }
  }

  // Nothing is left uncovered that they could have taken, given time to get there.
  if is_attendee { return }
  for visit in @visits.filter(visit => may_be_asked(person, visit)) {
    for party in visit.parties {
      for piece in party.itinerary.legs.flat_map(leg => pieces(leg)) {
        if piece.escort is not none or @limit(piece) is none or piece.start < @now + 48 { continue }
        expect not @can_take(person, minutes, duties, piece, party.guests.size)
      }
    }
  }
}

// Whether `person` can lead these visitors on `piece`, besides their `other` duties.
fn Day.can_take(
  self,
  person: Person,
  minutes: Times,
  other: [(Leg, Int)],
  piece: Leg,
  visitors: Int,
) -> Bool {
  if not [piece.from, piece.to].all(place => minutes.allowed[@known.lobby][place] < unreachable) {
    return false
  }

  if person.calendar.withdrawals.any(it => it.start < piece.end and piece.start < it.end) {
    return false
  }

  for it in person.calendar.appointments {
    place = it.place else person.employee.desk
    if not minutes.fits(piece, it.start, it.end, place, place) { return false }
  }

  var led = visitors
  for (duty, count) in other {
    if (Leg { ..duty, escort: piece.escort, limit: piece.limit }) == piece {
      led += count
    } else if not minutes.fits(piece, duty.start, duty.end, duty.from, duty.to) {
      return false
    }
  }

  led <= (@limit(piece) else 0)
}

fn may_be_asked(person: Person, visit: Visit) -> Bool {
  person.employee.is_volunteer
    or visit.host == person.name
    or visit.meetings.any(it => it.attendees.has(person.name))
}

// Whether a repair could still change the end of this leg.
fn Day.is_open(self, leg: Leg) -> Bool {
  if leg.activity == :walking { leg.start >= @now } else { leg.end > @now }
}

fn Day.limit(self, leg: Leg) -> Int? {
  [leg.from, leg.to]
    .filter_map(place => @known.areas[@known.places[place].area].limit.map(n => Int(n)))
    .min()
}

// A walk is one piece, and a stay has one for each minute.
fn pieces(leg: Leg) -> List<Leg> {
  if leg.activity == :walking { return [leg] }
  List.filled_by(leg.end - leg.start, at => Leg {
    ..leg,
    start: leg.start + at,
    end: leg.start + at + 1,
  })
}

fn duties_of(name: Str, visits: [Visit]) -> List<(Leg, Int)> {
  parties_of(visits).flat_map(party => {
    party.itinerary.legs
      .filter(leg => leg.escort == name)
      .flat_map(leg => pieces(leg))
      .map(piece => (piece, Int(party.guests.size)))
  })
}

// The minutes between any two places, through the areas that someone may enter and through all.
data Times { allowed: List<List<Int>>, shortest: List<List<Int>> }

fn Times.between(self, a: Size, b: Size) -> Int {
  if @allowed[a][b] < unreachable { @allowed[a][b] } else { @shortest[a][b] }
}

fn Times.fits(self, piece: Leg, start: Int, end: Int, from: Size, to: Size) -> Bool {
  piece.end + @between(piece.to, from) <= start or end + @between(to, piece.from) <= piece.start
}

fn Day.walking_times(self, person: Person) -> Times {
  may_enter = @known.places.map(place => {
    area = @known.areas[place.area]
    area.limit is none or person.employee.areas.has(area.name)
  })

  Times {
    allowed: all_pairs(@known, may_enter),
    shortest: all_pairs(@known, List.filled(place_count, true)),
  }
}
