// Checks that no itinerary stops short or skips a meeting. The other checks only judge the legs
// that are there, so they'd pass an itinerary that had none.
import ./clock { Minute }
import ./distances { Distances, Region, Spot }
import ./itinerary { Leg }
import ./visit { Meeting, Party, Visit }

pub spec fn every_visit_is_whole(
  ways: Distances,
  earlier: [Visit],
  visits: [Visit],
  now: Minute,
) -> Bool {
  every visit in visits {
    every party in visit.parties { is_whole(ways, earlier, visit, party, now) }
  }
}

// The party goes from the lobby, through each meeting that it can reach, and back. If its visit is
// over, it's as it was in the `earlier` plan, so no change can end one in the past.
spec fn is_whole(
  ways: Distances,
  earlier: [Visit],
  visit: Visit,
  party: Party,
  now: Minute,
) -> Bool {
  spot = whereabouts(ways, visit, party, now) else return earlier.any(was => was.parties.has(party))
  is_round_trip(ways, visit, party.itinerary.legs, now)
    and every number in 0..visit.meetings.size { attends(ways, visit, party, spot, number) }
}

// If the party is absent for any of what's left of the meeting, it can't have got there by the last
// minute of that absence.
spec fn attends(ways: Distances, visit: Visit, party: Party, from: Spot, number: Size) -> Bool {
  meeting = visit.meetings.get(number) else return true
  legs = party.itinerary.legs
  every minute in max(meeting.start, from.minute)..meeting.end {
    if not is_in(legs, meeting, minute)
        and every later in minute + 1..meeting.end { is_in(legs, meeting, later) } {
      is_held_up(ways, party, from, visit.meetings[..number], Spot { place: meeting.room, minute })
    }
  }
}

pub fn is_kept(ways: Distances, earlier: [Visit], visits: [Visit], now: Minute) -> Bool {
  claim result == every_visit_is_whole(ways, earlier, visits, now)

  visits.all(visit => visit.parties.all(party => is_complete(ways, earlier, visit, party, now)))
}

fn is_complete(ways: Distances, earlier: [Visit], visit: Visit, party: Party, now: Minute) -> Bool {
  claim result == is_whole(ways, earlier, visit, party, now)

  spot = whereabouts(ways, visit, party, now) else return earlier.any(was => was.parties.has(party))
  for number in 0..visit.meetings.size {
    if not is_on_time(ways, visit, party, spot, number) { return false }
  }

  is_round_trip(ways, visit, party.itinerary.legs, now)
}

fn is_on_time(ways: Distances, visit: Visit, party: Party, from: Spot, number: Size) -> Bool {
  require number < visit.meetings.size
  claim result == attends(ways, visit, party, from, number)

  meeting = visit.meetings[number]
  stays = party.itinerary.legs.filter(leg => leg.activity == :meeting and leg.from == meeting.room)
  for minute in reverse max(meeting.start, from.minute)..meeting.end {
    invariant every later in minute..meeting.end { is_in(party.itinerary.legs, meeting, later) }

    if not stays.any(leg => leg.covers(minute)) {
      return is_held_up(ways, party, from, visit.meetings[..number], Spot {
        place: meeting.room,
        minute,
      })
    }
  }

  true
}

// Where the party can next set out from, and when. It's none if its visit is over.
fn whereabouts(ways: Distances, visit: Visit, party: Party, now: Minute) -> Spot? {
  if now <= visit.arrives {
    return Spot { place: ways.site.lobby, minute: visit.arrives }
  }

  leg = try party.itinerary.legs.first_where(leg => leg.covers(now - 1))
  Spot { place: leg.to, minute: if leg.activity == :walking { leg.end } else { now } }
}

// A party with no legs never leaves the lobby. One that has arrived may have used an older lobby.
fn is_round_trip(ways: Distances, visit: Visit, legs: [Leg], now: Minute) -> Bool {
  if legs.is_empty() { return true }
  (first, last) = (legs[0], legs[legs.size - 1])
  first.start == visit.arrives
    and (first.from == ways.site.lobby or first.start < now)
    and last.to == ways.site.lobby
}

fn is_in(legs: [Leg], meeting: Meeting, minute: Int) -> Bool {
  legs.any(leg => leg.activity == :meeting and leg.from == meeting.room and leg.covers(minute))
}

// Whether there's no time to get `to` a meeting, either `from` where the party is, or from one of
// the meetings `before` it that the party stays in to the end.
fn is_held_up(ways: Distances, party: Party, from: Spot, before: [Meeting], to: Spot) -> Bool {
  roomy = ways.room_for(party.guests.size)
  not ways.can_walk(roomy, from, to) or before.any(meeting => {
    from.minute < meeting.end
      and is_in(party.itinerary.legs, meeting, meeting.end - 1)
      and not ways.can_walk(roomy, Spot { place: meeting.room, minute: meeting.end }, to)
  })
}
