// Splits a visit's guests into parties that one escort may lead.
import ./itinerary { Leg }
import ./site { Site }
import ./visit { Party, Visit }
import ./walking { Areas, Walker }

// The visit's own parties, if they're already the ones that it needs. Guests who have arrived
// set out from the end of their `wait`.
pub fn needed(edit walker: Walker, visit: Visit, wait: Leg? = none) -> List<Party> {
  claim result.flat_map(party => party.guests) == visit.parties.flat_map(party => party.guests)

  groups = split(visit.guests(), largest_party(edit walker, visit, wait))
  if groups == visit.parties.map(party => party.guests) { return visit.parties }
  made = groups.map(guests => Party { guests })
  proof flat_map_same(made, party => party.guests, groups, group => group)
  made
}

// The areas where one escort may lead this many visitors.
pub fn areas_that_allow(known: Site, visitors: Int) -> Areas {
  Areas.of(known, area => area.limit is none or (area.limit is some(limit) and visitors <= limit))
}

// The most guests that can be led to every meeting together, without that making them late.
fn largest_party(edit walker: Walker, visit: Visit, wait: Leg?) -> Int {
  for size in reverse 2..=visit.guests().size {
    if can_keep_to(edit walker, visit, wait, areas_that_allow(walker.site, size)) { return size }
  }

  1
}

fn can_keep_to(edit walker: Walker, visit: Visit, wait: Leg?, areas: Areas) -> Bool {
  var place = wait?.to else walker.site.lobby, minute = wait?.end else visit.arrives
  for meeting in visit.meetings {
    walk = walker.minutes(areas, place, meeting.room) else return false
    if walk > max(meeting.start - minute, walker.shortest_minutes(place, meeting.room)) {
      return false
    }

    (place, minute) = (meeting.room, meeting.end)
  }

  true
}

// Makes as few groups as it can, with sizes that differ by one at most.
fn split(guests: [Text], most: Int) -> List<List<Text>> {
  require most >= 1
  claim result.flat_map(group => group) == guests  // Nobody is left behind, or counted twice.

  var groups = List<List<Text>>(), at = 0
  while at < guests.size {
    left = guests.size - at
    size = left.ceil_div(left.ceil_div(most))
    groups.push(copy guests[at..at + size])
    at += size
  }

  groups
}
