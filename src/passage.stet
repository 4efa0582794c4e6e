// Divides what's left of a party's visit into passages, which are its meetings and the transfers
// around them, and gives each a route.
import ./clock { Minute }
import ./itinerary { Leg }
import ./parties { areas_that_allow }
import ./site { PlaceId }
import ./transfer { Transfer, stay }
import ./visit { Meeting, Party, Visit }
import ./walking { Areas, Walker, every_area }

pub type Purpose = meeting(Meeting) | transfer(Transfer)

// Its legs have no escorts yet.
pub data Passage { purpose: Purpose, legs: List<Leg> }

// The passages from `now` on. A party that can't reach a meeting by its start is late for it, and
// one that can't reach it by its end misses it. `earlier` has its legs to come by the last plan.
pub fn remaining(
  edit walker: Walker,
  visit: Visit,
  party: Party,
  earlier: [Leg],
  now: Minute,
) -> List<Passage> {
  var place = walker.site.lobby, minute = visit.arrives
  if party.itinerary.before(now).legs.last() is some(last) { (place, minute) = (last.to, last.end) }
  if minute < now { return [] }  // The visit is over.

  // A new map may have made the place where they're waiting private.
  is_in_lobby = not party.has_set_out(now) and walker.site.limit_at(place) is none
  roomy = areas_that_allow(walker.site, party.guests.size)
  var passages = List<Passage>()
  for meeting in visit.meetings {
    (areas, walk) = way_between(edit walker, roomy, place, meeting.room)
    start = max(meeting.start, minute + walk)
    if start >= meeting.end { continue }

    add_transfer(edit passages, edit walker, earlier, Transfer {
      from: place,
      to: meeting.room,
      start: minute,
      end: start,
      areas,
      is_first: is_in_lobby and passages.is_empty(),
    })

    legs: List<Leg> = [stay(walker.site, :meeting, meeting.room, start, meeting.end)]
    passages.push(Passage { purpose: :meeting(meeting), legs })
    (place, minute) = (meeting.room, meeting.end)
  }

  lobby = walker.site.lobby
  (areas, _) = way_between(edit walker, roomy, place, lobby)
  add_transfer(edit passages, edit walker, earlier, Transfer {
    from: place,
    to: lobby,
    start: minute,
    end: none,
    areas,
  })

  passages
}

// The areas to walk through, and the minutes that it takes. If there's no way through the `roomy`
// ones, the party takes the shortest, and is reported as uncovered where it's too large.
fn way_between(edit walker: Walker, roomy: Areas, from: PlaceId, to: PlaceId) -> (Areas, Int) {
  // Staying in one room takes no walk, but a party that's too large for it couldn't then leave.
  if roomy.has_place(walker.site, from) and walker.minutes(roomy, from, to) is some(minutes) {
    return (roomy, minutes)
  }

  (every_area, walker.shortest_minutes(from, to))
}

// A route that people have been told about is kept for as long as it works.
fn add_transfer(
  edit passages: List<Passage>,
  edit walker: Walker,
  earlier: [Leg],
  wanted: Transfer,
) {
  legs = wanted.way_in(walker, earlier)
    else wanted.usual_ways(edit walker).first()
    else panic("a transfer has time for its walk")
  if not legs.is_empty() { passages.push(Passage { purpose: :transfer(wanted), legs }) }
}
