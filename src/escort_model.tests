// A slow model of who is in which meeting, written from "Reporting a long meeting" in README.md and
// from rules 12 and 13. It goes minute by minute, and calls none of the program's lookups.
import ./itinerary { Leg }
import ./visit { Visit }

// Who may report a meeting as its escort. `now` is negative on the day before.
pub fn reporters(visit: Visit, number: Size, now: Int) -> List<Text> {
  meeting = visit.meetings.get(number) else return []
  minute = if now < meeting.end { now } else { meeting.end - 1 }
  visit.parties
    .flat_map(party => party.itinerary.legs)
    .filter(leg => meeting_at(visit, leg, minute) == number)
    .filter_map(leg => leg.escort)
}

// The numbers of the meetings that these legs come to.
pub fn meetings_led(visit: Visit, legs: [Leg]) -> List<Size> {
  var numbers = List<Size>()
  for leg in legs {
    for minute in leg.start..leg.end {
      numbers.push_unique(meeting_at(visit, leg, minute) else continue)
    }
  }

  numbers
}

// Whether each attendee who has a party in their meeting at `now`, by the plan that `was`, keeps it
// for the rest of their turn in that meeting.
pub fn attendees_stay(was: Visit, repaired: Visit, now: Int) -> Bool {
  for at, party in was.parties {
    for leg in party.itinerary.legs {
      meeting = was.meetings[meeting_at(was, leg, now) else continue]
      if not meeting.attendees.has(leg.escort else continue) { continue }

      kept = repaired.parties[at].itinerary.legs.filter(it => it.escort == leg.escort)
      for minute in now..min(leg.end, meeting.end) {
        if not kept.any(it => it.start <= minute < it.end) { return false }
      }
    }
  }

  true
}

// Guests don't leave a meeting for a later one in the same room until it's over.
fn meeting_at(visit: Visit, leg: Leg, minute: Int) -> Size? {
  if leg.activity != :meeting or minute < leg.start or leg.end <= minute { return none }
  visit.meetings.find_where(it => it.room == leg.from and it.start <= minute < it.end)
}
