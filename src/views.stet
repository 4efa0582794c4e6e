// Visits as clients see them, with names for places and clock times for minutes.
import json { Json }
import time
import ./clock { show }
import ./itinerary { Activity, Leg }
import ./site { Site }
import ./visit { Meeting, Party, Visit }

pub data VisitView {
  id: Text,
  date: time.Date,
  host: Text,
  arrives: Text,
  meetings: List<MeetingView>,
  parties: List<PartyView>,
  uncovered: List<GapView>,
}

// A meeting is missed if the ones before it ran so long that no guest gets there.
pub data MeetingView { room: Text, start: Text, end: Text, attendees: List<Text>, is_missed: Bool }
pub data PartyView { guests: List<Text>, legs: List<LegView> }

pub data LegView {
  start: Text,
  end: Text,
  activity: Activity,
  from: Text,
  to: Text,
  is_public: Bool,
  escort: Text?,
}

// `place` is where the guests are when it starts.
pub data GapView { start: Text, end: Text, place: Text, visit: Text, guests: List<Text> }

pub VisitView is Json
pub LegView is Json { writes_null = true }

pub fn VisitView.of(known: Site, id: Str, visit: Visit) -> VisitView {
  VisitView {
    id,
    date: visit.date,
    host: visit.host,
    arrives: show(visit.arrives),
    meetings: visit.meetings.map(meeting => MeetingView.of(known, meeting, visit.parties)),
    parties: visit.parties.map(party => PartyView {
      guests: party.guests,
      legs: party.itinerary.legs.map(leg => LegView.of(known, leg)),
    }),
    uncovered: gaps_of(known, id, visit),
  }
}

fn MeetingView.of(known: Site, meeting: Meeting, parties: [Party]) -> MeetingView {
  MeetingView {
    room: known.places[meeting.room].name,
    start: show(meeting.start),
    end: show(meeting.end),
    attendees: meeting.attendees,
    is_missed: parties.all(party => meeting.parts_of(party.itinerary.legs).is_empty()),
  }
}

pub fn LegView.of(known: Site, leg: Leg) -> LegView {
  LegView {
    start: show(leg.start),
    end: show(leg.end),
    activity: leg.activity,
    from: known.places[leg.from].name,
    to: known.places[leg.to].name,
    is_public: leg.limit is none,
    escort: leg.escort,
  }
}

pub fn gaps_of(known: Site, id: Str, visit: Visit) -> List<GapView> {
  visit.parties.flat_map(Party { guests, itinerary } => itinerary.gaps().map(gap => {
    first = itinerary.legs[itinerary.legs.partition_point(leg => leg.start < gap.start)]
    place = known.places[first.from].name
    GapView { start: show(gap.start), end: show(gap.end), place, visit: id, guests }
  }))
}
