// Visits as clients see them, with names for places and clock times for minutes.
import json { Json }
import time
import ./access { Duty }
import ./clock { show }
import ./itinerary { Activity, Handover, Leg }
import ./reception { ListedGap, ListedHandover }
import ./site { Site }
import ./visit { Visit }

pub data VisitView {
  id: Text,
  date: time.Date,
  host: Text,
  arrives: Text,
  meetings: List<MeetingView>,
  parties: List<PartyView>,
  uncovered: List<GapView>,
}

// A meeting is missed if no guest has a minute of it, because the ones before it ran long or a new
// map has put it out of reach.
pub data MeetingView { room: Text, start: Text, end: Text, attendees: List<Text>, is_missed: Bool }
pub data PartyView { guests: List<Text>, legs: List<LegView> }

pub data LegView {
  start: Text,
  end: Text,
  activity: Activity,
  from: Text,
  to: Text,
  is_public: Bool,
  escort: Text?,
}

// `place` is where the guests are when it starts.
pub data GapView { start: Text, end: Text, place: Text, visit: Text, guests: List<Text> }

pub VisitView is Json
pub LegView is Json { writes_null = true }

pub fn VisitView.of(known: Site, id: Str, visit: Visit) -> VisitView {
  claim result.meetings.size == visit.meetings.size
  claim every number, shown in result.meetings {
    shown.is_missed
      == not any party in visit.parties { visit.comes_to(number, party.itinerary.legs) }
  }

  VisitView {
    id,
    date: visit.date,
    host: visit.host,
    arrives: show(visit.arrives),
    meetings: List.filled_by(visit.meetings.size, number => MeetingView.of(known, visit, number)),
    parties: visit.parties.map(party => PartyView {
      guests: party.guests,
      legs: party.itinerary.legs.map(leg => LegView.of(known, leg)),
    }),
    uncovered: visit.parties
      .flat_map(party => reception.gaps_of(id, party))
      .map(gap => GapView.of(known, gap)),
  }
}

fn MeetingView.of(known: Site, visit: Visit, number: Size) -> MeetingView {
  meeting = visit.meetings[number]
  MeetingView {
    room: known.places[meeting.room].name,
    start: show(meeting.start),
    end: show(meeting.end),
    attendees: meeting.attendees,
    is_missed: visit.is_missed(number),
  }
}

fn LegView.of(known: Site, leg: Leg) -> LegView {
  LegView {
    start: show(leg.start),
    end: show(leg.end),
    activity: leg.activity,
    from: known.places[leg.from].name,
    to: known.places[leg.to].name,
    is_public: leg.limit is none,
    escort: leg.escort,
  }
}

fn GapView.of(known: Site, gap: ListedGap) -> GapView {
  GapView {
    start: show(gap.span.start),
    end: show(gap.span.end),
    place: known.places[gap.place].name,
    visit: gap.visit,
    guests: gap.guests,
  }
}

pub data DutyView {
  visit: Text,
  guests: List<Text>,
  legs: List<LegView>,
  meetings: List<LedMeetingView>,
}

pub data LedMeetingView { number: Size, end: Text }
pub data DutyList { duties: List<DutyView> }

pub DutyList is Json

pub fn DutyList.of(known: Site, take duties: List<Duty>) -> DutyList {
  duties.sort_by_int(duty => duty.legs[0].start)
  DutyList {
    duties: duties.map(duty => DutyView {
      visit: duty.visit,
      guests: duty.guests,
      legs: duty.legs.map(leg => LegView.of(known, leg)),
      meetings: duty.meetings.map(it => LedMeetingView { number: it.number, end: show(it.end) }),
    }),
  }
}

pub data HandoverView {
  time: Text,
  place: Text,
  from: Text?,
  to: Text?,
  visit: Text,
  guests: List<Text>,
}

pub data HandoverList { handovers: List<HandoverView>, uncovered: List<GapView> }

pub HandoverView is Json { writes_null = true }
pub HandoverList is Json

pub fn HandoverList.of(known: Site, day: [(Text, Visit)]) -> HandoverList {
  // The reply has reception's two lists, line for line.
  claim result.handovers.size == reception.handovers(day).size
  claim every i, line in result.handovers {
    shows_handover(known, line, reception.handovers(day)[i])
  }

  claim result.uncovered.size == reception.gaps(day).size
  claim every i, line in result.uncovered { shows_gap(known, line, reception.gaps(day)[i]) }

  HandoverList {
    handovers: reception.handovers(day).map(listed => HandoverView.of(known, listed)),
    uncovered: reception.gaps(day).map(gap => GapView.of(known, gap)),
  }
}

fn HandoverView.of(known: Site, listed: ListedHandover) -> HandoverView {
  Handover { minute, place, from, to } = listed.handover
  HandoverView {
    time: show(minute),
    place: known.places[place].name,
    from,
    to,
    visit: listed.visit,
    guests: listed.guests,
  }
}

spec fn shows_handover(known: Site, line: HandoverView, listed: ListedHandover) -> Bool {
  (line.visit, line.guests) == (listed.visit, listed.guests)
    and (line.from, line.to) == (listed.handover.from, listed.handover.to)
    and line.time == show(listed.handover.minute)
    and known.places.get(listed.handover.place)?.name == line.place
}

spec fn shows_gap(known: Site, line: GapView, gap: ListedGap) -> Bool {
  (line.visit, line.guests) == (gap.visit, gap.guests)
    and (line.start, line.end) == (show(gap.span.start), show(gap.span.end))
    and known.places.get(gap.place)?.name == line.place
}
