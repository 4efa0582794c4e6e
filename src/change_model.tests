// A slow model of changing a visit, written from "Changing a visit" in README.md and from NOTES.md.
// It goes minute by minute, and calls none of the program's checks or searches.
import ./itinerary { Leg }
import ./plain_walks { all_pairs, unreachable }
import ./random_days { place_count }
import ./site { Site }
import ./visit { Meeting, Party, Visit }

// A change on the visit's own day at `now`, or on the day before at a negative one. `sent` has the
// parties that it would get, and may be for the next day.
pub data Change { known: Site, was: Visit, sent: Visit, now: Int }

// "ok", "400", or the code of a 409. It doesn't know who has left.
pub fn Change.answer(self) -> Text {
  if @was.is_ended { return "ended" }
  if @was.parties.any(party => back_at(@was, party) <= @now) { return "over" }
  if has_set_out(@was, @now) and not @keeps_what_is_fixed() { return "has_begun" }
  if @sent.booked() == @was.booked() { return "ok" }
  if not @has_good_times() { return "400" }

  for at, party in @sent.parties {
    (entries, out) = @timetable(at, party)
    if not @is_punctual(at, party, entries) { return "400" }
    was_out = @old_parties(at, party).map(it => back_at(@was, it)).min() else 0
    if out > 1_440 and (@has_moved() or out > was_out) { return "400" }
  }

  "ok"
}

// Judges the plan that was saved for an accepted change, by rules 5 and 11.
pub fn Change.judge(self, saved: Visit) {
  expect saved.booked() == @sent.booked()
  for at, party in saved.parties {
    entries = List.filled_by(saved.meetings.size, number => entry(saved, party, number, @from()))
    expect @is_punctual(at, party, entries)
    if @has_moved() or saved.arrives != @was.arrives {
      expect party.itinerary.legs.all(leg => leg.start >= saved.arrives)
      continue
    }

    before = @was.parties[if has_set_out(@was, @now) { at } else { 0 }]
    if has_set_out(@was, @now) { expect party.guests == before.guests }
    for minute in saved.arrives..@now {
      expect step_at(party, minute) == step_at(before, minute)
      if has_set_out(@was, @now) {
        expect meeting_at(saved, party, minute)?.start == meeting_at(@was, before, minute)?.start
      }
    }
  }
}

pub fn has_set_out(visit: Visit, now: Int) -> Bool {
  visit.parties.any(party => any minute in visit.arrives..now {
    step_at(party, minute) is some(step) and (step.activity != :waiting or step.limit is not none)
  })
}

fn Change.has_moved(self) -> Bool { @sent.date != @was.date }

// The first minute that's still to come on the day that was sent.
fn Change.from(self) -> Int {
  if @has_moved() { 0 } else { max(@now, 0) }
}

fn Change.keeps_what_is_fixed(self) -> Bool {
  if @has_moved() or @sent.arrives != @was.arrives or @sent.guests() != @was.guests() {
    return false
  }

  @was.parties.all(party => every minute in @was.arrives..@now {
    meeting_at(@was, party, minute) is none
      or meeting_at(@was, party, minute) is some(begun) and @sent.meetings.any(it => {
        it == begun or (@now <= begun.end and it == Meeting { ..begun, end: it.end })
      })
  })
}

fn Change.has_good_times(self) -> Bool {
  if @sent.arrives != @was.arrives and @sent.arrives < @from() { return false }
  for number, meeting in @sent.meetings {
    former = @old_number(meeting).map(it => @was.meetings[it])
    if meeting.end <= meeting.start { return false }
    if former is none and meeting.start < @from() { return false }
    if former?.end != meeting.end and meeting.end < @from() { return false }
    if @sent.meetings[..number].any(it => (it.room, it.start) == (meeting.room, meeting.start)) {
      return false
    }
  }

  // Each minute that they've spent in a meeting is still that meeting's.
  @has_moved() or @was.parties.all(party => every minute in @was.arrives..@now {
    meeting_at(@sent, party, minute)?.start == meeting_at(@was, party, minute)?.start
  })
}

// When the party would get to each meeting, or none if it would miss it, and when it would be out.
fn Change.timetable(self, at: Size, party: Party) -> (List<Int?>, Int) {
  var place: Int = @known.lobby, minute: Int = @sent.arrives
  if not @has_moved() and @sent.arrives == @was.arrives and @now > @was.arrives {
    before = @was.parties[if has_set_out(@was, @now) { at } else { 0 }]
    [leg] =
      before.itinerary.legs.filter(it => it.start < @now <= it.end) else panic("it's not over")
    (place, minute) = (leg.to, if leg.activity == :walking { leg.end } else { @now })
  }

  size = party.guests.size
  roomy =
    all_pairs(@known, @known.places.map(it => size <= (@known.areas[it.area].limit else size)))
  shortest = all_pairs(@known, List.filled(place_count, true))
  walks = List.filled_by(place_count, a => List.filled_by(place_count, b => {
    if roomy[a][b] < unreachable { roomy[a][b] } else { shortest[a][b] }
  }))

  var entries = List<Int?>()
  for meeting in @sent.meetings {
    start = max(meeting.start, minute + walks[place][meeting.room])
    entries.push(if start < meeting.end { start } else { none })
    if start < meeting.end { (place, minute) = (meeting.room, meeting.end) }
  }

  (entries, minute + walks[place][@known.lobby])
}

// The party has all of a new meeting, and of an old one, all that's left of what it was to have.
fn Change.is_punctual(self, at: Size, party: Party, entries: [Int?]) -> Bool {
  for number, meeting in @sent.meetings {
    former = @old_number(meeting) else {
      if entries[number] != meeting.start { return false }
      continue
    }

    for before in @old_parties(at, party) {
      due = entry(@was, before, former, @from()) else continue
      if due < meeting.end and not (entries[number] is some(it) and it <= due) { return false }
    }
  }

  true
}

fn Change.old_parties(self, at: Size, party: Party) -> List<Party> {
  same = @was.parties.get(at) else return @was.parties
  if same.guests.size == party.guests.size { [same] } else { @was.parties }
}

fn Change.old_number(self, meeting: Meeting) -> Size? {
  if @has_moved() { return none }
  @was.meetings.find_where(it => (it.room, it.start) == (meeting.room, meeting.start))
}

// Guests with no legs have only the minute of their arrival.
fn back_at(visit: Visit, party: Party) -> Int {
  party.itinerary.legs.last()?.end else (visit.arrives + 1)
}

fn entry(visit: Visit, party: Party, number: Size, from: Int) -> Int? {
  meeting = visit.meetings[number]
  for minute in max(from, meeting.start)..meeting.end {
    if meeting_at(visit, party, minute) == meeting { return minute }
  }

  none
}

// Guests don't leave a meeting for a later one in the same room until it's over.
fn meeting_at(visit: Visit, party: Party, minute: Int) -> Meeting? {
  step = try step_at(party, minute)
  if step.activity != :meeting { return none }
  try visit.meetings.first_where(it => it.room == step.from and it.start <= minute < it.end)
}

fn step_at(party: Party, minute: Int) -> Leg? {
  leg = try party.itinerary.legs.first_where(it => it.start <= minute < it.end)
  if leg.activity == :walking { leg } else { Leg { ..leg, start: minute, end: minute + 1 } }
}
