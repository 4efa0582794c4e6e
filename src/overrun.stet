// A meeting that runs long, and whether a report of it is accepted.
import ./clock { Minute }
import ./visit { Meeting, Visit }

// How long after a meeting's end it can still be said to be running.
pub const max_report_delay = 30

pub type Refusal = not_later | already_over | reported_too_late | guests_not_there | visit_ended

// Moves the end of a meeting. The rest of the visit then needs a repair, and if the old end has
// passed, its parties first need `late_report.correction`.
pub fn extended(take visit: Visit, number: Size, end: Minute, now: Minute) -> Visit {
  require number < visit.meetings.size

  // A report is refused only if it can't be true, is too old, or is for a visit that was ended.
  // That reason is only given if there's no other.
  claim succeeds == (is_believable(old visit, number, end, now) and not (old visit).is_ended)
  claim (fails :visit_ended)
    == (is_believable(old visit, number, end, now) and (old visit).is_ended)
  claim if succeeds {
    result.meetings.size == (old visit).meetings.size and result.meetings[number].end == end
  }

  meeting = visit.meetings[number]
  if end <= meeting.end { fail Refusal.not_later }
  if end < now { fail Refusal.already_over }
  if now > meeting.end + max_report_delay { fail Refusal.reported_too_late }
  if now > meeting.end and not visit.has_guests_at_end(number) { fail Refusal.guests_not_there }
  if visit.is_ended { fail Refusal.visit_ended }

  visit.meetings[number].end = end
  visit
}

spec fn is_believable(visit: Visit, number: Size, end: Minute, now: Minute) -> Bool {
  meeting = visit.meetings.get(number) else return false
  was_attended = any party in visit.parties { visit.is_in(number, party, meeting.end - 1) }
  meeting.end < end
    and now <= end
    and (now <= meeting.end or (now <= meeting.end + 30 and was_attended))
}

// The minute before which a change from `was` to `changed` has to leave the visit as it is.
pub fn settled_until(was: Visit, changed: Visit, now: Minute) -> Minute {
  var settled = now
  for number, meeting in was.meetings {
    // A change to the visit may put another meeting at this number, or extend one that was missed.
    later = changed.meetings.get(number) else continue
    if later.is_same_as(meeting)
        and later.end > meeting.end
        and now <= meeting.end + max_report_delay
        and was.has_guests_at_end(number) {
      settled = min(settled, meeting.end)
    }
  }

  settled
}

// The number of the meeting that ends later, if that's the only change to what was booked.
pub fn lengthened(was: Visit, changed: Visit) -> Size? {
  claim if result is some(number) { only_lengthens(was, changed, number) }

  var booked = was.booked()
  for number, meeting in changed.meetings {
    if booked.meetings.get(number) is some(former) and former.end < meeting.end {
      booked.meetings[number].end = meeting.end
      return if booked == changed.booked() { number } else { none }
    }
  }

  none
}

spec fn only_lengthens(was: Visit, changed: Visit, number: Size) -> Bool {
  (some(former), some(later)) =
    (was.meetings.get(number), changed.meetings.get(number)) else return false
  former.end < later.end
    and later == Meeting { ..former, end: later.end }
    and (changed.date, changed.host, changed.arrives) == (was.date, was.host, was.arrives)
    and changed.is_ended == was.is_ended
    and changed.parties.flat_map(party => party.guests)
      == was.parties.flat_map(party => party.guests)
    and changed.meetings.size == was.meetings.size
    and every other in 0..was.meetings.size {
      other == number or changed.meetings[other] == was.meetings[other]
    }
}
