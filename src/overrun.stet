// A meeting that runs long, and whether a report of it is accepted.
import ./clock { Minute }
import ./visit { Visit }

// How long after a meeting's end it can still be said to be running.
pub const max_report_delay = 30

pub type Refusal = not_later | already_over | reported_too_late | guests_not_there | visit_ended

// Moves the end of a meeting. The rest of the visit then needs a repair, and if the old end has
// passed, its parties first need `late_report.correction`.
pub fn extended(take visit: Visit, number: Size, end: Minute, now: Minute) -> Visit {
  require number < visit.meetings.size

  // A report is refused only if it can't be true, is too old, or is for a visit that was ended.
  // That reason is only given if there's no other.
  claim succeeds == (is_believable(old visit, number, end, now) and not (old visit).is_ended)
  claim (fails :visit_ended)
    == (is_believable(old visit, number, end, now) and (old visit).is_ended)
  claim if succeeds {
    result.meetings.size == (old visit).meetings.size and result.meetings[number].end == end
  }

  meeting = visit.meetings[number]
  if end <= meeting.end { fail Refusal.not_later }
  if end < now { fail Refusal.already_over }
  if now > meeting.end + max_report_delay { fail Refusal.reported_too_late }
  if now > meeting.end and not visit.has_guests_at_end(number) { fail Refusal.guests_not_there }
  if visit.is_ended { fail Refusal.visit_ended }

  visit.meetings[number].end = end
  visit
}

spec fn is_believable(visit: Visit, number: Size, end: Minute, now: Minute) -> Bool {
  meeting = visit.meetings.get(number) else return false
  was_attended = any party in visit.parties { visit.is_in(number, party, meeting.end - 1) }
  meeting.end < end
    and now <= end
    and (now <= meeting.end or (now <= meeting.end + 30 and was_attended))
}
