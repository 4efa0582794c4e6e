import ./clock { Span }
import ./employee { Calendar, Person }
import ./late_report
import ./plan
import ./samples { describe, elm, oak, sample_employee, sample_site, visit_to }

// Plans the visits with Vic as the only escort, and then extends the first one's first meeting.
fn story(
  take visits: List<Visit>,
  end: Minute,
  now: Minute,
  calendar: Calendar = Calendar {},
) -> Text {
  people = [Person { name: "vic", employee: sample_employee(), calendar }]
  var day = plan.repaired(sample_site(), people, visits, 0)
  var longer = extended(day[0], 0, end, now)
  if day[0].meetings[0].end < now {
    longer.parties = late_report.correction(day[0], 0, now, sample_site(), day[1..], people).parties
  }

  day[0] = longer
  describe(plan.repaired(sample_site(), people, day, now)[0].parties[0].itinerary.since(10))
}

fn two_meetings() -> List<Visit> { [visit_to([(oak, 10, 20), (elm, 25, 40)])] }

test "the guests are late for their next meeting, or miss it" {
  expect story(two_meetings(), end: 30, now: 15)
    .starts_with("10 meeting oak vic, 30 oak>hall vic, 31 hall>elm vic, 34 meeting elm vic, 40")
  expect story(two_meetings(), end: 36, now: 15)
    == "10 meeting oak vic, 36 oak>hall vic, 37 hall>lobby vic, until 39"
}

test "a late report comes to the same, if the escort had nowhere else to be" {
  expect story(two_meetings(), end: 30, now: each(20..=30))
    == story(two_meetings(), end: 30, now: 15)
}

test "after a late report, the minutes for which the escort was due elsewhere are uncovered" {
  visits = [visit_to([(oak, 10, 20)]), visit_to([(oak, 28, 60)])]
  expect story(visits, end: 27, now: 26).starts_with("10 meeting oak vic, 20 meeting oak, 27")

  withdrawn = Calendar { withdrawals: [Span { start: 24, end: 25 }] }
  expect story(visits[..1], end: 30, now: 26, calendar: withdrawn)
    .starts_with("10 meeting oak vic, 20 meeting oak, 27 meeting oak vic")
}

test "a report that can't be true, or is too old, is refused" {
  expect story(two_meetings(), end: 20, now: 15) fails :not_later
  expect story(two_meetings(), end: 25, now: 26) fails :already_over
  expect story(two_meetings(), end: 60, now: 51) fails :reported_too_late
  expect story([visit_to([(elm, 1, 4), (oak, 10, 20)])], end: 30, now: 5) fails :guests_not_there
}
