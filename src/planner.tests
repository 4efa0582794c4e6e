import random
import ./employee { Appointment, Calendar, Employee }
import ./random_days { random_people, random_site, random_visit }
import ./samples { bench, describe, elm, oak, sample_employee, sample_site, visit_to }
import ./site { PlaceId, Walkway }
import ./names
import ./whereabouts

fn volunteer(name: Str, busy: List<Appointment> = []) -> Person {
  Person { name, employee: sample_employee(), calendar: Calendar { appointments: busy } }
}

fn colleague(name: Str, areas: List<names.Name> = ["offices"]) -> Person {
  Person { name, employee: sample_employee(areas, is_volunteer: false) }
}

fn busy(start: Minute, end: Minute, place: PlaceId? = none) -> List<Appointment> {
  [Appointment { start, end, place }]
}

fn attended_by(name: Str, take visit: Visit) -> Visit {
  for edit meeting in visit.meetings { meeting.attendees.push(name) }
  visit
}

fn planned(people: [Person], take visits: List<Visit>, now: Minute = 0) -> List<Visit> {
  propose(Walker(sample_site()), people, visits, now)
}

fn story(visit: Visit) -> Text { describe(visit.parties[0].itinerary.legs) }

fn gaps(visit: Visit) -> List<(Int, Int)> {
  visit.parties.flat_map(party => party.itinerary.gaps().map(gap => (Int(gap.start), Int(gap.end))))
}

test "a host who is free escorts the whole visit" {
  visits = planned([volunteer("vic"), colleague("ann")], [visit_to([(oak, 10, 20)])])
  expect story(visits[0])
    == "0 waiting lobby, 7 lobby>hall ann, 9 hall>oak ann, 10 meeting oak ann, "
      + "20 oak>hall ann, 21 hall>lobby ann, until 23"
}

test "guests are handed over at the door of an area that their escort may not enter" {
  people = [
    colleague("ann"),
    Person {
      ..colleague("lea", ["offices", "lab"]),
      calendar: Calendar { appointments: busy(0, 15) },
    },
  ]
  visits = planned(people, [attended_by("lea", visit_to([(bench, 20, 30)]))])
  expect story(visits[0]).starts_with(
    "0 waiting lobby, 13 lobby>hall ann, 15 hall>elm ann, 18 elm>bench lea, 20 meeting bench lea, "
  )
}

test "what nobody is free for is left uncovered, and only that" {
  people = [colleague("bo"), volunteer("vic", busy(30, 40)), volunteer("wes", busy(25, 35))]
  expect gaps(planned(people, [visit_to([(oak, 10, 60)])])[0]) == [(29, 36)]
}

test "an attendee isn't taken from their meeting, even for a visit that was booked first" {
  visits = planned(
    [volunteer("vic")],
    [visit_to([(elm, 10, 60)]), attended_by("vic", visit_to([(oak, 20, 30)]))],
  )
  expect gaps(visits[0]) == [(16, 34)] and story(visits[1]).contains("20 meeting oak vic, 30")
}

test "one escort leads two groups together, if the area allows that many" {
  pair = visit_to([(oak, 10, 20)], guests: 2)
  visits = planned([volunteer("vic")], [pair, pair, pair])
  expect gaps(visits[0]) == [] and gaps(visits[1]) == [] and gaps(visits[2]) == [(7, 23)]
}

test "someone who is called in at short notice still has to walk there" {
  visits = planned([colleague("ann")], [visit_to([(elm, 10, 60)])])
  repaired = planned([volunteer("vic")], visits, now: 20)
  expect gaps(repaired[0]) == [(20, 23)] and story(repaired[0]).contains("10 meeting elm ann, 20")
}

test "an attendee who is already in the room takes over at once" {
  visit = attended_by("bo", attended_by("ann", visit_to([(elm, 10, 60)])))
  visits = planned([colleague("ann"), colleague("bo")], [visit])
  people = whereabouts.by_plan(Walker(sample_site()), [colleague("bo")], visits, 0, 20)
  expect story(planned(people, visits, now: 20)[0])
    .contains("10 meeting elm ann, 20 meeting elm bo")
}

test "an escort is called from as far as they've got since they finished" {
  // Vic leaves the first party in the lobby at minute 23, two minutes from his desk.
  visits = planned(
    [colleague("ann"), volunteer("vic")],
    [visit_to([(oak, 10, 20)], host: "vic"), visit_to([(oak, 15, 60)])],
  )
  expect gaps(planned([volunteer("vic")], visits, now: 24)[1]) == [(24, 26)]
  expect gaps(planned([volunteer("vic")], visits, now: 25)[1]) == [(25, 26)]
}

test "a repair changes only the minutes that it has to" {
  visits = planned([volunteer("vic"), volunteer("wes")], [visit_to([(oak, 10, 60)])])
  repaired =
    planned([colleague("ann"), volunteer("vic", busy(30, 40)), volunteer("wes")], visits, now: 20)
  expect story(repaired[0])
    .contains("10 meeting oak vic, 29 meeting oak ann, 41 meeting oak vic, 60 oak>hall vic")
}

test "a plan that still works is left alone, even while an escort is on the way" {
  people = [volunteer("vic", busy(0, 20)), volunteer("wes", busy(25, 70))]
  visits = planned(people, [visit_to([(elm, 10, 60), (oak, 90, 100)])])
  for now in 0..110 {
    expect planned(whereabouts.by_plan(Walker(sample_site()), people, visits, 0, now), visits, now)
      == visits
  }
}

test "an escort stays with their guests when the way that they came by gets longer" {
  visits = planned([colleague("ann")], [visit_to([(elm, 10, 60)])])
  var known = sample_site()
  known.walkways[2].minutes = 20
  expect gaps(propose(Walker(known), [colleague("ann")], visits, each(8, 15))[0]) == []
}

test "someone who stops volunteering loses their duties" {
  visits = planned([volunteer("vic")], [visit_to([(oak, 10, 20)])])
  expect gaps(planned([colleague("vic")], visits)[0]) == [(7, 23)]
}

test "a new visit goes to the volunteer who has least to do" {
  people = [volunteer("vic"), volunteer("wes")]
  visits =
    planned(people, planned(people, [visit_to([(oak, 10, 20)])]) + [visit_to([(oak, 50, 60)])])
  expect story(visits[0]).contains("oak vic") and not story(visits[1]).contains("vic")
}

test "each party of a large group has its own escort, or is reported" {
  people = [colleague("ann"), volunteer("vic")]
  visit = planned(people, [visit_to([(oak, 10, 20)], guests: 9)])[0]
  expect visit.parties.map(party => party.itinerary.legs[3].escort) == ["ann", "vic", none]
  expect gaps(visit) == [(7, 23)]
}

test "a group is sent in early, and kept back a little, to share another group's escort" {
  // Cy can only be in oak, from 20 to 40.
  cy = Person {
    ..colleague("cy"),
    calendar: Calendar { appointments: busy(0, 20, oak) + busy(40, 60, oak) },
  }

  first = attended_by("vic", visit_to([(oak, 20, 40)], host: "bo"))
  second = attended_by("cy", visit_to([(oak, 22, 38)], host: "bo"))
  visits = planned([volunteer("vic"), cy], [first, second])
  expect story(visits[1])
    == "0 waiting lobby, 17 lobby>hall vic, 19 hall>oak vic, 20 waiting oak cy, "
      + "22 meeting oak cy, 38 waiting oak cy, 40 oak>hall vic, 41 hall>lobby vic, until 43"
}

test "guests go the long way if nobody may lead them through the shortcut" {
  var known = sample_site()
  known.walkways.push(Walkway { from: oak, to: bench, minutes: 1 })
  visits = propose(Walker(known), [colleague("ann")], [visit_to([(oak, 10, 20), (elm, 24, 30)])], 0)
  expect gaps(visits[0]) == [] and story(visits[0]).contains("20 oak>hall ann, 21 hall>elm ann, 24")
}

test "the only escort who may enter the lab is freed for it, if someone can take over" {
  lea = Person { name: "lea", employee: sample_employee(["offices", "lab"]) }
  booked = planned([lea], [visit_to([(oak, 20, 40)])]) + [visit_to([(bench, 20, 40)])]
  expect planned([lea, volunteer("vic")], booked).map(visit => gaps(visit)) == [[], []]

  // With nobody to take over, the visit that has her keeps her.
  expect planned([lea], booked)[0] == booked[0]
}

test "an attendee who's leading guests isn't swapped, even for others in the same room" {
  (first, second) = (visit_to([(oak, 10, 60)], guests: 3), visit_to([(oak, 10, 60)], "cy", 3))
  people = ["ann", "bo", "cy"].map(name => colleague(name))
  visits = planned(people, [attended_by("bo", first), attended_by("bo", second)])
  expect story(visits[0]).contains("10 meeting oak bo, 60")

  // Cy has gone, and Ann could take Bo's party at once.
  ann = Person { name: "ann", employee: Employee { ..people[0].employee, desk: oak } }
  expect story(planned([ann, people[1]], visits, now: 20)[0]).contains("10 meeting oak bo, 60")
}

test "an escort stays in a meeting that runs long, and their next duty goes to someone else" {
  var visits =
    planned([volunteer("vic")], [visit_to([(elm, 10, 20)]), visit_to([(oak, 30, 40)], host: "bo")])
  visits[0].meetings[0].end = 35
  repaired = planned([volunteer("vic"), colleague("bo")], visits, now: 19)
  expect story(repaired[0]).contains("10 meeting elm vic, 35 elm>hall vic")
  expect repaired.map(visit => gaps(visit)) == [[], []]
}

// The next day is planned by itself, with everyone at their desk at 00:00.
test "an escort is back at their desk by midnight, and what's left is reported" {
  visits = [visit_to([(elm, 1_400, 1_440)])]
  withdrawn = Calendar { withdrawals: [Span { start: 1_420, end: 1_440 }] }
  expect gaps(planned([Person { ..volunteer("vic"), calendar: withdrawn }], visits)[0])
    == [(1_420, 1_445)]
  expect gaps(planned([volunteer("vic")], visits)[0]) == [(1_437, 1_445)]
}

test "a search that's out of effort leaves the rest uncovered" {
  visit = visit_to([(oak, 10, 20)])
  expect gaps(propose(Walker(sample_site()), [colleague("ann")], [visit], 0, max_effort: 0)[0])
    == [(7, 23)]
}

test "a crowd of later bookings doesn't cost an earlier one its escort" {
  people = [colleague("ann"), colleague("bo")]
  first = planned(people, [visit_to([(elm, 10, 20)])])
  crowd = List.filled(100, attended_by("bo", visit_to([(oak, 10, 20)], host: "bo")))
  expect propose(Walker(sample_site()), people, first + crowd, 0, max_effort: 50_000)[0] == first[0]
}

test "a visit keeps its cover, however much work other people's later bookings make" (seed: u64) {
  var rng = random.new(seed)
  known = random_site(edit rng)
  people = random_people(edit rng) + [colleague("zed", ["offices", "lab", "vault"])]
  var own = Visit { ..random_visit(edit rng, 60), host: "zed" }
  for edit meeting in own.meetings { meeting.attendees.clear() }
  first = propose(Walker(known), people.last_items(1), [own], 0)

  crowd = List.filled_by(rng.below(150), _ => random_visit(edit rng, 60))
  repaired = propose(Walker(known), people, first + crowd, 0, max_effort: 50_000)
  expect minutes_uncovered(repaired[0]) <= minutes_uncovered(first[0])
}

fn minutes_uncovered(visit: Visit) -> Int { gaps(visit).sum(((start, end)) => end - start) }
