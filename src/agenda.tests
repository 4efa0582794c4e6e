import ./employee { Calendar }
import ./samples { bench, elm, hall, oak, sample_employee, sample_site, stay, walk }

// Vic's agenda at `now`. His desk is in the hall, and he may enter the offices.
fn vic(appointments: List<Appointment> = [], now: Minute = 0) -> Agenda {
  var walker = Walker(sample_site())
  person = Person { name: "vic", employee: sample_employee(), calendar: Calendar { appointments } }
  Draft(edit walker, person, [], now).called(edit walker)
}

fn free(agenda: Agenda, leg: Leg, visitors: Size = 1) -> (Int, Int)? {
  var walker = Walker(sample_site())
  agenda.free_times(edit walker, leg, visitors)
    .first()
    .map(span => (Int(span.start), Int(span.end)))
}

test "an escort has to walk from their desk, and keep out of other areas" {
  expect free(vic(), stay(elm, 0, 60)) == (3, 60)
  expect free(vic(), stay(bench, 30, 60)) is none
  expect free(vic(), walk(elm, bench, 30, 32)) is none
}

test "an appointment blocks its own time, and the walks there and back" {
  busy = vic([
    Appointment { start: 30, end: 40, place: elm },
    Appointment { start: 35, end: 50, place: none },
  ])
  expect free(busy, stay(oak, 10, 60)) == (10, 26)
  expect free(busy, stay(oak, 26, 60)) == (51, 60)
  expect free(busy, stay(elm, 30, 40)) is none
  expect free(busy, walk(hall, elm, 27, 30)) == (27, 30)
  expect free(busy, walk(hall, elm, 28, 31)) is none
}

test "someone who's on their way back to their desk can turn round" {
  agenda = vic([Appointment { start: 10, end: 20, place: elm }], now: 21)
  expect free(agenda, stay(elm, 21, 60)) == (22, 60) and free(agenda, stay(oak, 21, 60)) == (24, 60)
}

test "a party can join a duty while the limit leaves room" {
  var agenda = vic()
  agenda.add_duty(stay(oak, 10, 30), 2, task: 0)
  agenda.add_duty(stay(oak, 20, 40), 1, task: 1)
  expect free(agenda, stay(oak, 10, 60), visitors: 1) == (10, 60)
  expect free(agenda, stay(oak, 10, 60), visitors: 2) == (10, 20)
  expect free(agenda, stay(oak, 10, 60), visitors: 3) == (30, 60)
  expect free(agenda, stay(oak, 50, 60), visitors: 5) is none
}

test "nobody waits in another party's meeting, or joins a walk halfway" {
  var agenda = vic()
  agenda.add_duty(stay(oak, 10, 30), 1, task: 0)
  agenda.add_duty(walk(hall, elm, 50, 53), 1, task: 1)
  expect free(agenda, Leg { ..stay(oak, 10, 35), activity: :waiting }) == (30, 35)
  expect free(agenda, walk(hall, elm, 50, 53)) == (50, 53)
  expect free(agenda, walk(hall, elm, 51, 54)) is none
}
