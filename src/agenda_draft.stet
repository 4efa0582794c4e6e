// An agenda is made from a draft, which has what the employee did before they were called.
part of agenda

// It takes the seats that need no notice, since the employee is in them or on their way. Only
// `called` makes it an `Agenda`, in which they need notice for anything else.
pub type Draft {
  agenda: Agenda,
  now: Minute,
  trip: Trip?,
  held_seats: List<Seat>,

  // The room of a meeting in which they've been leading guests until now.
  leading_in: PlaceId?,
}

// `duties` are those that the planner can't change.
pub fn Draft.new(edit walker: Walker, person: Person, duties: [Commitment], now: Minute) -> Draft {
  var agenda = Agenda.of_calendar(walker, person)
  agenda.fixed.extend(duties)

  // They've been in their earlier seats, unless their calendar now says otherwise.
  for Seat { room, start, end, .. } in person.seats.filter(it => it.start < now) {
    agenda.sit(edit walker, transfer.stay(walker.site, :meeting, room, start, min(end, now)), [])
  }

  var leading_in: PlaceId? = none
  if duties.filter(it => it.start < now).max_by(it => it.end) is some(last) {
    agenda.last_seen = last.end
    if last.reason is :duty(:meeting, _) and last.end == now { leading_in = last.to }
  }

  held_seats = person.seats.filter(seat => seat.is_held)
  Draft { agenda, now, trip: person.trip, held_seats, leading_in }
}

// Keeps them in a meeting that has begun, if they're leading guests in its room or are in a seat
// that's held there.
pub fn Draft.stay_if_there(edit self, edit walker: Walker, sitting: Sitting) {
  room = sitting.meeting.room
  is_there =
    @leading_in == room or @held_seats.any(it => it.room == room and it.start <= @now <= it.end)
  if sitting.meeting.start < @now and is_there { @agenda.attend(edit walker, sitting) }
}

// Gives them the parts of a meeting for which a seat is held. If it has begun and they're on their
// way, they can have a duty there as soon as they arrive.
pub fn Draft.take_held_seats(edit self, edit walker: Walker, sitting: Sitting) {
  seats = @held_seats.filter(it => it.room == sitting.meeting.room)
  if sitting.meeting.start < @now and seats.first_where(it => @now <= it.start) is some(next) {
    @agenda.position = @agenda.position.arriving_in(next.room, next.start)
  }

  for seat in seats {
    part = sitting.leg(walker.site).within(seat.span()) else continue
    @agenda.sit(edit walker, part, sitting.gaps)
  }
}

// The agenda of someone who is called at `now`, wherever they've got to by then.
pub fn Draft.called(take self, edit walker: Walker) -> Agenda {
  Draft { agenda: drafted, now, trip, .. } = take self
  var agenda = drafted

  // A late report can give a trip to someone who had to leave for a meeting. That mustn't undo
  // their seat, so a draft doesn't count it.
  if trip is some(Trip { place, minute }) {
    agenda.fixed.push(Commitment.stay(:trip, place, 0, minute))
  }

  last = agenda.last_engagement(now)
  agenda.position = agenda.position.called_at(edit walker, agenda.areas, now, last)
  agenda
}
