// Keeps people's trips and seats, which are all that's left of a plan once it has been replaced.
part of state

// Everyone who may be asked to escort today, where the saved plan has them at `now`.
fn State.whereabouts(self, now: Now) -> List<Person> {
  visits = @saved_visits(now.date)
  if visits.is_empty() { return [] }

  known = @site() else panic("a visit needs a map")
  (people, planned_at) = (@people_for(now.date, visits), @planned_at.get(now.date) else 0)
  whereabouts.by_plan(Walker(known), people, visits, planned_at, now.minute)
}

// Records who is on their way to a duty or a meeting, and who has been in one, so that it's still
// known once a change has moved it.
fn State.note_people(edit self, people: [Person], now: Now) {
  // A stale day's plan is never shown, so nobody has set out by it.
  if @stale_days.has(now.date) { return }

  for person in people {
    key = (now.date, person.name)
    if person.trip is some(trip) and @trips.get(key) != trip { @trips.put(key, trip) }

    seats = person.seats.filter(seat => seat.start < now.minute or seat.is_held)
    if (@seats.get(key) else []) != seats { @seats.put(key, seats) }
  }
}

fn State.note_correction(edit self, correction: late_report.Correction, now: Now) {
  @note_people(correction.escorts, now)
  for name, trip in correction.trips {
    key = (now.date, name)

    // Someone who hasn't waited until now may have set out for another duty since.
    has_moved_on = trip.minute < now.minute and (@trips.get(key)?.minute else 0) > trip.minute
    if not has_moved_on { @trips.put(key, trip) }
  }
}
