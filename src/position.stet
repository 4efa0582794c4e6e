// Where an employee could set out from, since nobody can do so before they've been asked.
import ./clock { Minute }
import ./commitment { Commitment }
import ./site { PlaceId }
import ./walking { Areas, Walker }

// A place, and the first minute at which they could be there.
data Start { place: PlaceId, minute: Minute }

pub type Position {
  desk: PlaceId,
  pub readonly at_desk: Minute = 0,  // The first minute at which they could be there.

  // Their last engagement's place, if they're still there or on their way from it to their desk.
  turning_back: Start? = none,

  // A meeting that has begun without them, and that they're walking to. It's only a way into that
  // room, and not a place to go on from.
  arriving: Start? = none,
}

pub fn Position.start_of_day(desk: PlaceId) -> Position { Position { desk } }

pub fn Position.arriving_in(self, room: PlaceId, minute: Minute) -> Position {
  Position { ..self, arriving: Start { place: room, minute } }
}

// Their position if they're called at `now`. They head for their desk once their `last` engagement
// is over.
pub fn Position.called_at(
  self,
  edit walker: Walker,
  areas: Areas,
  now: Minute,
  last: Commitment?,
) -> Position {
  idle = Position { ..self, at_desk: now, turning_back: none }
  done = last else return idle
  at_desk = done.end + walker.minutes_let_through(areas, done.to, @desk)
  if at_desk <= now { return idle }

  // If they turn round now, the way back takes as long as they've been walking.
  walked = now - done.end
  back = if walked > 0 { now + walked } else { done.end }
  Position { ..self, at_desk, turning_back: Start { place: done.to, minute: back } }
}

// The first minute at which they could be in `place`, if they had nothing else to do.
pub fn Position.soonest_at(self, edit walker: Walker, areas: Areas, place: PlaceId) -> Int {
  var soonest = @at_desk + walker.minutes_let_through(areas, place, @desk)
  if @turning_back is some(last) {
    soonest = min(soonest, last.minute + walker.minutes_let_through(areas, place, last.place))
  }

  if @arriving is some(seat) and seat.place == place { min(soonest, seat.minute) } else { soonest }
}
