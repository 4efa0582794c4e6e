// A time when an employee has to be somewhere, as the planner sees it.
import ./clock { Minute }
import ./itinerary { Activity, Leg }
import ./site { PlaceId }
import ./walking { Walker }

pub type Reason =
  | appointment
  | trip
  | seat  // They attend a meeting, whether or not they lead its guests.
  | duty(activity: Activity, visitors: Size)

pub data Commitment {
  start: Minute,
  end: Minute,
  from: PlaceId,
  to: PlaceId,
  reason: Reason,
  // The planner's task, if this is a duty that it may still give to someone else.
  task: Size? = none,
}

pub fn Commitment.stay(reason: Reason, place: PlaceId, start: Minute, end: Minute) -> Commitment {
  Commitment { start, end, from: place, to: place, reason }
}

pub fn Commitment.duty(leg: Leg, visitors: Size, task: Size? = none) -> Commitment {
  Leg { start, end, from, to, activity, .. } = leg
  Commitment { start, end, from, to, reason: :duty(activity, visitors), task }
}

pub fn Commitment.is_duty(self) -> Bool { @reason is :duty(_, _) }

// Whether a party on `leg` would be with the employee during this commitment. Groups are merged in
// one wait, one meeting or one walk, so nobody is parked in someone else's meeting.
pub fn Commitment.is_joined_by(self, leg: Leg) -> Bool {
  activity = match @reason {
    :appointment | :trip => return false
    :seat => Activity.meeting
    :duty(doing, _) => doing
  }

  activity == leg.activity
    and @from == leg.from
    and @to == leg.to
    and (leg.activity != :walking or (@start == leg.start and @end == leg.end))
}

pub fn Commitment.is_near(self, leg: Leg, minutes: Int) -> Bool {
  leg.span().overlaps(@start - minutes, @end + minutes)
}

// Whether it leaves no part of `leg` free, even by the shortest walks, which need no search.
pub fn Commitment.rules_out(self, edit walker: Walker, leg: Leg) -> Bool {
  from = @start - walker.shortest_minutes(@from, leg.to)
  until = @end + walker.shortest_minutes(@to, leg.from)
  if leg.activity == :walking {
    leg.span().overlaps(from, until)
  } else {
    from <= leg.start and leg.end <= until
  }
}
