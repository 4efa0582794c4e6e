// Where a party of visitors is at each minute of its visit, and who is responsible for it.
import server/store
import ./clock { Minute, Span }
import ./site { Limit, PlaceId }

pub type Activity = meeting | waiting | walking

// A stay in one place, or a walk along one walkway. The escort can only change between legs, so
// never in the middle of a walkway.
pub data Leg {
  start: Minute,
  end: Minute,
  from: PlaceId,
  to: PlaceId,
  activity: Activity,
  limit: Limit?,  // What the map allowed here when the leg was planned. It's none in public.
  escort: Text? = none,
} where start < end and (activity == :walking or from == to)

pub fn Leg.covers(self, minute: Int) -> Bool { @start <= minute < @end }

pub fn Leg.span(self) -> Span { Span { start: @start, end: @end } }

// The part of the leg that's in `span`.
pub fn Leg.within(self, span: Span) -> Leg? {
  (start, end) = (max(@start, span.start), min(@end, span.end))
  if start < end { Leg { ..self, start, end } } else { none }
}

pub fn Leg.is_uncovered(self) -> Bool { @limit is not none and @escort is none }

// Whether a repair at `now` could still change it. Other legs were planned with the facts of their
// time, so they aren't judged by today's map or calendars.
pub fn Leg.is_to_come(self, now: Minute) -> Bool {
  if @activity == :walking { now <= @start } else { now < @end }
}

// Each leg begins when and where the one before it ends.
pub type Itinerary { pub readonly legs: List<Leg> = [] }
  claim every i in 1..@legs.size { joins(@legs[i - 1], @legs[i]) }

pub Itinerary is store.Row

pub fn Itinerary.new() -> Itinerary { Itinerary {} }

fn joins(earlier: Leg, later: Leg) -> Bool {
  earlier.end == later.start and earlier.to == later.from
}

pub fn Itinerary.add(edit self, take leg: Leg) {
  require @legs.is_empty() or joins(@legs[@legs.size - 1], leg)

  // Merging two stays changes nothing about any minute.
  claim every step: Step {
    takes(@legs, step) == (takes(old @legs, step) or is_step_of(old leg, step))
  }

  if not @legs.is_empty() and is_same_stay(@legs[@legs.size - 1], leg) {
    @legs[@legs.size - 1] = Leg { ..leg, start: @legs[@legs.size - 1].start }
  } else {
    @legs.push(leg)
  }
}

fn is_same_stay(a: Leg, b: Leg) -> Bool {
  a.activity != :walking and (a.activity, a.limit) == (b.activity, b.limit) and a.escort == b.escort
}

// What has happened by `now`. A walk that has begun is in it whole, since nobody can stop, or hand
// over, halfway along a walkway.
pub fn Itinerary.before(self, now: Minute) -> Itinerary {
  // A repair keeps this, and rule 5 compares it, so it has to have all of the past and no more.
  claim every step: Step { takes(result.legs, step) == has_taken(@legs, step, now) }

  var past = Itinerary()
  for leg in @legs {
    if leg.start >= now { break }
    past.add(if leg.activity == :walking { leg } else { Leg { ..leg, end: min(leg.end, now) } })
  }

  past
}

// What a party does in one minute, and who with.
data Step {
  minute: Int,
  from: PlaceId,
  to: PlaceId,
  activity: Activity,
  limit: Limit?,
  escort: Text?,
}

spec fn is_step_of(leg: Leg, step: Step) -> Bool {
  leg.start <= step.minute < leg.end
    and (leg.from, leg.to, leg.activity) == (step.from, step.to, step.activity)
    and (leg.limit, leg.escort) == (step.limit, step.escort)
}

spec fn takes(legs: [Leg], step: Step) -> Bool {
  any leg in legs { is_step_of(leg, step) }
}

spec fn has_taken(legs: [Leg], step: Step, now: Minute) -> Bool {
  any leg in legs {
    is_step_of(leg, step) and (step.minute < now or (leg.activity == :walking and leg.start < now))
  }
}

// What `before` leaves out.
pub fn Itinerary.since(self, now: Minute) -> List<Leg> {
  @legs.filter_map(leg => {
    if leg.activity == :walking and leg.start < now { return none }
    leg.within(Span { start: now, end: leg.end })
  })
}

// The runs of legs that `escort` leads without a break.
pub fn Itinerary.stints_of(self, escort: Text) -> List<List<Leg>> {
  claim result.all(stint => stint.all(leg => leg.escort == escort))
  claim every leg in @legs { leg.escort != escort or result.any(stint => stint.has(leg)) }

  var stints = List<List<Leg>>()
  for at, leg in @legs {
    if leg.escort != escort { continue }
    if at == 0 or @legs[at - 1].escort != escort { stints.push([]) }
    stints[stints.size - 1].push(leg)
  }

  stints
}

// Rule 1: each minute of a visit is in exactly one leg, and so has one escort at most.
pub proof fn one_leg_each_minute(itinerary: Itinerary, minute: Int) {
  claim itinerary.legs.count(leg => leg.covers(minute))
    == if is_during(itinerary.legs, minute) { 1 } else { 0 }

  count_in_chain(itinerary.legs, minute)
}

spec fn is_during(legs: [Leg], minute: Int) -> Bool {
  legs.size > 0 and legs[0].start <= minute < legs[legs.size - 1].end
}

proof fn count_in_chain(legs: [Leg], minute: Int) {
  require every i in 1..legs.size { legs[i - 1].end == legs[i].start }
  claim legs.count(leg => leg.covers(minute)) == if is_during(legs, minute) { 1 } else { 0 }
  claim if legs.size > 0 { legs[0].start < legs[legs.size - 1].end }

  if legs.size > 0 { count_in_chain(legs[..legs.size - 1], minute) }
}

// The runs of minutes that the party spends outside the public areas with no escort.
pub fn Itinerary.gaps(self) -> List<Span> {
  // Rule 1: a minute is reported if, and only if, it needs an escort and has none.
  claim every minute: Int { is_reported(result, minute) == is_alone(@legs, minute) }

  var gaps = List<Span>()
  for leg in @legs {
    invariant every gap in gaps { gap.start < gap.end }

    if not leg.is_uncovered() { continue }
    if not gaps.is_empty() and gaps[gaps.size - 1].end == leg.start {
      gaps[gaps.size - 1].end = leg.end
    } else {
      gaps.push(Span { start: leg.start, end: leg.end })
    }
  }

  gaps
}

pub spec fn is_reported(gaps: [Span], minute: Int) -> Bool {
  gaps.any(gap => gap.start <= minute < gap.end)
}

pub spec fn is_alone(legs: [Leg], minute: Int) -> Bool {
  legs.any(leg => leg.start <= minute < leg.end and leg.limit is not none and leg.escort is none)
}

// A change of escort. `from` or `to` is none where the party is on its own, before or after.
pub data Handover { minute: Minute, place: PlaceId, from: Text?, to: Text? }

pub fn Itinerary.handovers(self) -> List<Handover> {
  // Rule 2: at a handover, one escort has just brought the party to the place, and the other takes
  // it on from there.
  claim every handover in result { is_in_person(handover, @legs) }
  claim every handover in result { is_a_change(handover, @legs) }

  // Nobody takes a party on or gives it up without a handover.
  claim every i in 0..@legs.size { is_announced(result, @legs, i) }
  claim if @legs.last() is some(last) and last.escort is not none {
    result.any(it => it.minute == last.end and it.from == last.escort and it.to is none)
  }

  var handovers = List<Handover>(), escort: Text? = none
  for at, leg in @legs {
    invariant escort == escort_before(@legs, at)

    if leg.escort != escort {
      handovers.push(Handover { minute: leg.start, place: leg.from, from: escort, to: leg.escort })
    }

    escort = leg.escort
  }

  if @legs.last() is some(last) and escort is not none {
    handovers.push(Handover { minute: last.end, place: last.to, from: escort, to: none })
  }

  handovers
}

spec fn is_in_person(handover: Handover, legs: [Leg]) -> Bool {
  Handover { minute, place, from, to } = handover
  (from is none or legs.any(leg => leg.escort == from and leg.end == minute and leg.to == place))
    and (to is none
      or legs.any(leg => leg.escort == to and leg.start == minute and leg.from == place))
}

spec fn escort_before(legs: [Leg], i: Int) -> Text? {
  if 0 < i <= legs.size { legs[i - 1].escort } else { none }
}

spec fn is_a_change(handover: Handover, legs: [Leg]) -> Bool {
  Handover { minute, from, to, .. } = handover
  is_at_start = any i in 0..legs.size {
    legs[i].start == minute and escort_before(legs, i) == from and legs[i].escort == to
  }

  is_at_end =
    legs.last() is some(last) and last.end == minute and last.escort == from and to is none
  from != to and (is_at_start or is_at_end)
}

spec fn is_announced(handovers: [Handover], legs: [Leg], i: Int) -> Bool {
  leg = legs.get(i) else return false
  from = escort_before(legs, i)
  from == leg.escort
    or handovers.any(it => it.minute == leg.start and it.from == from and it.to == leg.escort)
}
