// Checks that a day's itineraries, taken together, ask nothing impossible of an escort. It shares
// no code with the planner, and is proved to accept exactly what rules 2 and 3 allow.
import ./itinerary { Activity, Leg }
import ./site { PlaceId }
import ./visit { Party }

// Where someone is during a leg. Two walks are only together if they keep step all the way.
data Position { activity: Activity, from: PlaceId, to: PlaceId, walk_times: (Int, Int)? }

fn position(leg: Leg) -> Position {
  walk_times = if leg.activity == :walking { some((Int(leg.start), Int(leg.end))) } else { none }
  Position { activity: leg.activity, from: leg.from, to: leg.to, walk_times }
}

spec fn leads(escort: Text, leg: Leg, minute: Int) -> Bool {
  leg.escort == escort and leg.start <= minute < leg.end
}

// Rule 2: all that an escort leads at one minute is in one place, or on one walk.
pub spec fn nobody_is_in_two_places(parties: [Party]) -> Bool {
  every one in parties {
    every other in parties {
      every a in one.itinerary.legs {
        every b in other.itinerary.legs {
          if a.escort is not none and a.escort == b.escort and a.start < b.end and b.start < a.end {
            a.from == b.from
              and a.to == b.to
              and a.activity == b.activity
              and (a.activity != :walking or (a.start == b.start and a.end == b.end))
          }
        }
      }
    }
  }
}

// Rule 3: at each minute of each leg, its escort's visitors are within its limit.
pub spec fn nobody_leads_too_many(parties: [Party]) -> Bool {
  every party in parties {
    every leg in party.itinerary.legs {
      if leg.escort is some(escort) and leg.limit is some(limit) {
        every minute in leg.start..leg.end { visitors_led(parties, escort, minute) <= limit }
      }
    }
  }
}

pub spec fn visitors_led(parties: [Party], escort: Text, minute: Int) -> Int {
  parties.sum(party => led_in(party.itinerary.legs, party.guests.size, escort, minute))
}

spec fn led_in(legs: [Leg], visitors: Int, escort: Text, minute: Int) -> Int {
  legs.sum(leg => if leads(escort, leg, minute) { visitors } else { 0 })
}

pub fn is_possible(parties: [Party]) -> Bool {
  claim if result { nobody_is_in_two_places(parties) }
  claim if result { nobody_leads_too_many(parties) }

  // A refusal fails somebody's request, so a plan that keeps both rules is never refused.
  claim if nobody_is_in_two_places(parties) and nobody_leads_too_many(parties) { result }

  tally = Tally.of(parties)

  // The tally's totals are the ones that rule 3 speaks of.
  prove every party in parties {
    every leg in party.itinerary.legs {
      if tally.allows(leg) and leg.escort is some(escort) and leg.limit is some(limit) {
        every minute in leg.start..leg.end {
          tally.visitors(escort, minute) <= limit and visitors_led(parties, escort, minute) <= limit
        }
      }
    }
  }

  parties.all(party => party.itinerary.legs.all(leg => tally.allows(leg)))
}

// What each escort is doing at each minute. If their legs disagree, it has one of the positions.
type Tally { minutes: Map<(Text, Int), Load> = Map() }
data Load { position: Position, visitors: Int }

spec fn Tally.visitors(self, escort: Text, minute: Int) -> Int {
  @minutes.get((escort, minute))?.visitors else 0
}

spec fn Tally.position(self, escort: Text, minute: Int) -> Position? {
  @minutes.get((escort, minute))?.position
}

// Whether `found` is the position of one of the escort's legs at that minute, or none if they have
// no such leg.
spec fn is_among(found: Position?, legs: [Leg], escort: Text, minute: Int) -> Bool {
  if found is none {
    every leg in legs { not leads(escort, leg, minute) }
  } else {
    any leg in legs { leads(escort, leg, minute) and found == position(leg) }
  }
}

fn Tally.of(parties: [Party]) -> Tally {
  claim every escort: Text {
    every minute: Int {
      result.visitors(escort, minute) == visitors_led(parties, escort, minute)
    }
  }

  claim every escort: Text {
    every minute: Int {
      if result.position(escort, minute) is none {
        every party in parties { is_among(none, party.itinerary.legs, escort, minute) }
      } else {
        any party in parties {
          is_among(result.position(escort, minute), party.itinerary.legs, escort, minute)
        }
      }
    }
  }

  var tally = Tally {}
  for party in parties { tally.add_legs(party.itinerary.legs, party.guests.size) }

  tally
}

fn Tally.add_legs(edit self, legs: [Leg], visitors: Size) {
  claim every escort: Text {
    every minute: Int {
      @visitors(escort, minute)
        == (old self).visitors(escort, minute) + led_in(legs, visitors, escort, minute)
    }
  }

  claim every escort: Text {
    every minute: Int {
      if (old self).position(escort, minute) is none {
        is_among(@position(escort, minute), legs, escort, minute)
      } else {
        @position(escort, minute) == (old self).position(escort, minute)
      }
    }
  }

  for leg in legs { @add_leg(leg, visitors) }
}

fn Tally.add_leg(edit self, leg: Leg, visitors: Size) {
  claim every escort: Text {
    every minute: Int {
      @visitors(escort, minute)
        == (old self).visitors(escort, minute)
          + if leads(escort, leg, minute) { visitors } else { 0 }
    }
  }

  claim every escort: Text {
    every minute: Int {
      @position(escort, minute)
        == if leads(escort, leg, minute) and (old self).position(escort, minute) is none {
          some(position(leg))
        } else {
          (old self).position(escort, minute)
        }
    }
  }

  name = leg.escort else return
  for at in leg.start..leg.end {
    invariant every escort: Text {
      every minute: Int {
        @visitors(escort, minute)
          == (old self).visitors(escort, minute)
            + if leads(escort, leg, minute) and minute < at { visitors } else { 0 }
      }
    }

    invariant every escort: Text {
      every minute: Int {
        @position(escort, minute)
          == if leads(escort, leg, minute)
              and minute < at
              and (old self).position(escort, minute) is none {
                some(position(leg))
              } else {
                (old self).position(escort, minute)
              }
      }
    }

    @minutes.get_or_insert((name, at), Load {
      position: position(leg),
      visitors: 0,
    }).visitors += visitors
  }
}

fn Tally.allows(self, leg: Leg) -> Bool {
  escort = leg.escort else return true
  every minute in leg.start..leg.end {
    @minutes.get((escort, minute)) is some(load)
      and load.position == position(leg)
      and (leg.limit is none or leg.limit is some(limit) and load.visitors <= limit)
  }
}
