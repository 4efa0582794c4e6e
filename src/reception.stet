// The list that reception works from, with a day's handovers and gaps.
import ./clock { Span }
import ./itinerary { Handover, Itinerary, is_alone }
import ./site { PlaceId }
import ./visit { Party, Visit }

pub data ListedHandover { visit: Text, guests: List<Text>, handover: Handover }

// `place` is where the guests are when it starts.
pub data ListedGap { visit: Text, guests: List<Text>, span: Span, place: PlaceId }

// `day` has each visit with its id.
pub fn handovers(day: [(Text, Visit)]) -> List<ListedHandover> {
  // Every party's handovers are listed, each once, with nothing else and in order of time.
  claim every row in day {
    every party in row.1.parties {
      every handover in party.itinerary.handovers() {
        result.has(ListedHandover { visit: row.0, guests: party.guests, handover })
      }
    }
  }

  claim every listed in result {
    any row in day {
      any party in row.1.parties {
        row.0 == listed.visit
          and party.guests == listed.guests
          and party.itinerary.handovers().has(listed.handover)
      }
    }
  }

  claim result.size == day.sum(row => row.1.parties.sum(party => party.itinerary.handovers().size))
  claim every i in 1..result.size { result[i - 1].handover.minute <= result[i].handover.minute }

  var list = List<ListedHandover>()
  for (id, visit) in day {
    for party in visit.parties {
      list.append(party.itinerary.handovers()
        .map(handover => ListedHandover { visit: id, guests: party.guests, handover }))
    }
  }

  list.sort_by_int(listed => listed.handover.minute)
  list
}

pub fn gaps(day: [(Text, Visit)]) -> List<ListedGap> {
  // Rule 1: each minute that a party needs an escort and has none is listed.
  claim every row in day {
    every party in row.1.parties {
      every minute: Int {
        if is_alone(party.itinerary.legs, minute) { is_listed(result, row.0, party, minute) }
      }
    }
  }

  // No other minute is, and reception is sent to the right place.
  claim every gap in result {
    any row in day {
      row.0 == gap.visit and any party in row.1.parties { is_gap_of(party, gap) }
    }
  }

  claim every i in 1..result.size { result[i - 1].span.start <= result[i].span.start }

  var list = List<ListedGap>()
  for (id, visit) in day {
    for party in visit.parties { list.append(gaps_of(id, party)) }
  }

  list.sort_by_int(gap => gap.span.start)
  list
}

pub fn gaps_of(id: Text, party: Party) -> List<ListedGap> {
  claim every minute: Int {
    if is_alone(party.itinerary.legs, minute) { is_listed(result, id, party, minute) }
  }

  claim every gap in result { gap.visit == id and is_gap_of(party, gap) }

  legs = party.itinerary.legs
  party.itinerary.gaps().map(span => {
    first = legs.first_where(leg => leg.start == span.start) else panic("a gap starts with a leg")
    ListedGap { visit: id, guests: party.guests, span, place: first.from }
  })
}

spec fn is_listed(list: [ListedGap], id: Text, party: Party, minute: Int) -> Bool {
  any gap in list {
    gap.visit == id and gap.guests == party.guests and gap.span.start <= minute < gap.span.end
  }
}

spec fn is_gap_of(party: Party, gap: ListedGap) -> Bool {
  legs = party.itinerary.legs
  party.guests == gap.guests
    and legs.any(leg => leg.start == gap.span.start and leg.from == gap.place)
    and every minute in gap.span.start..gap.span.end { is_alone(legs, minute) }
}
