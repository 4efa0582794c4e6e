// Keeps each attendee in their meetings, so that they aren't sent to escort someone else.
part of planner

// What's left of a meeting, from the minute at which it first has guests.
data Sitting {
  visit: Size,
  meeting: Meeting,
  start: Minute,

  // The legs that a finished plan leaves uncovered in it, each with its number of visitors.
  gaps: List<(Leg, Size)> = [],
}

// The sittings of the plan that's being made.
fn Planner.sittings(self) -> List<Sitting> {
  var sittings = Map<(Size, PlaceId, Minute), Sitting>()
  for task in @tasks {
    :meeting(meeting) = task.purpose else continue
    (visit, start) = (task.visit, task.legs[0].start)
    edit sitting = sittings.get_or_insert_by((visit, meeting.room, meeting.start), () => {
      Sitting { visit, meeting, start }
    })

    sitting.start = min(sitting.start, start)
  }

  sittings.values()
}

// Gives attendees the seats that they had when `planned` was made, which was at `now`.
fn Planner.seat_as_in(edit self, planned: [Visit], effort: Int) {
  var sittings = List<Sitting>()
  for at, visit in planned {
    for number, meeting in visit.meetings {
      var sitting = Sitting { visit: at, meeting, start: meeting.end }
      for party in visit.parties {
        for leg in visit.parts_in(number, party.itinerary.legs, @now) {
          sitting.start = min(sitting.start, leg.start)
          if leg.is_uncovered() { sitting.gaps.push((leg, party.guests.size)) }

          // Someone who has a party already may have had no room for the one in a gap.
          id = @agenda_ids.get(leg.escort else continue) else continue
          @agendas[id].add_duty(leg, party.guests.size)
        }
      }

      if sitting.start < meeting.end { sittings.push(sitting) }
    }
  }

  @locate_people(sittings, effort)
}

// Works out where everyone is at `now`, and seats the attendees from when they can be there. If two
// meetings want someone, they stay with their guests, or keep a seat that's held for them. After
// that, they're in the one that has been going longer, or else was booked first.
fn Planner.locate_people(edit self, take sittings: List<Sitting>, effort: Int) {
  @add_past()
  @allow_effort(effort)
  now = @now
  sittings.sort_by(it => (min(it.meeting.start, now), it.visit, it.start))

  // These come before `locate`, since they need no more notice.
  @seat(sittings, (agenda, meeting, leg) => {
    if meeting.start < now and agenda.stays_in(meeting.room, now) { [leg] } else { [] }
  })

  @seat(sittings, (agenda, meeting, leg) => {
    if meeting.start < now { agenda.expect_in(meeting.room, now) }
    agenda.held_parts(leg)
  })

  for edit agenda in @agendas { agenda.locate(edit @walker, now) }
  @seat(sittings, (_, _, leg) => [leg])
}

// Seats each attendee for as much as they can be of the `wanted` parts of each sitting.
fn Planner.seat(
  edit self,
  sittings: [Sitting],
  wanted: fn(edit Agenda, Meeting, Leg) -> List<Leg>,
) {
  for Sitting { meeting, start, gaps, .. } in sittings {
    if @is_spent() { return }
    leg = transfer.stay(@walker.site, :meeting, meeting.room, start, meeting.end)
    for id in @agendas_of(meeting.attendees) {
      for part in wanted(edit @agendas[id], meeting, leg) {
        @agendas[id].attend(edit @walker, part, gaps)
      }
    }
  }
}
