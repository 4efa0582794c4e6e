// Who may do what. Handlers ask these functions, and don't test the caller themselves.
import error
import time
import server/http
import ./clock { Minute }
import ./itinerary { Leg }
import ./state { admin_role, State }
import ./visit { Party, Visit }

// Who is asking. An admin isn't an employee, so has no name, but may do all that reception may.
pub check Viewer { name: Text?, pub readonly is_reception: Bool }

pub fn viewer_for(state: State, caller: http.SignedIn<Text>) -> Viewer {
  claim if succeeds and caller.role < admin_role {
    result.name is some(name)
      and state.employees.row(name) is some(employee)
      and employee.member_id == caller.id
      and not employee.has_left
      and result.is_reception == employee.is_receptionist
  }

  if caller.role >= admin_role { return Viewer { name: none, is_reception: true } }

  (name, employee) = state.employee_with_account(caller.id) else fail not_allowed()
  Viewer { name, is_reception: employee.is_receptionist }
}

// Whether the viewer may see and change what belongs to the employee `owner`.
fn Viewer.may_act_for(self, owner: Str) -> Bool {
  @is_reception or (@name is some(name) and name == owner)
}

pub fn Viewer.permit_for(self, owner: Text) {
  claim succeeds == (@is_reception or @name == owner)

  if not @may_act_for(owner) { fail not_allowed() }
}

pub fn Viewer.permit_reception(self) {
  if not @is_reception { fail not_allowed() }
}

// The name to book a visit under.
pub fn Viewer.as_host(self) -> Text { @name else fail not_allowed() }

// Someone else's visit gets 404, as if it didn't exist.
pub fn Viewer.visit(self, state: State, id: Str) -> Visit {
  claim if succeeds { @is_reception or @name == result.host }
  claim if state.visit(id) is some(found) and (@is_reception or @name == found.host) {
    succeeds and result == found
  }

  claim if fails error.Error(refusal) { identical(refusal, error.not_found()) }

  visit = error.found(state.visit(id))
  if not @may_act_for(visit.host) { fail error.not_found() }
  visit
}

pub fn Viewer.visits(self, state: State, date: time.Date, moment: Moment) -> List<(Text, Visit)> {
  claim @is_reception or result.all(row => @name == row.1.host)
  claim every row in state.day(date, moment) {
    if @is_reception or @name == row.1.host { result.has(row) }
  }

  state.day(date, moment).filter(((_, visit)) => @may_act_for(visit.host))
}

// Lets the viewer report that a meeting is running long, and returns its date. An escort gets no
// more of the visit than that, and anyone else gets 404.
pub fn Viewer.permit_report(
  self,
  state: State,
  id: Text,
  number: Size,
  moment: Moment,
) -> time.Date {
  claim succeeds
    == (state.visit(id) is some(found)
      and number < found.meetings.size
      and (@is_reception
        or @name == found.host
        or (@name is some(name) and state.is_escort_in(id, number, name, moment))))
  claim if succeeds { state.visit(id)?.date == result }
  claim if fails error.Error(refusal) { identical(refusal, error.not_found()) }

  visit = error.found(state.visit(id))
  if number >= visit.meetings.size { fail error.not_found() }
  may_report = @may_act_for(visit.host)
    or (@name is some(name) and state.is_escort_in(id, number, name, moment))
  if not may_report { fail error.not_found() }
  visit.date
}

// What someone may see of a visit.
pub type Extract = whole(Visit) | duties(List<Duty>)

pub fn Viewer.extract(self, id: Text, take visit: Visit) -> Extract {
  claim (result is :whole(_)) == (@is_reception or @name == (old visit).host)
  claim if result is :duties(duties) {
    duties.all(duty => duty.visit == id and duty.legs.all(leg => leg.escort == @name))
      and every party in (old visit).parties {
        every leg in party.itinerary.legs {
          leg.escort != @name or duties.any(duty => duty.legs.has(leg))
        }
      }
  }

  if @may_act_for(visit.host) { return :whole(visit) }

  :duties(duties_in(id, visit, @name else panic("only an admin has no name")))
}

// An unbroken stint with one party. It's all that an escort learns of someone else's visit.
pub data Duty { visit: Text, guests: List<Text>, legs: List<Leg>, meetings: List<LedMeeting> }

// `end` is the meeting's, even if the duty stops sooner.
pub data LedMeeting { number: Size, end: Minute }

pub fn Viewer.duties(
  self,
  state: State,
  date: time.Date,
  escort: Text,
  moment: Moment,
) -> List<Duty> {
  claim if succeeds {
    @is_reception or result.all(duty => duty.legs.all(leg => leg.escort == @name))
  }

  // Nobody is counted on for a leg that they aren't shown.
  claim if @is_reception or @name == escort {
    succeeds and every row in state.day(date, moment) {
      every party in row.1.parties {
        every leg in party.itinerary.legs {
          leg.escort != escort or result.any(duty => duty.visit == row.0 and duty.legs.has(leg))
        }
      }
    }
  }

  @permit_for(escort)
  state.day(date, moment).flat_map(((id, visit)) => duties_in(id, visit, escort))
}

fn duties_in(id: Text, visit: Visit, escort: Text) -> List<Duty> {
  claim result.all(duty => duty.visit == id and duty.legs.all(leg => leg.escort == escort))
  claim result.all(duty => has_its_meetings(duty, visit))
  claim every party in visit.parties {
    every leg in party.itinerary.legs {
      leg.escort != escort or result.any(duty => duty.visit == id and duty.legs.has(leg))
    }
  }

  visit.parties.flat_map(Party { guests, itinerary } => {
    itinerary.stints_of(escort).map(legs => Duty {
      visit: id,
      guests,
      legs,
      meetings: visit.meetings_in(legs)
        .map(number => LedMeeting { number, end: visit.meetings[number].end }),
    })
  })
}

spec fn has_its_meetings(duty: Duty, visit: Visit) -> Bool {
  (every i in 1..duty.meetings.size { duty.meetings[i - 1].number < duty.meetings[i].number })
    and (every led in duty.meetings {
      visit.comes_to(led.number, duty.legs) and visit.meetings.get(led.number)?.end == led.end
    })
    and every number in 0..visit.meetings.size {
      not visit.comes_to(number, duty.legs) or duty.meetings.any(led => led.number == number)
    }
}

fn not_allowed() -> error.Error { error.forbidden(code: "not_allowed") }
