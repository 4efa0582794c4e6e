// One day's plan, as reception, a host and an escort each need it.
import error
import json { Json }
import time
import server/http { Request, SignedIn }
import server/verbs { Verbs }
import /src/access { Viewer }
import /src/clock { show }
import /src/names { Name }
import /src/state { database, State }
import /src/views { DutyList, HandoverList }

pub fn add_routes(edit router: http.Router<Text>) {
  router.read("GET /days/:date/handovers", list_handovers)
  router.read("GET /days/:date/visits", list_visits)
  router.read("GET /days/:date/employees/:name/duties", list_duties)
}

fn list_handovers(caller: SignedIn<Text>, request: Request, date: time.Date) -> HandoverList {
  moment = Clock.now()
  database.read(
    request,
    state => handover_list(state, access.viewer_for(state, caller), date, moment),
  )
}

fn handover_list(state: State, viewer: Viewer, date: time.Date, moment: Moment) -> HandoverList {
  // Reception, and nobody else, gets the list for the whole day.
  claim succeeds == (viewer.is_reception and state.site() is not none)
  claim if succeeds {
    state.site() is some(known) and result == HandoverList.of(known, state.day(date, moment))
  }

  viewer.permit_reception()
  HandoverList.of(state.required_site(), state.day(date, moment))
}

data VisitSummary { id: Text, host: Text, arrives: Text, guests: List<Text>, is_covered: Bool }
data VisitList is Json { visits: List<VisitSummary> }

fn list_visits(caller: SignedIn<Text>, request: Request, date: time.Date) -> VisitList {
  moment = Clock.now()
  database.read(request, state => {
    visits = access.viewer_for(state, caller).visits(state, date, moment)
    VisitList {
      visits: visits.map(((id, visit)) => VisitSummary {
        id,
        host: visit.host,
        arrives: show(visit.arrives),
        guests: visit.guests(),
        is_covered: visit.parties.all(party => party.itinerary.gaps().is_empty()),
      }),
    }
  })
}

fn list_duties(caller: SignedIn<Text>, request: Request, date: time.Date, name: Name) -> DutyList {
  moment = Clock.now()
  database.read(request, state => {
    duties = access.viewer_for(state, caller).duties(state, date, name, moment)
    if not state.employees.has(name) { fail error.not_found() }
    DutyList.of(state.required_site(), duties)
  })
}
