// Booking a visit, reading its plan, and changing it as the day goes.
import error
import json { Json }
import server/http { Created, Reply, Request, Response, SignedIn }
import server/verbs { Verbs }
import /src/access { Viewer }
import /src/booking { Booking }
import /src/clock { ClockTime }
import /src/overrun
import /src/requests { invalid }
import /src/state { database, State }
import /src/views { DutyList, VisitView }
import /src/visit { Visit }
import /src/visit_change

pub fn add_routes(edit router: http.Router<Text>) {
  router.write("POST /visits", book)
  router.read("GET /visits/:id", show)
  router.write("PUT /visits/:id", change)
  router.write("POST /visits/:id/meetings/:number/overrun", run_long)
  router.write("POST /visits/:id/end", end_early)
  router.write("DELETE /visits/:id", cancel)
}

fn book(caller: SignedIn<Text>, request: Request, booking: Booking) -> Response {
  database.write(request, caller, (state, tx) => {
    host = access.viewer_for(state, caller).as_host()
    id = tx.new_id()
    now = state.now(tx.now)
    planned = state.put_visit(id, booking.to_visit(state, host, now), now)
    check_room_in_day(state.day(booking.date, tx.now).map(((_, visit)) => visit))
    Created(VisitView.of(state.required_site(), id, planned)).respond()
  })
}

const max_guests_per_day = 1_000
const max_legs_per_day = 100_000

// These quotas bound the work of a repair. Only a booking, new or changed, is refused for them, and
// never a repair, so a new map can take a day up to a leg for each guest and minute.
fn check_room_in_day(visits: [Visit]) {
  guests = visits.sum(visit => visit.parties.sum(party => party.guests.size))
  legs = visits.sum(visit => visit.parties.sum(party => party.itinerary.legs.size))
  if guests > max_guests_per_day or legs > max_legs_per_day {
    fail error.conflict("that day has no room for this visit", code: "day_is_full")
  }
}

fn show(caller: SignedIn<Text>, request: Request, id: Str) -> VisitView {
  moment = Clock.now()
  database.read(request, state => {
    visit = as_shown(state, access.viewer_for(state, caller), id, moment)
    VisitView.of(state.required_site(), id, visit)
  })
}

// The visit with its plan up to date, even if its day is waiting for a repair.
fn as_shown(state: State, viewer: Viewer, id: Str, moment: Moment) -> Visit {
  date = viewer.visit(state, id).date
  (_, visit) = viewer.visits(state, date, moment).first_where(row => row.0 == id)
    else panic("a visit is among its day's")
  visit
}

fn change(
  caller: SignedIn<Text>,
  request: Request,
  id: Str,
  body: http.Later<Booking>,
) -> Response {
  database.write(request, caller, (state, tx) => {
    var visit = as_shown(state, access.viewer_for(state, caller), id, tx.now)
    now = state.now(tx.now)
    if visit_change.applied(state, visit, body.read(), now) is some(changed) {
      visit = state.change_visit(id, changed, now)
      check_room_in_day(state.day(visit.date, tx.now).map(((_, other)) => other))
    }

    http.json_of(200, VisitView.of(state.required_site(), id, visit))
  })
}

data Overrun is Json { end: ClockTime }

fn run_long(
  caller: SignedIn<Text>,
  request: Request,
  id: Str,
  number: Size,
  report: Overrun,
) -> Response {
  database.write(request, caller, (state, tx) => {
    viewer = access.viewer_for(state, caller)
    date = viewer.permit_report(state, id, number, tx.now)
    now = state.now(tx.now)
    _ = requests.open_day(now, date)

    planned = state.run_long(id, number, report.end.minute, now) catch refusal {
      fail overrun_error(refusal)
    }

    known = state.required_site()
    match viewer.extract(id, planned) {
      :whole(visit) => http.json_of(200, VisitView.of(known, id, visit))
      :duties(duties) => http.json_of(200, DutyList.of(known, duties))
    }
  })
}

fn overrun_error(refusal: overrun.Refusal) -> error.Error {
  match refusal {
    :not_later => invalid("end", "must be later than the meeting's end")
    :already_over => invalid("end", "has passed")
    :reported_too_late =>
      error.conflict("it ended over {overrun.max_report_delay} minutes ago", code: "too_late")
    :guests_not_there => error.conflict("the guests missed that meeting", code: "missed")
    :visit_ended => error.conflict("that visit has been ended", code: "ended")
  }
}

fn end_early(caller: SignedIn<Text>, request: Request, id: Str) -> Response {
  database.write(request, caller, (state, tx) => {
    var visit = access.viewer_for(state, caller).visit(state, id)
    now = state.now(tx.now)
    minute = requests.open_day(now, visit.date)
    if minute <= visit.arrives { fail error.conflict("cancel it instead", code: "not_begun") }

    visit.cut_short(minute)
    planned = state.put_visit(id, visit, now)
    http.json_of(200, VisitView.of(state.required_site(), id, planned))
  })
}

// Once the guests may be in the building, removing their visit would leave them with nobody.
fn cancel(caller: SignedIn<Text>, request: Request, id: Str) -> Response {
  database.write(request, caller, (state, tx) => {
    visit = access.viewer_for(state, caller).visit(state, id)
    now = state.now(tx.now)
    if requests.open_day(now, visit.date) > visit.arrives {
      fail error.conflict("end it instead, so that its guests are walked out", code: "has_begun")
    }

    state.remove_visit(id, now)
    http.empty(204)
  })
}
