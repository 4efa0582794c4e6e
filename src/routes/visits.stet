// Booking a visit, and reading its plan.
import server/http { Created, Reply, Request, Response, SignedIn }
import server/verbs { Verbs }
import /src/access
import /src/booking { Booking }
import /src/state { database }
import /src/views { VisitView }

pub fn add_routes(edit router: http.Router<Text>) {
  router.write("POST /visits", book)
  router.read("GET /visits/:id", show)
}

fn book(caller: SignedIn<Text>, request: Request, booking: Booking) -> Response {
  database.write(request, caller, (state, tx) => {
    host = access.viewer_for(state, caller).as_host()
    id = tx.new_id()
    now = state.now(tx.now)
    planned = state.put_visit(id, booking.to_visit(state, host, now), now)
    Created(VisitView.of(state.required_site(), id, planned)).respond()
  })
}

fn show(caller: SignedIn<Text>, request: Request, id: Str) -> VisitView {
  database.read(request, state => {
    visit = access.viewer_for(state, caller).visit(state, id)
    VisitView.of(state.required_site(), id, visit)
  })
}
