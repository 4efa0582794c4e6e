// The map of the site, which an admin sets and every employee may read.
import error
import server/http { Request, Response, SignedIn, Staff }
import server/verbs { Verbs }
import /src/site_map { SiteMap }
import /src/state { database }

pub fn add_routes(edit router: http.Router<Text>) {
  router.read("GET /site", show)
  router.with(http.Options { max_body: 1 << 20 }, group => group.write("PUT /site", set))
}

fn show(_: SignedIn<Text>, request: Request) -> SiteMap {
  database.read(request, state => SiteMap.of(error.found(state.site())))
}

fn set(admin: Staff<Text>, request: Request, map: SiteMap) -> Response {
  database.write(request, admin, (state, tx) => {
    state.set_site(map.to_site(state.site()), tx.now)
    http.empty(204)
  })
}
