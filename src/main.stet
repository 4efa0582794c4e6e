// A service that books office visits with an unbroken chain of escorts. NOTES.md lists what must
// always hold, and README.md says what makes sure of each rule.

import cores
import settings
import system
import time
import server/auth
import server/config
import server/http
import server/jobs
import server/members
import server/saved_state
import ./routes/accounts
import ./routes/calendars
import ./routes/days
import ./routes/employees
import ./routes/map
import ./routes/visits
import ./state { admin_role, database, State }

// More than the hardest day takes to repair, since the planner limits its own effort.
const planning_time = 30s

// Enough to repair a full day on which every guest is a party of their own, and walks all day.
const planning_memory = 2 << 30

fn add_routes(edit router: http.Router<Text>) {
  accounts.add_routes(edit router)
  router.with(http.Options { cpu: planning_time, memory: planning_memory }, group => {
    map.add_routes(edit group)
    employees.add_routes(edit group)
    calendars.add_routes(edit group)
    visits.add_routes(edit group)
    days.add_routes(edit group)
  })

  router.health("/healthz", () => true)
  router.background(
    () => jobs.when_due(database, state => state.stale_days.times(it => it.due), repair_stale_day)
  )
}

fn repair_stale_day(edit state: State, edit tx: saved_state.Tx, date: time.Date) {
  state.repair(date, state.now(tx.now))
}

fn sign_in(request: http.SignInRequest) -> auth.SignIn<Text> {
  members.identify_caller(request, database.members())
}

fn main() {
  system.private_file_modes()  // so that this machine's other users can't read what it saves
  host = settings.host("HOST") else "127.0.0.1"
  port = settings.port("PORT") else 8080
  http_config = http.Config {
    max_body: 65_536,
    staff_role: admin_role,
    max_background_slice: planning_time,
  }

  // Check the settings first, since opening the data may upgrade it, and that can't be undone.
  http_config.validate(host)
  with saved_state.Store = database.open() {
    members.add_admin_from_env("ADMIN_NAME", "ADMIN_PASSWORD", database, admin_role)
    cores.each(config.core_count(port), _ => {
      http.serve(
        host,
        port,
        http_config,
        sign_in,
        http.coded_errors,
        add_routes,
        store: database.upkeep(),
      )
    })
  }
}
