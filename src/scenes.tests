// Helpers for the tests that run the real server on a simulated network, disk and clock. A scene
// starts on 2027-03-01, just after 09:00 UTC.
import json { Json }
import server/scenarios { TestClient, anonymous, as_user, wait }
import ./clock { ClockTime, Now }
import ./samples { sample_map }

pub const admin_settings: List<Text> = ["ADMIN_NAME=admin", "ADMIN_PASSWORD=admin password"]

pub const plain_profile = `"desk": "hall", "areas": ["offices"]`
pub const receptionist_profile = `"desk": "lobby", "areas": [], "is_receptionist": true`
pub const volunteer_profile = `"desk": "hall", "areas": ["offices"], "is_volunteer": true`

// Two meetings today, with time for the cafe between them.
pub const sample_booking = """
  \{"date": "2027-03-01", "arrives": "09:45", "guests": ["Gil", "Hana"],
   "meetings": [\{"room": "oak", "start": "10:00", "end": "11:00", "attendees": ["ann"]},
                \{"room": "elm", "start": "11:30", "end": "12:00"}]}
  """

pub fn log_in(name: Str) -> TestClient {
  as_user(name)
    .with_login(anonymous().post("/login", "name={name}&password={name}+password", :form))
}

// Sends the sample map, and returns the admin.
pub fn set_up_site() -> TestClient {
  admin = log_in("admin")
  expect admin.put("/site", sample_map).status() == 204
  admin
}

// Adds an employee, and logs them in. `profile` has the members of a JSON object.
pub fn hire(admin: TestClient, name: Str, profile: Str = plain_profile) -> TestClient {
  body = "\{\"name\": \"{name}\", \"password\": \"{name} password\", {profile}}"
  expect admin.post("/employees", body).status() == 201
  log_in(name)
}

// Ann hosts, Vic volunteers and Rex is at reception.
pub data Office { admin: TestClient, ann: TestClient, vic: TestClient, rex: TestClient }

pub fn set_up_office() -> Office {
  admin = set_up_site()
  Office {
    admin,
    ann: hire(admin, "ann"),
    vic: hire(admin, "vic", volunteer_profile),
    rex: hire(admin, "rex", receptionist_profile),
  }
}

// Oak is the only private place. It's 3 minutes from the lobby, and 1 from the cafe.
pub const small_map = """
  \{"time_zone": "UTC", "lobby": "lobby",
   "areas": [\{"name": "front", "is_public": true}, \{"name": "offices", "visitors_per_escort": 4}],
   "places": [\{"name": "lobby", "area": "front"}, \{"name": "oak", "area": "offices"},
              \{"name": "cafe", "area": "front", "is_lounge": true}],
   "walkways": [\{"from": "lobby", "to": "oak", "minutes": 3},
                \{"from": "oak", "to": "cafe", "minutes": 1}]}
  """

pub const one_meeting = """
  \{"date": "2027-03-01", "arrives": "09:45", "guests": ["Gil", "Hana"],
   "meetings": [\{"room": "oak", "start": "10:00", "end": "11:00", "attendees": ["ann"]}]}
  """

pub const two_meetings = """
  \{"date": "2027-03-01", "arrives": "09:45", "guests": ["Gil", "Hana", "Ida"],
   "meetings": [\{"room": "oak", "start": "10:00", "end": "11:00", "attendees": ["ann"]},
                \{"room": "oak", "start": "13:00", "end": "14:00", "attendees": ["ann"]}]}
  """

// On the small map, Ann's desk is in oak, and Vic hasn't volunteered.
pub fn set_up_small_office() -> Office {
  admin = log_in("admin")
  expect admin.put("/site", small_map).status() == 204
  in_oak = `"desk": "oak", "areas": ["offices"]`
  Office {
    admin,
    ann: hire(admin, "ann", in_oak),
    vic: hire(admin, "vic", in_oak),
    rex: hire(admin, "rex", receptionist_profile),
  }
}

// Waits until the clock next shows `time`.
pub fn wait_until(time: Str) {
  wanted = ClockTime.read(time) else panic("it's a time")
  wait(1m * (wanted.minute - Now.at(Clock.now(), "UTC").minute).floor_mod(1_440))
}

// Returns the new visit's path.
pub fn book(host: TestClient, booking: Str = sample_booking) -> Text {
  "/visits/{host.post("/visits", booking).text_at("id")}"
}

data Handover { time: Text, place: Text, from: Text?, to: Text? }
data Period { start: Text, end: Text }
data HandoverList is Json { handovers: List<Handover>, uncovered: List<Period> }

// Reception's list for a day, as in "10:00 oak vic>ann", and then as in "uncovered 10:30-10:35".
pub fn Office.list(self, date: Str = "2027-03-01") -> List<Text> {
  list = json.decode<HandoverList>(@rex.get("/days/{date}/handovers").body)
  list.handovers.map(it => "{it.time} {it.place} {it.from else ""}>{it.to else ""}")
    + list.uncovered.map(gap => "uncovered {gap.start}-{gap.end}")
}

data Withdrawals is Json { withdrawals: List<Period> }

// The withdrawals at `path`, as in "10:00-10:30".
pub fn Office.withdrawals(self, path: Str) -> List<Text> {
  json.decode<Withdrawals>(@rex.get(path).body).withdrawals.map(it => "{it.start}-{it.end}")
}
