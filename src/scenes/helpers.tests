// Helpers for the tests that run the real server on a simulated network, disk and clock. A scene
// starts on 2027-03-01, just after 09:00 UTC.
import json { Json }
import server/scenarios { Call, TestClient, anonymous, as_user, wait }
import /src/clock { ClockTime, Minute, Now }
import /src/main
import /src/samples { sample_map }

const today = "2027-03-01"
const admin_settings: List<Text> = ["ADMIN_NAME=admin", "ADMIN_PASSWORD=admin password"]

pub const oak_profile = `"desk": "oak", "areas": ["offices"]`
pub const plain_profile = `"desk": "hall", "areas": ["offices"]`
pub const receptionist_profile = `"desk": "lobby", "areas": [], "is_receptionist": true`
const volunteer_profile = `"desk": "hall", "areas": ["offices"], "is_volunteer": true`

pub fn with_server(scene: fn()) { scenarios.run(main.main, settings: admin_settings, scene) }

pub fn log_in(name: Str) -> TestClient {
  as_user(name)
    .with_login(anonymous().post("/login", "name={name}&password={name}+password", :form))
}

// Sends a map, and returns the admin.
pub fn set_up_site(map: Str = sample_map) -> TestClient {
  admin = log_in("admin")
  expect admin.put("/site", map).status() == 204
  admin
}

// Adds an employee, and logs them in. `profile` has the members of a JSON object.
pub fn hire(admin: TestClient, name: Str, profile: Str = plain_profile) -> TestClient {
  body = "\{\"name\": \"{name}\", \"password\": \"{name} password\", {profile}}"
  expect admin.post("/employees", body).status() == 201
  log_in(name)
}

// A private place that the small map may have, and how many minutes it is beyond oak.
pub table Wing | area: Str | minutes: Int {
  lab          | "labs"    | 2
  annex        | "offices" | 20
}

pub data Way is Json { from: Text, to: Text, minutes: Int }

// Oak is in the offices, `to_oak` minutes from the lobby and 1 from the cafe, which is a lounge.
// `limit` is the offices', and the labs allow 2 visitors for each escort.
pub fn small_map(
  wing: Wing? = none,
  to_oak: Int = 3,
  limit: Int = 4,
  time_zone: Str = "UTC",
  shortcuts: List<Way> = [],
) -> Text {
  var ways = shortcuts + [
    Way { from: "lobby", to: "oak", minutes: to_oak },
    Way { from: "oak", to: "cafe", minutes: 1 },
  ]
  var beyond = ""
  if wing is some(place) {
    beyond = ", \{\"name\": \"{place.name}\", \"area\": \"{place.area}\"}"
    ways.push(Way { from: "oak", to: place.name, minutes: place.minutes })
  }

  """
    \{"time_zone": "{time_zone}", "lobby": "lobby",
     "areas": [\{"name": "front", "is_public": true},
               \{"name": "offices", "visitors_per_escort": {limit}},
               \{"name": "labs", "visitors_per_escort": 2}],
     "places": [\{"name": "lobby", "area": "front"}, \{"name": "oak", "area": "offices"},
                \{"name": "cafe", "area": "front", "is_lounge": true}{beyond}],
     "walkways": {json.encode(ways)}}
    """
}

// Ann hosts, and Rex is at reception.
pub data Office { admin: TestClient, ann: TestClient, vic: TestClient, rex: TestClient }

fn Office.new(map: Str, ann_profile: Str, vic_profile: Str) -> Office {
  admin = set_up_site(map)
  Office {
    admin,
    ann: hire(admin, "ann", ann_profile),
    vic: hire(admin, "vic", vic_profile),
    rex: hire(admin, "rex", receptionist_profile),
  }
}

// On the sample map, Ann's and Vic's desks are in the hall, and he volunteers.
pub fn set_up_office() -> Office { Office(sample_map, plain_profile, volunteer_profile) }

// On a small map, their desks are in oak, and neither volunteers. Only Ann may enter the labs.
pub fn set_up_small_office(map: Str = small_map()) -> Office {
  Office(map, `"desk": "oak", "areas": ["offices", "labs"]`, oak_profile)
}

data SentMeeting is Json { room: Text, start: Text, end: Text, attendees: List<Text> }

pub const morning = "oak 10:00 11:00 ann"
pub const afternoon = "oak 13:00 14:00 vic"

// On the sample map, either of these leaves time for the cafe after `morning`.
pub const in_elm = "elm 11:30 12:00"
pub const at_bench = "bench 11:30 12:00"

// The body of a booking. Each meeting is its room, start, end and attendees.
pub fn booking_of(
  meetings: [Str] = [morning, afternoon],
  arrives: Str = "09:45",
  guests: Str = "Gil Hana Ivo",
  date: Str = today,
) -> Text {
  sent = meetings.map(meeting => {
    words = meeting.words().map(word => Text(word))
    SentMeeting { room: words[0], start: words[1], end: words[2], attendees: words[3..] }
  })

  json.object()
    .put("date", date)
    .put("arrives", arrives)
    .put("guests", guests.words().map(word => Text(word)))
    .put("meetings", sent)
    .finish()
}

pub const sample_booking = booking_of([morning, in_elm], guests: "Gil Hana")
pub const one_meeting = booking_of([morning], guests: "Gil Hana")
pub const two_meetings = booking_of([morning, "oak 13:00 14:00 ann"])

pub data ShownLeg { start: Text, end: Text, activity: Text, to: Text, escort: Text? }
data ShownParty { legs: List<ShownLeg> }
data ShownVisit is Json { parties: List<ShownParty> }

pub fn ShownLeg.covers(self, minute: Minute) -> Bool { @start <= clock.show(minute) < @end }

// The legs of a visit's first party.
pub fn Office.itinerary(self, visit: Str) -> List<ShownLeg> {
  json.decode<ShownVisit>(@rex.get(visit).body).parties[0].legs
}

// The same, as in "09:57-10:00 walking oak ann".
pub fn Office.legs(self, visit: Str) -> List<Text> {
  @itinerary(visit).map(leg => {
    "{leg.start}-{leg.end} {leg.activity} {leg.to}" + (leg.escort.map(name => " {name}") else "")
  })
}

pub fn Office.duty_count(self, name: Str, date: Str = today) -> Int {
  @rex.get("/days/{date}/employees/{name}/duties").int_at("duties.size")
}

// The `meetings` of each of someone's duties today, as JSON.
pub fn Office.meetings_led(self, name: Str) -> List<Text> {
  list = @rex.get("/days/{today}/employees/{name}/duties")
  List.filled_by(list.int_at("duties.size"), at => list.json_at("duties.{at}.meetings"))
}

// The paths of a day's visits.
pub fn Office.visits(self, date: Str = today) -> List<Text> {
  day = @rex.get("/days/{date}/visits")
  List.filled_by(day.int_at("visits.size"), at => "/visits/{day.text_at("visits.{at}.id")}")
}

// Sends a request about a visit. Returns "ok", "404", the field at fault for a 400, or the code of
// a 409. A refusal has to leave the plan as it was.
fn Office.answer_to(self, request: Call, visit: Str) -> Text {
  before = @rex.get(visit).body
  reply = request.send()
  if reply.status() == 200 { return "ok" }

  expect @rex.get(visit).body == before
  if reply.status() == 404 { return "404" }
  if reply.status() == 400 { return reply.text_at("field") }

  expect reply.status() == 409
  reply.text_at("error")
}

// Ann sends a new booking for her visit. It returns what `answer_to` does.
pub fn Office.change(self, visit: Str, booking: Str) -> Text {
  @answer_to(@ann.new_request("PUT", visit, booking), visit)
}

// Waits until the clock next shows `time`.
pub fn wait_until(time: Str) {
  wanted = ClockTime.read(time) else panic("it's a time")
  wait(1m * (wanted.minute - Now.at(Clock.now(), "UTC").minute).floor_mod(1_440))
}

// Returns the new visit's path.
pub fn book(host: TestClient, booking: Str = sample_booking) -> Text {
  "/visits/{host.post("/visits", booking).text_at("id")}"
}

// Ann hosts Gil in the small office. Bob and Cat have desks in oak, and haven't volunteered.
pub data GilsVisit { office: Office, bob: TestClient, cat: TestClient, path: Text }

pub fn book_gil(meetings: [Str] = ["oak 10:00 11:00 bob"], map: Str = small_map()) -> GilsVisit {
  office = set_up_small_office(map)
  (bob, cat) = (hire(office.admin, "bob", oak_profile), hire(office.admin, "cat", oak_profile))
  path = book(office.ann, booking_of(meetings, guests: "Gil"))
  GilsVisit { office, bob, cat, path }
}

pub fn Office.move_to_annex(self, name: Str) {
  expect @admin.put("/employees/{name}", `{"desk": "annex", "areas": ["offices"]}`).status() == 200
}

data SentWithdrawal is Json { start: Text?, end: Text? }

// Reception withdraws someone, by default from now until 24:00.
pub fn Office.withdraw(self, name: Str, start: Text? = none, end: Text? = none, date: Str = today) {
  body = json.encode(SentWithdrawal { start, end })
  expect @rex.post("/days/{date}/employees/{name}/withdrawals", body).status() == 201
}

pub fn Office.clear_withdrawals(self, name: Str, date: Str = today) {
  expect @rex.delete("/days/{date}/employees/{name}/withdrawals").status() == 204
}

data SentEntry is Json { start: Text, end: Text, place: Text? }

// Replaces someone's calendar for today. Each entry is its start, its end and any place.
pub fn Office.save_calendar(self, name: Str, busy: [Str] = []) {
  entries = busy.map(entry => {
    words = entry.words().map(word => Text(word))
    SentEntry { start: words[0], end: words[1], place: words.get(2) }
  })

  body = json.object().put("busy", entries).finish()
  expect @rex.put("/days/{today}/employees/{name}/calendar", body).status() == 204
}

// Bob and Cat both attend, and he hands Gil over to her at 10:30.
pub fn book_gil_with_handover() -> GilsVisit {
  gil = book_gil(["oak 10:00 11:00 bob cat"])
  gil.office.save_calendar("cat", ["09:00 10:30"])
  gil.office.withdraw("bob", "10:30")
  expect gil.office.list().has("10:30 oak bob>cat")
  gil
}

// The body of a report.
pub fn ending_at(minute: Minute) -> Text { json.object().put("end", clock.show(minute)).finish() }

// Reports that one of Gil's meetings will run until `end`. It returns what `answer_to` does.
pub fn GilsVisit.report(self, sender: TestClient, end: Str, number: Size = 0) -> Text {
  body = json.object().put("end", end).finish()
  @office.answer_to(sender.new_request("POST", "{@path}/meetings/{number}/overrun", body), @path)
}

data Handover { time: Text, place: Text, from: Text?, to: Text? }
data Period { start: Text, end: Text }
data HandoverList is Json { handovers: List<Handover>, uncovered: List<Period> }

// Reception's list for a day, as in "10:00 oak vic>ann", and then as in "uncovered 10:30-10:35".
pub fn Office.list(self, date: Str = today) -> List<Text> {
  list = json.decode<HandoverList>(@rex.get("/days/{date}/handovers").body)
  list.handovers.map(it => "{it.time} {it.place} {it.from else ""}>{it.to else ""}")
    + list.uncovered.map(gap => "uncovered {gap.start}-{gap.end}")
}

data Withdrawals is Json { withdrawals: List<Period> }

// Someone's withdrawals, as in "10:00-10:30".
pub fn Office.withdrawals(self, name: Str, date: Str = today) -> List<Text> {
  json.decode<Withdrawals>(@rex.get("/days/{date}/employees/{name}/withdrawals").body).withdrawals
    .map(it => "{it.start}-{it.end}")
}
