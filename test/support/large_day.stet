// Runs the built server on the largest days that it accepts. PROGRAM is the server's path, and URL
// is its address.
import exec
import json { Json }
import random { Rng }
import settings
import tasks
import time
import web

const columns = 20
const place_count = 500
const area_count = 64
const volunteer_count = 500
const password = "a long password"

data Area { name: Text, is_public: Bool, visitors_per_escort: Int? }
data Place { name: Text, area: Text, is_lounge: Bool }
data Walkway { from: Text, to: Text, minutes: Int = 1 }

data SiteMap is Json {
  time_zone: Text,
  lobby: Text,
  areas: List<Area>,
  places: List<Place>,
  walkways: List<Walkway>,
}

data Login is Json { name: Text, password: Text }
data Session is Json { token: Text }

data Employee is Json {
  name: Text,
  password: Text,
  desk: Text,
  areas: List<Text>,
  is_volunteer: Bool,
}

data Entry { start: Text, end: Text, place: Text }
data Calendar is Json { busy: List<Entry> }
data Meeting { room: Text, start: Text, end: Text, attendees: List<Text> }
data Booking is Json { date: time.Date, arrives: Text, guests: List<Text>, meetings: List<Meeting> }
data Booked is Json { id: Text }
data Leg { start: Text, escort: Text? }
data Party { legs: List<Leg> }
data Planned is Json { id: Text, parties: List<Party> }
data LedMeeting { number: Int, end: Text }
data Duty { visit: Text, meetings: List<LedMeeting> }
data DutyList is Json { duties: List<Duty> }
data Handover { time: Text, place: Text, from: Text?, to: Text? }
data Gap { start: Text, end: Text }
data HandoverList is Json { handovers: List<Handover>, uncovered: List<Gap> }

// Checks that a plan survives a kill, with the largest map, the most volunteers and the fullest
// calendars. Each visit is the largest that can be booked.
pub fn run(visit_count: Size) {
  url = settings.url("URL") else panic("URL isn't set")
  date = time.date(Clock.now() + 48h)
  var server = start(), rng = random.new(1)

  admin = log_in(url, "admin")
  send(admin, "PUT", "/site", json.encode(grid(limit: 5)))
  hire_volunteers(admin, date, edit rng)

  host = log_in(url, "e0")
  ids = List.filled_by(
    visit_count,
    _ => host.post_json<Booked>("/visits", json.encode(booking(edit rng, date))).id,
  )
  booked = handovers(admin, date)
  if booked.uncovered.size * 10 > booked.handovers.size { panic("too much is left uncovered") }

  leaver = booked.handovers[0].to else panic("a day's first handover is to someone")
  send(admin, "POST", "/days/{date}/employees/{leaver}/withdrawals", `{}`)
  send(host, "POST", "/visits/{ids[0]}/meetings/0/overrun", `{"end":"04:00"}`)
  send(admin, "PUT", "/site", json.encode(grid(limit: 4)))
  send(host, "PUT", "/visits/{ids[2]}", json.encode(booking(edit rng, date)))
  send(
    host,
    "PUT",
    "/visits/{ids[3]}",
    json.encode(booking(edit rng, time.date(Clock.now() + 96h))),
  )
  repaired = handovers(admin, date)
  if repaired.handovers.any(it => it.to == leaver) { panic("someone who withdrew still escorts") }

  _ = exec.stop(server, :kill, 0s)
  server = start()
  if handovers(admin, date) != repaired { panic("the plan is lost") }

  send(host, "DELETE", "/visits/{ids[1]}", "")
  stop(server)
}

// An escort can only report a meeting that has begun, so this fills today, in a time zone where
// it's just past midnight, and then waits for one.
pub fn report_as_escort() {
  url = settings.url("URL") else panic("URL isn't set")
  server = start()
  var rng = random.new(1)

  hour = minute_of_day(Clock.now()) / 60
  (time_zone, offset) = if hour <= 12 {
    ("Etc/GMT+{hour}", 1h * -hour)
  } else {
    ("Etc/GMT-{24 - hour}", 1h * (24 - hour))
  }

  date = time.date(Clock.now() + offset)
  admin = log_in(url, "admin")
  send(admin, "PUT", "/site", json.encode(SiteMap { ..grid(limit: 5), time_zone }))
  hire_volunteers(admin, date, edit rng)
  host = log_in(url, "e0")
  for _ in 0..19 {
    send(host, "POST", "/visits", json.encode(booking(edit rng, date, earliest: 120)))
  }

  begins = minute_of_day(Clock.now() + offset) + 2
  var soon = Booking { ..booking(edit rng, date, earliest: 120), arrives: clock(begins - 1) }
  soon.meetings[0] = Meeting { room: "p251", start: clock(begins), end: "02:00", attendees: [] }
  visit = host.post_json<Planned>("/visits", json.encode(soon))
  escort = visit.parties
      .flat_map(party => party.legs)
      .first_where(
        leg => leg.start == clock(begins) and leg.escort is not none and leg.escort != "e0"
      )?.escort
    else panic("nobody has the guests as their meeting begins")
  while minute_of_day(Clock.now() + offset) < begins {
    if tasks.sleep(1s) is not :woke { panic("the wait was cut short") }
  }

  api = log_in(url, escort)
  reply = api.post_json<DutyList>("/visits/{visit.id}/meetings/0/overrun", `{"end":"04:00"}`)
  day = api.get_json<DutyList>("/days/{date}/employees/{escort}/duties")
  if reply.duties != day.duties.filter(duty => duty.visit == visit.id) {
    panic("the reply isn't their duties")
  }

  longer = LedMeeting { number: 0, end: "04:00" }
  if not reply.duties.any(duty => duty.meetings.has(longer)) { panic("the report is lost") }
  stop(server)
}

fn minute_of_day(moment: Moment) -> Int { (moment.seconds() / 60) % 1_440 }

// A day's quota of legs only refuses bookings, and a lower limit gives each guest legs of their
// own.
pub fn withdraw_from_most_legs() {
  url = settings.url("URL") else panic("URL isn't set")
  date = time.date(Clock.now() + 48h)
  server = start()
  (admin, host) = set_up_corridor(url, limit: 50)

  // The guests spend almost all day walking.
  meetings = List.filled_by(20, number => Meeting {
    room: if number % 2 == 0 { "p70" } else { "p1" },
    start: clock(71 * number + 70),
    end: clock(71 * number + 71),
    attendees: [],
  })

  booked = Booking { date, arrives: "00:00", guests: List.filled(50, "Gil"), meetings }
  ids = List.filled_by(20, _ => host.post_json<Booked>("/visits", json.encode(booked)).id)
  send(admin, "PUT", "/site", json.encode(corridor(limit: 1)))
  send(host, "POST", "/days/{date}/employees/host/withdrawals", `{}`)
  if not handovers(admin, date).handovers.is_empty() { panic("someone who withdrew still escorts") }

  // The day is over its quota of legs, but a visit may stay as it is, or leave.
  send(host, "PUT", "/visits/{ids[0]}", json.encode(booked))
  moved = Booking { ..booked, date: time.date(Clock.now() + 96h) }
  send(host, "PUT", "/visits/{ids[0]}", json.encode(moved))
  stop(server)
}

// Each line of reception's list has its guests' names, and a host can make both long and many.
pub fn read_longest_list() {
  url = settings.url("URL") else panic("URL isn't set")
  date = time.date(Clock.now() + 48h)
  server = start()
  (admin, host) = set_up_corridor(url, limit: 1_000)

  path: Url = "/days/{date}/employees/host"
  breaks = List.filled_by(50, number => 100 + 4 * number)
  busy = breaks.map(minute => Entry { start: clock(minute), end: clock(minute + 1), place: "p1" })
  send(host, "PUT", "{path}/calendar", json.encode(Calendar { busy }))
  for minute in breaks {
    away = json.object().put("start", clock(minute + 2)).put("end", clock(minute + 3)).finish()
    send(host, "POST", "{path}/withdrawals", away)
  }

  // JSON takes six bytes for each of these characters.
  guests = List.filled(50, "\u{1}".repeat(200))
  meeting = Meeting { room: "p1", start: "01:00", end: "12:00", attendees: [] }
  booked = Booking { date, arrives: "00:00", guests, meetings: [meeting] }
  for _ in 0..20 { send(host, "POST", "/visits", json.encode(booked)) }
  list = admin.request("/days/{date}/handovers", web.Request { max_body: 512 << 20 })
  if list.body.size < 20 * 300 * 50 * 1_200 { panic("the list is missing some lines") }
  stop(server)
}

fn hire_volunteers(admin: web.Client, date: time.Date, edit rng: Rng) {
  employees = List.filled_by(volunteer_count, number => volunteer(edit rng, number))
  _ = tasks.map(employees, 4, employee => send(admin, "POST", "/employees", json.encode(employee)))
  for employee in employees {
    send(
      admin,
      "PUT",
      "/days/{date}/employees/{employee.name}/calendar",
      json.encode(calendar(edit rng)),
    )
  }
}

// Returns the admin, and a host who may go anywhere.
fn set_up_corridor(url: Url, limit: Int) -> (web.Client, web.Client) {
  admin = log_in(url, "admin")
  send(admin, "PUT", "/site", json.encode(corridor(limit)))
  host = Employee { name: "host", password, desk: "p1", areas: ["offices"], is_volunteer: false }
  send(admin, "POST", "/employees", json.encode(host))
  (admin, log_in(url, "host"))
}

fn stop(server: exec.Child) {
  if exec.stop(server, :term, 60s) is not :exited(0) { panic("the server didn't stop cleanly") }
}

// Starts the server, and waits until it says that it's ready.
fn start() -> exec.Child {
  program = settings.program("PROGRAM") else panic("PROGRAM isn't set")
  options = exec.Start {
    output: :pipe,
    error: :inherit,
    env: [
      exec.Variable { name: "ADMIN_NAME", value: "admin" },
      exec.Variable { name: "ADMIN_PASSWORD", value: password },
    ],
    overrides: exec.any_environment(),
  }

  :started(server) = exec.start(program, options) else panic("the server didn't start")
  if Exec.stream(server, :output)?.next() is none { panic("the server didn't start") }
  server
}

fn log_in(url: Url, name: Str) -> web.Client {
  var api = web.Client { site: web.site(url), timeout: 60s }
  token = api.post_json<Session>("/login", json.encode(Login { name, password })).token
  api.auth = web.bearer_from_secret(copy token, url)
  api
}

fn handovers(api: web.Client, date: time.Date) -> HandoverList {
  reply = api.request("/days/{date}/handovers", web.Request { max_body: 128 << 20 })
  json.decode<HandoverList>(reply.body)
}

// Fails unless the server accepts it.
fn send(api: web.Client, method: Str, path: Url, body: Str) {
  _ = api.request(path, web.Request { method, body: :bytes("application/json", body) })
}

// Each place joins those around it, and every fiftieth is a lounge.
fn grid(limit: Int) -> SiteMap {
  areas = List.filled_by(area_count, id => {
    Area {
      name: "a{id}",
      is_public: id == 0,
      visitors_per_escort: if id == 0 { none } else { limit },
    }
  })

  var places = List<Place>(), walkways = List<Walkway>()
  for id in 0..place_count {
    is_lounge = id % 50 == 0
    area = if is_lounge { 0 } else { 1 + id * (area_count - 1) / place_count }
    places.push(Place { name: "p{id}", area: "a{area}", is_lounge })
    for to in [id + 1, id + columns - 1, id + columns, id + columns + 1] {
      if to < place_count and (to % columns - id % columns).abs() <= 1 {
        walkways.push(Walkway { from: "p{id}", to: "p{to}" })
      }
    }
  }

  SiteMap { time_zone: "UTC", lobby: "p250", areas, places, walkways }
}

// The places are in a row, with the lobby at one end.
fn corridor(limit: Int) -> SiteMap {
  SiteMap {
    time_zone: "UTC",
    lobby: "p0",
    areas: [
      Area { name: "front", is_public: true, visitors_per_escort: none },
      Area { name: "offices", is_public: false, visitors_per_escort: limit },
    ],
    places: List.filled_by(place_count, id => {
      Place { name: "p{id}", area: if id == 0 { "front" } else { "offices" }, is_lounge: false }
    }),
    walkways: List.filled_by(place_count - 1, id => Walkway { from: "p{id}", to: "p{id + 1}" }),
  }
}

// Almost every volunteer has a different set of areas.
fn volunteer(edit rng: Rng, number: Int) -> Employee {
  areas = List.filled_by(area_count, id => "a{id}").filter(_ => rng.below(10) > 0)
  Employee { name: "e{number}", password, desk: any_place(edit rng), areas, is_volunteer: true }
}

fn calendar(edit rng: Rng) -> Calendar {
  Calendar {
    busy: List.filled_by(50, _ => {
      minute = rng.below(1_400)
      Entry { start: clock(minute), end: clock(minute + 5), place: any_place(edit rng) }
    }),
  }
}

fn booking(edit rng: Rng, date: time.Date, earliest: Int = 0) -> Booking {
  arrives = earliest + rng.below(60)
  meetings = List.filled_by(20, number => Meeting {
    room: any_place(edit rng),
    start: clock(arrives + 60 * number + 30),
    end: clock(arrives + 60 * number + 60),
    attendees: List.filled_by(10, _ => "e{rng.below(volunteer_count)}"),
  })

  guests = List.filled_by(50, number => "guest {number}".pad_end(200, '.'))
  Booking { date, arrives: clock(arrives), guests, meetings }
}

fn any_place(edit rng: Rng) -> Text { "p{rng.below(place_count)}" }

fn clock(minute: Int) -> Text { "{(minute / 60).zero_pad(2)}:{(minute % 60).zero_pad(2)}" }
