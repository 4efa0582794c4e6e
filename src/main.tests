// These try every route of the real server, for access and for the store's rules. The scenes on
// each subject are in scenes/.
import server/access_test { Customer }
import server/request_search
import server/scenarios { anonymous, wait }
import server/two_worlds
import ./clock
import ./scenes/helpers {
  book, booking_of, hire, in_elm, log_in, morning, plain_profile, receptionist_profile,
  set_up_office, set_up_site, with_server,
}

with scenarios

test "someone who leaves reception can't see a visit again by repeating a request" {
  with_server(() => {
    office = set_up_office()
    overrun = office.rex.with_header("idempotency-key", "k")
      .new_request("POST", "{book(office.ann)}/meetings/0/overrun", `{"end":"11:10"}`)
    expect overrun.send().contains("Gil")
    _ = office.admin.put("/employees/rex", `{"desk": "lobby", "areas": []}`)
    expect not overrun.send().contains("Gil")
  })
}

fn with_site(scene: fn()) {
  with_server(() => {
    _ = hire(set_up_site(), "rex", receptionist_profile)
    scene()
  })
}

// To the next two tests, each host is a customer, and admins and reception are the staff.
fn set_up_host(name: Str) -> Customer {
  (admin, rex) = (log_in("admin"), log_in("rex"))
  (host, leaver) = (hire(admin, name), hire(admin, "{name}.leaver"))
  _ = admin.put("/employees/{name}", "\{{plain_profile}}")
  _ = host.put(
    "/days/2027-03-01/employees/{name}/calendar",
    `{"busy":[{"start":"13:00","end":"14:00"}]}`,
  )
  _ = host.post("/days/2027-03-01/employees/{name}/withdrawals", `{"start":"15:00"}`)

  (first, guests) = ("oak 10:00 11:00", "guest-of-{name} Hana")
  booking = booking_of([first, in_elm], guests: guests)
  _ = host.post("{book(host, booking)}/meetings/0/overrun", `{"end":"11:10"}`)
  _ = host.put(book(host, booking), booking_of([first, "elm 11:30 12:10"], guests: guests))
  _ = host.delete(book(host, booking))

  soon = clock.show(clock.Now.at(Clock.now(), "UTC").minute + 1)
  begun = book(host, booking_of([first, in_elm], soon, guests))
  wait(2m)
  _ = host.post("{begun}/end", "")

  Customer {
    people: [host],
    staff: [admin, rex],
    staff_only: [
      "PUT /site",
      "POST /employees",
      "PUT DELETE /employees/:name",
      "/days/:date/handovers",
    ],
    leavers: [(leaver, admin.new_request("DELETE", "/employees/{name}.leaver", ""))],
  }
}

test "each route keeps hosts apart" {
  set_time_limit(5m)
  access_test.run(with_site, set_up_host, [
    :shared("GET /site"),
    :shared("GET /employees"),
    :shared_input("POST /visits", ""),  // An attendee, who may be any colleague.
    :shared_input("PUT /visits/:id", ""),  // The same.
    :shared_reply("GET /days/:date/employees/:name/duties"),  // An escort sees whom they lead.
  ])
}

// That a visit exists may show in who is free to escort, but who its guests are may not.
test "nobody but its host, its escorts and reception can tell who a visit's guests are" {
  set_time_limit(5m)
  two_worlds.run(with_server, worlds => {
    office = set_up_office()
    bo = hire(office.admin, "bo")
    _ = book(bo, booking_of(["oak 10:00 11:00", in_elm], guests: "Gil Hana"))
    with_ida = booking_of([morning, in_elm], guests: "Ida Hana")
    with_jonathan = booking_of([morning, in_elm], guests: "Jonathan Hana")
    secret = worlds.secretly_either(
      owner: office.ann,
      outsiders: [bo, office.vic, anonymous()],
      () => office.ann.post("/visits", with_ida),
      () => office.ann.post("/visits", with_jonathan),
    )

    wait(50m)
    for outsider in [bo, office.vic] {
      _ = outsider.put("/visits/{secret.text_at("id")}", with_ida)
      _ = outsider.delete("/visits/{secret.text_at("id")}")
      _ = outsider.post("/visits/{secret.text_at("id")}/end", "")
      _ = outsider.post(
        "/password",
        `{"password": "a wrong guess", "new_password": "Jonathan Ida"}`,
      )
    }

    worlds.also_get(
      [
        "visits", "handovers", "employees/ann/duties", "employees/bo/duties",
        "employees/vic/duties",
      ].map(page => "/days/2027-03-01/{page}")
    )
  })
}

// This sends thousands of generated requests, and fails if one breaks one of the store's rules,
// causes a panic or gets a 500.
test "no sequence of requests breaks a rule" (seed: request_search.Seed) {
  set_time_limit(5m)
  request_search.run(with_site, seed, set_up_host)
}
