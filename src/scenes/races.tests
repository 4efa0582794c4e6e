// Requests at the same moment, and requests that a crash or a bad disk interrupts.
import tasks
import server/scenarios
import ./helpers {
  book, book_gil, booking_of, hire, in_elm, morning, sample_booking, set_up_office,
  set_up_small_office, small_map, wait_until, with_server,
}

with scenarios

test "hosts who book at the same moment don't share out more than the one escort can do" {
  with_server(() => {
    office = set_up_office()
    hosts = ["bo", "cy", "di"].map(name => hire(office.admin, name, `"desk": "lobby", "areas": []`))
    booking = booking_of(["oak 10:00 11:00", in_elm], guests: "Gil Hana")
    gaps = simulate(
      only: [],
      () => tasks.map(hosts, host => host.post("/visits", booking).int_at("uncovered.size")),
    )

    // Vic can lead two of the three pairs.
    expect gaps.sorted() == [0, 0, 2]
  })
}

test "a withdrawal, a booking and an overrun at the same moment leave one sound plan" {
  with_server(() => {
    office = set_up_office()
    visit = book(office.ann)
    tomorrow = booking_of([morning, in_elm], guests: "Gil Hana", date: "2027-03-02")
    calls = [
      office.ann.new_request("POST", "/days/2027-03-01/employees/ann/withdrawals", `{}`),
      office.ann.new_request("POST", "/visits", tomorrow),
      office.rex.new_request("POST", "{visit}/meetings/1/overrun", `{"end":"12:30"}`),
    ]

    expect simulate(only: [], () => tasks.map(calls, call => call.send().status()))
      == [201, 201, 200]
    expect office.list()
      == ["09:57 lobby >vic", "11:02 cafe vic>", "11:26 cafe >vic", "12:35 lobby vic>"]
  })
}

test "an escort's report, their withdrawal and the host's report leave one plan" {
  with_server(() => {
    gil = book_gil(["oak 10:00 11:00 bob cat"])
    wait_until("10:50")
    path = "{gil.path}/meetings/0/overrun"
    calls = [
      gil.bob.new_request("POST", path, `{"end":"11:40"}`),
      gil.office.rex.new_request("POST", "/days/2027-03-01/employees/bob/withdrawals", `{}`),
      gil.office.ann.new_request("POST", path, `{"end":"11:20"}`),
    ]

    statuses = simulate(only: [], () => tasks.map(calls, call => call.send().status()))
    expect [[200, 201, 200], [200, 201, 400], [404, 201, 200]].any(it => it[..] == statuses[..])
    end = if statuses[0] == 200 { "11:40" } else { "11:20" }
    expect gil.office.legs(gil.path)[2..4]
      == ["10:00-10:50 meeting oak bob", "10:50-{end} meeting oak cat"]
  })
}

test "changes at the same moment leave a visit on one day, and don't overfill it" {
  with_server(() => {
    office = set_up_small_office(small_map(:lab))
    (first, second) = (book(office.ann, booking_of()), book(office.ann, booking_of()))
    for size in List.filled(19, 50) + [46] {
      crowd = booking_of(["lobby 10:00 11:00"], guests: "Kit ".repeat(size), date: "2027-03-02")
      _ = book(office.vic, crowd)
    }

    calls = [
      office.ann.new_request("PUT", first, booking_of(date: "2027-03-02")),
      office.rex.new_request("PUT", first, booking_of(date: "2027-03-03")),
      office.rex.new_request("PUT", second, booking_of(date: "2027-03-02")),
    ]

    statuses = simulate(only: [], () => tasks.map(calls, call => call.send().status()))
    expect [[200, 200, 200], [200, 200, 409], [409, 200, 200]].any(it => it[..] == statuses[..])
    days = ["2027-03-01", "2027-03-02", "2027-03-03"].map(date => office.visits(date))
    expect [first, second].all(visit => days.sum(day => day.count(it => it == visit)) == 1)
    expect days[1].size <= 21 and days[1].has(second) == (statuses[2] == 200)
  })
}

test "whatever fails, a visit that's moved is on one day, with its plan" {
  set_time_limit(5m)
  with_server(() => {
    office = set_up_small_office(small_map(:lab))
    visit = book(office.ann, booking_of())
    planned = office.list()
    reply = simulate(() => office.ann.put(visit, booking_of(date: "2027-03-02")))

    date = office.ann.get(visit).text_at("date")
    if reply.end is :status(200) { expect date == "2027-03-02" }
    for day in ["2027-03-01", "2027-03-02"] {
      expect office.visits(day) == if day == date { [visit] } else { [] }
      expect office.list(day) == if day == date { planned } else { [] }
    }
  })
}

// This runs many times, each with a crash, a power loss or a disk fault at a different point.
test "whatever fails, a withdrawal is saved with its repair, and a retried booking is made once" {
  set_time_limit(5m)
  with_server(() => {
    office = set_up_office()
    withdrawals = "/days/2027-03-01/employees/ann/withdrawals"
    booking =
      office.ann.with_header("idempotency-key", "k").new_request("POST", "/visits", sample_booking)
    (booked, withdrew) = simulate(() => (booking.send(), office.ann.post(withdrawals, `{}`)))

    id = booking.send().text_at("id")
    if booked.end is :status(201) { expect booked.text_at("id") == id }
    expect office.rex.get("/days/2027-03-01/visits").int_at("visits.size") == 1

    has_withdrawn = office.ann.get(withdrawals).int_at("withdrawals.size") == 1
    if withdrew.end is :status(201) { expect has_withdrawn }
    expect office.list()[0] == if has_withdrawn { "09:57 lobby >vic" } else { "09:57 lobby >ann" }
  })
}
