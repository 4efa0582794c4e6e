// A day as reception, a host and an escort each see it.
import server/scenarios
import ./helpers {
  at_bench, book, book_gil, book_gil_with_handover, booking_of, morning, set_up_office, wait_until,
  with_server,
}

with scenarios

test "reception gets the day's handovers and gaps, in order of time" {
  with_server(() => {
    office = set_up_office()
    office.save_calendar("ann", ["09:00 09:59"])
    _ = book(office.ann, booking_of([morning, at_bench], guests: "Gil Hana"))
    expect office.list() == [
      "09:57 lobby >vic",
      "10:00 oak vic>ann",
      "11:02 cafe ann>",
      "11:24 cafe >ann",
      "11:28 elm ann>",
      "12:02 elm >ann",
      "12:07 lobby ann>",
      "uncovered 11:28-12:02",
    ]

    expect office.ann.get("/days/2027-03-01/handovers").status() == 403
  })
}

test "reception's list has every party of every visit, each line with its own guests" {
  with_server(() => {
    office = set_up_office()
    later = book(office.ann, booking_of(["oak 10:30 11:00 ann", at_bench], guests: "Gil Hana"))
    sooner = book(office.vic, booking_of(["bench 09:30 09:40"], "09:00", "Ida Jo Kit"))
    list = office.rex.get("/days/2027-03-01/handovers")
    lines = List.filled_by(list.int_at("uncovered.size"), at => {
      visit = "/visits/{list.text_at("uncovered.{at}.visit")}"
      (visit, list.text_at("uncovered.{at}.start"), list.json_at("uncovered.{at}.guests"))
    })

    expect lines == [
      (sooner, "09:28", `["Ida","Jo"]`),
      (sooner, "09:28", `["Kit"]`),
      (later, "11:28", `["Gil","Hana"]`),
    ]

    expect "/visits/{list.text_at("handovers.1.visit")}" == sooner
    expect list.json_at("handovers.1.guests") == `["Kit"]`
  })
}

test "a host lists their own visits, and an escort sees just their own duties" {
  with_server(() => {
    office = set_up_office()
    office.save_calendar("ann", ["09:00 09:59"])
    visit = book(office.ann)
    counts = [office.ann, office.vic, office.rex].map(
      it => it.get("/days/2027-03-01/visits").int_at("visits.size")
    )
    expect counts == [1, 0, 1]

    duties = office.vic.get("/days/2027-03-01/employees/vic/duties")
    expect duties.int_at("duties.size") == 1 and duties.int_at("duties.0.legs.size") == 2
    expect duties.text_at("duties.0.legs.1.to") == "oak"
    expect duties.json_at("duties.0.guests") == `["Gil","Hana"]`
    expect office.vic.get(visit).status() == 404
    expect office.vic.get("/days/2027-03-01/employees/ann/duties").status() == 403
  })
}

test "the day's visits say which of them have a gap" {
  with_server(() => {
    office = book_gil([morning]).office
    expect office.ann.get("/days/2027-03-01/visits").json_at("visits.0.is_covered") == "true"

    office.withdraw("ann", "10:30")
    expect office.ann.get("/days/2027-03-01/visits").json_at("visits.0.is_covered") == "false"
    expect office.list() == ["09:57 lobby >ann", "10:30 oak ann>", "uncovered 10:30-11:03"]
  })
}

test "someone who has left keeps their past duties, but not their calendar" {
  with_server(() => {
    office = book_gil().office
    wait_until("10:30")
    expect office.admin.delete("/employees/bob").status() == 204
    expect office.list()[1..] == ["10:00 oak ann>bob", "10:30 oak bob>ann", "11:03 lobby ann>"]

    list = office.rex.get("/days/2027-03-01/employees/bob/duties")
    expect list.int_at("duties.size") == 1 and list.int_at("duties.0.legs.size") == 1
    expect ["start", "end"].map(it => list.text_at("duties.0.legs.0.{it}")) == ["10:00", "10:30"]
    expect office.rex.get("/days/2027-03-01/employees/bob/calendar").status() == 404
    expect office.rex.get("/days/2027-03-01/employees/zed/duties").status() == 404
  })
}

test "a duty has its meeting's end, even if the escort's turn stops sooner" {
  with_server(() => {
    office = book_gil_with_handover().office
    for name in ["bob", "cat"] {
      expect office.meetings_led(name) == [`[{"number":0,"end":"11:00"}]`]
    }
  })
}

test "a duty lists its meetings in order, without one that a long meeting has taken over" {
  with_server(() => {
    gil = book_gil(["oak 10:00 11:00 bob", "oak 11:00 12:00 bob"])
    office = gil.office
    expect office.meetings_led("bob") == [`[{"number":0,"end":"11:00"},{"number":1,"end":"12:00"}]`]
    expect office.meetings_led("ann") == ["[]"]

    wait_until("10:30")
    expect gil.report(gil.bob, "12:30", number: 1) == "404"
    expect gil.report(office.ann, "12:10") == "ok"
    expect office.meetings_led("bob") == [`[{"number":0,"end":"12:10"}]`]

    wait_until(each("11:30", "12:05"))
    expect gil.report(gil.bob, "12:30", number: 1) == "404"
  })
}

test "each of an escort's duties has only its own meetings" {
  with_server(() => {
    office = book_gil(["oak 10:00 11:00 bob", "oak 13:00 14:00 bob"]).office
    expect office.meetings_led("bob")
      == [`[{"number":0,"end":"11:00"}]`, `[{"number":1,"end":"14:00"}]`]
  })
}
