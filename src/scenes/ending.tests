// Canceling a visit, and ending one early.
import server/scenarios { kill, start, wait }
import ./helpers {
  book, booking_of, in_elm, one_meeting, set_up_office, set_up_small_office, small_map,
  two_meetings, wait_until, with_server,
}

with scenarios

test "canceling a visit frees its escort for another" {
  with_server(() => {
    office = set_up_office()
    office.withdraw("ann")
    first = book(office.ann)
    second = book(office.ann, booking_of(["elm 10:00 11:00 ann", in_elm], guests: "Gil Hana"))
    expect office.ann.get(second).int_at("uncovered.size") > 0

    expect office.vic.delete(first).status() == 404
    expect office.ann.post("{first}/end", "").text_at("error") == "not_begun"
    expect office.ann.delete(first).status() == 204 and office.ann.get(first).status() == 404
    expect office.ann.get(second).int_at("uncovered.size") == 0
  })
}

test "a visit that has begun can't be canceled, but its guests can be walked out" {
  with_server(() => {
    office = set_up_office()
    visit = book(office.ann)
    wait(90m)
    expect office.ann.delete(visit).text_at("error") == "has_begun"
    expect office.rex.post("{visit}/end", "").int_at("meetings.size") == 1
    expect office.list() == ["09:57 lobby >ann", "10:33 lobby ann>"]
  })
}

test "a visit that was ended isn't brought back by a report, even after a restart" {
  with_server(() => {
    office = set_up_small_office()
    visit = book(office.ann, one_meeting)
    wait_until("10:30")
    ended = office.rex.post("{visit}/end", "")
    expect ended.text_at("meetings.0.end") == "10:30"

    (path, report) = ("{visit}/meetings/0/overrun", `{"end":"11:10"}`)
    refused = office.rex.post(path, report)
    expect refused.status() == 409 and refused.text_at("error") == "ended"

    wait_until("10:45")
    expect office.ann.post(path, report).text_at("error") == "ended"
    kill()
    start([])
    expect office.ann.post(path, report).text_at("error") == "ended"
    expect office.vic.post(path, report).status() == 404

    expect office.ann.get(visit).body == ended.body
    expect office.list() == ["09:57 lobby >ann", "10:33 lobby ann>"]
    expect office.ann.post("{visit}/end", "").body == ended.body
  })
}

test "an end is final even if it cut no meeting short" {
  with_server(() => {
    office = set_up_small_office()
    visit = book(office.ann, each(one_meeting, two_meetings))
    wait_until("11:10")
    is_ended = each(true, false)
    if is_ended { expect office.ann.post("{visit}/end", "").status() == 200 }

    wait_until("11:15")
    reply = office.ann.post("{visit}/meetings/0/overrun", `{"end":"11:30"}`)
    expect reply.status() == if is_ended { 409 } else { 200 }
    if is_ended { expect reply.text_at("error") == "ended" }
  })
}

test "a report that's wrong in another way gets that answer, even once the visit is ended" {
  with_server(() => {
    office = set_up_small_office()
    visit = book(office.ann, two_meetings)
    wait_until("10:30")
    _ = office.rex.post("{visit}/end", "")

    wait_until("10:45")
    path = "{visit}/meetings/0/overrun"
    expect office.ann.post(path, each(`{"end":"10:30"}`, `{"end":"10:40"}`)).text_at("field")
      == "end"
    expect office.ann.post("{visit}/meetings/1/overrun", `{"end":"14:30"}`).status() == 404
    wait_until("11:01")
    expect office.ann.post(path, `{"end":"11:10"}`).text_at("error") == "too_late"
  })
}

// The meeting in oak is missed, since oak has just become an hour's walk away.
test "a meeting that was missed stays missed once the visit is ended" {
  with_server(() => {
    office = set_up_small_office()
    visit = book(office.ann, booking_of(["oak 10:00 10:30 ann"], guests: "Gil Hana"))
    wait_until("09:50")
    expect office.admin.put("/site", small_map(to_oak: 60)).status() == 204
    wait_until("10:20")
    ended = office.rex.post("{visit}/end", "")

    wait_until("10:25")
    expect office.ann.post("{visit}/meetings/0/overrun", `{"end":"11:10"}`).text_at("error")
      == "missed"

    // This would make it 09:50 again, with time to get there.
    wait_until("10:50")
    expect office.admin.put("/site", small_map(time_zone: "Etc/GMT+1")).status() == 409
    expect office.ann.get(visit).body == ended.body
  })
}

test "a visit that was ended can't be changed" {
  with_server(() => {
    office = set_up_small_office(small_map(:lab))
    visit = book(office.ann, booking_of())
    wait_until("10:30")
    _ = office.rex.post("{visit}/end", "")
    for time in ["10:31", "10:45"] {
      wait_until(time)
      expect office.change(visit, booking_of()) == "ended"
    }

    expect office.legs(visit).last() == "10:30-10:33 walking lobby ann"
  })
}
