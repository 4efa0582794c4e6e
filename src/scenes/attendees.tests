// When an attendee counts as being in their meeting.
import server/scenarios { kill, start }
import ./helpers {
  book, book_gil, booking_of, hire, oak_profile, small_map, wait_until, with_server,
}

with scenarios

test "a gap stays until the attendee who is to end it can get there" {
  with_server(() => {
    gil = book_gil(["oak 10:00 11:00 ann cat"], small_map(:annex))
    office = gil.office
    office.move_to_annex("cat")
    office.withdraw("cat", "09:00")
    office.withdraw("ann", "10:20")
    wait_until("10:25")
    office.clear_withdrawals("cat")
    list = office.list()
    expect list[1..]
      == ["10:20 oak ann>", "10:45 oak >cat", "11:03 lobby cat>", "uncovered 10:20-10:45"]

    for time in ["10:26", "10:40", "10:45"] {
      wait_until(time)
      office.save_calendar("vic")
      expect office.list() == list
    }
  })
}

test "an attendee who was added at short notice is still on her way, even after a restart" {
  with_server(() => {
    gil = book_gil(["oak 10:00 11:00 ann"], small_map(:annex))
    office = gil.office
    office.move_to_annex("cat")
    wait_until("09:55")
    _ = office.ann.put(gil.path, booking_of(["oak 10:00 11:00 ann cat"], guests: "Gil"))
    wait_until("10:02")
    if each(false, true) { office.save_calendar("vic") }
    kill()
    start([])

    (time, last_line) = each(("10:14", "uncovered 10:14-10:15"), ("10:15", "11:03 lobby cat>"))
    wait_until(time)
    office.withdraw("ann", time)
    expect office.list().last() == last_line
  })
}

test "an escort isn't taken from his guests for a meeting that began earlier" {
  with_server(() => {
    office = book_gil(map: small_map(:annex)).office
    office.withdraw("ann", "10:00")
    _ = book(office.vic, booking_of(["annex 09:55 11:00 vic bob"], "09:30", "Hana"))
    for time in each(["10:20", "10:21"], ["10:00", "10:59"]) {
      wait_until(time)
      office.save_calendar("cat")
      expect office.list() == [
        "09:32 lobby >vic", "09:57 lobby >ann", "10:00 oak ann>bob", "11:03 lobby bob>",
        "11:23 lobby vic>",
      ]
    }
  })
}

test "an attendee of two meetings who isn't leading guests stays in the one that has begun" {
  with_server(() => {
    office = book_gil([each("oak 10:15 11:30 ann bob", "oak 10:30 11:30 bob")]).office
    office.withdraw("ann", "10:30")
    _ = book(office.vic, booking_of(["cafe 10:00 11:00 bob"], guests: "Hana"))
    wait_until("10:28")
    office.save_calendar("cat")
    expect office.list().last() == "uncovered 10:30-11:01"
  })
}

test "a host is taken from her guests by a meeting that lists her" {
  with_server(() => {
    office = book_gil(["oak 10:00 11:00"]).office
    wait_until("10:20")
    _ = book(office.vic, booking_of(["lobby 10:20 17:00 ann"], "10:20", "Hana"))
    expect office.list().last() == "uncovered 10:20-11:03"
  })
}

test "an attendee's walk doesn't count once her meeting is gone" {
  with_server(() => {
    office = book_gil(["oak 10:00 11:00 ann"], small_map(:annex)).office
    _ = hire(office.admin, "dee", oak_profile + `, "is_volunteer": true`)
    other = book(office.vic, booking_of(["annex 10:30 11:00 vic dee"], guests: "Hana"))
    wait_until("10:29")
    _ = office.vic.post("{other}/end", "")
    office.withdraw("ann", "10:29")
    expect office.list().has("10:29 oak ann>dee")
  })
}

test "an attendee who has withdrawn isn't taken to be in her meeting" {
  with_server(() => {
    office = book_gil(["oak 10:00 12:00 ann"], small_map(:annex)).office
    _ = hire(office.admin, "dee", oak_profile + `, "is_volunteer": true`)
    _ = book(office.vic, booking_of(["annex 10:00 11:00 vic dee"], "09:30", "Hana"))
    office.withdraw("ann", "11:00")
    expect office.list().last() == "uncovered 11:00-11:20"

    wait_until(each("09:10", "10:50"))
    office.withdraw("dee", "10:00", "11:00")
    expect office.list().has("11:00 oak ann>dee")
  })
}
