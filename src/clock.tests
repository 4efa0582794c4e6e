test "every time of day reads back" {
  for minute in 0..=minutes_per_day { expect ClockTime.read(show(minute)) == ClockTime { minute } }
  expect show(570) == "09:30"
}

test "other text isn't a time" {
  expect ClockTime.read(each("", "9:30", "009:3", "09.30", "09:60", "24:01", "+9:30", "09:-1"))
    is none
}

test "the date and time are the site's own, in winter and in summer" {
  winter = Now.at(time.parse("2027-03-01T02:30:59Z") else panic("a time"), "America/New_York")
  expect "{winter.date} {show(winter.minute)}" == "2027-02-28 21:30"

  summer = Now.at(time.parse("2027-07-01T12:00:00Z") else panic("a time"), "America/New_York")
  expect show(summer.minute) == "08:00"
  expect summer.first_open_minute(summer.date) == 480
  expect summer.first_open_minute(winter.date) is none
  expect winter.first_open_minute(summer.date) == 0
}

test "when the clocks go back, the site's time waits for them to catch up" {
  times = ["05:58", "05:59", "06:00", "06:59", "07:00"].map(utc => {
    show(Now.at(time.parse("2027-11-07T{utc}:00Z") else panic("a time"), "America/New_York").minute)
  })

  expect times == ["01:58", "01:59", "01:59", "01:59", "02:00"]
}
