fn on(text: Str) -> Day { Date.parse(text) else panic("that isn't a date") }

test "a week runs from Monday to Sunday, even across a new year" {
  expect week_of(on(each("2026-12-28", "2027-01-01", "2027-01-03"))) == on("2026-12-28")
  expect week_of(on("2027-01-04")) == on("2027-01-04")
}

test "the first and last days have weeks" {
  expect week_of(on("0001-01-01")) == on("0001-01-01")
  expect week_of(on("9999-12-31")) == on("9999-12-27")
  expect open_days(on("9999-12-27"), [on("9999-12-31")]) == 4
}

test "a closure counts once, and only on one of the week's school days" {
  week = on("2027-02-08")
  expect open_days(week, []) == 5
  expect open_days(week, [on("2027-02-12"), on("2027-02-08"), on("2027-02-12")]) == 3
  expect open_days(week, [on("2027-02-05"), on("2027-02-13"), on("2027-02-15")]) == 5
}

test "a range of weeks has both of its ends" {
  expect weeks(on("2027-02-01"), on("2027-02-01")) == [on("2027-02-01")]
  expect weeks(on("2027-02-22"), on("2027-03-08"))
    == [on("2027-02-22"), on("2027-03-01"), on("2027-03-08")]
}

test "a range of weeks may be backward, or end in the last week there is" {
  expect weeks(on("2027-02-08"), on("2027-02-01")).is_empty()
  expect weeks(on("9999-12-20"), on("9999-12-27")) == [on("9999-12-20"), on("9999-12-27")]
}

test "each minute of the day is written as HH:MM, and read back" {
  for minute in 0..minutes_in_day {
    expect ClockTime.read("{ClockTime { minute }}") == ClockTime { minute }
  }

  expect "{ClockTime { minute: 545 }}" == "09:05" and "{ClockTime { minute: 1439 }}" == "23:59"
}
