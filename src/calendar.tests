fn at(text: Str) -> Time { Time.read(text) else panic("that's a time") }

test "a time is read with any offset, and shown in Brasília's" {
  expect "{at("2027-02-01T02:55:00Z")}" == "2027-01-31T23:55:00-03:00"
  expect "{at("2027-02-01T02:55:00Z").date()}" == "2027-01-31"
  expect at("2027-02-01T02:55:00Z").of_day() == 287
  expect at("2027-02-01T08:30:00+05:30") == at("2027-02-01T00:00:00-03:00")
}

expect Time.read(each("2020-01-01T00:00:00-03:00", "2999-12-31T23:55:00-03:00")) is not none

expect Time.read(
  each(
    "2027-01-05T10:01:00Z",
    "2027-01-05T10:00:00.000000001Z",
    "2027-01-05T10:00:00",
    "2019-12-31T23:55:00-03:00",
    "3000-01-01T00:00:00-03:00",
    "0000-01-01T00:00:00Z",
    "",
  )
) is none

test "a time reads back as it was shown" (intervals: u16) {
  shown = at("2027-01-01T00:00:00Z").plus(intervals)
  expect Time.read("{shown}") == shown
}

test "an error shows a time as other replies do" (intervals: u16) {
  shown = at("2027-08-01T00:00:00Z").plus(intervals)
  expect "{shown.for_error()}" == "{shown}"
}
