import time

fn hours_in(text: Str) -> List<Text> {
  var hours = List<Text>(), left = HourRange.read(text)
  while left is some(range) {
    hours.push("{range.first}")
    left = range.rest()
  }

  hours
}

test "one hour may be given alone, even the last that can be written" {
  hour = each("0000-01-01T00Z", "2027-01-07T12Z", "9999-12-31T23Z")
  expect hours_in(each(hour, "{hour}..{hour}")) == [hour]
}

test "a range has both its ends, and every hour between" {
  (first, last) = ("2027-12-31T22Z", "2029-01-01T01Z")
  start = time.parse("2027-12-31T22:00:00Z") else panic("that's a time")
  expected = List.filled_by(2 + 366 * 24 + 2, at => "{"{start + 1h * at}"[..13]}Z")
  expect hours_in("{first}..{last}") == expected
}

test "a bad hour or a backward range isn't read" {
  text = each(
    "",
    "..",
    "2027-01-07T12",
    "2027-01-07T24Z",
    "2027-02-29T12Z",
    "2027-01-07T12Z..",
    "..2027-01-07T12Z",
    "2027-01-07T09Z...2027-01-07T12Z",
    "2027-01-07T09Z..2027-01-07T10Z..2027-01-07T12Z",
    "2027-01-07T12Z..2027-01-07T11Z",
    "2028-01-01T00Z..2027-12-31T23Z",
  )
  expect HourRange.read(text) is none
}
