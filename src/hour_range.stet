// The hours of a roll call, as in `2027-01-07T09Z..2027-01-07T12Z`. Both ends are included.
import ./heading { Hour, parse_hour }

pub data HourRange { first: Hour, last: Hour } where first <= last

pub HourRange is Shown {
  fn text(self) -> Text { "{@first}..{@last}" }
}

pub HourRange is FromText {
  misfit = "must be an hour such as 2027-01-07T12Z, or two in order with .. between"

  fn read(text: Str) -> HourRange? {
    (start, end) = text.cut_text("..")
    (first, last) = (try parse_hour(start), try parse_hour(end else start))
    if first <= last { HourRange { first, last } } else { none }
  }
}

// The range without its first hour, or none if that was its last.
pub fn HourRange.rest(self) -> HourRange? {
  if @first == @last { return none }
  HourRange { first: try @first.next(), last: @last }
}
