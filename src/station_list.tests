fn pairs_in(text: [u8]) -> Text {
  list = StationList.parse(text) catch e { return "{e}" }
  var pairs = List<Text>()
  for station, own in list.stations {
    for series, interval in own { pairs.push("{station} {series} {interval}") }
  }

  pairs.sorted().join(", ")
}

test "a series or a station may be on several lines" {
  expect pairs_in(
    "GBR01 1h EGPH EGLL\nGBR01 3h EGAA\nGBR06 6h EGPH\nFRA01 12h LFPG\nFRA01 24h LFPO"
  ) == "EGAA GBR01 3, EGLL GBR01 1, EGPH GBR01 1, EGPH GBR06 6, LFPG FRA01 12, LFPO FRA01 24"
}

test "blanks are as in the feed, and blank lines and comments are skipped" {
  expect pairs_in("") == ""
  expect pairs_in("# Britain\n \t\r\n\t#GBR01 1h EGLL\n\r GBR01\t3h \rEGLL \r\n") == "EGLL GBR01 3"
  expect pairs_in(['#', 0xff, 0, '\n']) == ""
}

test "any other line is refused with its number" {
  (line, wanted) = each(
    (each("GBR1 1h EGLL", "gbr01 1h EGLL", "XGBR01 1h EGLL", "1h EGLL", "\u{c}"), "a series"),
    (
      each("GBR01", "GBR01 EGLL", "GBR01 2h EGLL", "GBR01 01h EGLL", "GBR01 1H EGLL"),
      "an interval",
    ),
    (each("GBR01 1h", "GBR01 1h EGL", "GBR01 1h EGLLX", "GBR01 1h EGL1"), "a station"),
    (each("GBR01 1h EGLL # London", "GBR01 1h EGLL\u{b}EGPH", "GBR01 1h EGLL="), "a station"),
  )
  expect pairs_in("# Britain\r\n\nGBR06 6h EGLL\n{line}\nnonsense\n")
    .starts_with("line 4: expected {wanted}")
}

test "so is a repeated pair, whatever its interval" {
  expect pairs_in("GBR01 1h EGLL EGPH EGLL") == "line 1: EGLL is already listed in GBR01"
  expect pairs_in("GBR01 1h EGLL\nGBR01 {each("1h", "3h")} EGPH EGLL")
    == "line 2: EGLL is already listed in GBR01"
}
