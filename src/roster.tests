fn roster_of(headings: [Str]) -> Roster {
  var roster = Roster.new()
  for text in headings {
    (_, found) = heading.parse_at_end(text) else panic("the test's headings are sound")
    roster.add(found)
  }

  roster
}

test "only the bulletins that lack a part are unfinished, in order" {
  roster = roster_of([
    "GBR01 2027-01-07T12Z COR01 PT02/03",
    "GBR02 2027-01-07T12Z FIRST PT01/02",
    "GBR02 2027-01-07T12Z FIRST PT01/02",
    "GBR03 2027-01-07T12Z FIRST PT01/01",
    "GBR09 2027-01-07T09Z COR09 PT02/02",
  ])
  expect roster.unfinished().map(tally => "{tally.bulletin} {tally.missing.map(part => Int(part))}")
    == [
      "GBR09 2027-01-07T09Z COR09 [1]",
      "GBR02 2027-01-07T12Z FIRST [2]",
      "GBR01 2027-01-07T12Z COR01 [1, 3]",
    ]
}

test "any one of 99 parts is missed" {
  lost = each(1..=99)
  var headings = List<Text>()
  for part in 1..=99 {
    if part != lost {
      headings.push("GBR01 2027-01-07T12Z FIRST PT{part.zero_pad(2)}/99")
    }
  }

  expect roster_of(headings.map(text => text[..])).unfinished().map(tally => tally.missing)
    == [[u8(lost)]]
}
