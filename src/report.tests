import ./samples { sample }

// Joins the pieces in these parts of one bulletin.
fn joined(parts: [(u8, Str)]) -> List<Text> {
  pieces = parts.map(((part, text)) => Kept(sample(text, part: part, parts: 3)))
  join(pieces).map(report => "{report.condition().name} {report.text().utf8_lossy()}")
}

expect joined([(1, "11111 22222=")]) == ["complete 11111 22222"]
expect joined([(1, "")]) == ["truncated ..."]
expect joined([(1, "11111 2222=")]) == ["garbled 11111 2222"]
expect joined([(1, "11111 22222")]) == ["truncated 11111 22222 ..."]

test "a report is joined across parts" {
  expect joined([(1, "11111 ..."), (2, "... 22222 ..."), (3, "... 33333=")])
    == ["complete 11111 22222 33333"]
  expect joined([(2, "11111 ..."), (3, "... 2x222=")]) == ["garbled 11111 2x222"]
}

test "a report that lacks a part is truncated, and shows where" {
  expect joined([(2, "... 22222 ..."), (3, "... 33333=")]) == ["truncated ... 22222 33333"]
  expect joined([(1, "11111 ..."), (3, "... 33333=")]) == ["truncated 11111 ... 33333"]
  expect joined([(1, "11111 ..."), (2, "... 22222 ...")]) == ["truncated 11111 22222 ..."]
}

test "so is one that's damaged where two parts meet" {
  expect joined([(1, "11111"), (2, "... 33333=")]) == ["truncated 11111 ... 33333"]
  expect joined([(1, "11111 ..."), (2, "33333=")]) == ["truncated 11111 ... 33333"]
}

test "nothing is joined to a report that has closed" {
  expect joined([(1, "11111="), (2, "... 22222=")]) == ["complete 11111", "truncated ... 22222"]
}

test "a NIL is a complete report by itself, whatever the parts beside it have" {
  expect joined([(1, "11111 ..."), (2, "NIL="), (3, "... 33333=")])
    == ["truncated 11111 ...", "complete NIL", "truncated ... 33333"]
}

test "a correction's part isn't joined to the original's" {
  pieces = [
    Kept(sample("11111 ...", revision: 0, part: 1, parts: 2)),
    Kept(sample("... 22222=", revision: 1, part: 2, parts: 2)),
  ]
  expect join(pieces).map(report => report.condition()) == [:truncated, :truncated]
}
