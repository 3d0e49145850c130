const sample = "GBR01 2028-02-29T23Z COR12 PT02/03"

fn reread(text: [u8]) -> Text? {
  (before, heading) = try parse_at_end(text)
  "{before.utf8_lossy()}|{heading}"
}

expect reread(sample) == "|{sample}"
expect reread("GBR01 2027-01-07T00Z FIRST PT01/01") == "|GBR01 2027-01-07T00Z FIRST PT01/01"
expect reread(" GBR01  2028-02-29T23Z\tCOR12 PT02/03\r") == " |{sample}"
expect reread("12345 67{sample}") == "12345 67|{sample}"

test "a field that's out of range spoils the heading" {
  (good, bad) = each(
    ("2028", "2027"),
    ("-02-", "-13-"),
    ("T23", "T24"),
    ("COR12", "COR00"),
    ("PT02", "PT00"),
    ("PT02", "PT04"),
    ("GBR", "gbr"),
  )
  expect reread(sample.replace(good, bad)) is none
}

test "a heading that lost any one stretch of bytes isn't read" {
  for start in 0..sample.size {
    for end in start + 1..=sample.size {
      expect reread(concat([sample.bytes[..start], sample.bytes[end..]])) is none
    }
  }
}

test "no changed byte turns an original into a correction" {
  var text = copy "GBR01 2027-01-07T12Z FIRST PT01/01".bytes
  at = each(0..text.size)
  for byte in 0..=255 {
    text[at] = u8(byte)
    if parse_at_end(text) is some((_, heading)) { expect heading.bulletin.revision == 0 }
  }
}

test "every revision is read as it's written" {
  for revision in 0..=99 {
    expect parse_revision(revision_text(u8(revision))) == u8(revision)
  }
}
