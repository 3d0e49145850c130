fn agrees(text: [u8]) -> Bool { scan(text) == plain_scanner.scan(text) }

table Scrap | text: Str {
  group     | "12345"
  spaced    | " 67890 "
  digit     | "7"
  letter    | "E"
  space     | " "
  tab       | "\t"
  line_end  | "\r\n"
  start     | "<"
  end       | ">"
  separator | "="
  accent    | "é"
  long      | "0123456789012345678901234567890123456789"
}

test "any mix of groups, marks and noise gives the plain scanner's boundaries" (
  scraps: List<Scrap>,
  indent: u8,
) {
  expect agrees(" ".repeat(indent % 64) + scraps.map(scrap => scrap.text).join(""))
}

test "a word of any size is found wherever it lies in its blocks" {
  size = each(1, 4, 5, 6, 63, 64, 65, 200)
  for indent in 0..=130 {
    for after in ["", " ", "=", "x"] {
      expect agrees(" ".repeat(indent) + "7".repeat(size) + after)
    }
  }
}

test "every byte is classed as the plain scanner does, in and beside a group across two blocks" {
  position = each(60..=66)
  var text = concat([" ".repeat(61), "12345 67890"])
  for byte in 0..=255 {
    text[position] = u8(byte)
    expect agrees(text)
  }
}
