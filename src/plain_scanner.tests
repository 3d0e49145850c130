fn found_in(text: Str) -> List<Text> {
  scan(text).map(found => text.bytes[found.start..found.end].utf8_lossy())
}

expect found_in("") == []
expect found_in("12345 67890\t00000\r") == []
expect found_in("1234 123456 12x45 12345") == ["1234", "123456", "12x45"]
expect found_in("<A\nEGLL 12345=12345>9") == ["<", "A", "\n", "EGLL", "=", ">", "9"]

expect scan("<>=\nx").map(found => found.kind)
  == [:start_signal, :end_signal, :separator, :line_end, :odd_word]
