// The basic rules for a feed's bytes and end marks, which the cutters and the list of stations
// share.

// These separate words.
pub const blank = ascii_set(" \t\r")

pub fn is_capital(byte: u8) -> Bool { byte is 'A'..='Z' }

pub inline fn ends_line(lines: [u8], at: Size) -> Bool {
  lines.get(at) is none | some('\n') or lines.slice(at, at + 2) == "\r\n".bytes
}

// Whether `lines[at]` is a separator that ends a report, and isn't only noise in the middle of one.
pub inline fn closes_report(lines: [u8], at: Size) -> Bool {
  lines.get(at) == '=' and not report_goes_on(lines, at + 1)
}

// Whether the end mark before `at` is only noise in the middle of a report. It is if a digit or a
// dot comes before the next line, part, station or heading. Those last two begin with three
// capitals.
pub fn report_goes_on(lines: [u8], at: Size) -> Bool {
  var capitals = 0
  for byte in lines[at..] {
    if byte is '0'..='9' | '.' { return true }
    capitals = if is_capital(byte) { capitals + 1 } else { 0 }
    if byte is '\n' | '<' or capitals == 3 { break }
  }

  false
}
