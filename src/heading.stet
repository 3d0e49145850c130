// A bulletin's heading, such as `GBR01 2027-01-07T12Z COR01 PT01/02`.
//
// Every field has a fixed width and none is optional, so a heading that loses a byte can't be
// mistaken for another one.
import time
import ./shapes { Shape }
import ./spelling
import ./syntax { is_capital }

// Three capitals and two digits.
pub data Series { name: [u8; 5] }

// The hour, in UTC, that a bulletin's reports describe. It's one number that sorts as the hours do,
// with 5 bits each for the month, the day and the hour, below the year.
pub type Hour = distinct u32

pub inline fn Hour.on(year: u16, month: u8, day: u8, hour: u8) -> Hour {
  require month <= 12, day <= 31, hour <= 23

  Hour(((u32(year) * 32 + month) * 32 + day) * 32 + hour)
}

pub fn Hour.of_day(self) -> u8 {
  claim every spelled: HourText {
    if spelling.is_hour_at(spelled, 0, self) { result == spelling.number_at(spelled, 11) }
  }

  u8(u32(self) & 31)
}

// There's none after the year 9999.
pub fn Hour.next(self) -> Hour? {
  bits = u32(self)
  if @of_day() < 23 { return Hour(bits + 1) }

  today = try time.Date.of(bits >> 15, (bits >> 10) & 31, (bits >> 5) & 31)
  tomorrow = try today.plus_days(1)
  Hour.on(u16(tomorrow.year), u8(tomorrow.month), u8(tomorrow.day), 0)
}

// The original is 0, and its corrections count up from 1 in the order that they were issued.
pub type Revision = u8 where it <= 99

// A FIRST replaces nothing, so its loss can't leave a report out of date.
pub inline fn can_be_outstanding(revision: Revision) -> Bool { revision > 0 }

pub type Part = u8 where 1 <= it <= 99

// What all the parts of one bulletin share. Bulletins sort by hour, and then in issued order.
pub data Bulletin { hour: Hour, revision: Revision, series: Series, parts: Part }

pub data Heading { bulletin: Bulletin, part: Part }

// A heading without its hour, as one number, which is quick to compare, hash and copy.
// Its bytes are the series, the revision, the number of parts and the part.
pub type Issue = distinct u64 where is_issue(u64(it))

inline fn is_issue(bits: u64) -> Bool {
  [.., revision, parts, part] = bits.le_bytes()
  revision <= 99 and 1 <= parts <= 99 and 1 <= part <= 99
}

pub inline fn Heading.issue(self) -> Issue {
  claim result.heading(@bulletin.hour) == self

  name = @bulletin.series.name
  numbers = u64(name[4])
    | (u64(@bulletin.revision) << 8)
    | (u64(@bulletin.parts) << 16)
    | (u64(@part) << 24)
  Issue(u64(name.load_le32(0)) | (numbers << 32))
}

pub inline fn Issue.series(self) -> Series {
  [a, b, c, d, e, ..] = u64(self).le_bytes()
  Series { name: [a, b, c, d, e] }
}

pub inline fn Issue.revision(self) -> Revision { u64(self).le_bytes()[5] }

pub inline fn Issue.heading(self, hour: Hour) -> Heading {
  [.., parts, part] = u64(self).le_bytes()
  Heading { bulletin: Bulletin { hour, revision: @revision(), series: @series(), parts }, part }
}

Series is Ordered
Bulletin is Ordered
Heading is Ordered

// In a shape, `a` stands for any capital and `n` for any digit.
fn has_shape(word: [u8], shape: [u8]) -> Bool {
  if word.size != shape.size { return false }
  for at, wanted in shape {
    fits = match wanted {
      'a' => is_capital(word[at])
      'n' => word[at].is_digit()
      else => word[at] == wanted
    }

    if not fits { return false }
  }

  true
}

fn two_digits(word: [u8], at: Size) -> u8 { (word[at] - '0') * 10 + (word[at + 1] - '0') }

pub fn parse_series(word: [u8]) -> Series? {
  claim every series: Series {
    (result == series) == (word.size == 5 and spelling.is_series_at(word, 0, series))
  }

  if not has_shape(word, "aaann") { return none }
  Series { name: [word[0], word[1], word[2], word[3], word[4]] }
}

pub fn parse_hour(word: [u8]) -> Hour? {
  claim every hour: Hour {
    (result == hour) == (word.size == 14 and spelling.is_hour_at(word, 0, hour))
  }

  if has_shape(word, "nnnn-nn-nnTnnZ") { hour_of_digits(word) } else { none }
}

inline fn hour_of_digits(word: [u8]) -> Hour? {
  year = u16(two_digits(word, 0)) * 100 + two_digits(word, 2)
  (month, day, hour) = (two_digits(word, 5), two_digits(word, 8), two_digits(word, 11))
  if time.Date.of(year, month, day) is none or hour > 23 { return none }
  Hour.on(year, month, day, hour)
}

// An original is spelled so that no changed digit can turn it into a correction.
inline fn parse_revision(word: [u8]) -> Revision? {
  claim every revision: Revision {
    (result == revision) == (word.size == 5 and spelling.is_revision_at(word, 0, revision))
  }

  if word == "FIRST" { return 0 }
  if not has_shape(word, "CORnn") or word == "COR00" { return none }
  Revision.of(two_digits(word, 3))
}

// The part, and how many there are.
fn parse_part(word: [u8]) -> (Part, Part)? {
  claim every part: Part {
    every parts: Part {
      (result == (part, parts)) == (word.size == 7 and spelling.is_part_at(word, 0, part, parts))
    }
  }

  if not has_shape(word, "PTnn/nn") { return none }
  part = try Part.of(two_digits(word, 2))
  parts = try Part.of(two_digits(word, 5))
  if part > parts { return none }
  (part, parts)
}

fn cut_last_word(text: [u8]) -> ([u8], [u8]) {
  claim spelling.is_last_word(text, result.0.size, result.0.size + result.1.size)
  claim result.0 == text[..result.0.size]
    and result.1 == text[result.0.size..result.0.size + result.1.size]

  trimmed = text.trim_end()
  start = (trimmed.find_last_where(byte => byte.is_space()) else -1) + 1
  (trimmed[..start], trimmed[start..])
}

// Reads the heading that the text ends with, and also returns whatever came before it. That may
// touch the heading, as it does when a report breaks off in the middle of a group.
pub fn parse_at_end(text: [u8]) -> ([u8], Heading)? {
  claim if result is some((_, found)) { spelling.ends_with(text, found) }
  claim every sent: Heading {
    if spelling.is_usual_at(text, text.size - usual_size, sent) {
      result is some((_, found)) and found == sent
    }
  }

  (before_part, part_word) = cut_last_word(text)
  (before_revision, revision_word) = cut_last_word(before_part)
  (before_hour, hour_word) = cut_last_word(before_revision)
  rest = before_hour.trim_end()
  prove every sent: Heading {
    if spelling.is_usual_at(text, text.size - usual_size, sent) {
      spelling.is_part_at(part_word, 0, sent.part, sent.bulletin.parts)
        and part_word.size == 7
        and spelling.is_revision_at(revision_word, 0, sent.bulletin.revision)
        and revision_word.size == 5
        and spelling.is_hour_at(hour_word, 0, sent.bulletin.hour)
        and hour_word.size == 14
        and rest.size >= 5
        and spelling.is_series_at(rest[rest.size - 5..], 0, sent.bulletin.series)
    }
  } by {
    spelling.bytes_of_usual(text, text.size - usual_size, sent)
  }

  (part, parts) = try parse_part(part_word)
  bulletin = Bulletin {
    hour: try parse_hour(hour_word),
    revision: try parse_revision(revision_word),
    series: try parse_series(rest.last_items(5)),
    parts,
  }

  prove spelling.is_part_at(text, before_part.size, part, parts)
  prove spelling.is_revision_at(text, before_revision.size, bulletin.revision)
  prove spelling.is_hour_at(text, before_hour.size, bulletin.hour)
  prove spelling.is_series_at(text, rest.size - 5, bulletin.series)
  proof spelling.found_at(
    text,
    rest.size - 5,
    before_hour.size,
    before_revision.size,
    before_part.size,
    Heading { bulletin, part },
  )
  (rest[..rest.size - 5], Heading { bulletin, part })
}

const usual_pattern = "aaann nnnn-nn-nnTnnZ ????? PTnn/nn"
const usual_shape = Shape(usual_pattern)

// The size of a heading that has one space between each two words.
pub const usual_size = usual_pattern.size

// Reads the heading that starts at `at`, if it's spaced in the usual way.
pub inline fn parse_usual(text: [u8], at: Size) -> Heading? {
  claim if result is some(found) { spelling.is_usual_at(text, at, found) }

  if usual_shape.misfits(text, at) != 0 { return none }
  words = text[at..at + usual_size]
  part = try Part.of(two_digits(words, 29))
  parts = try Part.of(two_digits(words, 32))
  if part > parts { return none }

  bulletin = Bulletin {
    hour: try hour_of_digits(words[6..20]),
    revision: try parse_revision(words[21..26]),
    series: Series { name: [words[0], words[1], words[2], words[3], words[4]] },
    parts,
  }

  Heading { bulletin, part }
}

pub fn revision_text(revision: Revision) -> Text {
  if revision == 0 { "FIRST" } else { "COR{revision.zero_pad(2)}" }
}

// The same, for text that has to be written with no allocation.
pub const revision_names: List<[u8; 5]> = List.filled_by(100, revision => {
  var name = [u8(0); 5]
  name.copy_from(revision_text(u8(revision)))
  name
})

// A revision is printed just as it was spelled in its heading.
pub proof fn revision_is_spelled(revision: Revision) {
  claim spelling.is_revision_at(revision_names[revision], 0, revision)
}

pub Series is Shown {
  fn text(self) -> Text { @name.utf8_lossy() }
}

pub type HourText = [u8; 14]

pub fn Hour.digits(self) -> HourText {
  // An hour is printed just as it was spelled in its heading.
  claim every spelled: HourText {
    if spelling.is_hour_at(spelled, 0, self) { result == spelled }
  }

  var text = [u8(0); 14]
  text.copy_from("0000-00-00T00Z")
  bits = u32(self)
  year = bits >> 15
  pairs = [
    (0, year / 100),
    (2, year % 100),
    (5, (bits >> 10) & 31),
    (8, (bits >> 5) & 31),
    (11, bits & 31),
  ]
  for (at, pair) in pairs {
    text[at] += u8(pair / 10)
    text[at + 1] += u8(pair % 10)
  }

  text
}

pub Hour is Shown {
  fn text(self) -> Text { @digits().utf8_lossy() }
}

pub Bulletin is Shown {
  fn text(self) -> Text { "{@series} {@hour} {revision_text(@revision)}" }
}

pub Heading is Shown {
  fn text(self) -> Text {
    "{@bulletin} PT{@part.zero_pad(2)}/{@bulletin.parts.zero_pad(2)}"
  }
}
