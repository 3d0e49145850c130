// What it means for a text to spell a heading. Only claims use this.
part proofs/spelling

import time
import ./heading { Heading, Hour, Series, usual_size }
import ./plain_scanner { is_digit_at }

pub spec fn is_capital_at(text: [u8], at: Int) -> Bool { text.get(at) is some('A'..='Z') }

// The number that two digits spell, or -1 if they aren't both digits.
pub spec fn number_at(text: [u8], at: Int) -> Int {
  if not (is_digit_at(text, at) and is_digit_at(text, at + 1)) { return -1 }
  (Int(text[at]) - '0') * 10 + Int(text[at + 1]) - '0'
}

pub spec fn is_series_at(text: [u8], at: Int, series: Series) -> Bool {
  appears_at(text, series.name, at)
    and is_capital_at(text, at)
    and is_capital_at(text, at + 1)
    and is_capital_at(text, at + 2)
    and number_at(text, at + 3) >= 0
}

pub spec fn is_hour_at(text: [u8], at: Int, hour: Hour) -> Bool {
  (century, year) = (number_at(text, at), number_at(text, at + 2))
  (month, day, of_day) =
    (number_at(text, at + 5), number_at(text, at + 8), number_at(text, at + 11))
  text.get(at + 4) == '-'
    and text.get(at + 7) == '-'
    and text.get(at + 10) == 'T'
    and text.get(at + 13) == 'Z'
    and 0 <= century <= 99
    and 0 <= year <= 99
    and 0 <= month <= 12
    and 0 <= day <= 31
    and 0 <= of_day <= 23
    and time.Date.of(century * 100 + year, month, day) is not none
    and u32(hour) == (((century * 100 + year) * 32 + month) * 32 + day) * 32 + of_day
}

pub spec fn is_revision_at(text: [u8], at: Int, revision: Int) -> Bool {
  if revision == 0 { return appears_at(text, "FIRST", at) }
  appears_at(text, "COR", at) and number_at(text, at + 3) == revision
}

pub spec fn is_part_at(text: [u8], at: Int, part: Int, parts: Int) -> Bool {
  appears_at(text, "PT", at)
    and text.get(at + 4) == '/'
    and (number_at(text, at + 2), number_at(text, at + 5)) == (part, parts)
    and 1 <= part <= parts
}

pub spec fn are_spaces(text: [u8], start: Int, end: Int) -> Bool {
  0 <= start <= end <= text.size and every at in start..end { text[at].is_space() }
}

// Whether the heading's four words start at these offsets, with only spaces between them.
pub spec fn has_words_at(
  text: [u8],
  series: Int,
  hour: Int,
  revision: Int,
  part: Int,
  heading: Heading,
) -> Bool {
  is_series_at(text, series, heading.bulletin.series)
    and is_hour_at(text, hour, heading.bulletin.hour)
    and is_revision_at(text, revision, heading.bulletin.revision)
    and is_part_at(text, part, heading.part, heading.bulletin.parts)
    and series + 5 < hour
    and are_spaces(text, series + 5, hour)
    and hour + 14 < revision
    and are_spaces(text, hour + 14, revision)
    and revision + 5 < part
    and are_spaces(text, revision + 5, part)
}

// Whether the text ends with the heading, apart from spaces.
pub spec fn ends_with(text: [u8], heading: Heading) -> Bool {
  opaque

  any series in 0..text.size {
    any hour in 0..text.size {
      any revision in 0..text.size {
        any part in 0..text.size {
          has_words_at(text, series, hour, revision, part, heading)
            and are_spaces(text, part + 7, text.size)
        }
      }
    }
  }
}

// Whether the heading starts at `text[at]`, with one space between each two words.
pub spec fn is_usual_at(text: [u8], at: Int, heading: Heading) -> Bool {
  has_words_at(text, at, at + 6, at + 21, at + 27, heading)
    and text.get(at + 5) == ' '
    and text.get(at + 20) == ' '
    and text.get(at + 26) == ' '
}

// The same, with the line's end right after it.
pub spec fn ends_line_at(text: [u8], at: Int, heading: Heading) -> Bool {
  end = at + usual_size
  is_usual_at(text, at, heading)
    and (end == text.size or text.get(end) == '\n' or appears_at(text, "\r\n", end))
}

// Whether no such heading starts in `text[start..end]`.
pub spec fn has_no_heading(text: [u8], start: Int, end: Int) -> Bool {
  every at in start..end {
    every heading: Heading { not ends_line_at(text, at, heading) }
  }
}

// Whether `text[start..end]` is the text's last word, which is empty if it has none.
pub spec fn is_last_word(text: [u8], start: Int, end: Int) -> Bool {
  0 <= start <= end
    and are_spaces(text, end, text.size)
    and (every at in start..end { not text[at].is_space() })
    and (start == 0 or (start < end and text[start - 1].is_space()))
}
