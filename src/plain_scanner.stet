// The plain scanner, which defines what a boundary is.
//
// A feed is made of marks, blanks and words. Most words are groups of five digits, which need no
// attention, so a scanner lists only the marks and the other words.

pub table Kind | label: Str {
  start_signal | "start signal"
  end_signal   | "end signal"
  separator    | "separator"
  line_end     | "line end"
  odd_word     | "odd word"
}

// A mark or an odd word, which is at `text[start..end]`.
pub data Boundary { kind: Kind, start: Size, end: Size }

table mark(byte: u8) -> Kind? {
  '<'  => :start_signal
  '>'  => :end_signal
  '='  => :separator
  '\n' => :line_end
  else => none
}

fn ends_word(byte: u8) -> Bool { byte is ' ' | '\t' | '\r' or mark(byte) is not none }

pub fn scan(text: [u8]) -> List<Boundary> {
  var found = List<Boundary>(), word_start: Size = 0
  for at in 0..=text.size {
    if at < text.size and not ends_word(text[at]) { continue }

    word = text[word_start..at]
    is_group = word.size == 5 and word.all(byte => byte.is_digit())
    if not word.is_empty() and not is_group {
      found.push(Boundary { kind: :odd_word, start: word_start, end: at })
    }

    if at < text.size and mark(text[at]) is some(kind) {
      found.push(Boundary { kind, start: at, end: at + 1 })
    }

    word_start = at + 1
  }

  found
}
