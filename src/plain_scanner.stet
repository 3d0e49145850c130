// The plain scanner, which defines what a boundary is.
//
// A feed is made of marks, blanks and words. Most words are groups of five digits, which need no
// attention, so a scanner lists only the marks and the other words.
part proofs/plain_scanner

pub table Kind | label: Str {
  start_signal | "start signal"
  end_signal   | "end signal"
  separator    | "separator"
  line_end     | "line end"
  odd_word     | "odd word"
}

// A mark or an odd word, which is at `text[start..end]`.
pub data Boundary { kind: Kind, start: Size, end: Size }

table mark(byte: u8) -> Kind? {
  '<'  => :start_signal
  '>'  => :end_signal
  '='  => :separator
  '\n' => :line_end
  else => none
}

fn ends_word(byte: u8) -> Bool { byte is ' ' | '\t' | '\r' or mark(byte) is not none }

pub fn scan(text: [u8]) -> List<Boundary> {
  claim are_boundaries(text, result, text.size)

  var found = List<Boundary>(), word_start: Size = 0
  for at in 0..=text.size {
    invariant word_start <= at and is_break(text, word_start - 1)
    invariant every inside in word_start..at { not is_break(text, inside) }
    invariant are_boundaries(text, found, word_start)

    if at < text.size and not ends_word(text[at]) { continue }

    word = text[word_start..at]
    is_group = word.size == 5 and word.all(byte => byte.is_digit())
    if not word.is_empty() and not is_group {
      found.push(Boundary { kind: :odd_word, start: word_start, end: at })
    }

    if at < text.size and mark(text[at]) is some(kind) {
      found.push(Boundary { kind, start: at, end: at + 1 })
    }

    word_start = at + 1
  }

  found
}

// The rest of this file says what a text's boundaries are. Both scanners are proved to find those.

// Whether the byte is a mark or a blank. The text's ends count as blanks.
pub spec fn is_break(text: [u8], at: Int) -> Bool {
  at < 0 or at >= text.size or text[at] is ' ' | '\t' | '\r' | '\n' | '<' | '=' | '>'
}

pub spec fn is_digit_at(text: [u8], at: Int) -> Bool {
  0 <= at < text.size and text[at] is '0'..='9'
}

pub spec fn is_mark_at(text: [u8], at: Int) -> Bool {
  0 <= at < text.size and text[at] is '\n' | '<' | '=' | '>'
}

// Whether five digits start here, with a break after them.
pub spec fn is_group_at(text: [u8], at: Int) -> Bool {
  is_digit_at(text, at)
    and is_digit_at(text, at + 1)
    and is_digit_at(text, at + 2)
    and is_digit_at(text, at + 3)
    and is_digit_at(text, at + 4)
    and is_break(text, at + 5)
}

pub spec fn starts_boundary(text: [u8], at: Int) -> Bool {
  is_mark_at(text, at)
    or (is_break(text, at - 1) and not is_break(text, at) and not is_group_at(text, at))
}

pub spec fn is_boundary(text: [u8], found: Boundary) -> Bool {
  found.start < found.end <= text.size
    and starts_boundary(text, found.start)
    and match mark(text[found.start]) {
      some(kind) => found.kind == kind and found.end == found.start + 1
      none => found.kind is :odd_word
        and is_break(text, found.end)
        and every at in found.start..found.end { not is_break(text, at) }
    }
}

// Where the search for the boundary with this index begins.
pub spec fn search_start(found: [Boundary], index: Int) -> Int {
  if 0 < index <= found.size { found[index - 1].start + 1 } else { 0 }
}

pub spec fn has_no_boundary(text: [u8], start: Int, end: Int) -> Bool {
  start <= end and every at in start..end { not starts_boundary(text, at) }
}

// Whether these are all the boundaries that start before `end`, in order.
pub spec fn are_boundaries(text: [u8], found: [Boundary], end: Int) -> Bool {
  (every index, each in found {
    is_boundary(text, each) and has_no_boundary(text, search_start(found, index), each.start)
  }) and has_no_boundary(text, search_start(found, found.size), end)
}
