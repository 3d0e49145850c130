// What it means for a piece to be rightly cut from a text. Only claims use this.
part proofs/cuts

import ./heading { Heading, usual_size }
import ./piece { Ending, Piece, SoundPiece, Station }
import ./plain_scanner { is_mark_at }
import ./report { Report }
import ./shapes
import ./spelling
import ./words { are_blanks, bad_words, has_only_groups, is_blank, words_in }

// Whether the piece is what `text[start..end]` holds, for some stretch that follows its station's
// name and comes just before the mark that it ends with, and is filed under the heading that's open
// there. `first` is the one that was open where the text starts.
pub spec fn is_cut_from(text: [u8], first: Heading?, piece: Piece) -> Bool {
  opaque

  any start in 0..=text.size {
    any end in start..=text.size { is_cut_at(text, first, start, end, piece) }
  }
}

// The same, supposing that this heading is open at `text[at]`.
pub spec fn is_cut_after(text: [u8], at: Int, open: Heading, piece: Piece) -> Bool {
  every first: Heading? {
    if is_open_at(text, first, at, open) { is_cut_from(text, first, piece) }
  }
}

pub spec fn is_cut_at(text: [u8], first: Heading?, start: Int, end: Int, piece: Piece) -> Bool {
  follows_name(text, start, piece.station, piece.resumes)
    and is_one_report(text, start, end, piece.bad_groups)
    and words_in(piece.groups) == words_in(text[start..end])
    and has_ending(text, end, piece.ending)
    and is_open_at(text, first, end, piece.heading)
    and not is_hollow(piece)
    and if piece.ending is :nil { not piece.resumes and are_blanks(text, start, end) }
}

// Whether it passes for the sound start of a report, though it has no group and isn't a NIL.
pub spec fn is_hollow(piece: Piece) -> Bool {
  not piece.resumes and piece.groups.is_empty() and piece.ending is :closed | :continued
}

// The harm that must never happen: a station is said to have nothing to report, though its name,
// `NIL` and `=` didn't come together on one line.
pub proof fn nil_came_whole(text: [u8], first: Heading?, piece: Piece) {
  require is_cut_from(text, first, piece), piece.ending is :nil
  claim any name in 0..text.size {
    any word in name + 4..text.size {
      any mark in word + 3..text.size {
        appears_at(text, piece.station.name, name)
          and are_blanks(text, name + 4, word)
          and appears_at(text, "NIL", word)
          and are_blanks(text, word + 3, mark)
          and text[mark] == '='
      }
    }
  }
}

// Another: a report that says nothing is labeled `complete` or `disputed`.
pub proof fn complete_report_says_something(found: Report) {
  require found.condition() is :complete
  require every kept in found.pieces {
    any text: [u8] {
      any first: Heading? { is_cut_from(text, first, kept.piece) }
    }
  }

  claim found.is_nil() or any kept in found.pieces { kept.piece.good_groups() > 0 }
}

// Whether the station's name comes just before `text[at]`, or before the `...` that does.
pub spec fn follows_name(text: [u8], at: Int, station: Station, resumes: Bool) -> Bool {
  if not resumes { return appears_at(text, station.name, at - 4) }
  appears_at(text, "...", at - 3) and any end in 4..=at - 3 {
    appears_at(text, station.name, end - 4) and are_blanks(text, end, at - 3)
  }
}

// Whether `text[start..end]` has no mark, no line end and no sign of a station or a heading, and
// has just this many words that aren't five digits.
pub spec fn is_one_report(text: [u8], start: Int, end: Int, bad_groups: Int) -> Bool {
  0 <= start <= end <= text.size
    and (every at in start..end { not is_mark_at(text, at) and text[at] != '/' })
    and (every word in words_in(text[start..end]) { not has_sign_of_name(word) })
    and (every at in start..end - 2 { not has_three_capitals_at(text, at) })
    and bad_words(text[start..end]) == bad_groups
}

pub spec fn has_three_capitals_at(text: [u8], at: Int) -> Bool {
  spelling.is_capital_at(text, at)
    and spelling.is_capital_at(text, at + 1)
    and spelling.is_capital_at(text, at + 2)
}

// Whether the word has most of a name's letters, or ends as a name does.
pub spec fn has_sign_of_name(word: [u8]) -> Bool {
  word.count(byte => byte is 'A'..='Z') >= 3 or word.last() is some('A'..='Z')
}

pub spec fn has_ending(text: [u8], at: Int, ending: Ending) -> Bool {
  match ending {
    :closed => text.get(at) == '='
    :nil => appears_at(text, "NIL", at)
      and any mark in at + 3..text.size { are_blanks(text, at + 3, mark) and text[mark] == '=' }
    :continued => appears_at(text, "...", at)
    :cut => true
  }
}

// Whether the heading comes before `text[at]`, with no signal and no other heading since.
pub spec fn is_open_at(text: [u8], first: Heading?, at: Int, heading: Heading) -> Bool {
  opaque

  (first == heading and is_one_part(text, 0, at)) or any start in 0..=text.size {
    any end in start..=text.size {
      spelling.ends_with(text[start..end], heading) and is_one_part(text, end, at)
    }
  }
}

// Whether `text[start..end]` has no signal, and no slash, which every heading has.
pub spec fn is_one_part(text: [u8], start: Int, end: Int) -> Bool {
  0 <= start <= end <= text.size and every at in start..end { text[at] is not '<' | '>' | '/' }
}
