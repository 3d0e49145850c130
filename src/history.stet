// All that has been heard about one station and hour, and which of it is current.
import ./heading { Bulletin, Heading }
import ./piece { Joins, Kept, Piece, can_stand_for, is_same_version }
import ./report { Report }

pub type History { pub readonly pieces: List<Kept> }
  claim are_in_order(@pieces)
  claim every at in 0..@pieces.size { shows_winner(@pieces, at) }

// Whether the pieces are in the order of their headings, with one for each.
spec fn are_in_order(pieces: [Kept]) -> Bool {
  every later in 0..pieces.size {
    every earlier in 0..later { pieces[earlier].piece.heading < pieces[later].piece.heading }
  }
}

// Whether no version of this piece fits the other parts better than the one that's shown, or as
// well with more copies.
spec fn shows_winner(pieces: [Kept], at: Int) -> Bool {
  kept = pieces.get(at) else return true
  bulletin = kept.piece.heading.bulletin
  kept.shows_winner(Joins {
    before: pieces.get(at - 1)?.piece.heading.bulletin == bulletin,
    after: pieces.get(at + 1)?.piece.heading.bulletin == bulletin,
  })
}

pub fn History.new() -> History { History { pieces: [] } }

// It has room for another piece, since one is usually about to be added.
pub fn History.of(take kept: Kept) -> History {
  proved require kept.versions.is_empty()

  var pieces = List<Kept>()
  pieces.reserve(2)
  pieces.push(kept)
  History { pieces }
}

pub spec fn History.has_heard(self, bulletin: Bulletin) -> Bool {
  any kept in @pieces { kept.piece.heading.bulletin == bulletin }
}

spec fn History.has_sound_copy(self, heading: Heading) -> Bool {
  any kept in @pieces {
    kept.piece.heading == heading and kept.piece.condition() is :complete
  }
}

// Whether this very piece is among them, with all of its groups.
pub spec fn holds(pieces: [Kept], piece: Piece) -> Bool {
  any kept in pieces { kept.has(piece) }
}

pub spec fn holds_stand_in(pieces: [Kept], piece: Piece) -> Bool {
  any held: Piece { holds(pieces, held) and can_stand_for(held, piece) }
}

spec fn votes_for(pieces: [Kept], piece: Piece) -> Int { pieces.sum(kept => kept.votes_for(piece)) }

// What filing a piece may do to a station's pieces. Nothing is made up or altered, and a piece is
// only left out in favor of a copy that can stand for it. If it's sound, it's one more vote for its
// own version.
pub spec fn is_filing(before: [Kept], piece: Piece, after: [Kept]) -> Bool {
  (every held: Piece {
    if holds(after, held) { held == piece or holds(before, held) }
  })
    and holds_stand_in(after, piece)
    and (every other: Piece {
      votes_for(after, other) == votes_for(before, other) + Int(is_same_version(piece, other))
    })
    and every had: Piece {
      if holds(before, had) {
        holds(after, had) or (holds(after, piece) and can_stand_for(piece, had))
      }
    }
}

pub fn History.add(edit self, take piece: Piece) {
  claim is_filing(old @pieces, old piece, @pieces)

  // No bulletin is forgotten, and none is made up.
  claim every bulletin: Bulletin {
    @has_heard(bulletin)
      == ((old self).has_heard(bulletin) or bulletin == (old piece).heading.bulletin)
  }

  // A sound copy is never lost to a damaged one.
  claim every had in old @pieces {
    if had.piece.condition() is :complete { @has_sound_copy(had.piece.heading) }
  }

  claim if (old piece).condition() is :complete { @has_sound_copy((old piece).heading) }

  at = put(edit @pieces, piece)

  // A new piece may also change which copies fit on either side of it.
  fit(edit @pieces, at - 1)
  fit(edit @pieces, at)
  fit(edit @pieces, at + 1)
}

// Adds the piece or counts it as a copy, and returns its position.
inline fn put(edit pieces: List<Kept>, take piece: Piece) -> Size {
  proved require are_in_order(pieces), every at in 0..pieces.size { shows_winner(pieces, at) }

  claim are_in_order(pieces) and is_filing(old pieces, old piece, pieces)
  claim every at in 0..pieces.size { result - 1 <= at <= result + 1 or shows_winner(pieces, at) }

  at = pieces.partition_point(kept => kept.piece.heading < piece.heading)
  if at < pieces.size and pieces[at].piece.heading == piece.heading {
    pieces[at].add_copy(piece)
  } else {
    pieces.insert(at, Kept(piece))
  }

  at
}

// Picks the copy that goes on in just the directions where its bulletin has more from the station.
inline fn fit(edit pieces: List<Kept>, at: Int) {
  proved require are_in_order(pieces)

  claim are_in_order(pieces)
  claim pieces.size == (old pieces).size and every index, had in old pieces {
    pieces[index].piece.heading == had.piece.heading
      and pieces[index].piece.condition() == had.piece.condition()
  }

  claim every piece: Piece { holds(pieces, piece) == holds(old pieces, piece) }
  claim every piece: Piece { votes_for(pieces, piece) == votes_for(old pieces, piece) }
  claim every index in 0..pieces.size {
    if index == at or shows_winner(old pieces, index) { shows_winner(pieces, index) }
  }

  kept = pieces.get(at) else return
  if kept.spares.is_empty() { return }
  bulletin = kept.piece.heading.bulletin
  wanted = Joins {
    before: is_from(pieces, at - 1, bulletin),
    after: is_from(pieces, at + 1, bulletin),
  }

  pieces[at].fit(wanted)
}

fn is_from(pieces: [Kept], at: Int, bulletin: Bulletin) -> Bool {
  pieces.get(at) is some(kept) and kept.piece.heading.bulletin == bulletin
}

// The current report, and then the ones that it replaces. A later correction always comes first,
// even if it's damaged or a NIL, since whatever it corrects is known to be wrong. Within a revision
// the real reports come first.
pub fn History.reports(self) -> List<Report> {
  // Every bulletin that was heard is listed, and no other.
  claim every bulletin: Bulletin {
    @has_heard(bulletin) == any listed in result { listed.bulletin() == bulletin }
  }

  claim every listed in result { report.is_run_of(listed.pieces, @pieces) }

  // They're in the reverse of their issued order.
  claim every later in 0..result.size {
    every earlier in later..result.size {
      result[later].bulletin().revision >= result[earlier].bulletin().revision
    }
  }

  // Within a revision, a NIL comes after just the real reports and other NILs.
  claim every above in 0..result.size {
    every below in above + 1..result.size {
      if result[above].bulletin().revision == result[below].bulletin().revision {
        (if result[above].is_nil() { not result[below].is_real() })
          and if result[below].is_nil() { result[above].is_real() or result[above].is_nil() }
      }
    }
  }

  var reports = report.join(@pieces)

  // Nearly always, each is from a later revision than the one before.
  if is_rising(reports) {
    reports.reverse()
    return reports
  }

  reports.sort_by(rank)
  reports
}

// The same reports, as the station's entry gives them. The current one is compared with the rest,
// so it may also be disputed from another series or part.
pub inline fn History.entry(self) -> List<Report> {
  claim every listed in result { report.is_run_of(listed.pieces, @pieces) }
  claim every kept in @pieces {
    (any listed in result { listed.bulletin() == kept.piece.heading.bulletin })
      and kept.piece.heading.bulletin.revision <= result[0].bulletin().revision
  }

  claim report.starts_complete(@reports()) == (result.first()?.label() == :complete)

  var reports = @reports()
  if reports.size > 1 { reports[0] = reports[0].compared_with(reports[1..]) }
  reports
}

// The kinds of report, from the most wanted to the least. Those before `nil` are real.
type Preference = complete | garbled | truncated | nil | no_good_group

// The report with the lowest rank is current.
inline fn rank(listed: Report) -> (Int, Int, Int) {
  claim result.0 == -Int(listed.bulletin().revision)
  claim listed.is_real() == (result.1 < Int(Preference.nil))
  claim listed.is_nil() == (result.1 == Int(Preference.nil))

  good_groups = listed.good_groups()
  preference: Preference = match listed.condition() {
    _ if listed.is_nil() => :nil
    :complete => :complete
    :garbled => :garbled
    :truncated if good_groups > 0 => :truncated
    :truncated => :no_good_group
  }

  (-Int(listed.bulletin().revision), Int(preference), -good_groups)
}

spec fn are_in_issued_order(reports: [Report], count: Int) -> Bool {
  every later in 0..min(count, reports.size) {
    every earlier in 0..later {
      reports[earlier].bulletin().revision < reports[later].bulletin().revision
    }
  }
}

fn is_rising(reports: [Report]) -> Bool {
  claim if result { are_in_issued_order(reports, reports.size) }

  for at in 1..reports.size {
    if reports[at - 1].bulletin().revision >= reports[at].bulletin().revision { return false }
  }

  true
}

// What adding a piece would do to the current report, as far as that's plain to see.
pub type Effect = replaces | nothing | unknown

pub fn History.effect_of(self, piece: Piece) -> Effect {
  latest = (@pieces.last() else return :replaces).piece.heading.bulletin.revision
  if piece.heading.bulletin.revision > latest { return :replaces }
  if piece.heading.bulletin.revision < latest { return :nothing }
  is_repeat =
    @pieces.any(kept => kept.piece.heading == piece.heading and kept.piece.reads_the_same_as(piece))
  if is_repeat { :nothing } else { :unknown }
}

// The harm that must never happen: whatever came before a correction, and whatever comes after it,
// nothing that was issued earlier is current again. `piece_stands` only says that the default view
// has a line with that issue or a later one. This says that it's ranked first, which the roll call
// and the changes go by too. Only the prover and the tests call this.
pub fn correction_stands(take history: History, correction: Piece, late: [Piece]) -> Bool {
  claim result

  history.add(correction)
  for piece in late {
    invariant history.has_heard(correction.heading.bulletin)

    history.add(piece)
  }

  history.reports().first() is some(current)
    and current.bulletin().revision >= correction.heading.bulletin.revision
}
