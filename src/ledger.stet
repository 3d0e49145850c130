// All that has been heard about one hour.
//
// Most stations send one sound report an hour, and nothing else but exact repeats of it. That's
// kept as a small record. A station gets a full History only when anything else is heard from it.
import ./blocks
import ./heading { Bulletin, Heading, Hour }
import ./history { History }
import ./piece { Heard, Kept, Piece, SoundPiece, Station }

// A report that's whole and sound in one piece, and is all that has been heard from its station.
pub data Lone {
  heading: Heading,
  start: Size,  // of its groups, in the ledger's
  line: Int,
  size: u16,
  copies: u16,
}

pub type Entry = lone(Lone) | full(History)

pub type Ledger {
  pub readonly hour: Hour,
  pub readonly entries: Map<Station, Entry>,
  pub readonly groups: List<u8> = [],  // of the lone reports, with one space before each
}
  // No entry holds a piece from another station or hour, so no report is joined from two.
  tested claim every station, entry in @entries {
    match entry {
      :lone(lone) => lone.heading.bulletin.hour == @hour
      :full(history) => every kept in history.pieces {
        kept.piece.station == station and kept.piece.heading.bulletin.hour == @hour
      }
    }
  }

pub fn Ledger.new(hour: Hour) -> Ledger { Ledger { hour, entries: Map() } }

spec fn Ledger.has_heard(self, station: Station, bulletin: Bulletin) -> Bool {
  match @entries.get(station) {
    some(:lone(lone)) => lone.heading.bulletin == bulletin
    some(:full(history)) => history.has_heard(bulletin)
    none => false
  }
}

pub inline fn Ledger.add(edit self, take heard: Heard) {
  if heard is :sound(sound) and @add_lone(sound) is not :refused { return }
  @add_to_history(heard.to_piece())
}

pub type Filing = first(Lone) | repeat | refused

// Files the piece if its station then has just a lone report. Otherwise it needs the history.
pub inline fn Ledger.add_lone(edit self, sound: SoundPiece) -> Filing {
  require sound.heading.bulletin.hour == @hour

  size = u16.of(sound.size) else return :refused
  if sound.resumes or sound.is_continued { return :refused }

  count = @entries.size
  first = Lone { heading: sound.heading, start: @groups.size, line: sound.line, size, copies: 1 }
  position = @entries.position_or_insert(sound.station, :lone(first))
  if position == count {
    blocks.extend(edit @groups, sound.rest, size)
    return :first(first)
  }

  if edit @entries.value_at(position) is :lone(lone)
      and lone.heading == sound.heading
      and lone.size == size
      and lone.copies < u16.max_value()
      and blocks.start_alike(@groups[lone.start..], sound.rest, size) {
    lone.copies += 1
    return :repeat
  }

  :refused
}

// Files any piece. Its station is given a full history, if it has none yet.
pub fn Ledger.add_to_history(edit self, take piece: Piece) {
  require piece.heading.bulletin.hour == @hour

  // The piece is filed, and no station loses a bulletin that it had.
  tested claim @has_heard((old piece).station, (old piece).heading.bulletin)
  tested claim every station: Station {
    every bulletin: Bulletin {
      if (old self).has_heard(station, bulletin) { @has_heard(station, bulletin) }
    }
  }

  edit entry = @entries.get_or_insert(piece.station, :full(History.new()))
  if entry is :lone(lone) { entry = :full(lone.to_history(piece.station, @groups)) }
  if edit entry is :full(history) { history.add(piece) }
}

// Passes on the history of the entry at this position, even if it's kept as a lone report.
pub fn Ledger.with_history<R: Owned>(self, at: Size, look: fn(History) -> R) -> R {
  match @entries.value_at(at) {
    :lone(lone) => look(lone.to_history(@entries.key_at(at), @groups))
    :full(history) => look(history)
  }
}

fn Lone.to_history(self, station: Station, groups: [u8]) -> History {
  sound = SoundPiece {
    heading: @heading,
    station,
    resumes: false,
    is_continued: false,
    rest: groups[@start..],
    size: @size,
    line: @line,
  }

  History.of(Kept { piece: sound.to_piece(), copies: @copies })
}

// The positions of the entries, in order of station.
pub fn Ledger.order(self) -> List<u32> {
  var positions = List.filled_by(@entries.size, at => u32(at))
  positions.sort_by_int(at => @entries.key_at(at).name.load_be32(0))
  positions
}
