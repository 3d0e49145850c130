// All that has been heard about one hour.
//
// Most stations send one sound report an hour, and nothing else but exact repeats of it. That's
// kept as a small record. A station gets a full History only when anything else is heard from it.
//
// A station's misfiled pieces have a history of their own, so they can't affect what's current.
import ./blocks
import ./damage { Unsettled }
import ./heading { Hour, HourText, Issue }
import ./history { History, holds, is_filing }
import ./piece { Heard, Kept, Piece, SoundPiece, Station }
import ./report { Report }
import ./shapes { are_whole_groups }
import ./stations { Stations }

// A report that's whole and sound in one piece, and is all that has been heard from its station.
// One whose numbers don't fit these fields gets a full history.
pub data Lone {
  issue: Issue,
  line: Int,
  start: u32,  // of its groups, in the ledger's
  size: u16,
  copies: u16,
}

pub type Entry = lone(Lone) | full(History)

pub type Ledger {
  pub readonly hour: Hour,
  pub readonly hour_text: HourText,
  pub readonly stations: Stations,
  pub readonly entries: List<Entry> = [],  // by their stations' numbers
  pub readonly groups: List<u8> = [],      // of the lone reports, with one space before each
  pub readonly misfiled: Map<Station, History> = Map(),
}
  claim @entries.size == @stations.count() and @hour_text == @hour.digits()

  // No history holds a piece from another station or hour, so no report is joined from two.
  claim every number in 0..@entries.size {
    if @entries[number] is :full(history) {
      every piece: Piece {
        if holds(history.pieces, piece) {
          piece.station == @stations.at(number) and piece.heading.bulletin.hour == @hour
        }
      }
    }
  }

  // Nor does a misfiled one, and its station has a full entry, which it's printed with.
  claim every station, history in @misfiled {
    (@stations.find(station) is some(number) and @entries[number] is :full(_))
      and every piece: Piece {
        if holds(history.pieces, piece) {
          piece.station == station and piece.heading.bulletin.hour == @hour
        }
      }
  }

  // Each lone report's groups are there, and each is five digits.
  claim every entry in @entries {
    if entry is :lone(lone) {
      are_whole_groups(@groups, lone.start, lone.start + lone.size)
    }
  }

// It has room for that many stations, and that many bytes of groups, before it has to grow.
pub fn Ledger.new(hour: Hour, stations: Size = 0, bytes: Size = 0) -> Ledger {
  claim result.hour == hour and every station: Station { result.pieces(station).is_empty() }
  claim result.misfiled.is_empty()

  var ledger = Ledger { hour, hour_text: hour.digits(), stations: Stations(stations) }
  ledger.entries.reserve_exact(stations)
  ledger.groups.reserve_exact(bytes)
  ledger
}

// The one piece that a lone report stands for.
spec fn Lone.piece(self, hour: Hour, station: Station, groups: [u8]) -> Piece {
  end = min(@start + @size, groups.size)
  Piece {
    heading: @issue.heading(hour),
    station,
    resumes: false,
    groups: groups[min(@start + 1, end)..end],
    bad_groups: 0,
    ending: :closed,
    line: @line,
  }
}

// All that's kept for the station and isn't misfiled, in whichever form.
pub spec fn Ledger.pieces(self, station: Station) -> [Kept] {
  number = @stations.find(station) else return []
  match @entries[number] {
    :lone(lone) => [Kept(lone.piece(@hour, station, @groups), lone.copies)]
    :full(history) => history.pieces
  }
}

pub spec fn Ledger.misfiled_pieces(self, station: Station) -> [Kept] {
  if @misfiled.get(station) is some(history) { history.pieces } else { [] }
}

// Whether the station has a current report that's whole, sound and undisputed.
pub spec fn Ledger.has_complete_report(self, station: Station) -> Bool {
  number = @stations.find(station) else return false
  match @entries[number] {
    :lone(_) => true
    :full(history) => report.starts_complete(history.reports())
  }
}

// Whether this is the earlier ledger with the piece filed under its station, and no other change.
pub spec fn Ledger.has_filed(self, before: Ledger, piece: Piece) -> Bool {
  @hour == before.hour
    and identical(@misfiled, before.misfiled)
    and is_filing(before.pieces(piece.station), piece, @pieces(piece.station))
    and every other: Station {
      other == piece.station or identical(@pieces(other), before.pieces(other))
    }
}

// The same for a misfiled piece, which leaves all that may be current as it was.
pub spec fn Ledger.has_set_apart(self, before: Ledger, piece: Piece) -> Bool {
  @hour == before.hour
    and is_filing(before.misfiled_pieces(piece.station), piece, @misfiled_pieces(piece.station))
    and every station: Station {
      identical(@pieces(station), before.pieces(station))
        and (station == piece.station
          or identical(@misfiled_pieces(station), before.misfiled_pieces(station)))
    }
}

pub spec fn Ledger.has_taken(self, before: Ledger, heard: Heard) -> Bool {
  if heard is :misfiled(piece) {
    @has_set_apart(before, piece)
  } else {
    @has_filed(before, heard.piece())
  }
}

pub spec fn Ledger.has_the_same_as(self, before: Ledger) -> Bool {
  @hour == before.hour
    and identical(@misfiled, before.misfiled)
    and every station: Station { identical(@pieces(station), before.pieces(station)) }
}

pub inline fn Ledger.add(edit self, take heard: Heard) {
  proved require heard.hour() == @hour

  claim @has_taken(old self, old heard)

  _ = @add_with(heard, (edit ledger, take piece) => _ = ledger.add_to_history(piece))
}

// Chooses where the piece goes, and files it there. But if that's its station's history, the filing
// is left to `to_history`. It returns the lone report that the piece began, if it began one.
pub inline fn Ledger.add_with(
  edit self,
  take heard: Heard,
  to_history: fn(edit Ledger, take Piece),
) -> (Lone, SoundPiece)? {
  from heard
  proved require heard.hour() == @hour

  match take heard {
    :sound(sound) => match @add_lone(sound) {
      :first(lone) => return (lone, sound)
      :repeat => {}
      :refused => to_history(edit self, sound.to_piece())
    }
    :other(piece) => to_history(edit self, piece)
    :misfiled(piece) => @add_misfiled(piece)
  }

  none
}

// The station is given a full history too, which is empty if nothing else has come from it.
fn Ledger.add_misfiled(edit self, take piece: Piece) {
  proved require piece.heading.bulletin.hour == @hour

  claim @has_set_apart(old self, old piece)

  _ = @make_history(piece.station)
  @misfiled.get_or_insert(piece.station, History.new()).add(piece)
}

// In the order that they're printed. None is current, so none is compared with the others.
pub fn Ledger.misfiled_reports(self, station: Station) -> List<Report> {
  (@misfiled.get(station) else return []).reports()
}

type Filing = first(Lone) | repeat | refused

// Files the piece if its station then has just a lone report. Otherwise it needs the history.
inline fn Ledger.add_lone(edit self, sound: SoundPiece) -> Filing {
  proved require sound.hour == @hour

  claim if result is :refused {
    @has_the_same_as(old self)
  } else {
    @has_filed(old self, sound.piece())
  }

  claim if result is :first(lone) {
    (lone.issue, Int(lone.size)) == (sound.issue, sound.size)
      and not (sound.resumes or sound.is_continued)
      and identical(@pieces(sound.station), [Kept(sound.piece())])
  }

  claim if result is :repeat {
    any kept in (old self).pieces(sound.station) {
      kept.piece == Piece { ..sound.piece(), line: kept.piece.line }
    }
  }

  size = u16.of(sound.size) else return :refused
  start = u32.of(@groups.size) else return :refused
  if sound.resumes or sound.is_continued { return :refused }

  number = @stations.number(sound.station)
  if number == @entries.size {
    first = Lone { issue: sound.issue, line: sound.line, start, size, copies: 1 }
    @entries.push(:lone(first))
    blocks.extend(edit @groups, sound.rest, size)
    return :first(first)
  }

  if edit @entries[number] is :lone(lone)
      and lone.issue == sound.issue
      and lone.size == size
      and lone.copies < u16.max_value()
      and blocks.start_alike(@groups[lone.start..], sound.rest, size) {
    lone.copies += 1
    return :repeat
  }

  :refused
}

// Files any piece, and returns its station's number. The station is given a full history.
pub fn Ledger.add_to_history(edit self, take piece: Piece) -> Size {
  proved require piece.heading.bulletin.hour == @hour

  claim @has_filed(old self, old piece) and @stations.find((old piece).station) == result

  number = @make_history(piece.station)
  if edit @entries[number] is :full(history) { history.add(piece) }
  number
}

// Gives the station a full history if it has none yet, and returns its number.
pub fn Ledger.make_history(edit self, station: Station) -> Size {
  claim @has_the_same_as(old self)
  claim @stations.find(station) == result and @entries[result] is :full(_)

  number = @stations.number(station)
  if number == @entries.size {
    @entries.push(:full(History.new()))
  } else if @entries[number] is :lone(lone) {
    @entries[number] = :full(@history_of(station, lone))
  }

  number
}

// Until the feed has ended, the rest of these may still come, or more copies of them.
pub fn Ledger.unsettled(self) -> List<Unsettled> {
  var found = List<Unsettled>()
  for entry in @entries {
    :full(history) = entry else continue
    for listed in history.entry() { add_if_unsettled(edit found, listed) }
  }

  for _, history in @misfiled {
    for listed in history.reports() { add_if_unsettled(edit found, listed) }
  }

  found
}

// A piece that was cut or garbled has been listed already, when it was read.
inline fn add_if_unsettled(edit found: List<Unsettled>, listed: Report) {
  is_disputed = match listed.label() {
    :disputed => true
    :truncated if listed.pieces.all(kept => kept.piece.ending is not :cut) => false
    :truncated | :garbled | :complete => return
  }

  first = listed.pieces[0].piece
  found.push(Unsettled { line: first.line, station: first.station, is_disputed })
}

// Passes on the history of the station with this number, even if it's kept as a lone report.
pub fn Ledger.with_history<R: Owned>(self, number: Size, look: fn(History) -> R) -> R {
  claim before pass_on(history, _) { identical(history.pieces, @pieces(@stations.at(number))) }

  match @entries[number] {
    :lone(lone) => pass_on(@history_of(@stations.at(number), lone), look)
    :full(history) => pass_on(history, look)
  }
}

// A claim can't name a callback's calls, so they go through this.
inline fn pass_on<R: Owned>(history: History, look: fn(History) -> R) -> R { look(history) }

fn Ledger.history_of(self, station: Station, lone: Lone) -> History {
  proved require are_whole_groups(@groups, lone.start, lone.start + lone.size)

  claim identical(result.pieces, [Kept(lone.piece(@hour, station, @groups), lone.copies)])

  sound = SoundPiece(@hour, lone.issue, station, @groups[lone.start..], lone.size, lone.line)
  History.of(Kept(sound.to_piece(), lone.copies))
}
