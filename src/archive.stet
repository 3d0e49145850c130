// Files each piece in the ledger of its hour.
import ./changes
import ./damage { Unsettled }
import ./heading { Hour }
import ./history { holds_stand_in, is_filing }
import ./ledger { Ledger }
import ./listing
import ./outstanding { Outstanding }
import ./piece { Heard, Kept, Piece, Station }
import ./printed

pub type Archive { pub readonly hours: Map<Hour, Ledger>, last_used: Size = 0 }
  claim every hour, ledger in @hours { ledger.hour == hour }

pub fn Archive.new() -> Archive {
  claim result.hours.is_empty()

  Archive { hours: Map() }
}

// All that's kept for the station and hour, and isn't misfiled.
pub spec fn Archive.pieces(self, hour: Hour, station: Station) -> [Kept] {
  if @hours.get(hour) is some(ledger) { ledger.pieces(station) } else { [] }
}

pub spec fn Archive.misfiled_pieces(self, hour: Hour, station: Station) -> [Kept] {
  if @hours.get(hour) is some(ledger) { ledger.misfiled_pieces(station) } else { [] }
}

// Whether this is the earlier archive with the piece filed under its own station and hour, among
// the misfiled ones just if it's one of them, and all the others as they were.
spec fn Archive.has_filed(self, before: Archive, heard: Heard) -> Bool {
  piece = heard.piece()
  every hour: Hour {
    every station: Station {
      is_own = hour == piece.heading.bulletin.hour and station == piece.station
      (if is_own and heard is not :misfiled(_) {
        is_filing(before.pieces(hour, station), piece, @pieces(hour, station))
      } else {
        identical(@pieces(hour, station), before.pieces(hour, station))
      })
        and if is_own and heard is :misfiled(_) {
          is_filing(before.misfiled_pieces(hour, station), piece, @misfiled_pieces(hour, station))
        } else {
          identical(@misfiled_pieces(hour, station), before.misfiled_pieces(hour, station))
        }
    }
  }
}

pub inline fn Archive.add(edit self, take heard: Heard) {
  claim @has_filed(old self, old heard)

  @turn_to(heard.hour())
  @hours.value_at(@last_used).add(heard)
}

// Does what `add` does, and writes the station's entry if that changes what's current.
pub inline fn Archive.put_change(edit self, edit out: List<u8>, take heard: Heard) {
  claim @has_filed(old self, old heard)

  @turn_to(heard.hour())
  changes.put_change(edit out, edit @hours.value_at(@last_used), heard)
}

pub fn Archive.unsettled(self) -> List<Unsettled> {
  var found = List<Unsettled>()
  for _, ledger in @hours { found.append(ledger.unsettled()) }
  found
}

inline fn Archive.turn_to(edit self, hour: Hour) {
  claim @last_used < @hours.size and @hours.key_at(@last_used) == hour
  claim every when: Hour {
    every station: Station {
      identical(@pieces(when, station), (old self).pieces(when, station))
        and identical(@misfiled_pieces(when, station), (old self).misfiled_pieces(when, station))
    }
  }

  if @last_used >= @hours.size or @hours.key_at(@last_used) != hour { @look_up(hour) }
}

fn Archive.look_up(edit self, hour: Hour) {
  @last_used = @hours.position(hour) else @hours.position_or_insert(hour, @new_ledger(hour))
}

// An hour is usually about as large as the one before, whose late parts are still to come.
fn Archive.new_ledger(self, hour: Hour) -> Ledger {
  if @hours.is_empty() { return Ledger.new(hour) }
  before = @hours.value_at(@hours.size - 1)
  Ledger.new(hour, stations: before.entries.size * 9 / 8, bytes: before.groups.size * 9 / 8)
}

// The harms that must never happen, from the filing to the printed text. Whatever came before a
// piece and whatever comes after it, in any hour, a copy that can stand for it is still there, and
// its station is printed with that issue or a later one. Only the prover calls this.
pub fn piece_stands(
  take archive: Archive,
  heard: Heard,
  late: [Heard],
  outstanding: Outstanding,
) -> ProofOnly<Bool> {
  proved require heard is not :misfiled(_)

  claim result

  spec piece = heard.piece()
  hour = heard.hour()
  archive.add(heard)
  for other in late {
    invariant holds_stand_in(archive.pieces(hour, piece.station), piece)

    archive.add(other)
  }

  ledger = archive.hours.get(hour) else return proof_only(false)
  var out = List<u8>()
  listing.put_reports(edit out, ledger, outstanding)
  proof printed.listed_issue_is_latest(out, ledger, piece.station, piece.heading.bulletin.revision)
  proof_only(
    holds_stand_in(ledger.pieces(piece.station), piece)
      and printed.prints_issue_from(
        out,
        hour.digits(),
        piece.station,
        piece.heading.bulletin.revision,
      )
  )
}
