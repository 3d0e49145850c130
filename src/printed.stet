// What it means for a text to give a station's entry. Only claims use this.
part proofs/printed

import ./heading { HourText, Revision, revision_names }
import ./ledger { Ledger }
import ./piece { Kept, Station }
import ./report { is_whole }

// What a report's line says: its label, and if it has no damage, all of its groups and no others.
// A NIL has that word in their place.
pub spec fn content(pieces: [Kept], is_disputed: Bool) -> [u8] {
  if not is_whole(pieces) { return "truncated".bytes }
  if any kept in pieces { kept.piece.bad_groups > 0 } { return "garbled  ".bytes }
  label = if is_disputed { "disputed ".bytes } else { "complete ".bytes }
  label + spaced_groups(pieces) + " (".bytes
}

pub spec fn spaced_groups(pieces: [Kept]) -> [u8] {
  last = pieces.last() else return []
  before = spaced_groups(pieces[..pieces.size - 1])
  if last.piece.ending is :nil { return before + " NIL".bytes }
  if last.piece.groups.is_empty() { before } else { before + [' '] + last.piece.groups }
}

pub spec fn headline(hour: HourText, station: Station, current: [Kept], is_disputed: Bool) -> [u8] {
  first = current.first() else return []
  opening(hour, station, first.piece.heading.bulletin.revision) + content(current, is_disputed)
}

pub spec fn opening(hour: HourText, station: Station, revision: Revision) -> [u8] {
  hour[..] + [' '] + station.name[..] + [' '] + revision_names[revision][..] + [' ']
}

// Whether the text gives this issue or a later one as the station's current report.
pub spec fn prints_issue_from(
  out: [u8],
  hour: HourText,
  station: Station,
  least: Revision,
) -> Bool {
  any revision: Revision {
    revision >= least
      and any at in 0..out.size { appears_at(out, opening(hour, station, revision), at) }
  }
}

// Whether `line` starts an entry whose current report is made from the station's pieces, and was
// issued no earlier than any of them.
pub spec fn is_headline(line: [u8], hour: HourText, station: Station, pieces: [Kept]) -> Bool {
  any start in 0..pieces.size {
    any end in start + 1..=pieces.size {
      (every kept in pieces {
        kept.piece.heading.bulletin.revision <= pieces[start].piece.heading.bulletin.revision
      })
        and (line == headline(hour, station, pieces[start..end], false)
          or line == headline(hour, station, pieces[start..end], true))
    }
  }
}

// Whether the station's entry starts at `out[at]`.
pub spec fn has_entry_at(
  out: [u8],
  at: Int,
  hour: HourText,
  station: Station,
  pieces: [Kept],
) -> Bool {
  0 <= at and any end in at..=out.size { is_headline(out[at..end], hour, station, pieces) }
}

// Whether the entry at `out[at]` is the station's, and is labeled `complete`.
pub spec fn says_complete(out: [u8], at: Int, hour: HourText, station: Station) -> Bool {
  any revision: Revision {
    appears_at(out, opening(hour, station, revision) + "complete ".bytes, at)
  }
}

pub spec fn misfiled_line(pieces: [Kept], is_disputed: Bool) -> [u8] {
  first = pieces.first() else return []
  "           misfiled ".bytes
    + revision_names[first.piece.heading.bulletin.revision][..]
    + [' ']
    + content(pieces, is_disputed)
}

// Whether the report has a `misfiled` line, at `out[start]` or later.
pub spec fn has_misfiled_line(out: [u8], start: Int, found: [Kept]) -> Bool {
  any at in start..out.size {
    appears_at(out, misfiled_line(found, false), at)
      or appears_at(out, misfiled_line(found, true), at)
  }
}

// Whether each bulletin of these pieces has such a line, which is made from its pieces.
spec fn has_misfiled_lines(out: [u8], at: Int, pieces: [Kept]) -> Bool {
  every kept in pieces {
    any start in 0..pieces.size {
      any end in start + 1..=pieces.size {
        pieces[start].piece.heading.bulletin == kept.piece.heading.bulletin
          and has_misfiled_line(out, at, pieces[start..end])
      }
    }
  }
}

// Whether the entry at `out[at]` is what the ledger has for the station, if it has anything.
pub spec fn shows(out: [u8], at: Int, ledger: Ledger, station: Station) -> Bool {
  (ledger.pieces(station).is_empty()
      or has_entry_at(out, at, ledger.hour_text, station, ledger.pieces(station)))
    and has_misfiled_lines(out, at, ledger.misfiled_pieces(station))
}

pub spec fn is_listed(out: [u8], ledger: Ledger, station: Station) -> Bool {
  any at in 0..=out.size { shows(out, at, ledger, station) }
}
