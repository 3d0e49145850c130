part of listing

proof fn entry_stays(
  out: [u8],
  longer: [u8],
  at: Int,
  hour: HourText,
  station: Station,
  pieces: [Kept],
) {
  require out.is_prefix_of(longer)
  claim if has_entry_at(out, at, hour, station, pieces) {
    has_entry_at(longer, at, hour, station, pieces)
  }

  prove every end in at..=out.size { at < 0 or out[at..end] == longer[at..end] }
}

proof fn stay_listed(out: [u8], longer: [u8], ledger: Ledger) {
  require out.is_prefix_of(longer)
  claim every station: Station {
    if is_listed(out, ledger, station) { is_listed(longer, ledger, station) }
  }

  prove every station: Station {
    every at in 0..=out.size {
      if shows(out, at, ledger, station) { shows(longer, at, ledger, station) }
    }
  } by {
    entry_stays(out, longer, at, ledger.hour_text, station, ledger.pieces(station))
  }
}

proof fn shows_lone(out: [u8], at: Int, hour: HourText, station: Station, pieces: [Kept]) {
  require pieces.size == 1, 0 <= at <= out.size
  require headline(hour, station, pieces, false).is_prefix_of(out[at..])
  claim has_entry_at(out, at, hour, station, pieces)

  line = headline(hour, station, pieces, false)
  prove pieces[0..1] == pieces
  prove is_headline(line, hour, station, pieces)
  prove out[at..at + line.size] == line
}

pub proof fn listed_issue_is_latest(out: [u8], ledger: Ledger, station: Station, least: Revision) {
  require is_listed(out, ledger, station)
  require any kept in ledger.pieces(station) { kept.piece.heading.bulletin.revision >= least }
  claim prints_issue_from(out, ledger.hour_text, station, least)

  prove every at in 0..=out.size {
    every end in at..=out.size {
      if is_headline(out[at..end], ledger.hour_text, station, ledger.pieces(station)) {
        prints_issue_from(out, ledger.hour_text, station, least)
      }
    }
  } by {
    headline_has_issue(out, at, end, ledger.hour_text, station, ledger.pieces(station), least)
  }
}

proof fn headline_has_issue(
  out: [u8],
  at: Int,
  end: Int,
  hour: HourText,
  station: Station,
  pieces: [Kept],
  least: Revision,
) {
  require 0 <= at <= end <= out.size, is_headline(out[at..end], hour, station, pieces)
  require any kept in pieces { kept.piece.heading.bulletin.revision >= least }
  claim prints_issue_from(out, hour, station, least)

  prove any kept in pieces {
    kept.piece.heading.bulletin.revision >= least
      and opening(hour, station, kept.piece.heading.bulletin.revision).is_prefix_of(out[at..end])
  }

  prove every kept in pieces {
    if opening(hour, station, kept.piece.heading.bulletin.revision).is_prefix_of(out[at..end]) {
      appears_at(out, opening(hour, station, kept.piece.heading.bulletin.revision), at)
    }
  }
}
