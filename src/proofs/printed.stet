part of printed

pub proof fn stay_listed(out: [u8], longer: [u8], ledger: Ledger) {
  require out.is_prefix_of(longer)
  claim every station: Station {
    if is_listed(out, ledger, station) { is_listed(longer, ledger, station) }
  }
}

pub proof fn shows_lone(out: [u8], at: Int, hour: HourText, station: Station, pieces: [Kept]) {
  require pieces.size == 1, 0 <= at <= out.size
  require headline(hour, station, pieces, false).is_prefix_of(out[at..])
  claim has_entry_at(out, at, hour, station, pieces)
}

pub proof fn listed_issue_is_latest(out: [u8], ledger: Ledger, station: Station, least: Revision) {
  require is_listed(out, ledger, station)
  require any kept in ledger.pieces(station) { kept.piece.heading.bulletin.revision >= least }
  claim prints_issue_from(out, ledger.hour_text, station, least)
}

pub proof fn lines_stay(out: [u8], longer: [u8]) {
  require out.is_prefix_of(longer)
  claim every start: Int {
    every found: [Kept] {
      if has_misfiled_line(out, start, found) { has_misfiled_line(longer, start, found) }
    }
  }
}
