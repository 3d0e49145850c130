// Writes reports as the text that the command prints. Each `put_` function adds to a buffer, so
// that a sound report is printed with no allocation for its text. printed.stet defines the terms of
// the claims.
import ./blocks
import ./damage
import ./heading { Bulletin, HourText, revision_names }
import ./history { History }
import ./ledger { Ledger, Lone }
import ./outstanding { Awaited, Outstanding }
import ./piece { Kept, Station, Version, is_group }
import ./printed {
  content, has_entry_at, has_misfiled_line, headline, is_headline, is_listed, misfiled_line,
  opening, says_complete, shows, spaced_groups,
}
import ./report { Report }
import ./roster { Tally }

// The entries are visited in another order than they're stored in, so each is fetched this many
// turns early, and its groups half as many.
const lookahead = 16

// Every station's entry for the hour, in order of station.
pub simd fn put_reports(edit out: List<u8>, ledger: Ledger, outstanding: Outstanding) {
  claim every station: Station { is_listed(out, ledger, station) }
  claim put_station.calls.size == ledger.entries.size

  order = ledger.stations.order()
  for at, number in order {
    invariant put_station.calls.size == at
    invariant every done in 0..at {
      order[done] < ledger.entries.size and is_listed(out, ledger, ledger.stations.at(order[done]))
    }

    if at + lookahead < order.size {
      ledger.entries.prefetch(order[at + lookahead])
      if ledger.entries[order[at + lookahead / 2]] is :lone(lone) {
        ledger.groups.prefetch(lone.start)
        ledger.groups.prefetch(Int(lone.start) + 64)
        ledger.groups.prefetch(Int(lone.start) + 127)
      }
    }

    spec before = out
    put_station(edit out, ledger, number, outstanding)
    proof printed.stay_listed(before, out, ledger)
  }
}

// The entry of the station with this number.
pub inline fn put_station(
  edit out: List<u8>,
  ledger: Ledger,
  number: Size,
  outstanding: Outstanding,
) {
  claim (old out).is_prefix_of(out) and shows(out, old out.size, ledger, ledger.stations.at(number))
  claim if ledger.has_complete_report(ledger.stations.at(number)) {
    says_complete(out, old out.size, ledger.hour_text, ledger.stations.at(number))
  }

  (hour, station) = (ledger.hour_text, ledger.stations.at(number))
  match ledger.entries[number] {
    :lone(lone) => {
      awaited = outstanding.for_lone(lone.issue)
      put_lone(edit out, hour, station, lone, ledger.groups[lone.start..], awaited)
      proof printed.shows_lone(out, old out.size, hour, station, ledger.pieces(station))
    }
    :full(history) => {
      put_entry(edit out, hour, station, history, outstanding)
      put_misfiled(edit out, ledger.misfiled_reports(station))
    }
  }
}

// Where each word of an entry's first line starts. The lines below it keep to the same columns.
const station_column = "0000-00-00T00Z ".size
const revision_column = station_column + "AAAA ".size
const label_column = revision_column + "FIRST ".size

// The entry that `put_entry` would write for a lone report. Its groups are at the start of
// `groups`. Most lines are these, so it copies a template and then fills in the fields.
pub inline fn put_lone(
  edit out: List<u8>,
  hour: HourText,
  station: Station,
  lone: Lone,
  groups: [u8],
  awaited: Awaited? = none,
) {
  claim (
    old out
      + opening(hour, station, lone.issue.revision())
      + "complete ".bytes
      + groups[..lone.size]
      + " (".bytes
  ).is_prefix_of(out)

  start = out.size
  out.extend("0000-00-00T00Z AAAA FIRST complete ")
  edit head = out[start..start + label_column]
  head[..hour.size].copy_from(hour)
  head[station_column..][..station.name.size].copy_from(station.name)
  if lone.issue.revision() > 0 {
    name = revision_names[lone.issue.revision()]
    head[revision_column..][..name.size].copy_from(name)
  }

  blocks.extend(edit out, groups, lone.size)
  (series, series_start) = (lone.issue.series().name, out.size + " (".size)
  out.extend(" (AAA00, line ")
  out[series_start..series_start + series.size].copy_from(series)
  out.extend_number(lone.line, 10)
  put_copies(edit out, lone.copies)
  end_line(edit out, awaited)
}

// Ends a report's line. `awaited` is an outstanding correction that may replace the report.
inline fn end_line(edit out: List<u8>, awaited: Awaited?) {
  if awaited is some(correction) {
    out.extend(", ")
    correction.put(edit out)
  }

  out.extend(")\n")
}

inline fn put_copies(edit out: List<u8>, copies: Int) {
  if copies > 9 { return out.extend(", {copies} copies") }

  // Whether a report was repeated can't be predicted, so this doesn't branch on it.
  start = out.size
  out.extend(", 0 copies")
  out[start + ", ".size] += u8(copies)
  out.truncate(start + ", 0 copies".size * Int(copies > 1))
}

// The hour's bulletins, each with the reports from all its parts in order of station. They aren't
// compared with other bulletins' reports.
pub fn put_bulletins(edit out: List<u8>, tallies: [Tally], ledger: Ledger) {
  var bodies = Map<Bulletin, List<u8>>()
  for at in ledger.stations.order() {
    station = ledger.stations.at(at)
    ledger.with_history(
      at,
      history => for found in history.reports() + ledger.misfiled_reports(station) {
        edit body = bodies.get_or_insert(found.bulletin(), [])
        body.extend("  ")
        body.extend(station.name)
        put_report(edit body, found)
        put_other_versions(edit body, found, indent: "  AAAA ".size)
      },
    )
  }

  for tally in tallies {
    out.extend("{bulletin_title(tally)}\n")
    if bodies.get(tally.bulletin) is some(body) { out.extend(body) }
  }
}

pub fn bulletin_title(tally: Tally) -> Text {
  title = "{tally.bulletin} in {Int(tally.bulletin.parts).with_noun("part", "parts")}"
  if tally.missing.is_empty() { return title }
  "{title} lacks {tally.missing.map(part => "PT{part.zero_pad(2)}").join(", ")}"
}

// The current report, with those that it replaces below it. The history is empty if all that came
// from the station was misfiled.
fn put_entry(
  edit out: List<u8>,
  hour: HourText,
  station: Station,
  history: History,
  outstanding: Outstanding,
) {
  claim (old out).is_prefix_of(out)
  claim history.pieces.is_empty() or has_entry_at(out, old out.size, hour, station, history.pieces)
  claim if report.starts_complete(history.reports()) {
    says_complete(out, old out.size, hour, station)
  }

  reports = history.entry()
  out.extend(hour)
  out.push(' ')
  out.extend(station.name)
  current = reports.first() else return out.extend(" no report\n")
  put_revision(edit out, current)
  awaited = outstanding.for_entry(reports)
  put_report(edit out, current, awaited)

  spec line = headline(hour, station, current.pieces, current.rival_line() is not none)
  prove (old out + line).is_prefix_of(out)
  prove every kept in history.pieces {
    kept.piece.heading.bulletin.revision <= current.bulletin().revision
  }

  prove is_headline(line, hour, station, history.pieces)

  put_other_versions(edit out, current, indent: label_column)
  put_replaced(edit out, reports[1..])
}

fn put_replaced(edit out: List<u8>, reports: [Report]) {
  claim (old out).is_prefix_of(out)

  for found in reports { put_below(edit out, "was", found) }
}

// The last lines of a station's entry.
fn put_misfiled(edit out: List<u8>, reports: [Report]) {
  claim (old out).is_prefix_of(out)
  claim every found in reports { has_misfiled_line(out, old out.size, found.pieces) }

  for found in reports {
    spec before = out
    put_below(edit out, "misfiled", found)
    prove appears_at(out, misfiled_line(found.pieces, found.rival_line() is not none), before.size)
    proof printed.lines_stay(before, out)
  }
}

// A report below its entry's first line, with its other versions. The tag says why it isn't
// current.
inline fn put_below(edit out: List<u8>, tag: Str, found: Report) {
  out.grow_by(revision_column - " ".size - tag.size, ' ')
  out.extend(tag)
  put_revision(edit out, found)
  put_report(edit out, found)
  put_other_versions(edit out, found, indent: label_column)
}

inline fn put_revision(edit out: List<u8>, found: Report) {
  out.push(' ')
  out.extend(revision_names[found.bulletin().revision])
}

// The rest of a report's line.
fn put_report(edit out: List<u8>, found: Report, awaited: Awaited? = none) {
  claim (old out + [' '] + content(found.pieces, found.rival_line() is not none)).is_prefix_of(out)

  out.push(' ')
  put_content(edit out, found)
  out.extend(" (")
  put_source(edit out, found)
  end_line(edit out, awaited)
}

// The report's label and groups. Those that aren't five digits are in brackets.
pub fn put_content(edit out: List<u8>, found: Report) {
  claim content(found.pieces, found.rival_line() is not none)
    .is_prefix_of(out[old out.size..] + " (".bytes)
  claim (old out).is_prefix_of(out)

  label = found.label()
  match label {
    :complete => out.extend("complete ")
    :disputed => out.extend("disputed ")
    :garbled => out.extend("garbled  ")
    :truncated => out.extend("truncated")
  }

  if label is :complete | :disputed { return put_groups(edit out, found.pieces) }

  found.each_stretch((words, are_sound) => {
    if are_sound {
      out.push(' ')
      return out.extend(words)
    }

    for word in words.split(' ') {
      out.push(' ')
      if is_group(word) { out.extend(word) } else { out.extend("[{damage.printable(word)}]") }
    }
  })
}

inline fn put_groups(edit out: List<u8>, pieces: [Kept]) {
  claim out == old out + spaced_groups(pieces)

  for kept in pieces {
    if kept.piece.words().is_empty() { continue }
    out.push(' ')
    out.extend(kept.piece.words())
  }
}

// Where the report came from, and how many times all of it was sent.
fn put_source(edit out: List<u8>, found: Report) {
  claim (old out).is_prefix_of(out)

  out.extend(found.bulletin().series.name)
  var copies = found.pieces[0].copies
  for at, kept in found.pieces {
    out.extend(if at == 0 { ", line " } else { "+" })
    out.extend_number(kept.piece.line, 10)
    copies = min(copies, kept.copies)
  }

  put_copies(edit out, copies)
  if found.rival_line() is some(line) { out.extend(", line {line} differs") }
}

// A line for each sound version of the report's pieces that it doesn't show.
fn put_other_versions(edit out: List<u8>, found: Report, indent: Size) {
  claim (old out).is_prefix_of(out)

  for kept in found.pieces {
    for _, version in kept.versions {
      if version.first != kept.piece { put_version(edit out, version, indent) }
    }
  }
}

fn put_version(edit out: List<u8>, version: Version, indent: Size) {
  out.grow_by(indent, ' ')
  out.extend("or       ")
  if version.first.resumes { out.extend(" ...") }
  if not version.first.words().is_empty() {
    out.push(' ')
    out.extend(version.first.words())
  }

  if version.first.ending is :continued { out.extend(" ...") }
  out.extend(" (line {version.first.line}")
  put_copies(edit out, version.copies)
  out.extend(")\n")
}
