// The whole command in its plainest form, for the tests to compare the fast one with. It cuts the
// feed by the scanner's boundaries alone, and keeps a full history for every station and hour.
// That has the misfiled reports too, which are only set apart when they're printed.
import server/scenarios { CommandResult }
import ./cutter { Cutter }
import ./damage
import ./heading { Bulletin, Hour, Part, Series }
import ./history { History }
import ./piece { Piece, Station, is_group }
import ./report { Report }

// A line of a list of stations.
pub data Listed { series: Text, interval: Int, stations: List<Text> }

pub fn list_text(list: [Listed]) -> Text {
  list.map(line => "{line.series} {line.interval}h {line.stations.join(" ")}\n").join("")
}

fn is_misfiled(list: [Listed], piece: Piece) -> Bool {
  (station, series) = ("{piece.station}", "{piece.heading.bulletin.series}")
  list.any(line => line.series == series or line.stations.has(station))
    and not list.any(line => line.series == series and line.stations.has(station))
}

// What the command does with `--show view`, and with that list if it isn't empty.
pub fn run(feed: [u8], view: Str, list: [Listed] = []) -> CommandResult {
  var histories = Map<(Hour, Station), History>(), parts = Map<Bulletin, Arrivals>()
  var cutter = Cutter.new(), heard = List<Piece>(), changes = "", stderr = ""
  for event in cutter.read(feed) + cutter.finish() {
    match event {
      :heading(heading, _) =>
        parts.get_or_insert(heading.bulletin, Arrivals {}).came.push(heading.part)
      :read_through(heading) => parts[heading.bulletin].read_through.push(heading.part)
      :damage(line, found) => stderr.add("bulletins: line {line}: {found}\n")
      :piece(piece) => {
        if is_misfiled(list, piece) {
          series = piece.heading.bulletin.series
          stderr.add("bulletins: line {piece.line}: {piece.station} isn't listed in {series}\n")
        }

        hour = piece.heading.bulletin.hour
        edit history = histories.get_or_insert((hour, piece.station), History.new())
        before = current_reading(history, list)
        history.add(piece)
        heard.push(piece)
        if current_reading(history, list) != before {
          changes.add(entry(hour, piece.station, history, heard, Map(), list))
        }
      }
    }
  }

  keys = histories.keys().sorted_by(((hour, station)) => "{hour} {station}")
  var bulletins = ""
  for bulletin in parts.keys().sorted() {
    var missing = List<Text>()
    for part in 1..=bulletin.parts {
      if not parts[bulletin].came.has(part) { missing.push("PT{part.zero_pad(2)}") }
    }

    var title = "{bulletin} in {Int(bulletin.parts).with_noun("part", "parts")}"
    if not missing.is_empty() {
      title.add(" lacks {missing.join(", ")}")
      stderr.add("bulletins: {title}\n")
    }

    bulletins.add("{title}\n")
    for key in keys.filter(((hour, _)) => hour == bulletin.hour) {
      for found in histories[key].reports() {
        if found.bulletin() != bulletin { continue }
        bulletins.add("  {key.1} {line_of(found, [])}\n{other_versions(found, heard, 7)}")
      }
    }
  }

  for (hour, series) in Set.of(parts.keys().map(sent => (sent.hour, sent.series))).keys().sorted() {
    lacking = never_came(parts, hour, series).map(heading.revision_text)
    if not lacking.is_empty() {
      stderr.add("bulletins: {series} {hour} lacks {lacking.join(", ")}\n")
    }
  }

  var unsettled = List<(Int, Text, Bool)>()
  for (_, station), history in histories {
    (reports, misfiled) = sorted_out(history, list)
    for at, found in reports + misfiled {
      shown = content(found, if at == 0 and not reports.is_empty() { reports[1..] } else { [] })
      was_cut = found.pieces.any(kept => kept.piece.ending is :cut)
      if shown.starts_with("disputed") or (shown.starts_with("truncated") and not was_cut) {
        unsettled.push((found.pieces[0].piece.line, "{station}", shown.starts_with("disputed")))
      }
    }
  }

  for (line, station, is_disputed) in unsettled.sorted() {
    label = if is_disputed { "disputed" } else { "truncated" }
    stderr.add("bulletins: line {line}: the report from {station} is {label}\n")
  }

  stdout = match view {
    "changes" => changes
    "bulletins" => bulletins
    else => keys.map(key => entry(key.0, key.1, histories[key], heard, parts, list)).join("")
  }

  CommandResult { exit_code: if stderr.is_empty() { 0 } else { 1 }, stdout, stderr }
}

// What the command does with `--show missing`, for some hours of one day. It's all read from the
// text of the default view.
pub fn roll_call(feed: [u8], list: [Listed], day: Str, first: Int, last: Int) -> CommandResult {
  default_view = run(feed, "reports", list)
  var stdout = "", exit_code = 0
  for of_day in first..=last {
    hour = "{day}T{of_day.zero_pad(2)}Z"
    lines = list.filter(line => of_day % line.interval == 0)
    due = Set.of(lines.flat_map(line => line.stations)).keys().sorted()
    var in_hand = 0
    for station in due {
      reason = reason_in(default_view.stdout.lines(), "{hour} {station}") else {
        in_hand += 1
        continue
      }

      series = lines.filter(line => line.stations.has(station)).map(line => line.series).sorted()
      stdout.add("{hour} {station} {reason} ({series.join(", ")})\n")
      exit_code = 1
    }

    stdout.add("{hour} {in_hand} of {due.size} in hand\n")
  }

  CommandResult { exit_code, stdout, stderr: default_view.stderr }
}

// Why the entry that starts this way is wanting, if it is.
fn reason_in(printed: [Str], start: Str) -> Text? {
  at = printed.find_where(line => line.starts_with(start)) else return "missing"
  [_, _, revision, label, ..] = printed[at].words().list() else panic("an entry has four words")
  if revision == "no" { return "missing" }
  if label != "complete" { return label }
  if printed[at].cut_last(',').1 is some(note) and note.contains(" outstanding") {
    return note.trim().trim_suffix(")")
  }

  var highest = revision.replace("FIRST", "COR00"), reason: Text? = none
  for line in printed[at + 1..] {
    if line[0] != ' ' { break }
    if line.words().list() is ["misfiled", other, ..] and other != "FIRST" and other > highest {
      highest = other
      reason = "{other} misfiled"
    }
  }

  reason
}

// The parts of each bulletin whose headings came, and those that were read through.
type Parts = Map<Bulletin, Arrivals>
data Arrivals { came: List<Part> = [], read_through: List<Part> = [] }

fn never_came(parts: Parts, hour: Hour, series: Series) -> List<u8> {
  came = parts.keys().filter(sent => (sent.hour, sent.series) == (hour, series))
  List.filled_by(99, at => u8(at + 1)).filter(revision => {
    came.all(sent => sent.revision != revision) and came.any(sent => sent.revision > revision)
  })
}

fn outstanding_in(parts: Parts, hour: Hour, series: Series) -> List<u8> {
  unfinished = parts.keys().filter(sent => {
    (sent.hour, sent.series) == (hour, series)
      and Set.of(parts[sent].read_through).size < sent.parts
  })

  never_came(parts, hour, series) + unfinished.map(sent => sent.revision)
}

// The note for the first of a station's reports.
fn outstanding_note(parts: Parts, reports: [Report]) -> Text {
  shown = reports[0].bulletin()
  notes = reports.flat_map(found => {
    series = found.bulletin().series
    place = if series == shown.series { "" } else { " in {series}" }
    outstanding_in(parts, shown.hour, series)
      .filter(revision => revision > shown.revision)
      .map(revision => ", {heading.revision_text(revision)} outstanding{place}")
  })

  notes.min() else ""
}

// The reports that may be current, and the misfiled ones.
fn sorted_out(history: History, list: [Listed]) -> (List<Report>, List<Report>) {
  from history

  (
    history.reports().filter(found => not is_misfiled(list, found.pieces[0].piece)),
    history.reports().filter(found => is_misfiled(list, found.pieces[0].piece)),
  )
}

fn current_reading(history: History, list: [Listed]) -> Text {
  (reports, _) = sorted_out(history, list)
  current = reports.first() else return ""
  "{current.bulletin().revision} {content(current, reports[1..])}"
}

fn entry(
  hour: Hour,
  station: Station,
  history: History,
  heard: [Piece],
  parts: Parts,
  list: [Listed],
) -> Text {
  (reports, misfiled) = sorted_out(history, list)
  var text = if reports.is_empty() { "{hour} {station} no report\n" } else { "" }
  for at, found in reports {
    start = if at == 0 { "{hour} {station}" } else { "was".pad_start(19) }
    revision = heading.revision_text(found.bulletin().revision)
    line = if at == 0 {
      line_of(found, reports[1..], outstanding_note(parts, reports))
    } else {
      line_of(found, [])
    }

    text.add("{start} {revision} {line}\n")
    text.add(other_versions(found, heard, 26))
  }

  for found in misfiled {
    revision = heading.revision_text(found.bulletin().revision)
    text.add("{"misfiled".pad_start(19)} {revision} {line_of(found, [])}\n")
    text.add(other_versions(found, heard, 26))
  }

  text
}

// These are worked out from every piece that was heard, and not from the history.
fn other_versions(found: Report, heard: [Piece], indent: Size) -> Text {
  var text = ""
  for kept in found.pieces {
    sound = heard.filter(piece => {
      (piece.heading, piece.station) == (kept.piece.heading, kept.piece.station)
        and piece.condition() is :complete
    })

    for words, copies in sound.group_by(words_of) {
      if words == words_of(kept.piece) { continue }
      count = if copies.size > 1 { ", {copies.size} copies" } else { "" }
      text.add("{" ".repeat(indent)}or       {words} (line {copies[0].line}{count})\n")
    }
  }

  text
}

fn words_of(piece: Piece) -> Text {
  if piece.ending is :nil { return " NIL" }
  start = if piece.resumes { "..." } else { "" }
  end = if piece.ending is :continued { "..." } else { "" }
  "{start} {piece.groups.utf8_lossy()} {end}".words().map(word => " {word}").join("")
}

fn line_of(found: Report, others: [Report], note: Str = "") -> Text {
  lines = found.pieces.map(kept => "{kept.piece.line}").join("+")
  var source = "{found.bulletin().series}, line {lines}"
  copies = found.pieces.map(kept => kept.copies).min() else 1
  if copies > 1 { source.add(", {copies} copies") }
  if found.compared_with(others).rival_line() is some(line) { source.add(", line {line} differs") }
  "{content(found, others)} ({source}{note})"
}

fn content(found: Report, others: [Report]) -> Text {
  is_disputed =
    found.condition() is :complete and found.compared_with(others).rival_line() is not none
  var text = (if is_disputed { "disputed" } else { found.condition().name }).pad_end(9)
  found.each_stretch(
    (words, are_sound) => for word in words.split(' ') {
      shown = damage.printable(word)
      text.add(if are_sound or is_group(word) { " {shown}" } else { " [{shown}]" })
    }
  )

  text
}
