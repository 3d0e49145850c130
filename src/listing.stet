// Writes reports as the text that the command prints.
import ./archive { Archive }
import ./damage
import ./heading { Bulletin, Part }
import ./history { History }
import ./piece { Piece, is_group }
import ./report { Report }

// Every station and hour, in order of hour and then of station.
pub fn print_reports<E>(archive: Archive, print: fn([u8]) fails E) {
  for hour in archive.hours.keys().sorted() {
    stations = archive.hours[hour]
    for station in stations.keys().sorted() { print(entry("{hour} {station}", stations[station])) }
  }
}

// Files the piece, and prints its station's entry if that changes what's current.
pub fn print_change<E>(edit archive: Archive, take piece: Piece, print: fn([u8]) fails E) {
  (hour, station) = (piece.heading.bulletin.hour, piece.station)
  before = archive.history(hour, station).map(history => current_reading(history))
  archive.add_piece(piece)
  history = archive.history(hour, station) else panic("its piece was just filed")
  if current_reading(history) != before { print(entry("{hour} {station}", history)) }
}

// What the current report says, apart from where and how often it was heard.
fn current_reading(history: History) -> Text {
  reports = history.reports()
  "{reports[0].bulletin().revision} {content(reports[0], reports[0].rival_line(reports[1..]))}"
}

// Every bulletin, with the reports from all its parts in order of station.
pub fn print_bulletins<E>(archive: Archive, print: fn([u8]) fails E) {
  var bodies = Map<Bulletin, Text>()
  for _, stations in archive.hours {
    for station in stations.keys().sorted() {
      for found in stations[station].reports() {
        rival_line = found.rival_line([])
        line = "  {station} {content(found, rival_line)} ({source(found, rival_line)})\n"
        bodies.get_or_insert(found.bulletin(), "").add(line)
      }
    }
  }

  for (bulletin, missing) in archive.bulletins() {
    print("{bulletin_title(bulletin, missing)}\n")
    if bodies.get(bulletin) is some(body) { print(body) }
  }
}

pub fn bulletin_title(bulletin: Bulletin, missing: [Part]) -> Text {
  title = "{bulletin} in {Int(bulletin.parts).with_noun("part", "parts")}"
  if missing.is_empty() { return title }
  "{title} lacks {missing.map(part => "PT{part.zero_pad(2)}").join(", ")}"
}

// The current report, with those that it replaces below it.
fn entry(title: Str, history: History) -> Text {
  var out = ""
  reports = history.reports()
  for at, found in reports {
    out.add(if at == 0 { title } else { "was".pad_start(title.size) })
    rival_line = found.rival_line(if at == 0 { reports[1..] } else { [] })
    out.add(" {heading.revision_text(found.bulletin().revision)} {content(found, rival_line)}")
    out.add(" ({source(found, rival_line)})\n")
  }

  out
}

// The report's label and groups. Those that aren't five digits are in brackets.
fn content(found: Report, rival_line: Int?) -> Text {
  condition = found.condition()
  label = if condition is :complete and rival_line is not none {
    "disputed"
  } else {
    condition.name
  }

  var out = label.pad_end(9)
  text = found.text()
  for word in text.split(' ') {
    if word.is_empty() { continue }
    shown = damage.printable(word)
    out.add(if is_group(word) or word == "..." { " {shown}" } else { " [{shown}]" })
  }

  out
}

// Where the report came from, and how many times all of it was sent.
fn source(found: Report, rival_line: Int?) -> Text {
  lines = found.pieces.map(kept => "{kept.piece.line}").join("+")
  var out = "{found.bulletin().series}, line {lines}"
  if found.pieces.map(kept => kept.copies).min() is some(copies) and copies > 1 {
    out.add(", {copies} copies")
  }

  if rival_line is some(line) { out.add(", line {line} differs") }
  out
}
