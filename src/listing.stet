// Writes reports as the text that the command prints. Each `put_` function adds to a buffer, so
// that a sound report is printed with no allocation for its text.
import ./archive { Archive }
import ./damage
import ./heading { Bulletin, Part }
import ./history { History }
import ./piece { Piece, Station, is_group }
import ./report { Report }

const revision_names: List<Text> =
  List.filled_by(100, revision => heading.revision_text(u8(revision)))

const label_width = "truncated".size

// Every station and hour, in order of hour and then of station.
pub fn print_reports<E>(archive: Archive, print: fn([u8]) fails E) {
  var out = List<u8>()
  for hour in archive.hours.keys().sorted() {
    hour_text = "{hour}"
    each_station(
      archive.hours[hour],
      (station, history) => put_entry(edit out, hour_text, station, history),
    )
    print(out)
    out.clear()
  }
}

fn each_station(stations: Map<Station, History>, handle: fn(Station, History)) {
  var positions = List.filled_by(stations.size, at => at)
  positions.sort_by_int(at => stations.key_at(at).name.load_be32(0))
  for at in positions { handle(stations.key_at(at), stations.value_at(at)) }
}

// Files the piece, and prints its station's entry if that changes what's current.
pub fn print_change<E>(edit archive: Archive, take piece: Piece, print: fn([u8]) fails E) {
  (hour, station) = (piece.heading.bulletin.hour, piece.station)
  before = archive.history(hour, station).map(history => current_reading(history))
  archive.add_piece(piece)
  history = archive.history(hour, station) else panic("its piece was just filed")
  if current_reading(history) == before { return }

  var out = List<u8>()
  put_entry(edit out, "{hour}", station, history)
  print(out)
}

// What the current report says, apart from where and how often it was heard.
fn current_reading(history: History) -> List<u8> {
  reports = history.reports()
  var out: List<u8> = [reports[0].bulletin().revision]
  put_content(edit out, reports[0], reports[0].rival_line(reports[1..]))
  out
}

// Every bulletin, with the reports from all its parts in order of station.
pub fn print_bulletins<E>(archive: Archive, print: fn([u8]) fails E) {
  for of_one_hour in archive.bulletins().chunks_by(((bulletin, _)) => bulletin.hour) {
    var bodies = Map<Bulletin, List<u8>>()
    if archive.hours.get(of_one_hour[0].0.hour) is some(stations) {
      each_station(
        stations,
        (station, history) => for found in history.reports() {
          edit out = bodies.get_or_insert(found.bulletin(), [])
          out.extend("  ")
          out.extend(station.name)
          put_report(edit out, found, found.rival_line([]))
        },
      )
    }

    for (bulletin, missing) in of_one_hour {
      print("{bulletin_title(bulletin, missing)}\n")
      if bodies.get(bulletin) is some(body) { print(body) }
    }
  }
}

pub fn bulletin_title(bulletin: Bulletin, missing: [Part]) -> Text {
  title = "{bulletin} in {Int(bulletin.parts).with_noun("part", "parts")}"
  if missing.is_empty() { return title }
  "{title} lacks {missing.map(part => "PT{part.zero_pad(2)}").join(", ")}"
}

// The current report, with those that it replaces below it.
fn put_entry(edit out: List<u8>, hour: Str, station: Station, history: History) {
  reports = history.reports()
  for at, found in reports {
    if at == 0 {
      out.extend(hour)
      out.push(' ')
      out.extend(station.name)
    } else {
      out.grow_by(hour.size, ' ')
      out.extend("  was")
    }

    out.push(' ')
    out.extend(revision_names[found.bulletin().revision])
    put_report(edit out, found, found.rival_line(if at == 0 { reports[1..] } else { [] }))
  }
}

// The rest of a report's line.
fn put_report(edit out: List<u8>, found: Report, rival_line: Int?) {
  out.push(' ')
  put_content(edit out, found, rival_line)
  out.extend(" (")
  put_source(edit out, found, rival_line)
  out.extend(")\n")
}

// The report's label and groups. Those that aren't five digits are in brackets.
fn put_content(edit out: List<u8>, found: Report, rival_line: Int?) {
  condition = found.condition()
  is_disputed = condition is :complete and rival_line is not none
  label = if is_disputed { "disputed" } else { condition.name }
  out.extend(label)
  out.grow_by(label_width - label.size, ' ')
  found.each_stretch((words, are_sound) => {
    if are_sound {
      out.push(' ')
      return out.extend(words)
    }

    for word in words.split(' ') {
      shown = damage.printable(word)
      out.extend(if is_group(word) { " {shown}" } else { " [{shown}]" })
    }
  })
}

// Where the report came from, and how many times all of it was sent.
fn put_source(edit out: List<u8>, found: Report, rival_line: Int?) {
  out.extend(found.bulletin().series.name)
  var copies = found.pieces[0].copies
  for at, kept in found.pieces {
    out.extend(if at == 0 { ", line " } else { "+" })
    out.extend_number(kept.piece.line, 10)
    copies = min(copies, kept.copies)
  }

  if copies > 1 { out.extend(", {copies} copies") }
  if rival_line is some(line) { out.extend(", line {line} differs") }
}
