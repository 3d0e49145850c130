// These tests send bulletins through a bad line, and compare what's filed with what was sent.
// Each group spells out its station, hour and revision, so one that's misfiled can be seen.
import ./history { History }
import ./piece { Station }
import ./samples { archive_of }

type SentHour = u8 where it <= 1
type SentRevision = u8 where it <= 2

data Sent { hour: SentHour, revision: SentRevision, is_second_part: Bool }

const stations: [Str; 3] = ["AAAA", "BBBB", "CCCC"]

fn group(station: Int, hour: u8, revision: u8, position: Int) -> Text {
  "{station}{hour}{revision}0{position}"
}

fn whole_report(station: Int, hour: u8, revision: u8) -> Text {
  "{group(station, hour, revision, 1)} {group(station, hour, revision, 2)}"
}

fn Sent.heading(self) -> Text {
  revision = ["FIRST", "COR01", "COR02"][@revision]
  "GBR01 2027-01-07T0{@hour}Z {revision} PT0{1 + Int(@is_second_part)}/02\n"
}

// A line for each station in this part. BBBB is split across the two, and CCCC is never corrected.
fn Sent.lines(self) -> List<(Int, Text)> {
  if not @is_second_part {
    return [
      (0, "AAAA {whole_report(0, @hour, @revision)}="),
      (1, "BBBB {group(1, @hour, @revision, 1)} ..."),
    ]
  }

  var lines: List<(Int, Text)> = [(1, "BBBB ... {group(1, @hour, @revision, 2)}=")]
  if @revision == 0 { lines.push((2, "CCCC {whole_report(2, @hour, @revision)}=")) }
  lines
}

fn Archive.histories(self) -> Map<(Hour, Station), History> {
  var found = Map<(Hour, Station), History>()
  for hour, filed in @hours {
    for at in filed.stations.order() {
      found[(hour, filed.stations.at(at))] = filed.with_history(at, history => copy history)
    }
  }

  found
}

// No report holds another's groups, and one that's labeled complete is exactly what was sent.
fn is_faithful(archive: Archive) -> Bool {
  archive.histories().all(((hour, name), history) => {
    station = stations.find("{name}") else return true  // Noise can spell a name.
    history.reports().all(report => {
      sent = whole_report(station, u8(hour == Hour.on(2027, 1, 7, 1)), report.bulletin().revision)
      text = report.text().utf8_lossy()
      groups = text.words().filter(word => word.size == 5 and word.bytes.all(b => b.is_digit()))
      groups.all(word => sent.contains(word))
        and (report.condition() is not :complete or text == sent)
    })
  })
}

type Fault = intact | loses_line | loses_end(u8) | runs_on

data Transmission { sent: Sent, has_start: Bool, has_end: Bool, faults: [Fault; 2] }

// A line that reached the receiver with at least its station's name.
data Received { sent: Sent, station: Int, is_intact: Bool }

fn transmit(transmission: Transmission, edit feed: Text, edit heard: List<Received>) {
  sent = transmission.sent
  if transmission.has_start { feed.add("< ") }
  feed.add(sent.heading())
  for at, (station, line) in sent.lines() {
    fault = transmission.faults[at]
    match fault {
      :intact => feed.add("{line}\n")
      :loses_line => continue
      :loses_end(size) => feed.add("{line[..4 + Int(size) % (line.size - 4)]}\n")
      :runs_on => feed.add("{line.trim_suffix("=").trim_suffix(" ...")} ")
    }

    heard.push(Received { sent, station, is_intact: fault is :intact })
  }

  if transmission.has_end { feed.add(">\n") }
}

// The model: each revision that was heard, latest first, and whether all of it came through.
fn expected_history(heard: [Received], hour: u8, station: Int) -> List<(u8, Bool)> {
  var history = List<(u8, Bool)>()
  for revision in [u8(2), 1, 0] {
    lines = heard.filter(line => {
      (line.sent.hour, line.sent.revision, line.station) == (hour, revision, station)
    })

    intact_parts =
      Set.of(lines.filter(line => line.is_intact).map(line => line.sent.is_second_part))
    if not lines.is_empty() {
      history.push((revision, intact_parts.size == [1, 2, 1][station]))
    }
  }

  history
}

test "repeats, late parts and lost marks give the model's histories" (
  transmissions: List<Transmission>,
) {
  var feed = "", heard = List<Received>()
  for transmission in transmissions { transmit(transmission, edit feed, edit heard) }
  archive = archive_of(feed)
  expect is_faithful(archive)

  histories = archive.histories()
  for hour in [u8(0), 1] {
    for station, name in stations {
      letter = name.bytes[0]
      when = Hour.on(2027, 1, 7, hour)
      var found = List<(u8, Bool)>()
      if histories.get((when, Station { name: [letter; 4] })) is some(history) {
        for report in history.reports() {
          found.push((report.bulletin().revision, report.condition() is :complete))
        }
      }

      // A report that's damaged on both sides of a join is listed as two truncated halves.
      found.dedup()
      expect found == expected_history(heard, hour, station)
    }
  }
}

// A correction, and then the original that it corrects.
fn late_original() -> Text {
  var feed = ""
  for revision in [u8(1), 0] {
    for is_second_part in [false, true] {
      sent = Sent { hour: 0, revision, is_second_part }
      feed.add("< {sent.heading()}{sent.lines().map(((_, line)) => line).join("\n")}\n>\n")
    }
  }

  feed
}

test "no one wrong, extra or lost byte misfiles a group or hides damage, even with marks missing" {
  lost_marks = each<List<Str>>([], [">\n"], [">\n< "], ["="], ["=\n", ">\n< "])
  noise = each("", " ", "\n", "<", ">", "=", ".", "#", "Q")
  var feed = late_original()
  for marks in lost_marks { feed = feed.replace(marks, "") }

  for at in 0..feed.size {
    inserted = "{feed[..at]}{noise}{feed[at..]}"
    replaced = "{feed[..at]}{noise}{feed[at + 1..]}"
    expect [inserted, replaced].filter(damaged => not is_faithful(archive_of(damaged))) == []
  }
}

test "a feed that starts or stops at any byte misfiles nothing and hides no damage" {
  feed = late_original()
  for at in 0..=feed.size {
    expect is_faithful(archive_of(feed[..at])) and is_faithful(archive_of(feed[at..]))
  }
}
