// Writes and generates feeds for the tests.
import sim
import ./plain { Listed }

// One copy of one part. `issue` is the end of its heading, such as "FIRST PT01/02".
pub fn part_of(
  issue: Str,
  reports: Str,
  series: Str = "GBR01",
  hour: Str = "2027-01-07T12Z",
) -> Text {
  "< {series} {hour} {issue}\n{reports}\n>\n"
}

// A copy of that part for each text.
pub fn copies_of(issue: Str, texts: [Str]) -> Text {
  texts.map(reports => part_of(issue, reports)).join("")
}

pub fn in_any_order(take parts: List<Text>) -> Text {
  var input = ""
  while not parts.is_empty() { input.add(parts.remove(Sim.below(parts.size))) }
  input
}

fn one_in(count: Int) -> Bool { Sim.below(count) == 0 }

fn any_heading() -> Text {
  hour = sim.one_of(["2027-01-07T12Z", "2027-01-07T12Z", "2027-01-07T09Z", "2028-02-29T23Z"])
  revision = sim.one_of(["FIRST", "FIRST", "FIRST", "COR01", "COR02", "COR99"])
  part = sim.one_of(["01/01", "01/01", "01/02", "02/02", "02/03", "64/99", "65/99"])
  "{sim.one_of(["GBR01", "GBR01", "GBR01", "AZZ90"])} {hour} {revision} PT{part}"
}

const stations: [Str; 7] = ["AAAA", "AAAB", "EGLL", "EGPH", "KJFK", "ZAAA", "ZZZZ"]

fn any_report() -> Text {
  var text = copy sim.one_of(stations)
  if one_in(6) { text.add(" ...") }
  if one_in(6) { return text + sim.one_of([" NIL=", " NIL=", " NIL ="]) }
  for _ in 0..sim.one_of([0, 1, 2, 2, 2, 10, 11, 21, 22, 43]) {
    text.add(if one_in(20) { " 09990" } else { " 12345" })
  }

  text + if one_in(6) { " ..." } else { "=" }
}

fn any_part() -> Text {
  var text = "< {any_heading()}\n"
  for _ in 0..Sim.below(5) { text.add("{any_report()}\n") }
  text.add(">\n")
  match Sim.below(16) {
    0 => text.replace("\n", "\r\n")
    1 => text.replace("\n", sim.one_of(["", " ", "\n\n"]))
    2 => text.replace(" ", sim.one_of(["  ", "\t"]))
    3 => text.replace(sim.one_of(["<", ">", "="]), "")
    else => text
  }
}

fn with_noise(part: [u8]) -> List<u8> {
  start = Sim.below(part.size)
  end = min(start + sim.one_of([0, 1, 1, 6, 40, 1000]), part.size)
  noise: List<u8> = match Sim.below(3) {
    0 => []
    1 => [u8(Sim.below(256))]
    else => [sim.one_of(" \n\r<>=./09:@AZ[".bytes)]
  }

  concat([part[..start], noise, part[end..]])
}

// It has few stations, hours and series, so that copies, corrections and rivals often meet.
pub fn any_feed(parts: Int) -> List<u8> {
  var sent = List<Text>(), feed = List<u8>()
  for _ in 0..parts {
    part = if not sent.is_empty() and one_in(3) { sim.one_of(sent) } else { any_part() }
    if one_in(4) { feed.extend(with_noise(part)) } else { feed.extend(part) }
    sent.push(part)
  }

  feed
}

// A list of some of those stations, in any order. No feed has FRA01.
pub fn any_list() -> List<Listed> {
  var list = List<Listed>()
  for series in ["GBR01", "AZZ90", "FRA01"] {
    var waiting = stations.map(name => copy name)
    for _ in 0..Sim.below(3) {
      count = 1 + Sim.below(3)
      line = Listed {
        series,
        interval: sim.one_of([1, 3, 6, 12, 24]),
        stations: List.filled_by(count, _ => waiting.remove(Sim.below(waiting.size))),
      }

      list.insert(Sim.below(list.size + 1), line)
    }
  }

  list
}
