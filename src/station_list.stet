// The list of stations, which says which series carry each one and how often.
import ./heading { Hour, Series }
import ./piece { Heard, Station }
import ./syntax { blank, is_capital }

// In hours.
type Interval = u8 where it is 1 | 3 | 6 | 12 | 24

pub type StationList {
  stations: Map<Station, Map<Series, Interval>> = Map(),
  series: Set<Series> = Set(),
}
  claim every _, own in @stations { not own.is_empty() }
  claim every series: Series {
    @series.has(series) == any station: Station { @pairs(station, series) }
  }

// Whether the list names the two together.
pub spec fn StationList.pairs(self, station: Station, series: Series) -> Bool {
  @stations.get(station) is some(own) and own.has(series)
}

pub spec fn StationList.names(self, station: Station) -> Bool { @stations.has(station) }

// Whether the hour is a multiple of the station's interval in any series.
pub spec fn StationList.expects(self, station: Station, hour: Hour) -> Bool {
  @stations.get(station) is some(own) and any _, interval in own { hour.of_day() % interval == 0 }
}

// Whether it names the station or the series, but never the two together.
pub spec fn StationList.rules_out(self, station: Station, series: Series) -> Bool {
  ((any other: Series { @pairs(station, other) }) or any other: Station { @pairs(other, series) })
    and not @pairs(station, series)
}

// Whether the piece is marked as misfiled just if the list rules it out.
pub spec fn StationList.agrees_with(self, heard: Heard) -> Bool {
  (heard is :misfiled(_))
    == @rules_out(heard.piece().station, heard.piece().heading.bulletin.series)
}

// With this list, nothing is misfiled.
pub fn StationList.empty() -> StationList { StationList {} }

pub inline fn StationList.is_empty(self) -> Bool { @stations.is_empty() }

// Many reports are looked up, so with no list it stops at the first test.
pub inline fn StationList.is_misfiled(self, station: Station, series: Series) -> Bool {
  claim result == @rules_out(station, series)

  not @is_empty() and @names_apart(station, series)
}

fn StationList.names_apart(self, station: Station, series: Series) -> Bool {
  if @stations.get(station) is some(own) { not own.has(series) } else { @series.has(series) }
}

pub fn StationList.sorted_stations(self) -> List<Station> {
  claim every station: Station {
    result.count(listed => listed == station) == Int(@names(station))
  }

  @stations.keys().sorted_by(station => station.sort_key())
}

pub fn StationList.is_due(self, station: Station, hour: Hour) -> Bool {
  claim result == @expects(station, hour)

  @stations.get(station) is some(own) and own.any((_, interval) => falls_on(interval, hour))
}

// The series in which the station is due, in order.
pub fn StationList.due_in(self, station: Station, hour: Hour) -> List<Series> {
  own = @stations.get(station) else return []
  own.filter((_, interval) => falls_on(interval, hour)).keys().sorted()
}

fn falls_on(interval: Interval, hour: Hour) -> Bool { hour.of_day() % interval == 0 }

fn StationList.add(edit self, station: Station, series: Series, interval: Interval) {
  @stations.get_or_insert(station, Map())[series] = interval
  @series.add(series)
}

type Mistake = no_series | no_interval | no_station | repeated(Station, Series)

pub data BadLine { line: Int, mistake: Mistake }

pub BadLine is Shown {
  fn text(self) -> Text {
    reason = match @mistake {
      :no_series => "expected a series, such as GBR01"
      :no_interval => "expected an interval of 1h, 3h, 6h, 12h or 24h"
      :no_station => "expected a station, such as EGLL"
      :repeated(station, series) => "{station} is already listed in {series}"
    }

    "line {@line}: {reason}"
  }
}

// Reads lines such as `GBR01 3h EGLL EGPH`.
pub fn StationList.parse(text: [u8]) -> StationList {
  var list = StationList.empty()
  for at, line in text.split('\n').list() {
    words = line.split_where(byte => blank.has(byte)).filter(word => not word.is_empty())
    if words.is_empty() or words[0].starts_with("#") { continue }

    list.add_line(words) catch mistake { fail BadLine { line: at + 1, mistake } }
  }

  list
}

fn StationList.add_line(edit self, words: [[u8]]) {
  series = heading.parse_series(words[0]) else fail Mistake.no_series
  interval = parse_interval(words.get(1) else []) else fail Mistake.no_interval
  if words.size < 3 { fail Mistake.no_station }

  for word in words[2..] {
    station = parse_station(word) else fail Mistake.no_station
    if @stations.get(station) is some(own) and own.has(series) {
      fail Mistake.repeated(station, series)
    }

    @add(station, series, interval)
  }
}

table parse_interval(word: [u8]) -> Interval? {
  "1h"  => 1
  "3h"  => 3
  "6h"  => 6
  "12h" => 12
  "24h" => 24
  else  => none
}

fn parse_station(word: [u8]) -> Station? {
  [a, b, c, d] = word else return none
  if word.all(is_capital) { Station { name: [a, b, c, d] } } else { none }
}
