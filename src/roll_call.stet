// Names the stations that are due and still wanting, for each hour of a range.
import ./heading { Hour, Revision, revision_text }
import ./hour_range { HourRange }
import ./ledger { Ledger }
import ./outstanding { Outstanding }
import ./piece { Station }
import ./report
import ./station_list { StationList }

// Why a station is wanting. The first of these that applies is given.
type Reason = missing | truncated | garbled | disputed | outstanding(Revision) | misfiled(Revision)

Reason is Shown {
  fn text(self) -> Text {
    match self {
      :missing => "missing"
      :truncated => "truncated"
      :garbled => "garbled"
      :disputed => "disputed"
      :outstanding(revision) => "{revision_text(revision)} outstanding"
      :misfiled(revision) => "{revision_text(revision)} misfiled"
    }
  }
}

// It's none if the station is in hand.
fn reason_for(ledger: Ledger, station: Station, outstanding: Outstanding) -> Reason? {
  number = ledger.stations.look_up(station) else return :missing
  match ledger.entries[number] {
    :lone(lone) =>
      :outstanding(try outstanding.first_after(lone.issue.series(), lone.issue.revision()))
    :full(history) => {
      reports = history.reports()
      current = reports.first() else return :missing
      match current.condition() {
        :truncated => return :truncated
        :garbled => return :garbled
        :complete => if report.rival_line_in(reports, 0) is not none { return :disputed }
      }

      (series, revision) = (current.bulletin().series, current.bulletin().revision)
      if outstanding.first_after(series, revision) is some(awaited) { return :outstanding(awaited) }

      highest = (try ledger.misfiled_reports(station).first()).bulletin().revision
      if highest > revision { :misfiled(highest) } else { none }
    }
  }
}

// It's given the feed's hours in order, and prints as it goes, since a range may be any length.
pub type RollCall {
  list: StationList,
  stations: List<Station>,  // the list's, in order
  corrections: Map<Hour, Outstanding>,
  left: HourRange?,  // the hours that are still to be called
  saw_wanting: Bool = false,
}

pub fn RollCall.new(
  take list: StationList,
  hours: HourRange,
  take corrections: Map<Hour, Outstanding>,
) -> RollCall {
  RollCall { stations: list.sorted_stations(), list, corrections, left: hours }
}

// Calls the range as far as this ledger's hour. Nothing came of those that it passes on the way.
pub fn RollCall.advance_to<E>(edit self, ledger: Ledger, print: fn([u8]) fails E) {
  while @left is some(hours) and hours.first <= ledger.hour {
    if hours.first == ledger.hour {
      @call(ledger, print)
    } else {
      @call(Ledger.new(hours.first), print)
    }

    @left = hours.rest()
  }
}

// Calls the rest of the range, of which nothing came, and returns whether any station was wanting.
pub fn RollCall.finish<E>(edit self, print: fn([u8]) fails E) -> Bool {
  if @left is some(hours) { @advance_to(Ledger.new(hours.last), print) }
  @saw_wanting
}

fn RollCall.call<E>(edit self, ledger: Ledger, print: fn([u8]) fails E) {
  hour = "{ledger.hour}"
  due = @stations.filter(station => @list.is_due(station, ledger.hour))
  named = wanting(due, ledger, @corrections.get(ledger.hour) else Outstanding.new())
  for (station, reason) in named {
    series = @list.due_in(station, ledger.hour).map(one => "{one}").join(", ")
    print("{hour} {station} {reason} ({series})\n")
  }

  print("{hour} {due.size - named.size} of {due.size} in hand\n")
  if not named.is_empty() { @saw_wanting = true }
}

fn wanting(due: [Station], ledger: Ledger, outstanding: Outstanding) -> List<(Station, Reason)> {
  due.filter_map(station => (station, try reason_for(ledger, station, outstanding)))
}
