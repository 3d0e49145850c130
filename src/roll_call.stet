// Names the stations that are due and still wanting, for each hour of a range.
import ./heading { Revision, revision_text }
import ./hour_range { HourRange }
import ./ledger { Ledger }
import ./outstanding { Awaited, Outstanding }
import ./piece { Station }
import ./report { Label }
import ./station_list { StationList }
import ./summary { Summary }

// Why a station is wanting. The first of these that applies is given.
type Reason = missing | labeled(Label) | outstanding(Awaited) | misfiled(Revision)

Reason is Shown {
  fn text(self) -> Text {
    match self {
      :missing => "missing"
      :labeled(label) => label.name
      :outstanding(awaited) => "{awaited}"
      :misfiled(revision) => "{revision_text(revision)} misfiled"
    }
  }
}

// It's none if the station is in hand.
fn reason_for(ledger: Ledger, station: Station, outstanding: Outstanding) -> Reason? {
  claim ledger.has_complete_report(station)
    == (result is none | some(:outstanding(_) | :misfiled(_)))
  claim if ledger.has_complete_report(station) {
    (result is some(:outstanding(_))) == outstanding.may_replace(ledger.pieces(station))
  }

  number = ledger.stations.look_up(station) else return :missing
  match ledger.entries[number] {
    :lone(lone) => :outstanding(try outstanding.for_lone(lone.issue))
    :full(history) => {
      reports = history.entry()
      current = reports.first() else return :missing
      label = current.label()
      if label is not :complete { return :labeled(label) }
      if outstanding.for_entry(reports) is some(awaited) { return :outstanding(awaited) }

      highest = (try ledger.misfiled_reports(station).first()).bulletin().revision
      if highest > current.bulletin().revision { :misfiled(highest) } else { none }
    }
  }
}

// It's given the feed's hours in order, and prints as it goes, since a range may be any length.
pub type RollCall {
  list: StationList,
  stations: List<Station>,  // the list's, in order
  summary: Summary,
  left: HourRange?,  // the hours that are still to be called
  saw_wanting: Bool = false,
}
  claim every station: Station {
    @stations.count(listed => listed == station) == Int(@list.names(station))
  }

pub fn RollCall.new(take list: StationList, hours: HourRange, take summary: Summary) -> RollCall {
  RollCall { stations: list.sorted_stations(), list, summary, left: hours }
}

// Calls the range as far as this ledger's hour. Nothing came of those that it passes on the way.
pub fn RollCall.advance_to<E>(edit self, ledger: Ledger, print: fn([u8]) fails E) {
  while @left is some(hours) and hours.first <= ledger.hour {
    if hours.first == ledger.hour {
      @call(ledger, print)
    } else {
      @call(Ledger.new(hours.first), print)
    }

    @left = hours.rest()
  }
}

// Calls the rest of the range, of which nothing came, and returns whether any station was wanting.
pub fn RollCall.finish<E>(edit self, print: fn([u8]) fails E) -> Bool {
  if @left is some(hours) { @advance_to(Ledger.new(hours.last), print) }
  @saw_wanting
}

fn RollCall.call<E>(edit self, ledger: Ledger, print: fn([u8]) fails E) {
  hour = "{ledger.hour}"
  (named, in_hand) = @check(ledger)
  for (station, reason) in named {
    series = @list.due_in(station, ledger.hour).map(one => "{one}").join(", ")
    print("{hour} {station} {reason} ({series})\n")
  }

  print("{hour} {in_hand} of {in_hand + named.size} in hand\n")
  if not named.is_empty() { @saw_wanting = true }
}

// The due stations that are wanting at the ledger's hour, in order, and how many others there are.
fn RollCall.check(self, ledger: Ledger) -> (List<(Station, Reason)>, Int) {
  // Every due station is named once or has a complete report, and no other station is named.
  claim every station: Station {
    times = result.0.count(named => named.0 == station)
    if @list.expects(station, ledger.hour) {
      times == 1 or (times == 0 and ledger.has_complete_report(station))
    } else {
      times == 0
    }
  }

  outstanding = @summary.outstanding_at(ledger.hour)
  var wanting = List<(Station, Reason)>(), in_hand = 0
  for at, station in @stations {
    invariant every other: Station {
      times = wanting.count(named => named.0 == other)
      if @list.expects(other, ledger.hour) {
        times == @stations[..at].count(listed => listed == other)
          or (times == 0 and ledger.has_complete_report(other))
      } else {
        times == 0
      }
    }

    if not @list.is_due(station, ledger.hour) { continue }
    match reason_for(ledger, station, outstanding) {
      some(reason) => wanting.push((station, reason))
      none => in_hand += 1
    }
  }

  (wanting, in_hand)
}
