// Works out which of an hour's corrections haven't all come, once the feed has ended.
import ./heading { Hour, Issue, Revision, Series, can_be_outstanding, revision_names }
import ./piece { Kept }
import ./report { Report }
import ./roster { Roster }

// How much of a revision came. It's settled if each part of each of its bulletins was read through,
// or if it can't be outstanding.
type Arrival = absent | settled | partial

// Each series' arrivals are by revision, up to the highest that came. A series with nothing
// outstanding is left out.
pub type Outstanding { by_series: Map<Series, List<Arrival>> = Map() }

pub fn Outstanding.new() -> Outstanding { Outstanding {} }

spec fn Outstanding.has(self, series: Series, revision: Int) -> Bool {
  @by_series.get(series) is some(arrivals) and arrivals.get(revision) is some(:absent | :partial)
}

// Whether the series of any of a station's pieces has a correction outstanding that's later than
// them all.
pub spec fn Outstanding.may_replace(self, pieces: [Kept]) -> Bool {
  any revision: Int {
    (any kept in pieces { @has(kept.piece.heading.bulletin.series, revision) })
      and every kept in pieces { kept.piece.heading.bulletin.revision < revision }
  }
}

// The hours that have an outstanding correction, in order.
pub fn by_hour(roster: Roster) -> Map<Hour, Outstanding> {
  var hours = Map<Hour, Outstanding>()
  for hour in roster.sorted_hours() {
    var by_series = Map<Series, List<Arrival>>()
    roster.each_bulletin(hour, (bulletin, is_whole) => {
      if not can_be_outstanding(bulletin.revision) { return }

      edit arrivals = by_series.get_or_insert(bulletin.series, [])
      for revision in arrivals.size..=bulletin.revision {
        arrivals.push(if can_be_outstanding(u8(revision)) { :absent } else { :settled })
      }

      edit arrival = arrivals[bulletin.revision]
      if arrival is not :partial {
        arrival = if is_whole { :settled } else { :partial }
      }
    })

    gaps = by_series.filter((_, arrivals) => arrivals.any(arrival => arrival is not :settled))
    if not gaps.is_empty() { hours[hour] = Outstanding { by_series: gaps } }
  }

  hours
}

// The outstanding correction that's named for a report, with its series if that isn't the report's.
pub data Awaited { revision: Revision, other_series: Series? }

// Writes its note, such as `COR01 outstanding in GBR06`, for the default view or the roll call.
pub inline fn Awaited.put(self, edit out: List<u8>) {
  out.extend(revision_names[@revision])
  out.extend(" outstanding")
  if @other_series is some(series) { out.extend(" in {series}") }
}

pub Awaited is Shown {
  fn text(self) -> Text {
    var note = List<u8>()
    @put(edit note)
    note.utf8_lossy()
  }
}

// For a station whose only report is from this issue.
pub inline fn Outstanding.for_lone(self, issue: Issue) -> Awaited? {
  Awaited { revision: try @first_after(issue.series(), issue.revision()), other_series: none }
}

// For a station's current report, which is the first of its entry. It's the lowest in any of their
// series. A tie goes to the current report's own, or else to the first by name.
pub fn Outstanding.for_entry(self, entry: [Report]) -> Awaited? {
  require entry.size > 0

  claim (result is not none) == any listed in entry {
    any later: Int {
      later > entry[0].bulletin().revision and @has(listed.bulletin().series, later)
    }
  }

  current = entry[0].bulletin()
  var lowest: (Revision, Bool, Series)? = none
  for listed in entry {
    series = listed.bulletin().series
    later = @first_after(series, current.revision) else continue
    found = (later, series != current.series, series)
    if found <= (lowest else found) { lowest = found }
  }

  (revision, is_other, series) = try lowest
  Awaited { revision, other_series: if is_other { series } else { none } }
}

// The series' lowest that's later than this revision.
inline fn Outstanding.first_after(self, series: Series, revision: Revision) -> Revision? {
  claim if result is some(found) { found > revision and @has(series, found) }
  claim every later: Int {
    if later > revision and @has(series, later) { result is some(found) and found <= later }
  }

  if @by_series.is_empty() { return none }
  arrivals = try @by_series.get(series)
  for later in revision + 1..arrivals.size {
    if arrivals[later] is not :settled { return u8(later) }
  }

  none
}

// The series that have corrections of which nothing came, in order, each with those corrections.
pub fn Outstanding.never_came(self) -> List<(Series, List<Revision>)> {
  var found = List<(Series, List<Revision>)>()
  for series in @by_series.keys().sorted() {
    var absent = List<Revision>()
    for revision, arrival in @by_series[series] {
      if arrival is :absent { absent.push(u8(revision)) }
    }

    if not absent.is_empty() { found.push((series, absent)) }
  }

  found
}
