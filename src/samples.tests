// Helpers that make pieces and archives for the tests.
import ./archive { Archive }
import ./cutter { Cutter }
import ./heading { Bulletin, Heading, Hour, Series }
import ./piece { Ending, Piece, Station, is_group }
import ./station_list { StationList }

// Makes a piece from its text after the station's name, such as "... 11111 22222=". As in the
// cutter, a `=` with nothing before it leaves the piece cut.
pub fn sample(text: Str, revision: u8 = 0, part: u8 = 1, parts: u8 = 1, line: Int = 1) -> Piece {
  rest = text.trim_prefix("... ")
  ending: Ending = if text == "NIL=" {
    :nil
  } else if rest.ends_with("=") and text != "=" {
    :closed
  } else if rest.ends_with("...") {
    :continued
  } else {
    :cut
  }

  groups = rest.trim_suffix("NIL=").trim_suffix("=").trim_suffix(" ...")
  hour = Hour.on(2027, 1, 7, 12)
  series = Series { name: ['G', 'B', 'R', '0', '1'] }
  Piece {
    heading: Heading { bulletin: Bulletin { hour, revision, series, parts }, part },
    station: Station { name: ['E', 'G', 'L', 'L'] },
    resumes: text.starts_with("..."),
    groups: copy groups.bytes,
    bad_groups: groups.words().list().count(word => not is_group(word)),
    ending,
    line,
  }
}

// Files a feed, with no list of stations.
pub fn archive_of(feed: [u8]) -> Archive {
  var archive = Archive.new(), cutter = Cutter.new()
  _ = cutter.skim(feed, StationList.empty(), (take heard) => archive.add(heard))
  archive
}
