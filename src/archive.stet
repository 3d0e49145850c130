// Files each piece under its hour and station, and notes which parts of each bulletin have come.
import ./heading { Bulletin, Heading, Hour, Part }
import ./history { History }
import ./piece { Piece, Station }

pub type Archive {
  // A feed stays on one hour for a while, so that hour's small map stays in the processor's cache.
  pub readonly hours: Map<Hour, Map<Station, History>>,
  parts_heard: Map<Bulletin, List<Part>>,
}
  // No history holds a piece from another station or hour, so no report is joined from two.
  claim every hour, stations in @hours {
    every station, history in stations {
      every kept in history.pieces {
        kept.piece.station == station and kept.piece.heading.bulletin.hour == hour
      }
    }
  }

pub fn Archive.new() -> Archive { Archive { hours: Map(), parts_heard: Map() } }

spec fn Archive.has_heard(self, station: Station, bulletin: Bulletin) -> Bool {
  @hours.get(bulletin.hour) is some(stations)
    and stations.get(station) is some(history)
    and history.has_heard(bulletin)
}

pub fn Archive.add_piece(edit self, take piece: Piece) {
  // The piece is filed, and no station loses a bulletin that it had.
  claim @has_heard((old piece).station, (old piece).heading.bulletin)
  claim every station: Station {
    every bulletin: Bulletin {
      if (old self).has_heard(station, bulletin) { @has_heard(station, bulletin) }
    }
  }

  edit stations = @hours.get_or_insert(piece.heading.bulletin.hour, Map())
  stations.get_or_insert(piece.station, History.new()).add(piece)
}

pub fn Archive.history(self, hour: Hour, station: Station) -> read History? {
  (try @hours.get(hour)).get(station)
}

pub fn Archive.add_heading(edit self, heading: Heading) {
  @parts_heard.get_or_insert(heading.bulletin, []).push_unique(heading.part)
}

// Every bulletin that was heard, by hour and then in issued order, with the parts that it lacks.
pub fn Archive.bulletins(self) -> List<(Bulletin, List<Part>)> {
  var found = List<(Bulletin, List<Part>)>()
  for bulletin, heard in @parts_heard {
    var missing = List<Part>()
    for part in 1..=bulletin.parts {
      if not heard.has(part) { missing.push(part) }
    }

    found.push((bulletin, missing))
  }

  found.sort()
  found
}
