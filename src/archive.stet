// Files each piece under its hour and station.
import ./heading { Hour }
import ./history { History }
import ./piece { Piece, Station }

// A feed stays on one hour for a while, so that hour's small map stays in the processor's cache.
pub type Archive { pub readonly hours: Map<Hour, Map<Station, History>> }
  // No history holds a piece from another station or hour, so no report is joined from two.
  claim every hour, stations in @hours {
    every station, history in stations {
      every kept in history.pieces {
        kept.piece.station == station and kept.piece.heading.bulletin.hour == hour
      }
    }
  }

pub fn Archive.new() -> Archive { Archive { hours: Map() } }

pub fn Archive.add(edit self, take piece: Piece) {
  edit stations = @hours.get_or_insert(piece.heading.bulletin.hour, Map())
  stations.get_or_insert(piece.station, History.new()).add(piece)
}
