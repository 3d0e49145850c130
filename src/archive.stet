// Files each piece in the ledger of its hour.
import ./heading { Hour }
import ./ledger { Ledger }
import ./piece

pub type Archive { pub readonly hours: Map<Hour, Ledger> }

pub fn Archive.new() -> Archive { Archive { hours: Map() } }

pub inline fn Archive.ledger(edit self, hour: Hour) -> edit Ledger {
  @hours.get_or_insert_by(hour, () => Ledger.new(hour))
}

pub inline fn Archive.add(edit self, take heard: piece.Heard) { @ledger(heard.hour()).add(heard) }
