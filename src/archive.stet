// Files each piece in the ledger of its hour.
import ./heading { Hour }
import ./ledger { Ledger }
import ./piece

pub type Archive { pub readonly hours: Map<Hour, Ledger>, last_used: Size = 0 }

pub fn Archive.new() -> Archive { Archive { hours: Map() } }

pub inline fn Archive.ledger(edit self, hour: Hour) -> edit Ledger {
  if @last_used >= @hours.size or @hours.key_at(@last_used) != hour { @turn_to(hour) }
  @hours.value_at(@last_used)
}

fn Archive.turn_to(edit self, hour: Hour) {
  @last_used = @hours.position(hour) else @hours.position_or_insert(hour, @new_ledger(hour))
}

// An hour is usually about as large as the one before, whose late parts are still to come.
fn Archive.new_ledger(self, hour: Hour) -> Ledger {
  if @hours.is_empty() { return Ledger.new(hour) }
  before = @hours.value_at(@hours.size - 1)
  Ledger.new(hour, stations: before.entries.size * 9 / 8, bytes: before.groups.size * 9 / 8)
}

pub inline fn Archive.add(edit self, take heard: piece.Heard) { @ledger(heard.hour()).add(heard) }
