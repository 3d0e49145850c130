// Lists the feed's damage on standard error, with one write for each batch.
import unix { Stderr }
import ./damage { Unsettled }
import ./summary { Summary }

// Every notice is printable ASCII, so none needs escaping.
pub type Notices { is_quiet: Bool, pending: Text = "", pub readonly saw_damage: Bool = false }

pub fn Notices.new(is_quiet: Bool) -> Notices { Notices { is_quiet } }

pub fn Notices.add_damage(edit self, line: Int, message: Str) {
  @saw_damage = true
  if not @is_quiet { @pending.add("bulletins: line {line}: {message}\n") }
}

// Lists the parts and then the corrections that never came, at the feed's end.
pub fn Notices.list_missing(edit self, summary: Summary) {
  summary.each_lack(message => @add(message))
  @flush()
}

fn Notices.add(edit self, message: Str) {
  @saw_damage = true
  if not @is_quiet { @pending.add("bulletins: {message}\n") }
}

// Lists the reports that are disputed or never joined up, once every piece has been filed.
pub fn Notices.list_unsettled(edit self, take reports: List<Unsettled>) {
  reports.sort_by(found => (found.line, found.station.sort_key(), found.is_disputed))
  for found in reports { @add_damage(found.line, "{found.damage()}") }
  @flush()
}

pub fn Notices.flush(edit self) {
  // If this fails, there's nowhere left to say so.
  if not @pending.is_empty() { _ = Stderr.write(@pending) }
  @pending.clear()
}
