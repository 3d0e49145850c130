// What a feed's headings show once it has ended: its bulletins, and what's lacking of them.
import ./heading { Hour, revision_text }
import ./listing
import ./outstanding { Outstanding }
import ./roster { Roster, Tally }

// Only the hours that have an outstanding correction are in `outstanding`, in order.
pub type Summary { roster: Roster, outstanding: Map<Hour, Outstanding> }

pub fn Summary.of(take roster: Roster) -> Summary {
  Summary { outstanding: outstanding.by_hour(roster), roster }
}

const nothing_outstanding = Outstanding.new()

pub fn Summary.outstanding_at(self, hour: Hour) -> read Outstanding {
  @outstanding.get(hour) else nothing_outstanding
}

// Every hour that a heading has named, in order.
pub fn Summary.hours(self) -> List<Hour> { @roster.sorted_hours() }

// The hour's bulletins, in issued order.
pub fn Summary.bulletins_at(self, hour: Hour) -> List<Tally> { @roster.bulletins(hour) }

// Frees most of its memory. After this, it only knows which corrections are outstanding.
pub fn Summary.forget_bulletins(edit self) { @roster = Roster.new() }

// Passes on a message for each bulletin that lacks a part, and then for the corrections that never
// came.
pub fn Summary.each_lack(self, handle: fn(Str)) {
  for tally in @roster.unfinished() { handle(listing.bulletin_title(tally)) }
  for hour, outstanding in @outstanding {
    for (series, revisions) in outstanding.never_came() {
      handle("{series} {hour} lacks {revisions.map(revision_text).join(", ")}")
    }
  }
}
