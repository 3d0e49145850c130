// Keeps track of all that the cutter finds in a feed, apart from the pieces. A stream and a
// replay's first pass both do that here.
import ./cutter { Event }
import ./notices { Notices }
import ./roster { Roster }
import ./summary { Summary }

pub type Books { roster: Roster, notices: Notices }

pub fn Books.new(is_quiet: Bool) -> Books {
  Books { roster: Roster.new(), notices: Notices.new(is_quiet) }
}

pub fn Books.note(edit self, events: [Event]) {
  for event in events {
    match event {
      :heading(heading, _) => @roster.add(heading)
      :read_through(heading) => @roster.add_read_through(heading)
      :damage(line, damage) => @note_damage(line, "{damage}")
      :piece(_) => {}
    }
  }
}

pub inline fn Books.note_damage(edit self, line: Int, message: Str) {
  @notices.add_damage(line, message)
}

// Lists the damage that has been noted so far.
pub fn Books.flush(edit self) { @notices.flush() }

// Notes the events of the feed's end, and lists what never came. The notices are returned for the
// damage that only shows once every piece is filed.
pub fn Books.close(take self, last_events: [Event]) -> (Summary, Notices) {
  @note(last_events)
  summary = Summary.of(@roster)
  @notices.list_missing(summary)
  (summary, @notices)
}
