// What can be wrong with a feed, and how each thing is worded.
import ./heading { Heading, Series }
import ./piece { Station }

pub type Damage =
  | no_start_signal(Heading)
  | no_end_signal(Heading)
  | bare_signal
  | abandoned(Heading)
  | unreadable(Text)
  | no_heading(Station)
  | truncated(Station)
  | garbled(Station)
  | disputed(Station)
  | misfiled(Station, Series)

pub Damage is Shown {
  fn text(self) -> Text {
    match self {
      :no_start_signal(heading) => "{heading} has no start signal"
      :no_end_signal(heading) => "{heading} never closed"
      :bare_signal => "a start signal has no heading"
      :abandoned(heading) => "that may have been a heading, so {heading} ends here"
      :unreadable(excerpt) => "skipped unreadable text: {excerpt}"
      :no_heading(station) => "skipped a report from {station} that has no heading"
      :truncated(station) => "the report from {station} is truncated"
      :garbled(station) => "the report from {station} is garbled"
      :disputed(station) => "the report from {station} is disputed"
      :misfiled(station, series) => "{station} isn't listed in {series}"
    }
  }
}

// A report whose damage no one line shows. It's disputed, or else truncated only where it was
// split. `line` is its first.
pub data Unsettled { line: Int, station: Station, is_disputed: Bool }

pub fn Unsettled.damage(self) -> Damage {
  if @is_disputed { :disputed(@station) } else { :truncated(@station) }
}

// Noise can hold any byte, including those that control a terminal.
pub fn printable(noise: [u8]) -> Text {
  noise.map(byte => if byte is ' '..='~' { byte } else { '?' }).utf8_lossy()
}

const excerpt_size = 40

pub fn unreadable(text: [u8]) -> Damage {
  more = if text.size > excerpt_size { " and {text.size - excerpt_size} more bytes" } else { "" }
  :unreadable(printable(text.first_items(excerpt_size)) + more)
}
