// A piece is as much of a station's report as one copy of one part holds, which is usually all.
import ./heading { Heading }

// Four capitals.
pub data Station { name: [u8; 4] }

Station is Ordered

pub Station is Shown {
  fn text(self) -> Text { @name.utf8_lossy() }
}

pub type Ending =
  | closed     // by its separator
  | continued  // by `...`, so the rest is in the next part
  | cut        // by anything else

// From worst to best.
pub type Condition = truncated | garbled | complete

pub data Piece {
  heading: Heading,
  station: Station,
  resumes: Bool,     // It begins with `...`, so the start is in the part before.
  groups: List<u8>,  // with one space between each two
  bad_groups: Size,  // how many aren't five digits
  ending: Ending,
  line: Int,
}

// How well this copy came through. A whole report may need other pieces too.
pub fn Piece.condition(self) -> Condition {
  if @ending is :cut { :truncated } else if @bad_groups > 0 { :garbled } else { :complete }
}

pub fn is_group(word: [u8]) -> Bool { word.size == 5 and word.all(byte => byte.is_digit()) }
