// A report is what one bulletin says about one station, joined from the pieces in its parts.
import ./heading { Bulletin }
import ./piece { Condition, Kept, Piece }

pub type Report {
  pub readonly pieces: [Kept],
  rival_elsewhere: Int? = none,  // the line of a report that `compared_with` found to differ
} where pieces.size > 0

// Whether nothing of the report is missing: it has its start and its separator, and each piece but
// the last says that it goes on, in the very next part of the same bulletin.
pub spec fn is_whole(pieces: [Kept]) -> Bool {
  pieces.size > 0
    and not pieces[0].piece.resumes
    and pieces[pieces.size - 1].piece.ending is :closed | :nil
    and every at in 1..pieces.size {
      pieces[at - 1].piece.ending is :continued
        and pieces[at].piece.resumes
        and pieces[at].piece.heading.bulletin == pieces[at - 1].piece.heading.bulletin
        and pieces[at].piece.heading.part == pieces[at - 1].piece.heading.part + 1
    }
}

pub fn Report.bulletin(self) -> Bulletin { @pieces[0].piece.heading.bulletin }

pub fn Report.condition(self) -> Condition {
  claim (result is :truncated) == not is_whole(@pieces)
  claim (result is :complete)
    == (is_whole(@pieces) and every kept in @pieces { kept.piece.bad_groups == 0 })

  for at in 0..=@pieces.size {
    if @has_gap_before(at) { return :truncated }
  }

  if @pieces.any(kept => kept.piece.bad_groups > 0) { :garbled } else { :complete }
}

// Whether something is missing just before this piece. One past the last stands for the end.
pub fn Report.has_gap_before(self, at: Size) -> Bool {
  require at <= @pieces.size

  if at == 0 { return @pieces[0].piece.resumes }
  before = @pieces[at - 1].piece
  if at == @pieces.size { return before.ending is not :closed | :nil }
  next = @pieces[at].piece
  is_adjacent = next.heading.bulletin == before.heading.bulletin
    and next.heading.part - 1 == before.heading.part
  not (is_adjacent and before.ending is :continued and next.resumes)
}

pub fn Report.good_groups(self) -> Int { @pieces.sum(kept => kept.piece.good_groups()) }

pub fn Report.is_nil(self) -> Bool { @pieces[0].piece.is_nil() }

// Any report is real but a NIL, or a truncated one with no good group.
pub spec fn Report.is_real(self) -> Bool {
  not @is_nil() and (is_whole(@pieces) or @good_groups() > 0)
}

// Passes on each piece's words, with `...` wherever some are missing, and whether they're all
// sound.
pub fn Report.each_stretch(self, handle: fn([u8], Bool)) {
  for at in 0..=@pieces.size {
    if @has_gap_before(at) { handle("...", true) }
    if @pieces.get(at) is some(kept) and not kept.piece.words().is_empty() {
      handle(kept.piece.words(), kept.piece.bad_groups == 0)
    }
  }
}

pub fn Report.text(self) -> List<u8> {
  var out = List<u8>()
  @each_stretch((words, _) => {
    if not out.is_empty() { out.push(' ') }
    out.extend(words)
  })

  out
}

// Whether two of a station's pieces are from one report, even if some of it is missing between
// them. A NIL is a whole report by itself.
fn belong_together(before: Piece, next: Piece) -> Bool {
  before.heading.bulletin == next.heading.bulletin
    and before.ending is not :closed | :nil
    and not next.is_nil()
    and (before.ending is :continued or next.resumes)
}

// Whether `run` is some of the pieces that are next to each other.
pub spec fn is_run_of(run: [Kept], pieces: [Kept]) -> Bool {
  any start in 0..pieces.size {
    any end in start + 1..=pieces.size { identical(run, pieces[start..end]) }
  }
}

// Joins one station's pieces, which are in the order of their headings.
pub fn join(pieces: [Kept]) -> List<Report> {
  // Every piece's bulletin has a report, and no report is from any other.
  claim every kept in pieces {
    any report in result { report.bulletin() == kept.piece.heading.bulletin }
  }

  claim every report in result {
    any kept in pieces { report.bulletin() == kept.piece.heading.bulletin }
  }

  claim every report in result { is_run_of(report.pieces, pieces) }

  // Nothing is joined to a NIL.
  claim every report in result {
    report.pieces.size == 1 or every kept in report.pieces { kept.piece.ending is not :nil }
  }

  var reports = List<Report>(), start = 0
  reports.reserve_exact(pieces.size)
  for at in 0..pieces.size {
    invariant 0 <= start <= at and (start == at or at < pieces.size)
    invariant start == at or every joined in start..=at { pieces[joined].piece.ending is not :nil }

    if at + 1 == pieces.size or not belong_together(pieces[at].piece, pieces[at + 1].piece) {
      reports.push(Report { pieces: pieces[start..at + 1] })
      start = at + 1
    }
  }

  reports
}

// The report as it stands once it's current over `others`. Any of those that was issued as this
// very report and looks as sound, but differs, is its rival. But a NIL and a real report are only
// rivals as copies of one part.
pub inline fn Report.compared_with(self, others: [Report]) -> Report {
  from self

  claim identical(result.pieces, @pieces)
  claim if (every kept in @pieces { kept.versions.is_empty() })
      and (every other in others { other.is_nil() != @is_nil() }) {
    result.rival_line() is none
  }

  alone = Report { pieces: @pieces }
  if alone.rival_line() is not none { return alone }

  rival = others.first_where(other => {
    other.bulletin().revision == @bulletin().revision
      and other.condition() is :complete
      and other.is_nil() == @is_nil()
      and other.text() != @text()
  })

  Report { pieces: @pieces, rival_elsewhere: rival?.pieces[0].piece.line }
}

// The line of something that looks as sound, but differs. That's another version of one of its
// pieces, or else a report that it was compared with.
pub inline fn Report.rival_line(self) -> Int? {
  for kept in @pieces {
    if kept.rival_line() is some(line) { return line }
  }

  @rival_elsewhere
}

pub type Label = complete | disputed | garbled | truncated

// Every view, the roll call and the list of damage go by this.
pub inline fn Report.label(self) -> Label {
  match @condition() {
    :truncated => :truncated
    :garbled => :garbled
    :complete if @rival_line() is none => :complete
    :complete => :disputed
  }
}

// Whether the first of these is whole and sound, and neither a copy nor any of the rest disputes
// it.
pub spec fn starts_complete(reports: [Report]) -> Bool {
  first = reports.first() else return false
  current = if reports.size == 1 { first } else { first.compared_with(reports[1..]) }
  first.condition() is :complete and current.rival_line() is none
}
