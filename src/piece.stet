// A piece is as much of a station's report as one copy of one part holds, which is usually all.
import ./heading { Bulletin, Heading, Hour, Issue }
import ./shapes { are_whole_groups }

// Four capitals.
pub data Station { name: [u8; 4] }

pub Station is Shown {
  fn text(self) -> Text { @name.utf8_lossy() }
}

// A number that sorts as the names do, since the first letter is its highest byte. It's quicker to
// compare than four letters are.
pub inline fn Station.sort_key(self) -> u32 { @name.load_be32(0) }

pub type Ending =
  | closed     // by its separator
  | nil        // by `NIL` and a separator, with nothing else after the station's name
  | continued  // by `...`, so the rest is in the next part
  | cut        // by anything else

// From worst to best.
pub type Condition = truncated | garbled | complete

pub data Piece {
  heading: Heading,
  station: Station,
  resumes: Bool,     // It begins with `...`, so the start is in the part before.
  groups: List<u8>,  // with one space between each two
  bad_groups: Size,  // how many aren't five digits
  ending: Ending,
  line: Int,
}

// A piece with no damage, as it lies in the feed. Most are only compared or copied, so this doesn't
// own its groups.
pub type SoundPiece {
  pub readonly hour: Hour,
  pub readonly issue: Issue,
  pub readonly station: Station,
  // The feed from its groups on, so that they can be read in whole blocks.
  pub readonly rest: [u8],
  pub readonly size: Size,  // of the groups, with one space before each
  pub readonly line: Int,
  pub readonly resumes: Bool,
  pub readonly is_continued: Bool,
}
  claim are_whole_groups(@rest, 0, @size)

pub inline fn SoundPiece.new(
  hour: Hour,
  issue: Issue,
  station: Station,
  rest: [u8],
  size: Size,
  line: Int,
  resumes: Bool = false,
  is_continued: Bool = false,
) -> SoundPiece {
  from rest
  proved require are_whole_groups(rest, 0, size)

  SoundPiece { hour, issue, station, rest, size, line, resumes, is_continued }
}

// A piece as it's cut from the feed. `other` may be sound too, if it's spaced in an unusual way.
// A piece is `misfiled`, however sound it is, if the list of stations rules out its series.
pub type Heard = sound(SoundPiece) | other(Piece) | misfiled(Piece)

pub inline fn Heard.hour(self) -> Hour {
  match self {
    :sound(sound) => sound.hour
    :other(piece) | :misfiled(piece) => piece.heading.bulletin.hour
  }
}

pub spec fn Heard.piece(self) -> Piece {
  match self {
    :sound(sound) => sound.piece()
    :other(piece) | :misfiled(piece) => piece
  }
}

// The piece that this stands for.
pub spec fn SoundPiece.piece(self) -> Piece {
  Piece {
    heading: @issue.heading(@hour),
    station: @station,
    resumes: @resumes,
    groups: @rest[min(@size, 1)..@size],
    bad_groups: 0,
    ending: if @is_continued { :continued } else { :closed },
    line: @line,
  }
}

// A claim can't name a callback's calls, so the cutter always passes on a piece through this.
pub inline fn Heard.pass_to<E>(take self, file: fn(take Heard) fails E) { file(self) }

pub inline fn SoundPiece.to_piece(self) -> Piece {
  claim result == @piece()

  Piece {
    heading: @issue.heading(@hour),
    station: @station,
    resumes: @resumes,
    groups: copy @rest[min(@size, 1)..@size],
    bad_groups: 0,
    ending: if @is_continued { :continued } else { :closed },
    line: @line,
  }
}

// How well this copy came through. A whole report may need other pieces too.
pub fn Piece.condition(self) -> Condition {
  match @ending {
    :cut => :truncated
    :closed | :continued if @bad_groups > 0 => :garbled
    :closed | :continued | :nil => :complete
  }
}

pub fn Piece.is_nil(self) -> Bool { @ending is :nil }

// What's printed for it, apart from any `...`.
pub inline fn Piece.words(self) -> [u8] {
  if @is_nil() { "NIL".bytes } else { @groups }
}

pub fn is_group(word: [u8]) -> Bool { word.size == 5 and word.all(byte => byte.is_digit()) }

pub fn Piece.good_groups(self) -> Int {
  if @groups.is_empty() { 0 } else { @groups.count(byte => byte == ' ') + 1 - @bad_groups }
}

// Whether this is a better copy than the other. Noise is likelier to lose a group than to add one.
pub fn Piece.is_better_than(self, other: Piece) -> Bool {
  if @condition() != other.condition() { return Int(@condition()) > Int(other.condition()) }
  @good_groups() > other.good_groups()
}

pub fn Piece.reads_the_same_as(self, other: Piece) -> Bool {
  (@resumes, @ending, @bad_groups) == (other.resumes, other.ending, other.bad_groups)
    and @groups == other.groups
}

// Whether a report goes on in an earlier part, and in a later one.
pub data Joins { before: Bool, after: Bool }

pub fn Piece.joins(self) -> Joins { Joins { before: @resumes, after: @ending is :continued } }

// At how many of its two ends it goes on, or stops, as it should.
fn Piece.fitting_ends(self, wanted: Joins) -> Int {
  Int(@joins().before == wanted.before) + Int(@joins().after == wanted.after)
}

// Sound copies of one piece are the same version if they have the same wording.
pub data Wording { joins: Joins, is_nil: Bool, groups: List<u8> }

fn Piece.wording(self) -> Wording {
  Wording { joins: @joins(), is_nil: @is_nil(), groups: @groups }
}

pub data Version { first: Piece, copies: Int }

// The best copy of a piece that has been heard so far. Noise can add or remove a `...`, and only
// the other parts can show which copy is right. So the best with each other kind of joins is a
// spare.
pub type Kept {
  pub readonly piece: Piece,
  pub readonly copies: Int,  // including the damaged ones
  sound_copies: Int,
  pub readonly spares: List<Piece> = [],
  // Every sound version, in the order that they came. It's empty until there are two, so that
  // copies that agree cost no hashing or memory.
  pub readonly versions: Map<Wording, Version> = Map(),
}
  claim every spare in @spares {
    spare.heading == @piece.heading and spare.condition() == @piece.condition()
  }

  // The versions are sound copies from this part, and any copy that may be shown is one of them.
  claim every wording, version in @versions {
    version.first.wording() == wording
      and version.first.heading == @piece.heading
      and version.first.condition() is :complete
  }

  claim if @versions.is_empty() {
    @spares.is_empty() or @piece.condition() is not :complete
  } else {
    is_version(@piece, @versions) and every spare in @spares { is_version(spare, @versions) }
  }

  // No version has more copies than the one that's shown or spare with its joins.
  claim every _, version in @versions {
    leads(@piece, version, @versions) or any spare in @spares { leads(spare, version, @versions) }
  }

spec fn leads(piece: Piece, version: Version, versions: Map<Wording, Version>) -> Bool {
  piece.joins() == version.first.joins()
    and versions.get(piece.wording()) is some(own)
    and own.copies >= version.copies
}

spec fn is_version(piece: Piece, versions: Map<Wording, Version>) -> Bool {
  versions.get(piece.wording()) is some(version) and version.first == piece
}

// The copies are all alike.
pub inline fn Kept.new(take piece: Piece, copies: Int = 1) -> Kept {
  sound_copies = if piece.condition() is :complete { copies } else { 0 }
  Kept { piece, copies, sound_copies }
}

pub spec fn Kept.has(self, piece: Piece) -> Bool {
  @piece == piece or @spares.has(piece) or is_version(piece, @versions)
}

pub spec fn is_same_version(left: Piece, right: Piece) -> Bool {
  left.heading == right.heading
    and left.condition() is :complete
    and right.condition() is :complete
    and (left.resumes, left.ending) == (right.resumes, right.ending)
    and left.groups == right.groups
}

// How many sound copies of this piece's version it has counted.
pub spec fn Kept.votes_for(self, piece: Piece) -> Int {
  if @versions.is_empty() {
    return if is_same_version(@piece, piece) { @sound_copies } else { 0 }
  }

  version = @versions.get(piece.wording()) else return 0
  if is_same_version(version.first, piece) { version.copies } else { 0 }
}

// Whether no version fits better than the one that's shown, or as well with more copies.
pub spec fn Kept.shows_winner(self, wanted: Joins) -> Bool {
  every _, version in @versions {
    version.first.fitting_ends(wanted) < @piece.fitting_ends(wanted)
      or (version.first.fitting_ends(wanted) == @piece.fitting_ends(wanted)
        and version.copies <= @votes_for(@piece))
  }
}

// Of two copies that are equally sound and fit equally well, the one with more merit is shown.
fn Piece.merit(self, versions: Map<Wording, Version>) -> (Int, Int, Int) {
  at = versions.position(@wording()) else return (0, @good_groups(), -@line)

  // Copies may share a line, so the first version is known by its position.
  (versions.value_at(at).copies, @good_groups(), -at)
}

// The line of the first version that isn't shown.
pub inline fn Kept.rival_line(self) -> Int? {
  if @versions.is_empty() { return none }  // This is quicker than starting the loop.
  for _, version in @versions {
    if version.first != @piece { return version.first.line }
  }

  none
}

// Whether `substitute` is a copy from the same part as `piece` that's less damaged, or else is as
// damaged and joins up with the other parts in the same way. Nothing says which of two sound
// versions was sent, so a sound piece's substitute has its very groups.
pub spec fn can_stand_for(substitute: Piece, piece: Piece) -> Bool {
  substitute.heading == piece.heading
    and Int(substitute.condition()) >= Int(piece.condition())
    and if substitute.condition() == piece.condition() {
      (substitute.resumes, substitute.ending) == (piece.resumes, piece.ending)
    }
    and if piece.condition() is :complete { substitute.groups == piece.groups }
}

pub fn Kept.add_copy(edit self, take other: Piece) {
  proved require other.heading == @piece.heading

  // What's shown is as it was heard, and it's never a more damaged copy.
  claim (old self).has(@piece) or @piece == old other
  claim Int(@piece.condition()) == max(Int((old @piece).condition()), Int((old other).condition()))

  // No copy is made up, and one is only left out in favor of one that can stand for it.
  claim every piece: Piece {
    if @has(piece) { piece == old other or (old self).has(piece) }
  }

  claim any piece: Piece { @has(piece) and can_stand_for(piece, old other) }
  claim every had: Piece {
    if (old self).has(had) {
      @has(had) or (@has(old other) and can_stand_for(old other, had))
    }
  }

  // A sound copy is one vote for its own version, and nothing else is a vote.
  claim every piece: Piece {
    @votes_for(piece) == (old self).votes_for(piece) + Int(is_same_version(old other, piece))
  }

  @copies += 1
  if other.condition() != @piece.condition() {
    if other.is_better_than(@piece) { self = Kept { ..Kept(other), copies: @copies } }
    return
  }

  if other.condition() is :complete { @sound_copies += 1 }
  if @versions.is_empty() and other.reads_the_same_as(@piece) { return }
  if other.condition() is :complete {
    if @versions.is_empty() {
      @versions[@piece.wording()] = Version { first: @piece, copies: @sound_copies - 1 }
    }

    edit version = @versions.get_or_insert(other.wording(), Version { first: other, copies: 0 })
    version.copies += 1
    other = version.first
  }

  if other.joins() == @piece.joins() {
    if other.merit(@versions) > @piece.merit(@versions) { @piece = other }
  } else if @spares.find_where(spare => spare.joins() == other.joins()) is some(at) {
    if other.merit(@versions) > @spares[at].merit(@versions) { @spares[at] = other }
  } else {
    @spares.push(other)
  }
}

// Changes to a spare if that fits better, or as well and has more merit.
pub fn Kept.fit(edit self, wanted: Joins) {
  claim every piece: Piece { @has(piece) == (old self).has(piece) }
  claim @piece.heading == (old @piece).heading and @piece.condition() == (old @piece).condition()
  claim every piece: Piece { @votes_for(piece) == (old self).votes_for(piece) }
  claim @shows_winner(wanted)

  at = @spares.find_max_by(spare => @rank(spare, wanted)) else return
  if @rank(@spares[at], wanted) > @rank(@piece, wanted) { swap(edit @piece, edit @spares[at]) }
}

fn Kept.rank(self, piece: Piece, wanted: Joins) -> (Int, (Int, Int, Int)) {
  (piece.fitting_ends(wanted), piece.merit(@versions))
}
