// Notes which parts of each bulletin have come, and which the cutter found to be read through.
import ./heading { Bulletin, Heading, Hour, Issue, Part }

// Bit n stands for part n.
type PartSet = [u32; 4]

data Parts { came: PartSet = [0; 4], read_through: PartSet = [0; 4] }

// A feed stays on one hour for a while, so that hour's small map stays in the processor's cache.
// Each bulletin is under the issue of its first part.
pub type Roster { hours: Map<Hour, Map<Issue, Parts>>, last_used: Size = 0 }

pub data Tally { bulletin: Bulletin, missing: List<Part> }

pub fn Roster.new() -> Roster { Roster { hours: Map() } }

pub fn Roster.add(edit self, heading: Heading) {
  add_part(edit @parts_of(heading).came, heading.part)
}

pub fn Roster.add_read_through(edit self, heading: Heading) {
  add_part(edit @parts_of(heading).read_through, heading.part)
}

inline fn Roster.parts_of(edit self, heading: Heading) -> edit Parts {
  hour = heading.bulletin.hour
  if @last_used >= @hours.size or @hours.key_at(@last_used) != hour {
    @last_used = @hours.position_or_insert(hour, Map())
  }

  first_part = Heading { ..heading, part: 1 }
  @hours.value_at(@last_used).get_or_insert(first_part.issue(), Parts {})
}

inline fn add_part(edit parts: PartSet, part: Part) { parts[part / 32] |= u32(1) << (part % 32) }

// Every hour that a heading has named, in order.
pub fn Roster.sorted_hours(self) -> List<Hour> { @hours.keys().sorted() }

// The hour's bulletins, in issued order.
pub fn Roster.bulletins(self, hour: Hour) -> List<Tally> { @tallies(hour, only_unfinished: false) }

// The bulletins that lack a part, by hour and then in issued order.
pub fn Roster.unfinished(self) -> List<Tally> {
  @sorted_hours().flat_map(hour => @tallies(hour, only_unfinished: true))
}

// Passes on each of the hour's bulletins, and whether all its parts were noted as read through.
pub fn Roster.each_bulletin(self, hour: Hour, handle: fn(Bulletin, Bool)) {
  bulletins = @hours.get(hour) else return
  for issue, heard in bulletins {
    bulletin = issue.heading(hour).bulletin
    handle(bulletin, count_missing(bulletin, heard.read_through) == 0)
  }
}

fn count_missing(bulletin: Bulletin, heard: PartSet) -> Int {
  bulletin.parts - heard.sum(bits => bits.count_ones())
}

fn Roster.tallies(self, hour: Hour, only_unfinished: Bool) -> List<Tally> {
  var found = List<Tally>()
  bulletins = @hours.get(hour) else return found
  for issue, heard in bulletins {
    bulletin = issue.heading(hour).bulletin
    if only_unfinished and count_missing(bulletin, heard.came) == 0 { continue }

    var missing = List<Part>()
    for part in 1..=bulletin.parts {
      if ((heard.came[part / 32] >> (part % 32)) & 1) == 0 { missing.push(part) }
    }

    found.push(Tally { bulletin, missing })
  }

  found.sort_by(tally => tally.bulletin)
  found
}
