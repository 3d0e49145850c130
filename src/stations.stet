// Numbers an hour's stations from 0, in the order that they're first heard.
import ./counting_sort
import ./piece { Station }

// A hash table with a chain in each bucket. Both `heads` and `next` hold a number plus 1, or 0 at a
// chain's end. There are only 26^4 names, so a u32 holds any number, and no chain can be very long.
pub type Stations { links: List<Link> = [], heads: List<u32> }
  // No station has two numbers.
  claim every later in 0..@links.size {
    every earlier in 0..later { @links[earlier].station != @links[later].station }
  }

  // Each chain has all of its bucket's stations, from the last that was numbered to the first.
  claim are_chained(@links, @links.size, @heads)

data Link { station: Station, next: u32 }

// Whether `next` leads to the last of the first `count` links that's in this bucket.
spec fn leads_to_last(links: [Link], count: Int, buckets: Size, bucket: Int, next: Int) -> Bool {
  0 <= next <= count <= links.size
    and buckets > 0
    and (next == 0 or bucket_of(links[next - 1].station, buckets) == bucket)
    and every number in next..count { bucket_of(links[number].station, buckets) != bucket }
}

spec fn are_chained(links: [Link], count: Int, heads: [u32]) -> Bool {
  0 <= count <= links.size
    and 0 < heads.size <= 1 << 48
    and (every bucket, head in heads { leads_to_last(links, count, heads.size, bucket, head) })
    and every number in 0..count {
      leads_to_last(
        links,
        number,
        heads.size,
        bucket_of(links[number].station, heads.size),
        links[number].next,
      )
    }
}

// Few chains then have two links, so a search's branches are easy to predict.
const buckets_per_station = 2

// It has room for `count` stations before it has to grow.
pub fn Stations.new(count: Size) -> Stations {
  var stations = Stations {
    heads: List.filled(1 << (max(count, 4) * buckets_per_station).bit_width(), 0),
  }

  stations.links.reserve_exact(count)
  stations
}

pub spec fn Stations.count(self) -> Size { @links.size }

pub inline fn Stations.at(self, number: Size) -> Station {
  require number < @links.size

  @links[number].station
}

// The station's number, if it has one.
pub spec fn Stations.find(self, station: Station) -> Int? {
  claim if result is some(found) { 0 <= found < @count() }
  claim every number in 0..@count() { (@links[number].station == station) == (result == number) }

  @links.find_where(link => link.station == station)
}

inline fn bucket_of(station: Station, buckets: Size) -> Size {
  claim if buckets > 0 { result < buckets }

  Size((u64(station.name.load_le32(0)) *% 0x9e37_79b9_7f4a_7c15) >> 40) & (buckets - 1)
}

// Does what `find` does, by the station's chain.
pub inline fn Stations.look_up(self, station: Station) -> Size? {
  claim result == @find(station)

  bucket = bucket_of(station, @heads.size)
  var next = @heads[bucket]
  while next != 0 {
    invariant next == 0 or bucket_of(@links[next - 1].station, @heads.size) == bucket
    invariant every number in next..@links.size { @links[number].station != station }

    link = @links[next - 1]
    if link.station.name.load_le32(0) == station.name.load_le32(0) { return next - 1 }
    next = link.next
  }

  none
}

// The station's number. A new station is given the next one.
pub inline fn Stations.number(edit self, station: Station) -> Size {
  claim @at(result) == station and result < @count()
  claim @count() == max((old self).count(), result + 1) and result <= (old self).count()
  claim every number in 0..(old self).count() { @at(number) == (old self).at(number) }

  // A station that has a number is always found again.
  claim result == ((old self).find(station) else (old self).count()) and @find(station) == result
  claim every other: Station { other == station or @find(other) == (old self).find(other) }

  if @look_up(station) is some(found) { return found }

  bucket = bucket_of(station, @heads.size)
  number = @links.size
  @links.push(Link { station, next: @heads[bucket] })
  @heads[bucket] = u32(number + 1)
  if @links.size * buckets_per_station > @heads.size { @grow() }
  number
}

fn Stations.grow(edit self) {
  claim @links.size == (old @links).size
  claim every number in 0..@links.size { @at(number) == (old self).at(number) }

  @heads = List.filled(@heads.size * 2, 0)
  for number, edit link in @links {
    invariant are_chained(@links, number, @heads)

    link.next = replace(edit @heads[bucket_of(link.station, @heads.size)], u32(number + 1))
  }
}

// Two capitals as a number that sorts as they do.
inline fn pair(station: Station, at: Size) -> counting_sort.SortKey {
  u16(station.name[at] & 31) * 32 + (station.name[at + 1] & 31)
}

// The stations' numbers, in order of name.
pub fn Stations.order(self) -> List<u32> {
  // No station is left out, so there's no room for one to be listed twice.
  claim result.size == @count()
  claim every number in 0..@count() {
    any listed in result { listed == number }
  }

  var order = List.filled_by(@links.size, number => u32(number))
  if order.size < 100 {
    order.sort_by_int(number => @at(number).sort_key())
    return order
  }

  // A radix sort, by the last two letters and then by the first two.
  by_lasts = counting_sort.sorted(order, @links.map(link => pair(link.station, 2)))
  counting_sort.sorted(by_lasts, by_lasts.map(number => pair(@at(number), 0)))
}
