// Sorts numbers by small keys, in time that's linear in how many there are.
part proofs/counting_sort

const key_count = 32 * 32

pub type SortKey = u16 where it < key_count

// Each number has the key at its own index. Those with the same key keep their order.
pub fn sorted(numbers: [u32], keys: [SortKey]) -> List<u32> {
  proved require numbers.size == keys.size

  claim result.size == numbers.size and every number in numbers { result.has(number) }

  var next = [u32(0); key_count]
  for key in keys { next[key] += 1 }

  var start: u32 = 0
  for key in 0..key_count {
    invariant start == count_below(keys, keys.size, key)
    invariant every other in 0..key_count {
      next[other]
        == if other < key {
          count_below(keys, keys.size, other)
        } else {
          count_at(keys, keys.size, other)
        }
    }

    start += replace(edit next[key], start)
  }

  var out = List.filled(numbers.size, u32(0))
  for at, key in keys {
    invariant every other in 0..key_count {
      next[other] == count_below(keys, keys.size, other) + count_at(keys, at, other)
    }

    invariant every done in 0..at { out.get(place_of(keys, done)) == numbers[done] }

    prove every done in 0..at { place_of(keys, done) != place_of(keys, at) } by {
      places_differ(keys, done, at)
    }

    out[next[key]] = numbers[at]
    next[key] += 1
  }

  out
}

// How many of the first `count` keys are this one, and how many are below it.
spec fn count_at(keys: [SortKey], count: Int, key: Int) -> Int {
  claim result >= 0

  if 0 < count <= keys.size {
    count_at(keys, count - 1, key) + Int(keys[count - 1] == key)
  } else {
    0
  }
}

spec fn count_below(keys: [SortKey], count: Int, key: Int) -> Int {
  claim result >= 0 and (key > 0 or result == 0)

  if 0 < count <= keys.size {
    count_below(keys, count - 1, key) + Int(keys[count - 1] < key)
  } else {
    0
  }
}

// Where the sort puts the number that has `keys[at]`.
spec fn place_of(keys: [SortKey], at: Int) -> Int {
  key = keys.get(at) else return 0
  count_below(keys, keys.size, key) + count_at(keys, at, key)
}
