part of counting_sort

proof fn counts_add_up(keys: [SortKey], count: Int, key: Int, higher: Int) {
  require key < higher
  claim count_below(keys, count, key) + count_at(keys, count, key)
    <= count_below(keys, count, higher)
  claim count_below(keys, count, key) + count_at(keys, count, key)
    == count_below(keys, count, key + 1)
}

proof fn count_grows(keys: [SortKey], at: Int, count: Int) {
  require 0 <= at < count <= keys.size
  claim count_at(keys, at, keys[at]) < count_at(keys, count, keys[at])
}

proof fn places_differ(keys: [SortKey], earlier: Int, later: Int) {
  require 0 <= earlier < later < keys.size
  claim place_of(keys, earlier) != place_of(keys, later)

  count_grows(keys, earlier, later)
  count_grows(keys, earlier, keys.size)
  count_grows(keys, later, keys.size)
  if keys[earlier] != keys[later] {
    counts_add_up(keys, keys.size, min(keys[earlier], keys[later]), max(keys[earlier], keys[later]))
  }
}
