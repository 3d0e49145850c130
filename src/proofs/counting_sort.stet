part of counting_sort

proof fn places_differ(keys: [SortKey], earlier: Int, later: Int) {
  require 0 <= earlier < later < keys.size
  claim place_of(keys, earlier) != place_of(keys, later)
}
