// Why the highest score, taken from the left, is the pair that's most alike.
part of casting

spec fn is_rising(positions: [Size]) -> Bool {
  every later in 0..positions.size {
    every earlier in 0..later { positions[earlier] < positions[later] }
  }
}

// From the leftmost pair to the rightmost.
spec fn is_in_order(pairs: [Pair]) -> Bool {
  every later in 0..pairs.size {
    every earlier in 0..later {
      (pairs[earlier].first, pairs[earlier].second) < (pairs[later].first, pairs[later].second)
    }
  }
}

spec fn rank(columns: [Candidate], pair: Pair) -> (Int, Int, Int) {
  all = meetings(columns, pair.first, pair.second)
  contact = if all.has(:bump) { 2 } else if is_ever_seen(all) { 1 } else { 0 }
  (contact, lead(all), -times(all, :sidestep))
}

proof fn higher_rank_is_more_alike(columns: [Candidate], a: Pair, b: Pair) {
  claim (rank(columns, a) > rank(columns, b))
    == is_more_alike(meetings(columns, a.first, a.second), meetings(columns, b.first, b.second))
}
