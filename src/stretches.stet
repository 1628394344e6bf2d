// Bunches the changes of a long file.
import ./moves { Encounter, Tally }

// The changes from `start` up to but not including `end`, which is to say rows `start` to `end`.
pub data Stretch { start: Size, end: Size } where start < end

pub type Limit = Int where it >= 1

pub fn Stretch.size(self) -> Size { @end - @start }

// Cuts the changes into at most `limit` stretches. All but the last are the same size.
pub fn bunch(change_count: Size, limit: Limit) -> List<Stretch> {
  require change_count > 0

  // Each change is in exactly one stretch, in order.
  claim result.size > 0 and result[0].start == 0 and result[result.size - 1].end == change_count
  claim every at in 1..result.size { result[at].start == result[at - 1].end }
  claim result.size <= limit
  claim if change_count <= limit {
    every stretch in result { stretch.size() == 1 }
  }

  size = change_count.ceil_div(limit)
  List.filled_by(change_count.ceil_div(size), at => {
    Stretch { start: at * size, end: min((at + 1) * size, change_count) }
  })
}

// Which of a stretch's changes its figures act out: the last one of the commonest kind. A gap has
// to outnumber all the rest together, or a file with no weekends would show little else.
pub fn typical(encounters: [Encounter]) -> Size {
  require not encounters.is_empty()
  claim result < encounters.size

  tally = Tally.of(encounters)
  is_mostly_gaps = tally.gaps > tally.seen()
  var best: Size = 0, best_count = 0
  for at, kind in encounters {
    count = if kind == :gap and not is_mostly_gaps { 0 } else { tally.count(kind) }
    if count >= best_count {
      best = at
      best_count = count
    }
  }

  best
}

expect bunch(3, 60).map(stretch => stretch.size()) == [1, 1, 1]
expect bunch(10, 4).map(stretch => stretch.size()) == [3, 3, 3, 1]
expect bunch(61, 60).size == 31
expect bunch(5, Int.max_value()).size == 5

expect typical([:bump, :pass, :bump, :standoff]) == 2
expect typical([:bump, :pass]) == 1
expect typical([:bump, :pass, :gap, :gap]) == 1
expect typical([:gap, :gap, :bump]) == 1
