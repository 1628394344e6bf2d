// Bunches the changes of a long file.
import ./moves { Encounter, Tally }

// The changes from `start` up to but not including `end`, which is to say entries `start` to `end`.
pub data Stretch { start: Size, end: Size } where start < end

pub type Limit = Int where it >= 1

pub fn Stretch.size(self) -> Size { @end - @start }

// Cuts the changes into at most `limit` stretches. All but the last are the same size.
pub fn bunch(change_count: Size, limit: Limit) -> List<Stretch> {
  require change_count > 0

  // Each change is in exactly one stretch, in order.
  claim result.size > 0 and result[0].start == 0 and result[result.size - 1].end == change_count
  claim every at in 1..result.size { result[at].start == result[at - 1].end }
  claim every stretch in result { stretch.end <= change_count }
  claim result.size <= limit
  claim every at in 0..result.size - 1 { result[at].size() == result[0].size() }
  claim result[result.size - 1].size() <= result[0].size()
  claim if change_count <= limit {
    every stretch in result { stretch.size() == 1 }
  }

  size = change_count.ceil_div(limit)
  List.filled_by(change_count.ceil_div(size), at => {
    Stretch { start: at * size, end: min((at + 1) * size, change_count) }
  })
}

// Which of a stretch's changes its figures act out: the last one of the commonest kind. A gap has
// to outnumber all the rest together, or a file with no weekends would show little else.
pub fn typical(encounters: [Encounter]) -> Size {
  require not encounters.is_empty()
  claim result < encounters.size
  claim every later in result + 1..encounters.size { encounters[later] != encounters[result] }
  claim (encounters[result] == :gap)
    == (2 * encounters.count(kind => kind == :gap) > encounters.size)
  claim every other in encounters {
    if other != :gap {
      encounters.count(kind => kind == other)
        <= encounters.count(kind => kind == encounters[result])
    }
  }

  tally = Tally.of(encounters)
  var best: Size = 0
  for at, kind in encounters {
    invariant best < encounters.size
    invariant every later in best + 1..at { encounters[later] != encounters[best] }
    invariant every done in 0..at {
      weight(tally, encounters[done]) <= weight(tally, encounters[best])
    }

    if weight(tally, kind) >= weight(tally, encounters[best]) { best = at }
  }

  best
}

fn weight(tally: Tally, kind: Encounter) -> Int {
  if kind == :gap and tally.gaps <= tally.seen() { 0 } else { tally.count(kind) }
}

expect bunch(3, 60).map(stretch => stretch.size()) == [1, 1, 1]
expect bunch(10, 4).map(stretch => stretch.size()) == [3, 3, 3, 1]
expect bunch(61, 60).size == 31
expect bunch(5, Int.max_value()).size == 5

expect typical([:bump, :pass, :bump, :standoff]) == 2
expect typical([:bump, :pass]) == 1
expect typical([:bump, :pass, :gap, :gap]) == 1
expect typical([:gap, :gap, :bump]) == 1
