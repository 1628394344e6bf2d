// Chooses the two columns that meet in the corridor.
import unicode
import ./moves { Tally }
import ./sheet { Column }

// Positions among the sheet's columns.
pub data Pair { first: Size, second: Size }

pub type Problem =
  | too_few_columns
  | unknown(name: Text)
  | ambiguous(name: Text)
  | not_numeric(name: Text)
  | chosen_twice(name: Text)

// What a column's name says that it's for. A year rises in every row, and would otherwise be picked
// to bump into anything that grows.
pub type Purpose = calendar | counter | measure

pub fn purpose(column: Column) -> Purpose {
  if column.is_index { return :counter }
  match unicode.lower(column.name)[..] {
    "date" | "datetime" | "timestamp" | "time" | "period" => :calendar
    "year" | "quarter" | "month" | "week" | "day" | "hour" => :calendar
    "id" | "index" | "row" | "#" => :counter
    else => :measure
  }
}

// Returns the pair that `wanted` names. With fewer than two names, it picks the rest.
pub fn choose(columns: [Column], wanted: [Text]) -> Pair {
  require wanted.size <= 2

  var named = List<Size>()
  for name in wanted {
    at = find(columns, name)
    if not columns[at].is_numeric() { fail Problem.not_numeric(columns[at].name) }
    if named.has(at) { fail Problem.chosen_twice(columns[at].name) }
    named.push(at)
  }

  pairs = match named {
    [first, second] => return Pair { first, second }
    [first] => candidates(columns, named).map(second => Pair { first, second })
    else => all_pairs(candidates(columns, named))
  }

  most_alike(columns, pairs) else fail Problem.too_few_columns
}

// Finds a column by its exact name, or else by its name in any case, or else by its number.
pub fn find(columns: [Column], name: Str) -> Size {
  var found = positions(columns, column => column.name == name)
  if found.is_empty() {
    found = positions(columns, column => unicode.name_key(column.name) == unicode.name_key(name))
  }

  if found.size > 1 { fail Problem.ambiguous(name) }
  if found.first() is some(at) { return at }
  if name.to_int() is some(number) and 1 <= number <= columns.size { return number - 1 }
  fail Problem.unknown(name)
}

fn positions(columns: [Column], is_wanted: fn(Column) -> Bool) -> List<Size> {
  var found = List<Size>()
  for at, column in columns {
    if is_wanted(column) { found.push(at) }
  }

  found
}

// The columns that may complete the pair. Dates and ids only stand in if there aren't enough
// others.
fn candidates(columns: [Column], named: [Size]) -> List<Size> {
  numeric = positions(columns, column => column.is_numeric()).filter(at => not named.has(at))
  measures = numeric.filter(at => purpose(columns[at]) == :measure)
  if named.size + measures.size >= 2 { measures } else { numeric }
}

fn all_pairs(candidates: [Size]) -> List<Pair> {
  var pairs = List<Pair>()
  for at, first in candidates {
    for second in candidates[at + 1..] { pairs.push(Pair { first, second }) }
  }

  pairs
}

// A tie goes to the earlier pair.
fn most_alike(columns: [Column], pairs: [Pair]) -> Pair? {
  claim (result is none) == pairs.is_empty()
  claim if result is some(best) {
    pairs.has(best) and every pair in pairs {
      likeness(tally(columns, pair)) <= likeness(tally(columns, best))
    }
  }

  pairs.max_by(pair => likeness(tally(columns, pair)))
}

fn tally(columns: [Column], pair: Pair) -> Tally {
  Tally.of(moves.encounters(columns[pair.first].steps, columns[pair.second].steps))
}

// Greater is more alike. The first part keeps two columns that never move, or are never seen
// together, from winning with a score of zero.
fn likeness(tally: Tally) -> (Int, Int, Int) {
  contact = if tally.bumps > 0 { 2 } else if tally.seen() > 0 { 1 } else { 0 }
  (contact, tally.bumps - tally.passes, -tally.sidesteps)
}

// A pair that always bumps never loses to one that didn't, over the same changes.
pub proof fn twins_win(twins: Tally, others: Tally) {
  require twins.bumps > 0 and twins.bumps == twins.seen() + twins.gaps
  require others.bumps < twins.bumps
  claim likeness(others) < likeness(twins)
}
