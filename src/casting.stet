// Chooses the two columns that meet in the corridor.
import unicode
import ./columns { Column }
import ./moves { Encounter, Tally, times }
import ./series { Series }
import ./sheet

part proofs/casting

// One of the sheet's columns, with what its stranger would act out, or none if it can't be drawn.
pub data Candidate { name: Text, purpose: Purpose, series: Series? }

// Positions among the sheet's columns.
pub data Pair { first: Size, second: Size }

pub type Problem =
  | too_few_columns
  | unknown(name: Text, known: List<Text>)
  | ambiguous(name: Text)
  | not_numeric(name: Text)
  | chosen_twice(name: Text)

// What a column's name says that it's for. A year rises in every row, and would otherwise be picked
// to bump into anything that grows.
pub type Purpose = calendar | counter | measure

pub fn purpose(column: Column) -> Purpose {
  if column.is_index { return :counter }
  match unicode.lower(column.name)[..] {
    "date" | "datetime" | "timestamp" | "time" | "period" => :calendar
    "year" | "quarter" | "month" | "week" | "day" | "hour" => :calendar
    "id" | "index" | "row" | "#" => :counter
    else => :measure
  }
}

pub fn Candidate.of(column: Column, take series: Series?) -> Candidate {
  Candidate { name: column.name, purpose: purpose(column), series }
}

pub spec fn Candidate.stands_for(self, column: Column) -> Bool {
  @name == column.name
    and @purpose == purpose(column)
    and if @series is some(series) {
      series.name == column.name and series.notation == column.notation
    }
}

// Every column of numbers can be drawn row by row.
pub fn candidates_by_row(columns: [Column]) -> List<Candidate> {
  claim result.size == columns.size and every at, column in columns {
    result[at].stands_for(column)
      and (result[at].series is not none) == column.is_numeric()
      and if result[at].series is some(series) {
        series.values == column.cells and series.steps == column.steps
      }
  }

  columns.map(column => {
    Candidate.of(column, if column.is_numeric() { column.series_by_row() } else { none })
  })
}

fn Candidate.can_be_drawn(self) -> Bool { @series is not none }

pub fn Candidate.drawn(self) -> read Series {
  @series else panic("a column that can't be drawn is never in a pair")
}

fn names_of(columns: [Candidate]) -> List<Text> {
  claim result.size == columns.size and every at, name in result { name == columns[at].name }

  columns.map(column => column.name)
}

// What "more alike" means, apart from how the code scores it.
spec fn is_more_alike(a: [Encounter], b: [Encounter]) -> Bool {
  if a.has(:bump) != b.has(:bump) { return a.has(:bump) }
  if is_ever_seen(a) != is_ever_seen(b) { return is_ever_seen(a) }
  if lead(a) != lead(b) { return lead(a) > lead(b) }
  times(a, :sidestep) < times(b, :sidestep)
}

spec fn lead(all: [Encounter]) -> Int { times(all, :bump) - times(all, :pass) }
spec fn is_ever_seen(all: [Encounter]) -> Bool { times(all, :gap) < all.size }

spec fn meetings(columns: [Candidate], first: Int, second: Int) -> [Encounter] {
  if not (0 <= first < columns.size and 0 <= second < columns.size) { return [] }
  a = columns[first].series else return []
  b = columns[second].series else return []
  moves.all_encounters(a.steps, b.steps)
}

// `best` is more alike than the columns a and b, or else it's as alike and no further right.
spec fn beats(columns: [Candidate], best: Pair, a: Int, b: Int) -> Bool {
  ours = meetings(columns, best.first, best.second)
  theirs = meetings(columns, a, b)
  is_leftmost = best.first < a or (best.first == a and best.second <= b)
  is_more_alike(ours, theirs) or (is_leftmost and not is_more_alike(theirs, ours))
}

spec fn is_free(columns: [Candidate], named: [Size], at: Int) -> Bool {
  0 <= at < columns.size and columns[at].series is not none and every taken in named { taken != at }
}

spec fn is_measure(columns: [Candidate], named: [Size], at: Int) -> Bool {
  is_free(columns, named, at) and columns[at].purpose == :measure
}

spec fn is_lone_measure(columns: [Candidate], at: Int) -> Bool {
  is_measure(columns, [], at)
    and every other in 0..columns.size { other == at or not is_measure(columns, [], other) }
}

// Any column of numbers may be picked, but a date or an id only if there aren't enough others.
spec fn may_be_picked(columns: [Candidate], named: [Size], at: Int) -> Bool {
  measures = range_list(0, columns.size).count(other => is_measure(columns, named, other))
  if named.size + measures >= 2 {
    is_measure(columns, named, at)
  } else {
    is_free(columns, named, at)
  }
}

// With no column named, two dates or ids make a pair only if there's no ordinary column at all.
spec fn may_be_paired(columns: [Candidate], a: Int, b: Int) -> Bool {
  may_be_picked(columns, [], a)
    and may_be_picked(columns, [], b)
    and (is_measure(columns, [], a)
      or is_measure(columns, [], b)
      or every other in 0..columns.size { not is_measure(columns, [], other) })
}

// Returns the pair that `wanted` names. With fewer than two names, it picks the rest.
pub fn choose(columns: [Candidate], wanted: [Text]) -> Pair {
  require wanted.size <= 2

  // It's always two different columns of numbers, and those that the user named come first.
  claim if succeeds {
    result.first != result.second
      and is_free(columns, [], result.first)
      and is_free(columns, [], result.second)
  }

  claim if succeeds and wanted.size >= 1 { result.first == find(names_of(columns), wanted[0]) }
  claim if succeeds and wanted.size == 2 { result.second == find(names_of(columns), wanted[1]) }

  // What the user left open is filled by the best there is.
  claim if succeeds and wanted.size == 1 {
    may_be_picked(columns, [result.first], result.second) and every other in 0..columns.size {
      if may_be_picked(columns, [result.first], other) {
        beats(columns, result, result.first, other)
      }
    }
  }

  claim if succeeds and wanted.is_empty() {
    result.first < result.second
      and may_be_paired(columns, result.first, result.second)
      and every b in 0..columns.size {
        every a in 0..b {
          if may_be_paired(columns, a, b) { beats(columns, result, a, b) }
        }
      }
  }

  // A lone ordinary column is never left out for a date or an id.
  claim if succeeds and wanted.is_empty() {
    every at in 0..columns.size {
      if is_lone_measure(columns, at) { result.first == at or result.second == at }
    }
  }

  // It refuses only when it has to.
  claim if wanted.is_empty() {
    succeeds == any b in 0..columns.size {
      is_free(columns, [], b) and any a in 0..b { is_free(columns, [], a) }
    }
  }

  claim if wanted.size == 1 and find(names_of(columns), wanted[0]) returns first {
    succeeds
      == (is_free(columns, [], first)
        and any second in 0..columns.size { is_free(columns, [first], second) })
  }

  claim if wanted.size == 2
      and find(names_of(columns), wanted[0]) returns first
      and find(names_of(columns), wanted[1]) returns second {
    succeeds == (is_free(columns, [], first) and is_free(columns, [first], second))
  }

  var named = List<Size>()
  for name in wanted {
    at = find(names_of(columns), name)
    if not columns[at].can_be_drawn() { fail Problem.not_numeric(columns[at].name) }
    if named.has(at) { fail Problem.chosen_twice(columns[at].name) }
    named.push(at)
  }

  best = match named {
    [first, second] => return Pair { first, second }
    [first] => most_alike(columns, pairs_with(first, eligible(columns, named)))
    else => match measures(columns, named) {
      [lone] => most_alike(columns, pairs_around(lone, eligible(columns, [lone])))
      else => best_among(columns, eligible(columns, named))
    }
  }

  best else fail Problem.too_few_columns
}

// Finds a column by its exact name, or else by its name in any case, or else by its number. What's
// typed has its spaces tidied, as the header's were.
pub fn find(names: [Text], typed: Str) -> Size {
  spec tidied = sheet.single_spaced(typed)
  claim if succeeds {
    result < names.size
      and (names[result] == tidied
        or unicode.name_key(names[result]) == unicode.name_key(tidied)
        or tidied.to_int() == result + 1)
  }

  // A name that just one column has always finds it, and one that several share finds none.
  spec namesakes = range_list(0, names.size).filter(at => names[at] == tidied)
  claim if namesakes.size == 1 { succeeds and result == namesakes[0] }
  claim if namesakes.size > 1 { fails }

  name = sheet.single_spaced(typed)
  var found = positions(names.size, at => names[at] == name)
  if found.is_empty() {
    found = positions(names.size, at => unicode.name_key(names[at]) == unicode.name_key(name))
  }

  if found.size > 1 { fail Problem.ambiguous(name) }
  if found.first() is some(at) { return at }
  if name.to_int() is some(number) and 1 <= number <= names.size { return number - 1 }
  fail Problem.unknown(name, names)
}

fn positions(count: Size, is_wanted: fn(Size) -> Bool) -> List<Size> {
  claim result == range_list(0, count).filter(at => is_wanted(at))
  claim is_rising(result)

  var found = List<Size>()
  for at in 0..count {
    if is_wanted(at) { found.push(at) }
  }

  found
}

// The columns that may complete the pair. Dates and ids only stand in if there aren't enough
// others.
fn eligible(columns: [Candidate], named: [Size]) -> List<Size> {
  claim is_rising(result)
  claim every at in result { at < columns.size }
  claim every at in 0..columns.size { result.has(at) == may_be_picked(columns, named, at) }

  numeric = positions(columns.size, at => columns[at].can_be_drawn() and not named.has(at))
  ordinary = measures(columns, named)
  if named.size + ordinary.size >= 2 { ordinary } else { numeric }
}

// The columns of numbers that aren't dates or ids, apart from those that are named.
fn measures(columns: [Candidate], named: [Size]) -> List<Size> {
  claim is_rising(result)
  claim every at in result { at < columns.size }
  claim every at in 0..columns.size { result.has(at) == is_measure(columns, named, at) }
  claim result.size == range_list(0, columns.size).count(other => is_measure(columns, named, other))

  positions(
    columns.size,
    at => columns[at].can_be_drawn() and not named.has(at) and columns[at].purpose == :measure,
  )
}

// Takes one column's pairs at a time, since a wide file has too many to hold at once.
fn best_among(columns: [Candidate], pool: [Size]) -> Pair? {
  proved require is_rising(pool)
  claim (result is none) == (pool.size < 2)
  claim if result is some(best) {
    best.first < best.second and pool.has(best.first) and pool.has(best.second)
  }

  claim if result is some(best) {
    every first in pool {
      every second in pool {
        if first < second { beats(columns, best, first, second) }
      }
    }
  }

  var best: Pair? = none
  for at, first in pool {
    invariant (best is none) == (at == 0 or pool.size < 2)
    invariant if best is some(leader) {
      leader.first < leader.second and pool[..at].has(leader.first) and pool.has(leader.second)
    }

    invariant if best is some(leader) {
      every a in 0..at {
        every b in a + 1..pool.size { beats(columns, leader, pool[a], pool[b]) }
      }
    }

    rival = most_alike(columns, pairs_with(first, pool[at + 1..])) else continue
    best = if best is some(leader) { most_alike(columns, [leader, rival]) } else { rival }
  }

  best
}

fn pairs_with(first: Size, others: [Size]) -> List<Pair> {
  claim result.size == others.size
  claim every at, second in others { result[at] == Pair { first, second } }

  others.map(second => Pair { first, second })
}

// Each of these pairs is in the file's order.
fn pairs_around(lone: Size, others: [Size]) -> List<Pair> {
  claim result.size == others.size
  claim every at, other in others {
    result[at] == Pair { first: min(lone, other), second: max(lone, other) }
  }

  others.map(other => Pair { first: min(lone, other), second: max(lone, other) })
}

// A tie goes to the earlier pair.
fn most_alike(columns: [Candidate], pairs: [Pair]) -> Pair? {
  proved require is_in_order(pairs)
  claim (result is none) == pairs.is_empty()
  claim if result is some(best) {
    pairs.has(best) and every pair in pairs { beats(columns, best, pair.first, pair.second) }
  }

  best = try pairs.find_max_by(pair => score(columns, pair))
  prove every at in 0..pairs.size {
    beats(columns, pairs[best], pairs[at].first, pairs[at].second)
  } by {
    higher_rank_is_more_alike(columns, pairs[at], pairs[best])
  }

  pairs[best]
}

fn score(columns: [Candidate], pair: Pair) -> (Int, Int, Int) {
  claim result == rank(columns, pair)

  likeness(tally(columns, pair))
}

fn tally(columns: [Candidate], pair: Pair) -> Tally {
  Tally.of(moves.encounters(columns[pair.first].drawn().steps, columns[pair.second].drawn().steps))
}

// Greater is more alike. The first part keeps two columns that never move, or are never seen
// together, from winning with a score of zero.
fn likeness(tally: Tally) -> (Int, Int, Int) {
  contact = if tally.bumps > 0 { 2 } else if tally.seen() > 0 { 1 } else { 0 }
  (contact, tally.bumps - tally.passes, -tally.sidesteps)
}

// A pair that always bumps never loses to one that didn't, over the same changes.
pub proof fn twins_win(twins: Tally, others: Tally) {
  require twins.bumps > 0 and twins.bumps == twins.seen() + twins.gaps
  require others.bumps < twins.bumps
  claim likeness(others) < likeness(twins)
}
