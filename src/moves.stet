// The rules of the corridor: how a column steps, and what comes of two steps.
import ./number { Number }

// What a column does from one row or period to the next.
pub type Step = rise | fall | still | gap

// What comes of two steps. In a sidestep, one stranger moves and the other doesn't.
pub type Encounter = bump | pass | sidestep | standoff | gap

pub fn step(before: Number?, after: Number?) -> Step {
  claim (result == :gap) == (before is none or after is none)
  claim if before is some(from) and after is some(to) {
    growth = number.difference(to, from)
    result == if growth > 0 { :rise } else if growth < 0 { :fall } else { :still }
  }

  some(from) = before else return :gap
  some(to) = after else return :gap

  // This is why `==` is enough to tell that the value is unchanged.
  proof number.each_value_has_one_form(to, from)
  if from == to { :still } else if from.is_below(to) { :rise } else { :fall }
}

// Whether two readings of one change both give a step, and not the same one.
pub fn disagree(one: Step, other: Step) -> Bool { one != :gap and other != :gap and one != other }

pub table encounter(first: Step, second: Step) -> Encounter {
  :gap   | _      => :gap
  _      | :gap   => :gap
  :still | :still => :standoff
  :still | _      => :sidestep
  _      | :still => :sidestep
  :rise  | :rise  => :bump
  :fall  | :fall  => :bump
  _      | _      => :pass
}

spec fn is_dodge(step: Step) -> Bool { step is :rise | :fall }

// They bump just when both dodge the same way, and pass just when they dodge opposite ways.
claim every a: Step, b: Step { (encounter(a, b) == :bump) == (is_dodge(a) and a == b) }

claim every a: Step, b: Step {
  (encounter(a, b) == :pass) == (is_dodge(a) and is_dodge(b) and a != b)
}

// In a standoff neither moves, which leaves a sidestep for when just one does.
claim every a: Step, b: Step {
  (encounter(a, b) == :standoff) == (a == :still and b == :still)
}

// Missing data is never mistaken for anything else, and it doesn't matter who is first.
claim every a: Step, b: Step { (encounter(a, b) == :gap) == (a == :gap or b == :gap) }
claim every a: Step, b: Step { encounter(a, b) == encounter(b, a) }

// The encounter at each change. This is what claims mean by them.
pub spec fn all_encounters(first: [Step], second: [Step]) -> [Encounter] {
  range_list(0, min(first.size, second.size)).map(at => encounter(first[at], second[at]))
}

pub fn encounters(first: [Step], second: [Step]) -> List<Encounter> {
  require first.size == second.size
  claim result == all_encounters(first, second)
  claim result.size == first.size
  claim every at in 0..first.size { result[at] == encounter(first[at], second[at]) }

  List.filled_by(first.size, at => encounter(first[at], second[at]))
}

pub spec fn times(all: [Encounter], wanted: Encounter) -> Int { all.count(kind => kind == wanted) }

// How many changes ended each way.
pub data Tally { bumps: Size, passes: Size, sidesteps: Size, standoffs: Size, gaps: Size }

pub fn Tally.of(encounters: [Encounter]) -> Tally {
  claim result.bumps == encounters.count(kind => kind == :bump)
  claim result.passes == encounters.count(kind => kind == :pass)
  claim result.sidesteps == encounters.count(kind => kind == :sidestep)
  claim result.standoffs == encounters.count(kind => kind == :standoff)
  claim result.gaps == encounters.count(kind => kind == :gap)
  claim result.seen() + result.gaps == encounters.size

  Tally {
    bumps: encounters.count(kind => kind == :bump),
    passes: encounters.count(kind => kind == :pass),
    sidesteps: encounters.count(kind => kind == :sidestep),
    standoffs: encounters.count(kind => kind == :standoff),
    gaps: encounters.count(kind => kind == :gap),
  }
}

pub spec fn Tally.is_of(self, all: [Encounter]) -> Bool {
  @bumps == times(all, :bump)
    and @passes == times(all, :pass)
    and @sidesteps == times(all, :sidestep)
    and @standoffs == times(all, :standoff)
    and @gaps == times(all, :gap)
}

pub fn Tally.count(self, kind: Encounter) -> Size {
  match kind {
    :bump => @bumps
    :pass => @passes
    :sidestep => @sidesteps
    :standoff => @standoffs
    :gap => @gaps
  }
}

// The changes at which both steps are known.
pub fn Tally.seen(self) -> Int { @bumps + @passes + @sidesteps + @standoffs }

test "a step follows the numbers" {
  low = number.parse("9.5", :point)
  high = number.parse("10", :point)
  expect step(low, high) == :rise
  expect step(high, low) == :fall
  expect step(high, number.parse("10.0", :point)) == :still
  expect step(low, none) == :gap
  expect step(none, none) == :gap
}

test "a tally counts each kind of encounter" {
  first: List<Step> = [:rise, :fall, :rise, :still, :fall, :still, :gap]
  second: List<Step> = [:rise, :fall, :fall, :rise, :still, :still, :rise]
  tally = Tally.of(encounters(first, second))
  expect tally == Tally { bumps: 2, passes: 1, sidesteps: 2, standoffs: 1, gaps: 1 }
  expect tally.seen() == 6
}
