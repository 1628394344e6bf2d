// Gathers dated rows into the calendar's periods.
import time { Date }

pub type Unit = day | week | month | quarter | year

// A unit's periods are numbered in order, with no number left out.
pub data Period { number: Int, rows: List<Size> }

// Both ends are included.
pub data Range { from: Date? = none, to: Date? = none }

fn Range.has(self, date: Date) -> Bool { date >= (@from else date) and date <= (@to else date) }

// Day 0 is a Thursday, so week 0 began three days earlier.
const days_since_monday = 3

fn Unit.number_of(self, date: Date) -> Int {
  match self {
    :day => date.day_number()
    :week => (date.day_number() + days_since_monday).floor_div(7)
    :month => 12 * Int(date.year) + Int(date.month) - 1
    :quarter => 4 * Int(date.year) + (Int(date.month) - 1) / 3
    :year => date.year
  }
}

spec fn monday_of(date: Date) -> Int { time.epoch_day(date) + 1 - time.weekday_of(date) }

spec fn quarter_of(date: Date) -> Int {
  match date.month {
    1..=3 => 1
    4..=6 => 2
    7..=9 => 3
    else => 4
  }
}

// What it means to share a period, apart from how they're numbered.
spec fn Unit.joins(self, a: Date, b: Date) -> Bool {
  match self {
    :day => time.epoch_day(a) == time.epoch_day(b)
    :week => monday_of(a) == monday_of(b)
    :month => a.year == b.year and a.month == b.month
    :quarter => a.year == b.year and quarter_of(a) == quarter_of(b)
    :year => a.year == b.year
  }
}

pub proof fn numbers_follow_the_calendar(unit: Unit, a: Date, b: Date) {
  claim (unit.number_of(a) == unit.number_of(b)) == unit.joins(a, b)

  // Time never runs backward.
  claim if a <= b { unit.number_of(a) <= unit.number_of(b) }
}

pub fn Unit.label(self, number: Int) -> Text {
  match self {
    :day => "{Date.from_day_number(number)}"
    :week => {
      // The calendar's first week has no Monday, and its last has no Sunday.
      monday = 7 * number - days_since_monday
      day = time.DayNumber.of(monday) else monday + 6
      (year, week) = Date.from_day_number(day).iso_week()
      "{year.zero_pad(4)}-W{week.zero_pad(2)}"
    }
    :month => "{(number / 12).zero_pad(4)}-{(number % 12 + 1).zero_pad(2)}"
    :quarter => "{(number / 4).zero_pad(4)}-Q{number % 4 + 1}"
    :year => number.zero_pad(4)
  }
}

// The number of the period that a row belongs in, or none if it has no date or is out of range.
spec fn home(date: Date?, unit: Unit, range: Range) -> Int? {
  day = try date
  if range.from is some(from) and day < from { return none }
  if range.to is some(to) and day > to { return none }
  unit.number_of(day)
}

// `dates` has each row's date. The periods run from the earliest row in range to the latest.
pub fn gather(dates: [Date?], unit: Unit, range: Range, skip_empty: Bool) -> List<Period> {
  // A period has each of its own rows once, and no other.
  claim every period in result {
    period.rows
      == range_list(0, dates.size).filter(row => home(dates[row], unit, range) == period.number)
  }

  // No row is lost, and no period comes twice.
  claim every date in dates {
    if home(date, unit, range) is some(number) {
      any period in result { period.number == number }
    }
  }

  claim is_oldest_first(result)

  claim if skip_empty {
    every period in result { period.rows.size > 0 }
  } else {
    every at in 1..result.size { result[at].number == result[at - 1].number + 1 }
  }

  claim if result.size > 0 {
    result[0].rows.size > 0 and result[result.size - 1].rows.size > 0
  }

  numbers = dates.map(date => {
    if date is some(day) and range.has(day) { some(unit.number_of(day)) } else { none }
  })

  prove every row in 0..dates.size { numbers[row] == home(dates[row], unit, range) }
  all = by_number(numbers)
  prove every row in 0..dates.size {
    if numbers[row] is some(own) {
      all[own - all[0].number].number == own and all[own - all[0].number].rows.has(row)
    }
  }

  if skip_empty { with_rows(all) } else { all }
}

spec fn is_oldest_first(periods: [Period]) -> Bool {
  every later in 0..periods.size {
    every earlier in 0..later { periods[earlier].number < periods[later].number }
  }
}

fn with_rows(periods: [Period]) -> List<Period> {
  proved require is_oldest_first(periods)
  claim is_oldest_first(result)
  claim every period in result { period.rows.size > 0 and periods.has(period) }
  claim every period in periods { period.rows.size == 0 or result.has(period) }

  periods.filter(period => not period.rows.is_empty())
}

// A period for each number from the least to the greatest, with the rows that have that number.
fn by_number(numbers: [Int?]) -> List<Period> {
  claim every at, period in result {
    period.number == result[0].number + at
      and period.rows == range_list(0, numbers.size).filter(row => numbers[row] == period.number)
  }

  claim every number in numbers {
    if number is some(own) {
      result.size > 0 and 0 <= own - result[0].number < result.size
    }
  }

  claim if result.size > 0 {
    result[0].rows.size > 0 and result[result.size - 1].rows.size > 0
  }

  kept = numbers.filter_map(number => number)
  (some(first), some(last)) = (kept.min(), kept.max()) else return []
  var periods = List.filled_by(last - first + 1, at => Period { number: first + at, rows: [] })
  for row, number in numbers {
    invariant periods.size == last - first + 1
    invariant every at, period in periods {
      period.number == first + at
        and period.rows == range_list(0, row).filter(done => numbers[done] == period.number)
    }

    if number is some(own) { periods[own - first].rows.push(row) }
  }

  periods
}
