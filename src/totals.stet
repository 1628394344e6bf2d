// Adds up a column's numbers in each period, exactly, and steps from one sum or mean to the next.
import big
import ./moves { Step }
import ./number { Notation, Number, Decimals }
import ./periods { Period }

pub table Combine | verb: Str {
  sum             | "Summed"
  mean            | "Averaged"
}

// One column's totals. Each is counted in the last decimal place that any of its numbers has.
pub type Totals { pub readonly places: Decimals, by_period: List<Total> }

// The sum of a period's numbers, and how many there were.
type Total { units: big.Integer, count: Size }

pub type TooExtreme { pub row: Size }

// A caption rounds a mean to this many digits, but never to fewer decimal places than that.
const mean_digits = 6
const least_mean_places = 2

// Dividing by any count leaves more than `mean_digits` of these.
const spare_places = 24

spec fn value_at(values: [Number?], row: Int) -> Number? {
  if 0 <= row < values.size { values[row] } else { none }
}

spec fn count_in(values: [Number?], rows: [Size]) -> Int {
  rows.count(row => value_at(values, row) is not none)
}

spec fn scaled(value: Number?, places: Int) -> Int {
  if value is some(number) { number.scaled(places) } else { 0 }
}

// The sum × 10^places, which is exact if the numbers fit.
spec fn sum_in(values: [Number?], rows: [Size], places: Int) -> Int {
  rows.sum(row => scaled(value_at(values, row), places))
}

spec fn fit(values: [Number?], rows: [Size], places: Int) -> Bool {
  every row in rows {
    if value_at(values, row) is some(number) { number.can_be_added() and number.places() <= places }
  }
}

// Means are compared by multiplying out their counts, so nothing is rounded.
spec fn exact_step(values: [Number?], from: [Size], to: [Size], how: Combine, places: Int) -> Step {
  if count_in(values, from) == 0 or count_in(values, to) == 0 { return :gap }
  growth = match how {
    :sum => sum_in(values, to, places) - sum_in(values, from, places)
    :mean => sum_in(values, to, places) * count_in(values, from)
      - sum_in(values, from, places) * count_in(values, to)
  }

  if growth > 0 { :rise } else if growth < 0 { :fall } else { :still }
}

// Each step is the one between its two periods, in a scale that's fine enough for all the numbers.
pub spec fn are_exact(
  steps: [Step],
  values: [Number?],
  periods: [Period],
  how: Combine,
  places: Int,
) -> Bool {
  steps.size == periods.size - 1
    and (every period in periods { fit(values, period.rows, places) })
    and every at, step in steps {
      step == exact_step(values, periods[at].rows, periods[at + 1].rows, how, places)
    }
}

spec fn Total.is_of(self, values: [Number?], rows: [Size], places: Int) -> Bool {
  @count == count_in(values, rows) and @units.value() == sum_in(values, rows, places)
}

// `values` has each row's number.
pub fn add_up(values: [Number?], periods: [Period]) -> Totals {
  claim if succeeds {
    result.by_period.size == periods.size and every at, period in periods {
      fit(values, period.rows, result.places)
        and result.by_period[at].is_of(values, period.rows, result.places)
    }
  }

  places = last_place(values, periods)
  Totals { places, by_period: periods.map(period => Total.of(values, period.rows, places)) }
}

// The limit is on each number and not on a running total, so the rows' order can't decide it.
fn last_place(values: [Number?], periods: [Period]) -> Decimals {
  claim succeeds == every period in periods { fit(values, period.rows, number.max_digits) }
  claim if succeeds {
    every period in periods { fit(values, period.rows, result) }
  }

  var places: Decimals = 0
  for period in periods {
    for row in period.rows {
      value = values[row] else continue
      places = max(places, value.decimals() else fail TooExtreme { row })
    }
  }

  places
}

fn Total.of(values: [Number?], rows: [Size], places: Decimals) -> Total {
  proved require fit(values, rows, places)
  claim result.is_of(values, rows, places)

  var total = Total { units: big.Integer.from_int(0), count: 0 }
  for row in rows {
    value = values[row] else continue
    total = Total { units: total.units.add(value.units(places)), count: total.count + 1 }
  }

  total
}

pub fn Totals.steps(self, how: Combine) -> List<Step> {
  require @by_period.size > 0

  List.filled_by(@by_period.size - 1, at => step(@by_period[at], @by_period[at + 1], how))
}

fn step(from: Total, to: Total, how: Combine) -> Step {
  if from.count == 0 or to.count == 0 { return :gap }
  growth = match how {
    :sum => to.units.compare(from.units)
    :mean => to.units.mul_int(from.count).compare(from.units.mul_int(to.count))
  }

  if growth > 0 { :rise } else if growth < 0 { :fall } else { :still }
}

// What a caption shows for each period. It's empty for one that has no number.
pub fn Totals.texts(self, how: Combine, notation: Notation) -> List<Text> {
  @by_period.map(total => {
    if total.count == 0 { return "" }
    if how == :sum { return written_out(total.units, @places, notation) }
    (units, places) = total.rounded_mean(@places)
    written_out(units, places, notation)
  })
}

// Returns the mean's units, and the decimal place that they're counted in.
fn Total.rounded_mean(self, places: Decimals) -> (big.Integer, Int) {
  if @units.is_zero() { return (@units, 0) }
  fine = divided(@units.mul(power_of_ten(spare_places)), big.Integer.from_int(@count), :down)
  fine_places = places + spare_places
  dropped = min(fine.magnitude.decimal().size - mean_digits, fine_places - least_mean_places)
  (divided(fine, power_of_ten(dropped), :half_up), fine_places - dropped)
}

fn power_of_ten(exponent: Size) -> big.Integer { big.Integer.from_int(10).pow(exponent) }

fn divided(amount: big.Integer, divisor: big.Integer, rounding: Round) -> big.Integer {
  amount.div_rounded(divisor, rounding) else panic("the divisor isn't zero")
}

fn written_out(units: big.Integer, places: Size, notation: Notation) -> Text {
  digits = units.magnitude.decimal().pad_start(places + 1, '0')
  point = digits.size - places
  end = (digits.bytes.find_last_where(digit => digit != '0') else -1) + 1
  fraction = if end > point { "{Char(notation.decimal_mark)}{digits[point..end]}" } else { "" }
  "{if units.negative { "-" } else { "" }}{digits[..point]}{fraction}"
}
