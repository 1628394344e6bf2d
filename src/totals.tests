// Periods are separated by bars, and a word that isn't a number is a missing value.
fn totals_of(text: Str) -> Totals {
  var values = List<Number?>(), all = List<Period>()
  for part in text.split('|') {
    first_row = values.size
    for word in part.words() { values.push(number.parse(word, :point)) }
    rows = List.filled_by<Size>(values.size - first_row, at => first_row + at)
    all.push(Period { number: all.size, rows })
  }

  add_up(values, all)
}

fn steps_of(text: Str, how: Combine) -> List<Step> { totals_of(text).steps(how) }

test steps_of {
  "0.1 0.2 | 0.3 | 1 -0.7 | 0.29", :sum         => [:still, :still, :fall]
  "9007199254740992 1 | 9007199254740992", :sum => [:fall]
  "1e399 1e-400 -1e399 | 0", :sum               => [:fall]
  "1 2 | 2", :sum                               => [:fall]
  "1 2 | 2", :mean                              => [:rise]
  "0.1 0.2 | 0.15 NA | 0 0 1 | 0.33333333333333333333", :mean => [:still, :rise, :fall]
  "-1 -2 | -1 -1 -2", :mean                     => [:rise]
}

test "a period with no number is missing, and never zero" {
  totals = totals_of("1 -1 | {each("", "NA", "NA oops")} | 0 | 0")
  how = each(Combine.all)
  expect totals.steps(how) == [:gap, :gap, :still]
  expect totals.texts(how, :point) == ["0", "", "0", "0"]
}

test "a number is refused just if it has over 400 digits on either side of its mark" {
  nines = "9".repeat(400)
  expect totals_of("1 | {nines}.{nines} {nines}.{nines} 0e999999").steps(:sum) == [:rise]
  extreme = each("1e400", "1e-401", "1.5e-400", "1e999999999999", ".1e-9223372036854775808")
  expect totals_of("1 | 2 {each("", "-")}{extreme}") fails TooExtreme { row: 2 }
}

test "a row that's in no period can't be too extreme" {
  values = ["1e999", "1"].map(text => number.parse(text, :point))
  expect add_up(values, [Period { number: 0, rows: [1] }]).texts(:sum, :point) == ["1"]
}

fn text_of(text: Str, how: Combine) -> Text { totals_of(text).texts(how, :point)[0] }

test text_of {
  "$1,200.50 $3.50", :sum                  => "1204"
  "0.1 0.2 | 0.001", :sum                  => "0.3"
  "(0.05) 1e-9", :sum                      => "-0.049999999"
  "1e3 2e3", :sum                          => "3000"
  "1 2", :mean                             => "1.5"
  "0 0 1", :mean                           => "0.333333"
  "0 0 -2", :mean                          => "-0.666667"
  "0 0 1e-9", :mean                        => "0.000000000333333"
  "1234567 1234567 1234568", :mean         => "1234567.33"
  "1.000005", :mean                        => "1.00001"
  "1.00000499999999999999999999999", :mean => "1"
  "9.9999999", :mean                       => "10"
}

expect totals_of("1200.5 7").texts(:sum, :comma) == ["1207,5"]

// A count of hundredths, which is small so that totals often tie.
type Cents = Int where -3 <= it <= 3

fn words_for(amounts: [Cents?], power: i8) -> Text {
  amounts
    .map(amount => if amount is some(cents) { "{cents}e{Int(power) - 2}" } else { "NA" })
    .join(" ")
}

test "sums and means compare as fractions do, at any size" (
  from: List<Cents?>,
  to: List<Cents?>,
  how: Combine,
  power: i8,
) {
  a = from.filter_map(amount => amount).map(cents => Int(cents))
  b = to.filter_map(amount => amount).map(cents => Int(cents))
  growth = if how == :sum { b.sum() - a.sum() } else { b.sum() * a.size - a.sum() * b.size }
  expected: Step = if a.is_empty() or b.is_empty() {
    :gap
  } else {
    [Step.fall, :still, :rise][growth.sign() + 1]
  }

  expect steps_of("{words_for(from, power)}|{words_for(to, power)}", how) == [expected]
}
