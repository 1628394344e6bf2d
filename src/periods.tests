fn date(text: Str) -> Date { Date.parse(text) else panic("expected a date") }

fn label_of(unit: Unit, day: Str) -> Text { unit.label(unit.number_of(date(day))) }

test label_of {
  :day, "2026-03-09"     => "2026-03-09"
  :week, "2026-03-08"    => "2026-W10"
  :week, "2026-03-09"    => "2026-W11"
  :week, "2027-01-03"    => "2026-W53"
  :week, "2027-01-04"    => "2027-W01"
  :week, "2024-12-30"    => "2025-W01"
  :week, "1969-12-28"    => "1969-W52"
  :week, "0000-01-01"    => "-001-W52"
  :week, "9999-12-31"    => "9999-W52"
  :month, "2026-12-31"   => "2026-12"
  :month, "0001-01-01"   => "0001-01"
  :quarter, "2026-03-31" => "2026-Q1"
  :quarter, "2026-10-01" => "2026-Q4"
  :year, "2026-12-31"    => "2026"
}

test "the next day is in the same period or the next, and its label changes with that" (
  today: Date,
  unit: Unit,
) {
  tomorrow = today.plus_days(1) else return
  is_first_day = match unit {
    :day => true
    :week => tomorrow.weekday() == 1
    :month => tomorrow.day == 1
    :quarter => tomorrow.day == 1 and tomorrow.month is 1 | 4 | 7 | 10
    :year => tomorrow.day == 1 and tomorrow.month == 1
  }

  expect unit.number_of(tomorrow) - unit.number_of(today) == Int(is_first_day)
  expect (label_of(unit, "{tomorrow}") != label_of(unit, "{today}")) == is_first_day
}

// Each period's label and rows. A word that isn't a date stands for a row without one.
fn gathered(days: Str, unit: Unit, range: Range = Range {}, skip_empty: Bool = false) -> Text {
  gather(days.words().map(day => Date.parse(day)), unit, range, skip_empty)
    .map(period => "{unit.label(period.number)} {period.rows}")
    .join(" ")
}

const orders = "2026-04-01 2026-01-31 Total 2026-03-31 2026-01-01"

test "periods come oldest first, with their own rows" {
  expect gathered(orders, :month) == "2026-01 [1, 4] 2026-02 [] 2026-03 [3] 2026-04 [0]"
  expect gathered(orders, :quarter) == "2026-Q1 [1, 3, 4] 2026-Q2 [0]"
  expect gathered(each("", "Total"), :day) == ""
}

test "periods without rows can be left out" {
  expect gathered(orders, :month, skip_empty: true) == "2026-01 [1, 4] 2026-03 [3] 2026-04 [0]"
  expect gathered("9999-12-31 0000-01-01", :week, skip_empty: true) == "-001-W52 [1] 9999-W52 [0]"
}

test "a range includes its ends, and the periods run only as far as its rows do" {
  expect gathered(orders, :quarter, Range { from: date("2026-01-31"), to: date("2026-03-31") })
    == "2026-Q1 [1, 3]"
  expect gathered(orders, :month, Range { from: date("2026-02-01") }) == "2026-03 [3] 2026-04 [0]"
  expect gathered(orders, :month, Range { to: date("2026-03-30") }) == "2026-01 [1, 4]"
  expect gathered(orders, :month, Range { from: date("2026-04-02") }) == ""
}
