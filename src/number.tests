fn number(text: Str) -> Number { parse(text, :point) else panic("expected a number") }

test "one value can be written in many ways" {
  text = each("1200.00", "+1200", "01200", "1,200", "1 200", "$1,200", "1200 €", "1.2e3", "1200%")
  expect number(text) == number("1200")
}

test "a negative value can be written in many ways" {
  text = each("-45.", "−45", "(45)", "($45.00)", "$(45)", "-$45", "$-45", "-.45E+2")
  expect number(text) == number("-45")
}

expect number("-0.00") == number("0")
expect number("12,34,567") == number("1234567")
expect parse("1.200,5", :comma) == number("1200.5")

test "text in none of a number's forms isn't a number" {
  text =
    each("", "-", ".", "$", "e5", "1e", "1,5", "0,125", "1.2.3", "2024-01", "--1", "inf", "1 2")
  expect parse(text, :point) is none
}

test "values that a float can't tell apart are still different" {
  expect number("9007199254740992").is_below(number("9007199254740993"))
  expect number("0.1").is_below(number("0.10000000000000000001"))
  expect number("0").is_below(number("1e-999"))
  expect number("1e999").is_below(number("2e999"))
}

type Places = Int where 0 <= it <= 6

// Writes units / 10^places with a decimal point.
fn written(units: i32, places: Places) -> Text {
  scale = 10.pow(places)
  size = Int(units).abs()
  fraction = if places == 0 { "" } else { ".{(size % scale).zero_pad(places)}" }
  "{if units < 0 { "-" } else { "" }}{(size / scale).with_commas()}{fraction}"
}

test "numbers compare as fractions do" (a: i32, a_places: Places, b: i32, b_places: Places) {
  left = number(written(a, a_places))
  right = number(written(b, b_places))
  difference = Int(a) * 10.pow(b_places) - Int(b) * 10.pow(a_places)
  expect left.is_below(right) == (difference < 0)
  expect (left == right) == (difference == 0)
  expect left == number("{a}e-{a_places}")
}

test "no text makes the parser panic" (text: Text, notation: Notation) { _ = parse(text, notation) }

test "a decimal comma and spaces between thousands give the same number" (
  units: i32,
  places: Places,
) {
  text = written(units, places)
  group_mark = each(".", " ", "\u{a0}", "\u{202f}", "")
  expect parse(text.replace(",", "_").replace(".", ",").replace("_", group_mark), :comma)
    == number(text)
}

test "a currency or percent sign changes nothing" {
  unit = each("$", "€", "£", "¥", "₹", "₩", "₽", "₺", "₪", "₫", "₴", "₦", "₱", "฿", "￥", "%", "％")
  expect number(each("-{unit}1.5", "{unit} -1.5", "-1.5{unit}", "-1.5 {unit}")) == number("-1.5")
}

test "a cent sign isn't ignored, since 50¢ is less than $1" {
  expect parse(each("50¢", "50￠"), :point) is none
}

test "a mark that doesn't group thousands isn't dropped" {
  expect parse(each("1234,567", ",123", "1,23", "1,2345", "1,2,345", "1,2345,678"), :point) is none
}

test "an exponent that's too large to keep isn't read as a smaller one" {
  expect parse(each("1e9223372036854775807", ".01e-9223372036854775808"), :point) is none
}
