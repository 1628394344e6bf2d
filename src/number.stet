// Numbers as people write them in spreadsheets. They're kept as decimal digits, because two
// different values can round to one float, which would turn a step into standing still.
import big
import unicode

part proofs/number

// The value is sign × 0.digits × 10^exponent. `digits` has no zero at either end, so each value has
// just one form, and `==` compares values.
pub type Number { sign: Sign, exponent: Int, digits: Text }
  claim are_digits(@digits.bytes) and (@sign == 0) == @digits.is_empty()
  claim if @sign == 0 {
    @exponent == 0
  } else {
    @digits[0] != '0' and @digits[@digits.size - 1] != '0'
  }

type Sign = Int where -1 <= it <= 1

spec fn are_digits(text: [u8]) -> Bool {
  every byte in text { '0' <= byte <= '9' }
}

// 0.digits × 10^width, which is exact if there are at most `width` digits.
spec fn shifted(digits: [u8], width: Int) -> Int {
  if digits.size == 0 or width <= 0 { return 0 }
  (Int(digits[0]) - '0') * 10.power(width - 1) + shifted(digits[1..], width - 1)
}

// The decimal places that it takes to write this out.
pub spec fn Number.places(self) -> Int { @digits.size - @exponent }

// The value × 10^places.
pub spec fn Number.scaled(self, places: Int) -> Int {
  @sign * shifted(@digits.bytes, @exponent + places)
}

// a - b, counted in the last decimal place that either has. This is what claims compare numbers by.
pub spec fn difference(a: Number, b: Number) -> Int {
  places = max(a.places(), b.places())
  a.scaled(places) - b.scaled(places)
}

pub proof fn each_value_has_one_form(a: Number, b: Number) {
  claim (a == b) == (difference(a, b) == 0)

  magnitudes_compare(a, b, max(a.places(), b.places()))
}

// How a column writes its fractions and its thousands.
pub table Notation | decimal_mark: Ascii | group_mark: Ascii {
  point            | '.'                 | ','
  comma            | ','                 | '.'
}

pub fn Notation.other(self) -> Notation {
  if self == :point { :comma } else { :point }
}

const spaces: List<Text> = [" ", "\u{a0}", "\u{202f}"]

pub fn Number.is_below(self, other: Number) -> Bool {
  claim result == (difference(self, other) < 0)

  proof magnitudes_compare(self, other, max(@places(), other.places()))
  if @sign != other.sign { return @sign < other.sign }
  if @sign < 0 { other.is_smaller_than(self) } else { @is_smaller_than(other) }
}

// Compares distances from zero.
fn Number.is_smaller_than(self, other: Number) -> Bool {
  if @exponent != other.exponent { @exponent < other.exponent } else { @digits < other.digits }
}

// A number can be added exactly if it has at most this many digits on each side of its decimal
// mark, when it's written out. Any float that a program prints in 17 digits fits.
pub const max_digits = 400

pub type Decimals = Int where 0 <= it <= max_digits

pub spec fn Number.can_be_added(self) -> Bool {
  @exponent <= max_digits and @places() <= max_digits
}

// How many digits follow the decimal mark, or none if this is too extreme to add.
pub fn Number.decimals(self) -> Decimals? {
  claim (result is not none) == @can_be_added()
  claim if result is some(decimals) { decimals == max(@places(), 0) }

  if not (-max_digits <= @exponent <= max_digits) { return none }
  Decimals.of(max(@digits.size - @exponent, 0))
}

// The value as a count of its column's last decimal place.
pub fn Number.units(self, places: Decimals) -> big.Integer {
  proved require @can_be_added() and @places() <= places
  claim result.value() == @scaled(places)

  if @sign == 0 { return big.Integer.from_int(0) }
  whole = @digits + "0".repeat(@exponent + places - @digits.size)
  proof trimming_keeps_value(whole.bytes, 0, @digits.size, whole.size)
  proof readings_agree(whole.bytes)
  magnitude = big.Nat.parse_decimal(whole) else panic("it has only digits, and few enough")
  big.Integer.from_sign_and_magnitude(@sign < 0, magnitude)
}

// Whether the two are the same in their first three digits, and in the places of those.
pub fn Number.is_close_to(self, other: Number) -> Bool {
  @sign == other.sign
    and @exponent == other.exponent
    and @digits.first_bytes(3).pad_end(3, '0') == other.digits.first_bytes(3).pad_end(3, '0')
}

// The two parts of a form such as -1.25e6, which are "-1.25" and "e6".
pub fn Number.scientific(self, notation: Notation) -> (Text, Text) {
  if @sign == 0 { return ("0", "") }
  fraction = if @digits.size > 1 { "{Char(notation.decimal_mark)}{@digits[1..]}" } else { "" }
  ("{if @sign < 0 { "-" } else { "" }}{@digits[..1]}{fraction}", "e{i128(@exponent) - 1}")
}

// Reads forms such as 12, -0.5, 1e6, $1,200.50, 12%, and an accountant's (45) and $ -.
pub fn parse(cell: Str, notation: Notation) -> Number? {
  if is_accountants_zero(cell) { return Number { sign: 0, exponent: 0, digits: "" } }
  (sign, unsigned) = split_sign(without_unit(cell))
  (mantissa, power) = try split_power(without_unit(unsigned))
  (grouped, after_mark) = mantissa.cut(notation.decimal_mark)
  fraction = after_mark else ""
  var digits = try without_groups(grouped, notation)
  whole_size = digits.size
  digits.add(fraction)
  if digits.is_empty() or not digits.bytes.all(byte => byte.is_digit()) { return none }

  Number.of_digits(sign, digits, whole_size, power)
}

// The number that has `whole_size` of these digits before its point, times 10^power. It's none if
// the exponent is too large to keep.
fn Number.of_digits(sign: Sign, digits: Str, whole_size: Size, power: Int) -> Number? {
  proved require sign != 0 and are_digits(digits.bytes)
  spec places = digits.size - whole_size - power
  claim if result is some(number) {
    number.scaled(places) == sign * shifted(digits.bytes, digits.size)
      and (number.sign == 0 or number.places() <= places)
  }

  claim if power.abs() <= 1 << 62 { result is not none }

  first = digits.bytes.find_where(byte => byte != '0')
    else return Number { sign: 0, exponent: 0, digits: "" }
  last = digits.bytes.find_last_where(byte => byte != '0') else panic("there's a first")
  exponent = try power.checked_add(whole_size - first)
  proof trimming_keeps_value(digits.bytes, first, last + 1, digits.size)
  Number { sign, exponent, digits: digits[first..last + 1] }
}

// One dash and one currency sign, in either order, with nothing but spaces between them.
fn is_accountants_zero(cell: Str) -> Bool {
  if cell.bytes.last() is some('0'..='9') { return false }
  (first, first_size) = cell.decode_char(0) else return false
  rest = unicode.trim(cell[first_size..])
  (second, second_size) = rest.decode_char(0) else return false
  second_size == rest.size
    and ((is_dash(first) and is_currency(second)) or (is_currency(first) and is_dash(second)))
}

// Unicode doesn't count the minus sign as one.
pub fn is_dash(character: Char) -> Bool {
  character == '−' or unicode.category(character) == :dash_punctuation
}

fn is_currency(character: Char) -> Bool { unicode.category(character) == :currency_symbol }

fn without_unit(text: Str) -> Str {
  if text.bytes.first() is some('0'..='9') and text.bytes.last() is some('0'..='9') { return text }
  (prefix, after) = unicode.split_prefix_where(text, is_unit)
  if prefix.char_count() == 1 { return unicode.trim(after) }
  (before, suffix) = unicode.split_suffix_where(text, is_unit)
  if suffix.char_count() == 1 { unicode.trim(before) } else { text }
}

// A cent sign can't be ignored, or 50¢ would be more than $1.
fn is_unit(character: Char) -> Bool {
  character is '%' | '％' or (is_currency(character) and character is not '¢' | '￠')
}

fn split_sign(text: Str) -> (Sign, Str) {
  if text.strip_prefix("-") is some(rest) { return (-1, rest) }
  if text.strip_prefix("−") is some(rest) { return (-1, rest) }
  if text.strip_prefix("(")?.strip_suffix(")") is some(inside) { return (-1, inside) }
  (1, text.trim_prefix("+"))
}

fn split_power(text: Str) -> (Str, Int)? {
  at = text.bytes.find_where(byte => byte is 'e' | 'E') else return (text, 0)
  (text[..at], try text[at + 1..].to_int())
}

// Takes the marks out of 1,234,567, 1 234 567 or India's 12,34,567. A mark that's anywhere else
// makes this none, so that 1,5 is never read as 15.
fn without_groups(whole: Str, notation: Notation) -> Text? {
  if whole.bytes.all(byte => byte.is_digit()) { return whole }
  var marked: Text = whole
  for space in spaces {
    marked = marked.replace(space, "{Char(notation.group_mark)}")
  }

  groups = marked.split(notation.group_mark).list()
  [first, .., last] = groups else return none
  is_grouped = 1 <= first.size <= 3
    and not first.starts_with("0")
    and last.size == 3
    and groups[1..].all(group => 2 <= group.size <= 3)
  if is_grouped { groups.join("") } else { none }
}
