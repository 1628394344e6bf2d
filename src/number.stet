// Numbers as people write them in spreadsheets. They're kept as decimal digits, because two
// different values can round to one float, which would turn a step into standing still.
import unicode

// The value is sign × 0.digits × 10^exponent. `digits` has no zero at either end, so each value has
// just one form, and `==` compares values.
pub type Number { sign: Sign, exponent: Int, digits: Text }

type Sign = Int where -1 <= it <= 1

// How a column writes its fractions and its thousands.
pub table Notation | decimal_mark: Ascii | group_mark: Ascii {
  point            | '.'                 | ','
  comma            | ','                 | '.'
}

const units: List<Text> = ["$", "€", "£", "¥", "₹", "₩", "%"]
const spaces: List<Text> = [" ", "\u{a0}", "\u{202f}"]

pub fn Number.is_below(self, other: Number) -> Bool {
  if @sign != other.sign { return @sign < other.sign }
  if @sign < 0 { other.is_smaller_than(self) } else { @is_smaller_than(other) }
}

// Compares distances from zero.
fn Number.is_smaller_than(self, other: Number) -> Bool {
  if @exponent != other.exponent { @exponent < other.exponent } else { @digits < other.digits }
}

// Reads forms such as 12, -0.5, 1e6, $1,200.50, 12% and an accountant's (45).
pub fn parse(cell: Str, notation: Notation) -> Number? {
  (sign, unsigned) = split_sign(without_unit(cell))
  (mantissa, power) = try split_power(without_unit(unsigned))
  (grouped, after_mark) = mantissa.cut(notation.decimal_mark)
  fraction = after_mark else ""
  var digits = try without_groups(grouped, notation)
  whole_size = digits.size
  digits.add(fraction)
  if digits.is_empty() or not digits.bytes.all(byte => byte.is_digit()) { return none }

  first = digits.bytes.find_where(byte => byte != '0')
    else return Number { sign: 0, exponent: 0, digits: "" }
  exponent = try power.checked_add(whole_size - first)
  Number { sign, exponent, digits: digits.trim_chars("0") }
}

fn without_unit(text: Str) -> Str {
  if text.bytes.first() is some('0'..='9') and text.bytes.last() is some('0'..='9') { return text }
  for unit in units {
    if text.strip_prefix(unit) is some(rest) { return unicode.trim(rest) }
    if text.strip_suffix(unit) is some(rest) { return unicode.trim(rest) }
  }

  text
}

fn split_sign(text: Str) -> (Sign, Str) {
  if text.strip_prefix("-") is some(rest) { return (-1, rest) }
  if text.strip_prefix("−") is some(rest) { return (-1, rest) }
  if text.strip_prefix("(")?.strip_suffix(")") is some(inside) { return (-1, inside) }
  (1, text.trim_prefix("+"))
}

fn split_power(text: Str) -> (Str, Int)? {
  at = text.bytes.find_where(byte => byte is 'e' | 'E') else return (text, 0)
  (text[..at], try text[at + 1..].to_int())
}

// Takes the marks out of 1,234,567, 1 234 567 or India's 12,34,567. A mark that's anywhere else
// makes this none, so that 1,5 is never read as 15.
fn without_groups(whole: Str, notation: Notation) -> Text? {
  if whole.bytes.all(byte => byte.is_digit()) { return whole }
  var marked: Text = whole
  for space in spaces {
    marked = marked.replace(space, "{Char(notation.group_mark)}")
  }

  groups = marked.split(notation.group_mark).list()
  [first, .., last] = groups else return none
  is_grouped = 1 <= first.size <= 3
    and not first.starts_with("0")
    and last.size == 3
    and groups[1..].all(group => 2 <= group.size <= 3)
  if is_grouped { groups.join("") } else { none }
}
