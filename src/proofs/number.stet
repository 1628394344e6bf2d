// Why comparing signs, exponents and then digits is the same as comparing values.
part of number

proof fn magnitudes_compare(a: Number, b: Number, places: Int) {
  require a.places() <= places and b.places() <= places

  spec left = shifted(a.digits.bytes, a.exponent + places)
  spec right = shifted(b.digits.bytes, b.exponent + places)
  claim if a.sign != 0 { left > 0 } else { left == 0 }
  claim if b.sign != 0 { right > 0 } else { right == 0 }
  claim if a.sign != 0 and b.sign != 0 {
    (left < right)
        == (a.exponent < b.exponent
          or (a.exponent == b.exponent and a.digits.bytes.less(b.digits.bytes)))
      and (right < left)
        == (b.exponent < a.exponent
          or (a.exponent == b.exponent and b.digits.bytes.less(a.digits.bytes)))
  }

  if a.sign != 0 and b.sign != 0 {
    // Neither starts with a zero, so the one with the greater exponent is the greater.
    has_all_its_width(a.digits.bytes, a.exponent + places)

    // The same goes for b.
    has_all_its_width(b.digits.bytes, b.exponent + places)
    if a.exponent == b.exponent {
      digits_compare(a.digits.bytes, b.digits.bytes, a.exponent + places)
    } else {
      powers_grow(min(a.exponent, b.exponent) + places, max(a.exponent, b.exponent) + places - 1)
    }
  }
}

proof fn powers_grow(low: Int, high: Int) {
  require 0 <= low <= high
  claim 10.power(low) <= 10.power(high)
}

proof fn fits_its_width(digits: [u8], width: Int) {
  require are_digits(digits) and digits.size <= width
  claim 0 <= shifted(digits, width) < 10.power(width)

  if digits.size > 0 { fits_its_width(digits[1..], width - 1) }
}

proof fn has_all_its_width(digits: [u8], width: Int) {
  require are_digits(digits) and 0 < digits.size <= width and digits[0] != '0'
  claim 0 < 10.power(width - 1) <= shifted(digits, width) < 10.power(width)

  fits_its_width(digits, width)

  // The first digit alone reaches the lower bound, and the rest can't take anything away.
  fits_its_width(digits[1..], width - 1)
}

// Without the rule on the last digit, "10" would come after "1".
proof fn digits_compare(a: [u8], b: [u8], width: Int) {
  require are_digits(a) and a.size <= width and (a.size == 0 or a[a.size - 1] != '0')
  require are_digits(b) and b.size <= width and (b.size == 0 or b[b.size - 1] != '0')
  claim a.less(b) == (shifted(a, width) < shifted(b, width))
  decreases b.size

  fits_its_width(a, width)
  if b.size > 0 {
    if a.size > 0 {
      digits_compare(a[1..], b[1..], width - 1)
    } else {
      digits_compare(a, b[1..], width - 1)
    }
  }
}

proof fn trimming_keeps_value(digits: [u8], start: Int, end: Int, width: Int) {
  require 0 <= start <= end <= digits.size <= width
  require every at in 0..digits.size { start <= at < end or digits[at] == '0' }
  claim shifted(digits[start..end], width - start) == shifted(digits, width)
  decreases digits.size

  if end > 0 {
    trimming_keeps_value(digits[1..], max(start - 1, 0), end - 1, width - 1)
  }
}

// `shifted` reads digits from the left, and std reads them from the right.
proof fn readings_agree(digits: [u8]) {
  require are_digits(digits)
  claim shifted(digits, digits.size) == value_of_digits(digits, 10)
  decreases digits.size

  if digits.size > 0 {
    last_digit_counts_ones(digits)
    readings_agree(digits[..digits.size - 1])
  }
}

proof fn last_digit_counts_ones(digits: [u8]) {
  require digits.size > 0

  spec last = digits.size - 1
  claim shifted(digits, digits.size) == 10 * shifted(digits[..last], last) + Int(digits[last]) - '0'

  decreases digits.size

  if digits.size > 1 { last_digit_counts_ones(digits[1..]) }
}
