// How much of each other's color the strangers have picked up.

pub data Rgb { red: u8, green: u8, blue: u8 }

pub const red_clay = Rgb { red: 240, green: 74, blue: 86 }
pub const blue_clay = Rgb { red: 58, green: 116, blue: 240 }

// The bumps so far, out of all the changes in the file at which both steps are known. Every bump
// thus leaves the same smear, and the last one brings the blend to the file's true share.
pub data Share { bumps: Size, seen: Size } where bumps <= seen

// The color of a stranger who began as `own`. At most half of it becomes `other`, where they match.
pub fn Share.mix(self, own: Rgb, other: Rgb) -> Rgb {
  claim if @bumps == 0 { result == own }
  claim is_in_proportion(self, own.red, other.red, result.red)
  claim is_in_proportion(self, own.green, other.green, result.green)
  claim is_in_proportion(self, own.blue, other.blue, result.blue)

  Rgb {
    red: @mix_channel(own.red, other.red),
    green: @mix_channel(own.green, other.green),
    blue: @mix_channel(own.blue, other.blue),
  }
}

// `mixed` is own + (other - own) × bumps / seen / 2, to within a half.
spec fn is_in_proportion(share: Share, own: Int, other: Int, mixed: Int) -> Bool {
  (2 * share.seen * (mixed - own) - share.bumps * (other - own)).abs() <= share.seen
}

fn Share.mix_channel(self, own: u8, other: u8) -> u8 {
  if @bumps == 0 { return own }
  whole = 2 * @seen
  u8((Int(own) * (whole - @bumps) + Int(other) * @bumps + @seen) / whole)
}

// Two who always moved together end as the same shade.
pub proof fn always_together(share: Share, a: Rgb, b: Rgb) {
  require 0 < share.bumps == share.seen
  claim share.mix(a, b) == share.mix(b, a)
}

// The nearest whole percent, except that 0% only ever means never, and 100% always.
pub fn Share.percent(self) -> Int {
  claim (result == 0) == (@bumps == 0)
  claim (result == 100) == (0 < @bumps == @seen)
  claim if @seen > 0 { (result * @seen - 100 * @bumps).abs() < @seen }

  if @bumps == 0 { return 0 }
  if @bumps == @seen { return 100 }
  ((200 * @bumps + @seen) / (2 * @seen)).clamp(1, 99)
}

pub fn Rgb.hex(self) -> Text { "#{Int(@red).hex(2)}{Int(@green).hex(2)}{Int(@blue).hex(2)}" }

test "red and blue meet at purple" {
  expect Share { bumps: 0, seen: 0 }.mix(red_clay, blue_clay).hex() == "#f04a56"
  expect Share { bumps: 2, seen: 4 }.mix(red_clay, blue_clay).hex() == "#c3557d"
  expect Share { bumps: 4, seen: 4 }.mix(red_clay, blue_clay).hex() == "#955fa3"
  expect Share { bumps: 4, seen: 4 }.mix(blue_clay, red_clay).hex() == "#955fa3"
}

expect Share { bumps: 2, seen: 3 }.percent() == 67
expect Share { bumps: 999, seen: 1000 }.percent() == 99
expect Share { bumps: 1, seen: 1000 }.percent() == 1
