// What bumping does to clay: smears, marbling and a flat nose. Coordinates are a figure's.
import markup
import random
import ./story { Wear }

// Older smears than these have been kneaded into the figure's color.
const visible_smears = 5
const most_veins = 14

// Each bump's smear stays in its place from scene to scene, and fades as it's kneaded in.
pub fn smears(wear: Wear, seed: u32, color: Str) -> List<Html> {
  var marks = List<Html>()
  bumps = wear.share.bumps
  for bump in max(bumps - visible_smears, 0)..bumps {
    var rng = random.stream(seed, bump)
    (x, y) = [(22, -81), (27, -46), (9, -74), (23, -29), (19, -60)][bump % visible_smears]
    opacity = 90 - 16 * (bumps - 1 - bump)
    marks.push("""
      <path class="smear" d="M0-5C-8-7-13-2-21-3Q-25-1-17 0Q-31 2-22 4C-12 4-7 7 0 5Q6 0 0-5Z" fill="{color}"
        opacity="{opacity}%" transform="translate({x} {y}) rotate({rng.between(-25, 20)})"/>
      """)
  }

  marks
}

// A streak of three starts the marbling. Veins come in pairs, one of each first color, whose widths
// follow the blend, so that an early streak doesn't make the two look more mixed than they are.
pub fn veins(wear: Wear, seed: u32, own: Str, other: Str) -> List<Html> {
  var marks = List<Html>()
  for vein in 0..min(2 * (wear.longest_streak - 2), most_veins) {
    var rng = random.stream(seed, -1 - vein / 2)
    y = -24 - (vein / 2 * 37) % 88 + 6 * (vein % 2)
    swirl = rng.between(14, 36)
    pair_width = rng.between(9, 18)
    other_width = 1 + pair_width * wear.share.percent() / 200
    width = if vein % 2 == 0 { other_width } else { pair_width - other_width }
    path = "M-30 0C-12 {-swirl} -4 {swirl} 30 -4C-2 {swirl + width} -12 {width - swirl} -30 0Z"
    marks.push("""
      <path class="vein" d="{path}" fill="{if vein % 2 == 0 { other } else { own }}" opacity=".5"
        transform="translate({rng.between(-5, 5)} {y}) rotate({rng.between(-55, 25)})"/>
      """)
  }

  marks
}

// The end of a nose is a curve from (x, -half_height) to (x, half_height), around its middle.
pub data Nose { x: F64, half_height: F64, bulge: F64 }

pub const nose_y = -87.0

// One bump leaves a nose as it was, and eight in a row leave it like a button.
pub fn Nose.after(wear: Wear) -> Nose {
  flatness = F64((wear.longest_streak - 1).clamp(0, 7)) / 7.0
  Nose {
    x: 38.0 - 5.0 * flatness,
    half_height: 8.0 + 3.0 * flatness,
    bulge: 12.0 - 9.0 * flatness.sqrt(),
  }
}

pub fn Nose.tip(self) -> F64 { @x + 0.75 * @bulge }

pub fn Nose.path(self) -> Text {
  x = @x.to_fixed(1)
  out = (@x + @bulge).to_fixed(1)
  top = (nose_y - @half_height).to_fixed(1)
  bottom = (nose_y + @half_height).to_fixed(1)
  "M21-93Q28-93 {x} {top}C{out} {top} {out} {bottom} {x} {bottom}Q28-81 21-82Z"
}
