// Draws one plasticine stranger, about 135 units tall, facing right with its feet at the origin.
import fnv
import markup
import ./blend { Rgb }
import ./marks { Nose }
import ./story { Wear }

pub data Stranger { name: Text, clay: Rgb, other_clay: Rgb, ink: Text, hat: Hat, seed: u32 }

pub type Hat = bowler | top_hat | bobble | fez | boater | beret

// The limbs are paths. `lean` is in degrees, toward the other stranger.
pub table Pose | lean: Int | legs: Str                       | far_arm: Str         | near_arm: Str {
  waiting      | 0         | "M-9-24V-7M9-24V-7"             | "M14-60Q30-52 29-36" | "M-12-60Q-24-48-19-33"
  ushering     | -4        | "M-9-24L-12-7M9-24L12-7"        | "M14-60Q30-46 47-55" | "M-12-60Q-32-50-18-38"
  bumping      | 9         | "M-9-24Q-15-16-19-8M9-24L7-7"   | "M14-58Q30-48 34-59" | "M-12-60Q-30-54-40-64"
  striding     | 5         | "M-7-24Q-14-12-27-13M7-24L23-8" | "M14-60Q30-46 40-60" | "M-12-60Q-33-58-37-42"
}

// `brows` and `mouth` are paths.
pub table Mood | brows: Str                      | mouth: Str {
  patient      | "M3-106h8M17-106h6"             | "M9-75h9"
  polite       | "M3-106l8-1M17-107l6 1"         | "M7-77q5 4 11 2"
  worried      | "M1-103l9-4M18-107l6 3"         | "M6-74q3-4 6-1t6-1"
  desperate    | "M0-102l9-6M18-108l7 5"         | "M8-72c0-7 9-7 9 0z"
  delighted    | "M2-105q4-4 9-2M17-107q4-1 6 2" | "M3-80q8 4 16 1c-2 10-14 9-16-1z"
}

// Returns the two strangers, who never wear the same hat.
pub fn pair(first_name: Str, second_name: Str) -> (Stranger, Stranger) {
  first = Stranger.new(first_name, blend.red_clay, blend.blue_clay, ink: "#b31f33")
  var second = Stranger.new(second_name, blend.blue_clay, blend.red_clay, ink: "#1c4bb5")
  if second.hat == first.hat { second.hat = Hat.all[(Int(first.hat) + 1) % Hat.all.size] }
  (first, second)
}

fn Stranger.new(name: Str, clay: Rgb, other_clay: Rgb, ink: Str) -> Stranger {
  seed = fnv.hash_32(name)
  Stranger { name, clay, other_clay, ink, hat: Hat.all[Int(seed) % Hat.all.size], seed }
}

// The shapes that all the figures share. Light and shade are laid over a flat color, and not made
// by a filter, which is slow in browsers and missing from some other viewers.
pub const definitions: Html = """
  <path id="body" d="M-25-35C-27-50-21-65-11-71Q2-63 15-71C23-63 27-50 26-35C24-19 13-15-1-16C-13-15-24-20-25-35Z"/>
  <path id="head" d="M-21-88C-23-103-11-114 3-113C18-114 28-103 27-89C28-75 16-65 2-66C-11-65-20-75-21-88Z"/>
  <clipPath id="lump"><use href="#body"/><use href="#head"/></clipPath>
  <radialGradient id="shade" cx=".38" cy=".28" r=".8">
    <stop offset="0" stop-color="#fff" stop-opacity=".34"/>
    <stop offset=".42" stop-color="#fff" stop-opacity="0"/>
    <stop offset=".6" stop-color="#200a2a" stop-opacity="0"/>
    <stop offset="1" stop-color="#200a2a" stop-opacity=".42"/>
  </radialGradient>
  <path id="thumbprint" fill="none" stroke="#200a2a" stroke-opacity=".2" stroke-width=".7"
    d="M-1 2C-3-3 3-3 1 2M-3 4C-7-7 7-7 3 4M-5 5C-11-11 11-11 5 5M-7.5 3C-11-14 11-14 7.5 3"/>
  """

pub fn Stranger.color(self, wear: Wear) -> Text { wear.share.mix(@clay, @other_clay).hex() }

pub fn Stranger.draw(self, pose: Pose, mood: Mood, wear: Wear) -> Html {
  color = @color(wear)
  other = @other_clay.hex()
  """
    <ellipse cy="-1" rx="32" ry="7" fill="#3a2418" opacity=".22"/>
    {limb(pose.legs, color, 14)}
    <g class="clay" fill="{color}" transform="rotate({pose.lean} 0 -20)">
    {limb(pose.far_arm, color, 10)}
    <use href="#body"/><use href="#head"/>
    <g clip-path="url(#lump)">{marks.veins(wear, @seed, @clay.hex(), other)}
    {marks.smears(wear, @seed, other)}</g>
    <use href="#body" fill="url(#shade)"/><use href="#head" fill="url(#shade)"/>
    <use href="#thumbprint" transform="translate(8 -37) rotate({Int(@seed) % 70 - 35})"/>
    <use href="#thumbprint" transform="translate(-10 -86) rotate(-30) scale(.7)"/>
    {limb(pose.near_arm, color, 10)}{@draw_nose(wear)}{@draw_hat()}{face(mood)}</g>
    """
}

// What's left where a stranger's number is missing: a hole in the floor, an outline and the hat.
pub fn Stranger.draw_absent(self) -> Html {
  """
    <ellipse rx="36" ry="13" fill="#7d5c42"/><ellipse cy="2" rx="33" ry="10" fill="#2c1e22"/>
    <g fill="#fffaf0" fill-opacity=".55" stroke="{@clay.hex()}" stroke-width="2" stroke-dasharray="4 6">
    <use href="#body"/><use href="#head"/></g>
    <g transform="translate(0 -4) rotate(-6 3 -110)">{@draw_hat()}</g>
    """
}

// A rolled sausage of clay, with a dark edge and a highlight.
fn limb(path: Str, color: Str, width: Int) -> Html {
  """
    <g fill="none"><path d="{path}" stroke="{color}" stroke-width="{width + 1}"/>
    <path d="{path}" stroke="#200a2a" opacity=".27" stroke-width="{width + 1}"/>
    <path d="{path}" stroke="{color}" stroke-width="{width - 3}" transform="translate(-.5 -1)"/></g>
    """
}

// How far ahead of its feet a bumping stranger's nose ends, so that two noses just touch.
pub fn reach(wear: Wear) -> Int {
  lean = F64(Pose.bumping.lean).to_radians()
  above_hips = -20.0 - marks.nose_y
  ahead = Nose.after(wear).tip() * lean.cos() + above_hips * lean.sin()
  ahead.floor().to_int() else panic("a nose is finite")
}

// The tip takes the first smear, and keeps it.
fn Stranger.draw_nose(self, wear: Wear) -> Html {
  nose = Nose.after(wear)
  smear: Html = if wear.share.bumps == 0 {
    ""
  } else {
    """
      <ellipse cx="{(nose.tip() - 3.5).to_fixed(1)}" cy="{marks.nose_y}" rx="3.5"
        ry="{(0.7 * nose.half_height).to_fixed(1)}" fill="{@other_clay.hex()}"/>
      """
  }

  "<path d='{nose.path()}'/>{smear}<path d='{nose.path()}' fill='url(#shade)'/>"
}

fn face(mood: Mood) -> Html {
  pupil = if mood == :desperate { 1.5 } else { 2.6 }
  sweat = match mood {
    :worried => "M-27-103q-7 8-2 10t2-10z"
    :desperate => "M-27-103q-7 8-2 10t2-10zM-33-113q-10 0-8-5t8 5zM-34-91q-11 2-8 6t8-6z"
    :patient | :polite | :delighted => ""
  }

  """
    <g fill="#fffdf6" stroke="#200a2a" stroke-opacity=".3" stroke-width=".8">
    <circle cx="19" cy="-98" r="5.5"/><circle cx="8" cy="-97" r="6.5"/>
    <path d="{sweat}" fill="#bfe9ff"/></g>
    <g fill="#241626"><circle cx="21" cy="-98" r="{pupil}"/><circle cx="10" cy="-97" r="{pupil}"/></g>
    <g fill="none" stroke="#241626" stroke-width="1.8"><path d="{mood.brows}"/>
    <path d="{mood.mouth}" fill="{if mood is :desperate | :delighted { "#4a1424" } else { "none" }}"/></g>
    """
}

// A hat keeps its owner's first color, which tells the two apart once both are purple.
fn Stranger.draw_hat(self) -> Html {
  (crown, trim) = match @hat {
    :bowler => ("M-17 0C-19-27 19-27 17 0Q27-4 26 2Q0 9-26 2Q-27-4-17 0Z", "M-16-3Q0 0 16-3")
    :top_hat => ("M-13-1L-16-25Q0-30 16-25L13-1Q25-3 24 3Q0 8-24 3Q-25-3-13-1Z", "M-12-4Q0-2 12-4")
    :bobble => ("M-21 4Q-20-14-4-17a7 7 0 1 1 8 0Q20-14 21 4Q0 0-21 4Z", "M-20 2Q0-3 20 2")
    :fez => ("M-15 3L-11-21Q0-25 11-21L15 3Q0 6-15 3Z", "M0-21Q-9-19-9-8")
    :boater => ("M-16-1V-15Q0-19 16-15V-1Q32-2 30 3Q0 8-30 3Q-32-2-16-1Z", "M-14-4Q0-2 14-4")
    :beret => ("M-18 5C-40-2-20-17 2-15C24-15 31-2 18 3Q0 0-18 5Z", "M0-16l2-5")
  }

  """
    <g transform="translate(-2 -112) rotate(-13)"><path d="{crown}" fill="{@clay.hex()}"/>
    <path d="{crown}" fill="#200a2a" opacity=".2"/><path d="{crown}" fill="url(#shade)"/>
    <path d="{trim}" fill="none" stroke="#ffe9b0" stroke-width="4.5"/></g>
    """
}

test "the two never wear the same hat" (first_name: Text, second_name: Text) {
  (first, second) = pair(first_name, second_name)
  expect first.hat != second.hat
}
