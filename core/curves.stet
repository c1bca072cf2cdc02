// How much light each level gives, in a picture and on a panel.

import ./cells { Color }

// A level has to fit in a byte.
pub const max_levels = 256
pub const max_light = 65_535

// The lengths hold the number of levels that was given, and the others the first level at fault.
pub type CurveError =
  | bad_length(Int)
  | bad_picture_length(Int)
  | out_of_range(Int)
  | falls(Int)
  | never_rises

CurveError is Shown {
  fn text(self) -> Text {
    match self {
      :bad_length(count) => "a curve must have 2 to {max_levels} levels, but this has {count}"
      :bad_picture_length(count) =>
        "the picture's curve must have {max_levels} levels, but this has {count}"
      :out_of_range(level) => "the light of level {level} isn't from 0 to {max_light.with_commas()}"
      :falls(level) => "the light falls at level {level}"
      :never_rises => "the light never rises"
    }
  }
}

// A checked list of the light that each level gives, from level 0 up.
pub type Curve { pub readonly lights: List<u16> } where 2 <= lights.size <= max_levels
  claim every high in 0..@lights.size {
    every low in 0..high { @lights[low] <= @lights[high] }
  }

// Whether the first `count` lights are in range, and none is less than the one before.
spec fn are_sound(lights: [Int], count: Int) -> Bool {
  0 <= count <= lights.size and every level in 0..count {
    0 <= lights[level] <= 65_535 and (level == 0 or lights[level - 1] <= lights[level])
  }
}

pub fn Curve.new(lights: [Int]) -> Curve fails CurveError {
  claim succeeds
    == (2 <= lights.size <= 256
      and are_sound(lights, lights.size)
      and lights[0] < lights[lights.size - 1])
  claim if succeeds {
    result.lights.size == lights.size
      and every level, light in lights { result.lights[level] == light }
  }

  // A refusal says what's wrong, and gives the first level at fault.
  claim if fails CurveError(error) {
    match error {
      :bad_length(count) => count == lights.size and not (2 <= count <= 256)
      :bad_picture_length(_) => false
      :out_of_range(level) =>
        level < lights.size and are_sound(lights, level) and not (0 <= lights[level] <= 65_535)
      :falls(level) =>
        0 < level < lights.size and are_sound(lights, level) and lights[level] < lights[level - 1]
      :never_rises => every light in lights { light == lights[0] }
    }
  }

  check_length(lights.size)
  for level, light in lights {
    if not (0 <= light <= max_light) { fail :out_of_range(level) }
    if level > 0 and light < lights[level - 1] { fail :falls(level) }
  }

  if lights[0] == lights[lights.size - 1] { fail :never_rises }
  Curve { lights: lights.map(light => u16(light)) }
}

fn check_length(count: Int) fails CurveError {
  if not (2 <= count <= max_levels) { fail :bad_length(count) }
}

// Returns the curve whose light is in proportion to the level.
pub fn Curve.even(levels: Int) -> Curve fails CurveError {
  check_length(levels)
  top = levels - 1
  Curve.new(List.filled_by(levels, level => (2 * max_light * level + top) / (2 * top)))
}

// Returns the curve of sRGB, which most pictures are in.
pub fn Curve.srgb(levels: Int) -> Curve fails CurveError {
  check_length(levels)
  Curve.new(List.filled_by(levels, level => srgb_light(F64(level) / F64(levels - 1))))
}

// No light of any length of curve is within a millionth of a half, so a float's error never shows.
fn srgb_light(fraction: F64) -> Int {
  share = if fraction <= 0.04045 { fraction / 12.92 } else { ((fraction + 0.055) / 1.055).pow(2.4) }
  (F64(max_light) * share).round().to_int() else panic("a share is from 0 to 1")
}

// The picture's curve, which serves all three colors, and the panel's for each.
pub type Curves {
  pub readonly picture: Curve,
  pub readonly red: Curve,
  pub readonly green: Curve,
  pub readonly blue: Curve,
} where picture.lights.size == max_levels

pub fn Curves.new(picture: Curve, red: Curve, green: Curve, blue: Curve) -> Curves
    fails CurveError {
  claim succeeds == (picture.lights.size == 256)
  claim if succeeds {
    result.picture == picture
      and result.red == red
      and result.green == green
      and result.blue == blue
  }

  if picture.lights.size != max_levels { fail :bad_picture_length(picture.lights.size) }
  Curves { picture, red, green, blue }
}

// Returns sRGB with 256 levels, for the picture and all three colors.
pub fn Curves.srgb() -> Curves {
  curve = Curve.srgb(max_levels) catch e { panic("{e}") }
  Curves { picture: curve, red: curve, green: curve, blue: curve }
}

// Returns the panel's curve for one color.
pub fn Curves.of(self, color: Color) -> read Curve {
  match color {
    :red => @red
    :green => @green
    :blue => @blue
  }
}

// Whether a level is the one for a wanted light, which is in 128ths. Of two lights that are equally
// near, that's the brighter, and of levels with the same light, the lowest.
pub spec fn Curve.is_nearest(self, wanted: Int, level: Int) -> Bool {
  0 <= level < @lights.size and every other in 0..@lights.size { @is_as_good(wanted, level, other) }
}

spec fn Curve.is_as_good(self, wanted: Int, level: Int, other: Int) -> Bool {
  require 0 <= level < @lights.size, 0 <= other < @lights.size

  (light, other_light) = (Int(@lights[level]), Int(@lights[other]))
  (miss, other_miss) = ((128 * light - wanted).abs(), (128 * other_light - wanted).abs())
  if light == other_light {
    level <= other
  } else {
    miss < other_miss or (miss == other_miss and light > other_light)
  }
}

// There's always exactly one such level.
pub spec fn Curve.nearest(self, wanted: Int) -> Int {
  opaque

  claim @is_nearest(wanted, result)

  @nearest_up_to(wanted, @lights.size - 1)
}

spec fn Curve.nearest_up_to(self, wanted: Int, top: Int) -> Int {
  require 0 <= top < @lights.size
  claim 0 <= result <= top and every other in 0..top + 1 { @is_as_good(wanted, result, other) }
  decreases top

  if top == 0 { return 0 }
  best = @nearest_up_to(wanted, top - 1)
  if @is_as_good(wanted, best, top) { best } else { top }
}

// How many items a table of levels has.
pub const table_size = 2 * (max_light + 1)

// Returns the nearest level for each half of a unit of light. The choice only changes midway
// between two lights, so it's the same all through a half.
internal fn Curve.level_table(self) -> List<u8> {
  claim result.size == table_size
  claim every wanted in 0..64 * table_size { result[wanted / 64] == @nearest(wanted) }

  var table = List<u8>(), level = 0
  table.reserve_exact(table_size)
  for next, light in @lights {
    invariant 0 <= level < max(next, 1) and @lights[level] == @lights[max(next - 1, 0)]
    invariant level == 0 or @lights[level - 1] < @lights[level]
    invariant table.size == if level == 0 { 0 } else { @lights[level - 1] + @lights[level] }
    invariant every wanted in 0..64 * table.size { @is_nearest(wanted, table[wanted / 64]) }

    if light == @lights[level] { continue }
    table.grow_to(Int(@lights[level]) + light, u8(level))
    level = next
  }

  table.grow_to(table_size, u8(level))
  table
}
