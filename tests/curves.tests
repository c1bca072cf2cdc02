import subpixel { Curve, CurveError, Curves }

test "the ready-made curves have the standard lights" {
  lights = Curve.srgb(256).lights
  expect [0, 1, 10, 11, 128, 255].map(level => lights[level]) == [0, 20, 199, 219, 14_146, 65_535]
  expect Curve.srgb(4).lights == [0, 5953, 26_344, 65_535]
  expect Curve.even(3).lights == [0, 32_768, 65_535]
}

test "an even curve of any length is rounded to the nearest, with halves going up" {
  for top in 1..256 {
    lights = Curve.even(top + 1).lights
    expect lights.size == top + 1
    for level, light in lights { expect -top < 2 * (Int(light) * top - 65_535 * level) <= top }
  }
}

// The checksum was worked out apart from this package, in decimals of 50 digits.
test "an sRGB curve of any length is rounded exactly" {
  var checksum = 0
  for levels in 2..=256 {
    for light in Curve.srgb(levels).lights { checksum = (31 * checksum + light) % 1_000_000_007 }
  }

  expect checksum == 246_726_022
}

test "a curve may have equal neighbors, and needn't start at black or end at white" {
  expect Curve.new([3, 3, 514, 514, 2570, 2570]).lights == [3, 3, 514, 514, 2570, 2570]
}

test "a curve is refused at its first level that falls or is out of range" {
  expect Curve.new([0, 500, 499, 70_000]) fails :falls(2)
  expect Curve.new([0, 65_536]) fails :out_of_range(1)
  expect Curve.new([-1, 5]) fails :out_of_range(0)
  expect Curve.new([5, -1]) fails :out_of_range(1)
  expect Curve.new([7, 6, 7]) fails :falls(1)
}

test "a curve that never rises is refused" { expect Curve.new([7, 7, 7]) fails :never_rises }

test "a curve with too few or too many levels is refused" {
  count = each(0, 1, 257)
  expect Curve.new(List.filled_by(count, level => level)) fails :bad_length(n) and n == count
}

test "a ready-made curve with too few or too many levels is refused" {
  count = each(Int.min_value(), -1, 0, 1, 257, Int.max_value())
  expect Curve.even(count) fails :bad_length(n) and n == count
  expect Curve.srgb(count) fails :bad_length(m) and m == count
}

test "the picture's curve needs 256 levels, but the panel's may have any" {
  (full, short) = (Curve.srgb(256), Curve.srgb(64))
  expect Curves.new(short, full, full, full) fails :bad_picture_length(64)
  expect Curves.new(full, short, Curve.even(2), full) succeeds
}

expect "{CurveError.bad_length(1)}" == "a curve must have 2 to 256 levels, but this has 1"
expect "{CurveError.out_of_range(1)}" == "the light of level 1 isn't from 0 to 65,535"
expect "{CurveError.falls(2)}" == "the light falls at level 2"
expect "{CurveError.never_rises}" == "the light never rises"

expect "{CurveError.bad_picture_length(64)}"
  == "the picture's curve must have 256 levels, but this has 64"
