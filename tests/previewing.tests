import random
import subpixel {
  Cell, Color, Corners, Dot, Mapper, Panel, Preview, Scale, TooManyPixels, Wire, WrongSize,
}
import ./helpers { Setup, any_curves, any_setup, stripes }
import ./model { nearest_level, panel_lights }
import ../patterns

// Shows each pixel as the letter of the first channel that's lit.
fn sketch(preview: Preview) -> List<Text> {
  preview.rgb.chunks(3 * preview.width).map(row => {
    row.chunks(3)
      .map(pixel => ["r", "g", "b", "."][pixel.find_where(level => level > 0) else 3])
      .join("")
  })
}

test "dots are drawn at their places and sizes, unless they're cut off" {
  corners = Corners { bottom_right: :diagonal(1) }
  mapper = Mapper.new(Panel { cell: patterns.pentile(), width: 2, height: 2, corners })
  expect sketch(mapper.preview(List.filled(8, u8(255)), 4)) == [
    "rr.gbb.g",
    "rr.gbb.g",
    "rr.gbb.g",
    "rr.gbb.g",
    "bb.g....",
    "bb.g....",
    "bb.g....",
    "bb.g....",
  ]
}

test "where dots overlap, each lights its own channel, and the brighter of one color shows" {
  dots: List<Dot> = [
    Dot { color: :red, x: 3, y: 6, width: 12, height: 12 },
    Dot { color: :red, x: 9, y: 6, width: 12, height: 12 },
    Dot { color: :green, x: 6, y: 6, width: 6, height: 12 },
    Dot { color: :blue, x: 6, y: 6, width: 12, height: 12 },
  ]

  cell = Cell.new(1, 1, dots, [Wire { dots: [0, 1, 2, 3] }])
  mapper = Mapper.new(Panel { cell, width: 1, height: 1 })
  first: List<u8> = [200, 0, 7, 200, 50, 7, 200, 50, 7, 100, 0, 7]
  expect mapper.preview([200, 100, 50, 7], 4).rgb == first + first + first + first

  second: List<u8> = [100, 0, 7, 200, 50, 7, 200, 50, 7, 200, 0, 7]
  expect mapper.preview([100, 200, 50, 7], 4).rgb == second + second + second + second
}

test "each byte lights its own dot, in its own color, at any scale" (seed: u64) {
  var rng = random.new(seed)
  setup = any_setup(edit rng, 12, 8)
  (at, scale) = (rng.below(setup.mapper.data_size()), 1 + rng.below(13))
  var data = List.filled(setup.mapper.data_size(), u8(0))
  data[at] = 200
  preview = setup.mapper.preview(data, scale)
  expect (preview.width, preview.height) == (setup.panel.width * scale, setup.panel.height * scale)

  dot = setup.mapper.dot_at(at) else panic("each byte has a dot")
  shape = setup.panel.cell.dots[dot.dot]
  (x, y) = ((12 * dot.x + shape.x % 12) * scale / 12, (12 * dot.y + shape.y % 12) * scale / 12)
  is_cut = dot.sources.is_empty()
  expect preview.rgb[3 * (y * preview.width + x) + Int(dot.color)] == if is_cut { 0 } else { 200 }
  for index, level in preview.rgb {
    expect level == 0 or (level == 200 and index % 3 == Int(dot.color) and not is_cut)
  }
}

// Returns where a dot starts and ends in one direction, in the preview's pixels.
fn plain_extent(center: Int, size: Int, scale: Int, limit: Int) -> (Int, Int) {
  middle = center * scale / 12
  start = min(((2 * center - size) * scale + 12).floor_div(24), middle)
  end = max(((2 * center + size) * scale + 12).floor_div(24), middle + 1)
  (max(start, 0), min(end, limit))
}

fn plain_shade(setup: Setup, color: Color, byte: u8) -> u8 {
  curves = setup.curves else return byte
  lights = panel_lights(curves, color)
  light = if byte < lights.size { lights[byte] } else { lights[lights.size - 1] }
  nearest_level(curves.picture.lights, 128 * Int(light))
}

// Draws one dot at a time.
fn plain_preview(setup: Setup, data: [u8], scale: Int) -> Preview {
  (width, height) = (setup.panel.width * scale, setup.panel.height * scale)
  var rgb = List.filled(3 * width * height, u8(0))
  for at, byte in data {
    dot = setup.mapper.dot_at(at) else panic("each byte has a dot")
    if dot.sources.is_empty() { continue }
    level = plain_shade(setup, dot.color, byte)
    shape = setup.panel.cell.dots[dot.dot]
    (left, right) = plain_extent(12 * dot.x + shape.x % 12, shape.width, scale, width)
    (top, bottom) = plain_extent(12 * dot.y + shape.y % 12, shape.height, scale, height)
    for y in top..bottom {
      for x in left..right {
        index = 3 * (y * width + x) + Int(dot.color)
        rgb[index] = max(rgb[index], level)
      }
    }
  }

  Preview { width, height, rgb }
}

test "a preview is the same as drawing one dot at a time" (seed: u64) {
  var rng = random.new(seed)
  setup = any_setup(edit rng, 24, 24)
  data = List.filled_by(setup.mapper.data_size(), _ => u8(rng.below(256)))
  scale = 1 + rng.below(7)
  expect setup.mapper.preview(data, scale) == plain_preview(setup, data, scale)
}

test "a preview with curves is the same as drawing one dot at a time, for any bytes" (seed: u64) {
  var rng = random.new(seed)
  curves = any_curves(edit rng)
  setup = any_setup(edit rng, 16, 16, curves)
  data = List.filled_by(setup.mapper.data_size(), _ => u8(rng.below(256) >> rng.below(8)))
  scale = 1 + rng.below(7)
  expect setup.mapper.preview(data, scale) == plain_preview(setup, data, scale)
}

test "a preview can be saved as a PPM file" {
  mapper = Mapper.new(stripes(1, 1))
  expect mapper.preview("abc", 1).ppm().utf8() == "P6\n1 1\n255\nabc"
  expect mapper.preview("ab") fails WrongSize { buffer: :panel_data, size: 2, expected: 3 }
}

test "a saved preview gives its width, then its height, and then its pixels" {
  mapper = Mapper.new(stripes(3, 2))
  preview = mapper.preview(List.filled_by(18, at => u8(1 + at)), 2)
  file = preview.ppm()
  expect file.size == 83
  expect file.starts_with("P6\n6 4\n255\n") and file[11..] == preview.rgb
}

test "README.md's check of a scale passes just those that are at least 1" {
  expect [-1, 0, 1, 2].filter(scale => Scale.of(scale) is not none) == [1, 2]
}

test "a preview with too many pixels is refused, with the largest scale that's allowed" {
  (width, height, scale, largest) = each(
    (4, 4, 5591, 5590),
    (4, 4, 100_000, 5590),
    (4, 4, 1 << 62, 5590),
    (3840, 2160, 8, 7),
    (3840, 2160, 12, 7),
    (500, 400, 51, 50),  // Scale 50 is exactly on the limit.
    (501, 400, 50, 49),
  )

  mapper = Mapper.new(Panel { cell: patterns.pentile(), width, height })
  expect mapper.preview(List.filled(mapper.data_size(), u8(0)), scale) fails TooManyPixels(refusal)
    and refusal.largest_scale == largest
}

test "a panel may allow no scale at all, however much its corners cut off" {
  corners = Corners { bottom_right: :diagonal(59_997) }
  mapper = Mapper.new(Panel {
    cell: patterns.stripe(),
    width: 30_000,
    height: 30_000,
    corners,
    cut_dots: :left_out,
  })

  data = List.filled(9, u8(255))
  expect mapper.preview(data, 1) fails TooManyPixels { largest_scale: none }
  expect mapper.preview(data) fails TooManyPixels { largest_scale: none }
}

test "data of the wrong size is reported ahead of too many pixels" {
  mapper = Mapper.new(Panel { cell: patterns.pentile(), width: 4, height: 4 })
  expect mapper.preview(List.filled(31, u8(0)), 100_000) fails WrongSize {
    buffer: :panel_data,
    size: 31,
    expected: 32,
  }
}

expect "{TooManyPixels { largest_scale: 5590 }}"
  == "a preview can't have more than 500,000,000 pixels, so the largest scale for this panel is 5590"

expect "{TooManyPixels { largest_scale: none }}"
  == "a preview can't have more than 500,000,000 pixels, so no scale is allowed for this panel"
