// Converting and previewing with curves.

import random
import subpixel { Corners, Curve, Curves, Mapper, Panel, Rect, Span, Vectors }
import ./helpers {
  any_curves, any_rect, any_setup, expect_only_spans_written, stacked_cell, stripes,
}
import ../patterns

// The same curve for each of the panel's colors.
fn curves_of(picture: Curve, panel: Curve) -> Curves { Curves.new(picture, panel, panel, panel) }

test "a white pixel keeps its light" {
  picture: List<u8> = [0, 0, 0, 255, 255, 255, 0, 0, 0]
  expect Mapper.new(stripes(3), curves: Curves.srgb()).convert(picture)
    == [0, 0, 137, 213, 255, 213, 137, 0, 0]

  even = curves_of(Curve.even(256), Curve.even(256))
  for mapper in [Mapper.new(stripes(3)), Mapper.new(stripes(3), curves: even)] {
    expect mapper.convert(picture) == [0, 0, 64, 169, 255, 169, 64, 0, 0]
  }
}

test "an update shares a white column's light" {
  panel = Panel { cell: patterns.pentile(), width: 4, height: 2 }
  mapper = Mapper.new(panel, vectors: each(Vectors.all), curves: Curves.srgb())
  var picture = List.filled(24, u8(0))
  var data = mapper.convert(picture)
  for y in 0..2 { picture[3 * (4 * y + 1)..][..3].fill(255) }

  update = mapper.update(picture, Rect { x: 1, y: 0, width: 1, height: 2 }, edit data)
  for line in data.chunks(8) { expect line == [93, 124, 198, 225, 152, 0, 0, 0] }
  expect update.spans == [Span { line: 0, start: 0, end: 5 }, Span { line: 1, start: 8, end: 13 }]
  expect update.area == Rect { x: 0, y: 0, width: 3, height: 2 }
}

test "each color gets a level of its own curve" {
  curves = Curves.new(Curve.srgb(256), Curve.srgb(32), Curve.srgb(64), Curve.srgb(32))
  panel = Panel { cell: patterns.delta(), width: 9, height: 6, corners: Corners.all(:round(3)) }
  mapper = Mapper.new(panel, curves: curves)
  data = mapper.convert(List.filled_by(9 * 6 * 3, at => [u8(200), 100, 50][at % 3]))
  expect data.count(byte => byte == 0) == 4
  for at, byte in data {
    dot = mapper.dot_at(at) else panic("each byte has a dot")
    expect byte == if dot.sources.is_empty() { 0 } else { [u8(24), 25, 6][Int(dot.color)] }
  }

  var drawn = Set<(Int, u8)>()
  for at, level in mapper.preview(data).rgb { _ = drawn.add((at % 3, level)) }
  expect drawn.keys().sorted() == [(0, 0), (0, 197), (1, 0), (1, 101), (2, 0), (2, 49)]
}

test "a tie goes to the brighter light, and to the lowest level that has it" {
  curves = curves_of(Curve.even(256), Curve.new([0, 0, 514, 514, 2570]))
  mapper = Mapper.new(stripes(1), curves: curves)
  expect mapper.convert([0, 1, 2]) == [0, 2, 2]
  expect mapper.convert([5, 6, 255]) == [2, 4, 4]

  // A byte above the top level is drawn as the top level.
  expect mapper.preview([1, 3, 200], 1).rgb == [0, 2, 10]
}

test "a dot that's cut off stays at zero, even if level 0 gives some light" {
  curves = curves_of(Curve.srgb(256), Curve.new([1000, 30_000, 65_535]))
  panel = Panel { ..stripes(2), corners: Corners { top_left: :steps([1]) } }
  mapper = Mapper.new(panel, curves: curves)
  data = mapper.convert([255, 255, 255, 0, 188, 255])
  expect data == [0, 0, 0, 0, 1, 2]
  expect mapper.preview(data, 1).rgb == [0, 0, 0, 33, 180, 255]
}

// Without curves, each of these bytes is worked out just like the one before.
test "dots that differ only in color still get their own curves" {
  panel = Panel { cell: stacked_cell(), width: 100, height: 2 }
  curves = Curves.new(Curve.even(256), Curve.even(2), Curve.even(3), Curve.even(4))
  mapper = Mapper.new(panel, vectors: each(Vectors.all), curves: curves)
  expect mapper.convert(List.filled(600, u8(255))) == List.filled_by(600, at => u8(1 + at % 3))
}

test "every flat level is kept, where the picture and the panel have the same curve" {
  set_time_limit(120s)
  cell = each(patterns.stripe(), patterns.pentile(), patterns.delta())
  panel = Panel { cell, width: 24, height: 7, corners: Corners.all(:round(3)), cut_dots: :left_out }
  curve = each(Curve.srgb(256), Curve.new(List.filled_by(256, level => 65_280 + level)))
  mapper = Mapper.new(panel, curves: curves_of(curve, curve))
  for level in 0..256 {
    expect mapper.convert(List.filled(24 * 7 * 3, u8(level))).all(byte => byte == level)
  }
}

test "the weights, lines, spans and area are as without curves, and updates are right" (seed: u64) {
  set_time_limit(120s)
  var rng = random.new(seed)
  curves = any_curves(edit rng)
  setup = any_setup(edit rng, 90, 10, curves)
  without = Mapper.new(setup.panel, setup.format, u32(setup.row_size))
  expect setup.mapper.lines() == without.lines()
  for at in 0..without.data_size() { expect setup.mapper.dot_at(at) == without.dot_at(at) }

  var picture = setup.any_picture(edit rng)
  var data = setup.mapper.convert(picture)
  changed = any_rect(edit rng, setup.panel)
  setup.scribble(changed, edit picture, edit rng)
  update = setup.mapper.update(picture, changed, edit data)
  expect data == setup.plain_convert(picture) and update == without.affected_by(changed)
  _ = expect_only_spans_written(setup, picture, changed)
}

test "even curves of 256 levels give the same bytes as no curves" (seed: u64) {
  set_time_limit(120s)
  var rng = random.new(seed)
  setup = any_setup(edit rng, 120, 8, curves_of(Curve.even(256), Curve.even(256)))
  picture = setup.any_picture(edit rng)
  without = Mapper.new(setup.panel, setup.format, u32(setup.row_size))
  expect setup.mapper.convert(picture) == without.convert(picture)
}
