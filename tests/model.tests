// Compares the package with the slow model.

import random
import subpixel { Corners, Mapper }
import ./helpers { any_cell, any_panel, any_setup, stacked_cell }
import ../patterns

test "each byte belongs to the dot that the wiring puts there" (seed: u64) {
  var rng = random.new(seed)
  setup = any_setup(edit rng, 60, 8)
  lines = model_lines(setup.panel)
  expect setup.mapper.lines().map(span => span.end - span.start) == lines.map(line => line.size)

  dots = lines.flat_map(line => line)
  expect setup.mapper.data_size() == dots.size
  expect setup.mapper.dot_at(-1) is none and setup.mapper.dot_at(dots.size) is none
  for at, dot in dots {
    found = setup.mapper.dot_at(at) else panic("each byte has a dot")
    expect (found.dot, found.color, found.x, found.y)
      == (dot.dot, dot.color, dot.x / 12, dot.y / 12)
  }
}

test "each weight is the dot's share of that pixel, rounded, and they add up to one" (seed: u64) {
  set_time_limit(120s)
  var rng = random.new(seed)
  setup = any_setup(edit rng, 12, 10)
  dots = model_lines(setup.panel).flat_map(line => line)
  for at, areas in model_areas(setup.panel, dots) {
    sources = setup.mapper.dot_at(at)?.sources else panic("each byte has a dot")
    is_missing = is_cut(setup.panel, dots[at].x / 12, dots[at].y / 12)
    expect sources.sum(source => source.weight) == if is_missing { 0 } else { 128 }
    expect sources.all(source => areas.has((source.x, source.y)))

    var total = 0.0
    for _, area in areas { total += area }
    for (x, y), area in areas {
      weight = sources.filter(source => (source.x, source.y) == (x, y)).sum(source => source.weight)
      expect (F64(weight) - 128.0 * area / total).abs() < 1.0
    }
  }
}

fn expect_plain_weights(panel: Panel, mapper: Mapper) {
  dots = model_lines(panel).flat_map(line => line)
  for at, sources in plain_sources(panel, dots) { expect mapper.dot_at(at)?.sources == sources }
}

test "the weights are exactly those that dividing every pixel gives" (seed: u64) {
  set_time_limit(120s)
  var rng = random.new(seed)
  (max_width, max_height) = [(40, 10), (10, 40), (22, 22)][rng.below(3)]
  setup = any_setup(edit rng, max_width, max_height)
  expect_plain_weights(setup.panel, setup.mapper)
}

// The work on a row of cells is reused for the next, while the outline around it stays the same.
// Beside a deep cut, a pixel's nearest dot can be many rows away, so "around" has to reach as far.
test "a sliver beside a deep cut gives its light to the nearest dots, however far they are" {
  set_time_limit(120s)
  (height, depth) = each((16, 12), (12, 8), (40, 30), (41, 33))
  cut = Corner.steps(List.filled(depth, each(u16(4), 5)))
  corners = each(
    Corners { top_left: cut },
    Corners { top_right: cut },
    Corners { bottom_left: cut },
    Corners { bottom_right: cut },
  )

  panel = Panel { cell: patterns.delta(), width: 6, height, corners }
  expect_plain_weights(panel, Mapper.new(panel))
}

test "a sliver between two wide parts gives its light to the nearer one" {
  set_time_limit(120s)
  cut = Corner.steps(List.filled(each(2, 3), u16(0)) + List.filled(each(1..30), u16(5)))
  panel = Panel {
    cell: patterns.delta(),
    width: 6,
    height: 36,
    corners: Corners { top_right: cut },
  }

  expect_plain_weights(panel, Mapper.new(panel))
}

// Along a straight side, no pixel of this cell loses a dot, so nothing says how far to look.
test "a cut is noticed from as far away as its dots would have drawn" {
  set_time_limit(120s)
  cell = stacked_cell(1, 16, y: 12 * each(0, 4, 6, 9, 11, 15) + 6)
  cut = Corner.steps(List.filled(each(1..18), u16(1)))
  corners = each(Corners { top_left: cut }, Corners { bottom_left: cut })
  panel = Panel { cell, width: 2, height: 96, corners }
  expect_plain_weights(panel, Mapper.new(panel))
}

test "a pixel finds a dot that's hundreds of rows away" {
  set_time_limit(120s)
  corners = Corners { top_right: :steps(List.filled(600, u16(1))) }
  panel = Panel { cell: patterns.delta(), width: 2, height: 602, corners }
  expect_plain_weights(panel, Mapper.new(panel))
}

// The rows' dots may lie far to either side, with many that are nearly as near as each other.
test "the weights are exact however ragged the sides are" (seed: u64) {
  set_time_limit(120s)
  var rng = random.new(seed)
  (width, height) = (1 + rng.below(50), 1 + rng.below(50))
  sides = List.filled_by(2, _ => {
    teeth = List.filled_by(1 + rng.below(17), _ => u16(rng.below(2) * rng.below(width + 2)))
    Corner.steps(List.filled_by(height, y => teeth[y % teeth.size]))
  })

  corners = Corners { top_left: sides[0], bottom_right: sides[1] }
  panel = Panel { cell: any_cell(edit rng), width, height, corners }
  expect_plain_weights(panel, Mapper.new(panel) catch :missing_color(_) { return })
}

// A square's area is 2,520, so the last of these leaves less than one for each dot.
test "any number of dots can tie for a point, and each gets the light" {
  set_time_limit(120s)
  mapper = Mapper.new(Panel { cell: stacked_cell(reds: each(2, 11, 2521)), width: 1, height: 1 })
  data = mapper.convert([10, 20, 30])
  expect data == List.filled(data.size - 2, u8(10)) + [20, 30]
}

test "a panel is refused just if it has no dot of some color" (seed: u64) {
  var rng = random.new(seed)
  panel = any_panel(edit rng, 8, 8)
  dots = model_lines(panel).flat_map(line => line)
  left = dots.filter(dot => not is_cut(panel, dot.x / 12, dot.y / 12))
  if Color.all.first_where(color => left.all(dot => dot.color != color)) is some(missing) {
    expect Mapper.new(panel) fails :missing_color(named) and named == missing
  } else {
    expect Mapper.new(panel) succeeds
  }
}

test "the weights are exact on a panel that even the largest cell repeats across" (seed: u64) {
  set_time_limit(120s)
  var rng = random.new(seed)
  (max_width, max_height) = [(150, 24), (24, 150), (70, 70)][rng.below(3)]
  setup = any_setup(edit rng, max_width, max_height)
  expect_plain_weights(setup.panel, setup.mapper)
}
