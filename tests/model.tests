// Compares the package with a slow model of the README's rules, which calls none of its code.

import random
import subpixel { Color, Corner, Corners, Mapper, Panel, Source }
import ./helpers { any_panel, any_setup }
import ../patterns

// `x` and `y` are the dot's center on the panel, in twelfths of a pixel.
data ModelDot { dot: Int, color: Color, x: Int, y: Int }

// `x` and `y` count pixels inward from the corner.
fn is_cut_by(corner: Corner, x: Int, y: Int) -> Bool {
  match corner {
    :square => false
    :diagonal(size) => x + y < size
    :round(radius) => {
      (across, down) = (F64(radius) - F64(x) - 0.5, F64(radius) - F64(y) - 0.5)
      across > 0.0 and down > 0.0 and (across * across + down * down).sqrt() > F64(radius)
    }
    :steps(counts) => y < counts.size and x < counts[y]
  }
}

fn is_cut(panel: Panel, x: Int, y: Int) -> Bool {
  (from_right, from_bottom) = (panel.width - 1 - x, panel.height - 1 - y)
  is_cut_by(panel.corners.top_left, x, y)
    or is_cut_by(panel.corners.top_right, from_right, y)
    or is_cut_by(panel.corners.bottom_left, x, from_bottom)
    or is_cut_by(panel.corners.bottom_right, from_right, from_bottom)
}

fn model_lines(panel: Panel) -> List<List<ModelDot>> {
  cell = panel.cell
  var lines = List<List<ModelDot>>()
  for row in 0..panel.height {
    for wire in cell.wires {
      var columns = List.filled_by(panel.width, column => column)
      if wire.direction == :right_to_left { columns.reverse() }
      placed = columns.flat_map(column => wire.dots.map(dot => ModelDot {
        dot,
        color: cell.dots[dot].color,
        x: 12 * column * cell.width + cell.dots[dot].x,
        y: 12 * row * cell.height + cell.dots[dot].y,
      }))

      inside = placed.filter(dot => dot.x < 12 * panel.width and dot.y < 12 * panel.height)
      if inside.is_empty() { continue }
      lines.push(
        inside.filter(
          dot => panel.cut_dots == :zero_filled or not is_cut(panel, dot.x / 12, dot.y / 12)
        )
      )
    }
  }

  lines
}

// Returns how much of each pixel goes to each dot, by trying every dot for every twelfth of a
// pixel.
fn model_areas(panel: Panel, dots: [ModelDot]) -> List<Map<(Int, Int), F64>> {
  var areas = List.filled(dots.size, Map<(Int, Int), F64>())
  for color in Color.all {
    rivals = List.filled_by(dots.size, at => at).filter(at => {
      dots[at].color == color and not is_cut(panel, dots[at].x / 12, dots[at].y / 12)
    })

    for y in 0..12 * panel.height {
      for x in 0..12 * panel.width {
        if is_cut(panel, x / 12, y / 12) { continue }
        winners = nearest(dots, rivals, F64(x) + 0.5, F64(y) + 0.5)
        for at in winners {
          areas[at].get_or_insert((x / 12, y / 12), 0.0) += 1.0 / F64(winners.size)
        }
      }
    }
  }

  areas
}

fn nearest(dots: [ModelDot], rivals: [Int], x: F64, y: F64) -> List<Int> {
  var winners = List<Int>(), least = F64.infinity()
  for at in rivals {
    (across, down) = (F64(dots[at].x) - x, F64(dots[at].y) - y)
    distance = across * across + down * down
    if distance < least { winners.clear() }
    if distance <= least { winners.push(at) }
    least = min(least, distance)
  }

  winners
}

// Returns each dot's weights exactly, by dividing every pixel and rounding in reading order.
fn plain_sources(panel: Panel, dots: [ModelDot]) -> List<List<Source>> {
  var areas = List.filled(dots.size, Map<(Int, Int), Int>())
  for color in Color.all {
    rivals = List.filled_by(dots.size, at => at).filter(at => {
      dots[at].color == color and not is_cut(panel, dots[at].x / 12, dots[at].y / 12)
    })

    for y in 0..panel.height {
      for x in 0..panel.width {
        if is_cut(panel, x, y) { continue }
        close = close_to_pixel(dots, rivals, x, y)
        for square in 0..144 {
          winners =
            nearest(dots, close, F64(12 * x + square % 12) + 0.5, F64(12 * y + square / 12) + 0.5)
          for at in winners {
            areas[at].get_or_insert((x, y), 0) += 2520.ceil_div(winners.size)
          }
        }
      }
    }
  }

  areas.map(rounded)
}

// A pixel is less than 17 twelfths from corner to corner, so no other rival can win any of it.
fn close_to_pixel(dots: [ModelDot], rivals: [Int], x: Int, y: Int) -> List<Int> {
  distances = rivals.map(
    at => F64((dots[at].x - 12 * x - 6).pow(2) + (dots[at].y - 12 * y - 6).pow(2)).sqrt()
  )
  least = distances.min() else panic("each color has a dot")
  var close = List<Int>()
  for index, at in rivals {
    if distances[index] <= least + 17.0 { close.push(at) }
  }

  close
}

// The running total of the weights is the running total of the areas, rounded to the nearest.
fn rounded(areas: Map<(Int, Int), Int>) -> List<Source> {
  total = areas.values().sum()
  var sources = List<Source>(), covered = 0, given = 0
  for (x, y), area in areas {
    covered += area
    weight = (128 * covered + total / 2) / total - given
    given += weight
    if weight > 0 { sources.push(Source { x, y, weight }) }
  }

  sources
}

test "each byte belongs to the dot that the wiring puts there" (seed: u64) {
  var rng = random.new(seed)
  setup = any_setup(edit rng, 60, 8)
  lines = model_lines(setup.panel)
  expect setup.mapper.lines().map(span => span.end - span.start) == lines.map(line => line.size)

  dots = lines.flat_map(line => line)
  expect setup.mapper.data_size() == dots.size
  expect setup.mapper.dot_at(-1) is none and setup.mapper.dot_at(dots.size) is none
  for at, dot in dots {
    found = setup.mapper.dot_at(at) else panic("each byte has a dot")
    expect (found.dot, found.color, found.x, found.y)
      == (dot.dot, dot.color, dot.x / 12, dot.y / 12)
  }
}

test "each weight is the dot's share of that pixel, rounded, and they add up to one" (seed: u64) {
  set_time_limit(120s)
  var rng = random.new(seed)
  setup = any_setup(edit rng, 12, 10)
  dots = model_lines(setup.panel).flat_map(line => line)
  for at, areas in model_areas(setup.panel, dots) {
    sources = setup.mapper.dot_at(at)?.sources else panic("each byte has a dot")
    is_missing = is_cut(setup.panel, dots[at].x / 12, dots[at].y / 12)
    expect sources.sum(source => source.weight) == if is_missing { 0 } else { 128 }
    expect sources.all(source => areas.has((source.x, source.y)))

    var total = 0.0
    for _, area in areas { total += area }
    for (x, y), area in areas {
      weight = sources.filter(source => (source.x, source.y) == (x, y)).sum(source => source.weight)
      expect (F64(weight) - 128.0 * area / total).abs() < 1.0
    }
  }
}

fn expect_plain_weights(panel: Panel, mapper: Mapper) {
  dots = model_lines(panel).flat_map(line => line)
  for at, sources in plain_sources(panel, dots) { expect mapper.dot_at(at)?.sources == sources }
}

test "the weights are exactly those that dividing every pixel gives" (seed: u64) {
  set_time_limit(120s)
  var rng = random.new(seed)
  (max_width, max_height) = [(40, 10), (10, 40), (22, 22)][rng.below(3)]
  setup = any_setup(edit rng, max_width, max_height)
  expect_plain_weights(setup.panel, setup.mapper)
}

// The work on a row of cells is reused for the next, while the outline around it stays the same.
// Beside a deep cut, a pixel's nearest dot can be many rows away, so "around" has to reach as far.
test "a sliver beside a deep cut gives its light to the nearest dots, however far they are" {
  set_time_limit(120s)
  (height, depth) = each((16, 12), (12, 8), (40, 30), (41, 33))
  cut = Corner.steps(List.filled(depth, each(u16(4), 5)))
  corners = each(
    Corners { top_left: cut },
    Corners { top_right: cut },
    Corners { bottom_left: cut },
    Corners { bottom_right: cut },
  )

  panel = Panel { cell: patterns.delta(), width: 6, height, corners }
  expect_plain_weights(panel, Mapper.new(panel))
}

test "a sliver between two wide parts gives its light to the nearer one" {
  set_time_limit(120s)
  cut = Corner.steps(List.filled(each(2, 3), u16(0)) + List.filled(each(1..30), u16(5)))
  panel = Panel {
    cell: patterns.delta(),
    width: 6,
    height: 36,
    corners: Corners { top_right: cut },
  }

  expect_plain_weights(panel, Mapper.new(panel))
}

test "a panel is refused just if it has no dot of some color" (seed: u64) {
  var rng = random.new(seed)
  panel = any_panel(edit rng, 8, 8)
  dots = model_lines(panel).flat_map(line => line)
  left = dots.filter(dot => not is_cut(panel, dot.x / 12, dot.y / 12))
  if Color.all.first_where(color => left.all(dot => dot.color != color)) is some(missing) {
    expect Mapper.new(panel) fails :missing_color(named) and named == missing
  } else {
    expect Mapper.new(panel) succeeds
  }
}

test "the shuffles give the same bytes as a plain conversion" (seed: u64) {
  var rng = random.new(seed)
  setup = any_setup(edit rng, 120, 8)
  picture = setup.any_picture(edit rng)
  plain = setup.plain_convert(picture)
  expect setup.mapper.convert(picture) == plain

  // These have to write every byte, including the zeros.
  var data = plain.map(byte => ~byte), shared = copy data
  setup.mapper.convert_into(picture, edit data)
  setup.mapper.convert_in_parallel(picture, edit shared)
  expect data == plain and shared == plain
}
