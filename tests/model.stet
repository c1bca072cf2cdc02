// A slow model of the README's rules, which calls none of the package's code.

import subpixel { Color, Corner, Curves, Panel, Source }

// `x` and `y` are the dot's center on the panel, in twelfths of a pixel.
pub data ModelDot { dot: Int, color: Color, x: Int, y: Int }

// `x` and `y` count pixels inward from the corner.
fn is_cut_by(corner: Corner, x: Int, y: Int) -> Bool {
  match corner {
    :square => false
    :diagonal(size) => x + y < size
    :round(radius) => {
      (across, down) = (F64(radius) - F64(x) - 0.5, F64(radius) - F64(y) - 0.5)
      across > 0.0 and down > 0.0 and (across * across + down * down).sqrt() > F64(radius)
    }
    :steps(counts) => y < counts.size and x < counts[y]
  }
}

pub fn is_cut(panel: Panel, x: Int, y: Int) -> Bool {
  (from_right, from_bottom) = (panel.width - 1 - x, panel.height - 1 - y)
  is_cut_by(panel.corners.top_left, x, y)
    or is_cut_by(panel.corners.top_right, from_right, y)
    or is_cut_by(panel.corners.bottom_left, x, from_bottom)
    or is_cut_by(panel.corners.bottom_right, from_right, from_bottom)
}

pub fn model_lines(panel: Panel) -> List<List<ModelDot>> {
  cell = panel.cell
  var lines = List<List<ModelDot>>()
  for row in 0..panel.height {
    for wire in cell.wires {
      var columns = List.filled_by(panel.width, column => column)
      if wire.direction == :right_to_left { columns.reverse() }
      placed = columns.flat_map(column => wire.dots.map(dot => ModelDot {
        dot,
        color: cell.dots[dot].color,
        x: 12 * column * cell.width + cell.dots[dot].x,
        y: 12 * row * cell.height + cell.dots[dot].y,
      }))

      inside = placed.filter(dot => dot.x < 12 * panel.width and dot.y < 12 * panel.height)
      if inside.is_empty() { continue }
      lines.push(
        inside.filter(
          dot => panel.cut_dots == :zero_filled or not is_cut(panel, dot.x / 12, dot.y / 12)
        )
      )
    }
  }

  lines
}

// Returns how much of each pixel goes to each dot, by trying every dot for every twelfth of a
// pixel.
pub fn model_areas(panel: Panel, dots: [ModelDot]) -> List<Map<(Int, Int), F64>> {
  var areas = List.filled(dots.size, Map<(Int, Int), F64>())
  for color in Color.all {
    rivals = List.filled_by(dots.size, at => at).filter(at => {
      dots[at].color == color and not is_cut(panel, dots[at].x / 12, dots[at].y / 12)
    })

    for y in 0..12 * panel.height {
      for x in 0..12 * panel.width {
        if is_cut(panel, x / 12, y / 12) { continue }
        winners = nearest(dots, rivals, F64(x) + 0.5, F64(y) + 0.5)
        for at in winners {
          areas[at].get_or_insert((x / 12, y / 12), 0.0) += 1.0 / F64(winners.size)
        }
      }
    }
  }

  areas
}

fn nearest(dots: [ModelDot], rivals: [Int], x: F64, y: F64) -> List<Int> {
  var winners = List<Int>(), least = F64.infinity()
  for at in rivals {
    (across, down) = (F64(dots[at].x) - x, F64(dots[at].y) - y)
    distance = across * across + down * down
    if distance < least { winners.clear() }
    if distance <= least { winners.push(at) }
    least = min(least, distance)
  }

  winners
}

// How much of the pixel at `x` and `y` goes to the dot of byte `at`.
data Share { at: u32, x: u16, y: u16, area: u32 }

// `known` has the areas for each arrangement of dots around a pixel that has come up so far.
data Division {
  panel: read Panel,
  dots: [ModelDot],
  shares: List<Share> = [],
  known: Map<List<(Int, Int)>, List<Int>> = Map(),
}

// Returns each dot's weights exactly, by dividing every pixel and rounding in reading order. Unlike
// `model_areas`, it's quick enough for a panel of any size.
pub fn plain_sources(panel: Panel, dots: [ModelDot]) -> List<List<Source>> {
  var sources = List.filled(dots.size, List<Source>())
  for color in Color.all {
    rivals = List.filled_by(dots.size, at => at).filter(at => {
      dots[at].color == color and not is_cut(panel, dots[at].x / 12, dots[at].y / 12)
    })

    var division = Division { panel, dots }, size = 1
    while size < max(panel.width, panel.height) { size *= 2 }
    division.divide_square(rivals, 0, 0, size)
    division.shares.sort_by_int(share => (Int(share.at) << 32) + (Int(share.y) << 16) + share.x)
    for shares in division.shares.chunks_by(share => share.at) {
      sources[shares[0].at] = rounded(shares)
    }
  }

  sources
}

// Divides `size` by `size` pixels, a quarter at a time.
fn Division.divide_square(edit self, rivals: [Int], x: Int, y: Int, size: Int) {
  decreases size

  if x >= @panel.width or y >= @panel.height { return }

  close = close_to_square(@dots, rivals, x, y, size)
  if size > 1 {
    half = size / 2
    for quarter in 0..4 {
      @divide_square(close, x + quarter % 2 * half, y + quarter / 2 * half, half)
    }
  } else if not is_cut(@panel, x, y) {
    centers = close.map(at => (@dots[at].x - 12 * x, @dots[at].y - 12 * y))
    for index, area in @known.get_or_insert_by(centers, () => pixel_areas(@dots, close, x, y)) {
      if area == 0 { continue }
      @shares.push(Share { at: u32(close[index]), x: u16(x), y: u16(y), area: u32(area) })
    }
  }
}

// A pixel is less than 17 twelfths from corner to corner. So no other rival can win any point of
// `size` by `size` of them.
fn close_to_square(dots: [ModelDot], rivals: [Int], x: Int, y: Int, size: Int) -> List<Int> {
  (middle_x, middle_y) = (12 * x + 6 * size, 12 * y + 6 * size)
  var least = Int.max_value()
  for at in rivals {
    least = min(least, dots[at].squared_distance(middle_x, middle_y))
  }

  limit = least.isqrt() + 1 + 17 * size
  rivals.filter(at => dots[at].squared_distance(middle_x, middle_y) <= limit * limit)
}

fn ModelDot.squared_distance(self, x: Int, y: Int) -> Int {
  (@x - x) * (@x - x) + (@y - y) * (@y - y)
}

// Returns how much of a pixel goes to each of the rivals.
fn pixel_areas(dots: [ModelDot], rivals: [Int], x: Int, y: Int) -> List<Int> {
  var areas = List.filled(rivals.size, 0)
  for square in 0..144 {
    winners =
      nearest(dots, rivals, F64(12 * x + square % 12) + 0.5, F64(12 * y + square / 12) + 0.5)
    for index, at in rivals {
      if winners.has(at) { areas[index] += 2520.ceil_div(winners.size) }
    }
  }

  areas
}

// The running total of the weights is the running total of the areas, rounded to the nearest.
fn rounded(shares: [Share]) -> List<Source> {
  total = shares.sum(share => Int(share.area))
  var sources = List<Source>(), covered = 0, given = 0
  for share in shares {
    covered += share.area
    weight = (128 * covered + total / 2) / total - given
    given += weight
    if weight > 0 { sources.push(Source { x: share.x, y: share.y, weight }) }
  }

  sources
}

pub fn panel_lights(curves: Curves, color: Color) -> [u16] {
  match color {
    :red => curves.red.lights
    :green => curves.green.lights
    :blue => curves.blue.lights
  }
}

// Tries each level for a wanted light, which is in 128ths, until they get further from it. Of two
// lights that are equally near it takes the brighter, and of levels with the same light, the
// lowest.
pub fn nearest_level(lights: [u16], wanted: Int) -> u8 {
  var best = 0, least = Int.max_value()
  for level, light in lights {
    miss = (128 * Int(light) - wanted).abs()
    if miss > least { break }
    if miss < least or (miss == least and light > lights[best]) { (best, least) = (level, miss) }
  }

  u8(best)
}
