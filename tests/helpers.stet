// The panels and pictures that tests share, and the plain conversion that the vector code has to
// match.

import random { Rng }
import subpixel {
  Cell, Color, Corner, Corners, Curve, Curves, CutDots, Direction, Dot, Format, Mapper, Panel, Rect,
  Source, Vectors, Wire,
}
import ../patterns
import ./model { nearest_level, panel_lights }

pub data Setup { panel: Panel, format: Format, row_size: Int, curves: Curves?, mapper: Mapper }

// Returns a mapper for a panel of up to the given size, with any cell, corners, format and vectors.
pub fn any_setup(edit rng: Rng, max_width: Int, max_height: Int, curves: Curves? = none) -> Setup {
  loop {
    panel = any_panel(edit rng, max_width, max_height)
    format = Format.all[rng.below(4)]
    row_size = panel.width * format.name.size + rng.below(2) * rng.below(9)
    vectors = Vectors.all[rng.below(2)]
    mapper = Mapper.new(panel, format, u32(row_size), vectors, curves) catch :missing_color(_) {
      continue
    }

    return Setup { panel, format, row_size, curves, mapper }
  }
}

// It may have no dot of some color.
pub fn any_panel(edit rng: Rng, max_width: Int, max_height: Int) -> Panel {
  (width, height) = (1 + rng.below(max_width), 1 + rng.below(max_height))
  corners = Corners {
    top_left: any_corner(edit rng, width, height),
    top_right: any_corner(edit rng, width, height),
    bottom_left: any_corner(edit rng, width, height),
    bottom_right: any_corner(edit rng, width, height),
  }

  Panel { cell: any_cell(edit rng), width, height, corners, cut_dots: CutDots.all[rng.below(2)] }
}

fn any_corner(edit rng: Rng, width: Int, height: Int) -> Corner {
  match rng.below(9) {
    0 => :diagonal(u16(rng.below(7)))
    1 => :round(u16(rng.below(10)))
    2 => :steps(List.filled_by(rng.below(6), _ => u16(rng.below(9))))
    3 => :diagonal(u16(rng.below(min(width, height) + 2)))
    4 => :round(u16(rng.below(max(width, height) + 2)))
    5 => :steps(any_ledges(edit rng, width, height))
    else => :square
  }
}

// Returns steps with long straight sides, which often leave just a sliver of the panel, or nothing.
fn any_ledges(edit rng: Rng, width: Int, height: Int) -> List<u16> {
  var counts = List<u16>()
  for _ in 0..1 + rng.below(3) {
    count = if rng.below(2) == 0 { rng.below(width) } else { max(width - rng.below(4), 0) }
    counts.grow_by(1 + rng.below(height), u16(count))
  }

  counts
}

pub fn any_cell(edit rng: Rng) -> Cell {
  if rng.below(4) == 0 {
    return [patterns.stripe(), patterns.pentile(), patterns.delta()][rng.below(3)]
  }

  max_side = if rng.below(8) == 0 { 16 } else { 3 }
  (width, height) = (1 + rng.below(max_side), 1 + rng.below(max_side))

  // Dots on a coarse grid often tie for a point.
  grid = [1, 2, 6][rng.below(3)]
  count = 3 + rng.below(if rng.below(4) == 0 { 20 } else { 5 })

  // A dot's face may reach across many cells.
  max_size = if rng.below(6) == 0 { 192 } else { 20 }
  dots = List.filled_by(count, index => Dot {
    color: Color.all[if index < 3 { index } else { rng.below(3) }],
    x: rng.below(12 * width / grid) * grid,
    y: rng.below(12 * height / grid) * grid,
    width: 1 + rng.below(max_size),
    height: 1 + rng.below(max_size),
  })

  var order = List.filled_by(count, index => index), wires = List<Wire>()
  rng.shuffle(edit order)
  while not order.is_empty() {
    start = rng.below(2) * rng.below(order.size)
    wires.push(Wire { dots: order.split_off(start), direction: Direction.all[rng.below(2)] })
  }

  Cell.new(width, height, dots, wires)
}

pub fn stripes(width: Int, height: Int = 1) -> Panel {
  Panel { cell: patterns.stripe(), width, height }
}

// One row of stripes, wired from its last dot to its first.
pub fn backward_stripes(width: Int) -> Panel {
  wire = Wire { dots: [2, 1, 0], direction: :right_to_left }
  Panel { cell: Cell.new(1, 1, patterns.stripe().dots, [wire]), width, height: 1 }
}

// Returns a cell whose dots are all at one place, in its first column. The first `reds` are red.
pub fn stacked_cell(width: Int = 1, height: Int = 1, y: Int = 6, reds: Int = 1) -> Cell {
  colors = List.filled(reds, Color.red) + [:green, :blue]
  dots = colors.map(color => Dot { color, x: 6, y, width: 4, height: 4 })
  Cell.new(width, height, dots, [Wire { dots: List.filled_by(dots.size, dot => dot) }])
}

// Each color has a row of its own, so one row of pixels lacks two of them.
pub fn banded_cell() -> Cell {
  dots = Color.all.map(color => Dot { color, x: 6, y: 12 * Int(color) + 6, width: 8, height: 8 })
  Cell.new(1, 3, dots, [Wire { dots: [0, 1, 2] }])
}

// A wedge that has red dots only in its top row. Each draws on a column of a different length.
pub fn comb(side: Int) -> Panel {
  cuts = List.filled_by(side, y => u16(if y > 0 and y % 3 == 0 { side } else { y }))
  Panel {
    cell: banded_cell(),
    width: side,
    height: side,
    corners: Corners { top_left: :steps(cuts) },
  }
}

// Only the blue rows are cut, on a slant. The last dot of each draws on a long diagonal strip.
pub fn slanting(side: Int) -> Panel {
  dots = Color.all.map(color => Dot { color, x: 6, y: 12 * Int(color) + 6, width: 3, height: 10 })
  cuts = List.filled_by(side, y => u16(if y % 3 == 2 { y } else { 0 }))
  Panel {
    cell: Cell.new(1, 3, dots, List.filled_by(3, dot => Wire { dots: [dot] })),
    width: side,
    height: side,
    corners: Corners { top_right: :steps(cuts) },
  }
}

// Returns a panel where just one color's rows are cut, on slants at one or both sides. Each slant
// may run either way, or turn partway down. The dots at its edge draw on pixels far across and
// down.
pub fn any_slanted_panel(edit rng: Rng, side: Int) -> Panel {
  (width, height) = (1 + rng.below(2), 2 + rng.below(2))
  rare = rng.below(3)
  dots = List.filled_by(3, index => Dot {
    color: Color.all[index],
    x: rng.below(12 * width),
    y: if index == rare { rng.below(12) } else { 12 + rng.below(12 * (height - 1)) },
    width: 3,
    height: 10,
  })

  groups: List<List<Int>> = if rng.below(2) == 0 { [[0, 1, 2]] } else { [[0], [1], [2]] }
  wires = groups.map(group => Wire { dots: group, direction: Direction.all[rng.below(2)] })
  left_depth = [0, side / 3, side][rng.below(3)]
  corners = Corners {
    top_left: any_slant(edit rng, side, left_depth, height),
    top_right: any_slant(edit rng, side, side - left_depth, height),
  }

  cell = Cell.new(width, height, dots, wires)
  Panel { cell, width: side, height: side, corners, cut_dots: CutDots.all[rng.below(2)] }
}

// Cuts up to `depth` pixels from the first of every `period` rows.
fn any_slant(edit rng: Rng, side: Int, depth: Int, period: Int) -> Corner {
  turn = [0, side, rng.below(side)][rng.below(3)]
  is_notch = rng.below(2) == 0
  :steps(List.filled_by(side, y => {
    slope = (y - turn).abs() * depth / side
    u16(if y % period != 0 { 0 } else if is_notch { depth - slope } else { slope })
  }))
}

pub fn any_curves(edit rng: Rng) -> Curves {
  picture = any_curve(edit rng, 256)
  panel = List.filled_by(3, _ => {
    levels = [2, 256, 2 + rng.below(255)][rng.below(3)]
    if rng.below(4) == 0 { copy picture } else { any_curve(edit rng, levels) }
  })

  Curves.new(picture, panel[0], panel[1], panel[2])
}

// In a narrow range, neighbors are often equal, and wanted lights often tie or are out of reach.
fn any_curve(edit rng: Rng, levels: Int) -> Curve {
  if rng.below(4) == 0 {
    return if rng.below(2) == 0 { Curve.srgb(levels) } else { Curve.even(levels) }
  }

  range = [1, 20, 600, 30_000, 65_535][rng.below(5)]
  black = [0, rng.below(65_536 - range), 65_535 - range][rng.below(3)]
  between = List.filled_by(levels - 2, _ => black + rng.below(range + 1))
  Curve.new([black] + between.sorted() + [black + range])
}

// The padding after the last row is left off, so that reading it would panic.
pub fn Setup.any_picture(self, edit rng: Rng) -> List<u8> {
  List.filled_by(@pixel_at(@panel.width, @panel.height - 1), _ => u8(rng.below(256)))
}

// It may be empty, or stick out past any edge.
pub fn any_rect(edit rng: Rng, panel: Panel) -> Rect {
  (width, height) = if rng.below(2) == 0 { (4, 4) } else { (panel.width + 4, panel.height + 4) }
  Rect {
    x: rng.below(panel.width + 4) - 3,
    y: rng.below(panel.height + 4) - 3,
    width: rng.below(width),
    height: rng.below(height),
  }
}

pub fn Setup.scribble(self, rect: Rect, edit picture: [u8], edit rng: Rng) {
  for y in max(rect.y, 0)..min(rect.y + rect.height, @panel.height) {
    (left, right) = (max(rect.x, 0), min(rect.x + rect.width, @panel.width))
    for at in @pixel_at(left, y)..@pixel_at(right, y) { picture[at] = u8(rng.below(256)) }
  }
}

pub fn Setup.black_picture(self) -> List<u8> {
  List.filled(@pixel_at(@panel.width, @panel.height - 1), u8(0))
}

pub fn Setup.any_patch(self, rect: Rect, edit rng: Rng) -> List<u8> {
  List.filled_by(rect.width * rect.height * @format.name.size, _ => u8(rng.below(256)))
}

// Draws a patch on a picture, one byte at a time.
pub fn Setup.draw(self, rect: Rect, pixels: [u8], edit picture: [u8]) {
  size = @format.name.size
  for at, byte in pixels {
    (x, y) = (rect.x + at / size % rect.width, rect.y + at / size / rect.width)
    if 0 <= x < @panel.width and 0 <= y < @panel.height {
      picture[@pixel_at(x, y) + at % size] = byte
    }
  }
}

// A format's name has a letter for each byte of a pixel.
pub fn Setup.pixel_at(self, x: Int, y: Int) -> Int { y * @row_size + x * @format.name.size }

pub fn Setup.channel(self, color: Color) -> Int {
  @format.name.find(color.name[0]) else panic("each format has each color")
}

// Returns one dot's byte.
pub fn Setup.blend(self, sources: [Source], color: Color, picture: [u8]) -> u8 {
  channel = @channel(color)
  if @curves is some(curves) {
    if sources.is_empty() { return 0 }
    wanted = sources.sum(source => {
      source.weight * curves.picture.lights[picture[@pixel_at(source.x, source.y) + channel]]
    })

    return nearest_level(panel_lights(curves, color), wanted)
  }

  total = sources.sum(source => source.weight * picture[@pixel_at(source.x, source.y) + channel])
  u8((total + 64) / 128)
}

// Converts one dot at a time, from the weights that the mapper reports.
pub fn Setup.plain_convert(self, picture: [u8]) -> List<u8> {
  List.filled_by(@mapper.data_size(), at => {
    dot = @mapper.dot_at(at) else panic("each byte has a dot")
    @blend(dot.sources, dot.color, picture)
  })
}
