// The pattern of dots that repeats across a panel, and the order in which they're wired.

// Dots are placed in twelfths of a pixel, so that halves, thirds and quarters are all exact.
pub const steps_per_pixel = 12

// A dot draws on about one cell of the picture at most. In a larger cell than this, most of those
// pixels would get weights too small to store.
pub const max_cell_side = 16

const max_dot_side = max_cell_side * steps_per_pixel

pub type Color = red | green | blue

// `x` and `y` are the dot's center, from the cell's top left corner. All four numbers are in
// twelfths of a pixel. The size is how large the dot looks, and has no effect on its weights.
pub data Dot { color: Color, x: Int, y: Int, width: Int, height: Int }

pub type Direction = left_to_right | right_to_left

// One of the panel's lines, as it passes through a cell. `dots` are indexes into the cell's dots,
// in the order that their bytes are sent, and `direction` is the order that cells are visited in.
pub data Wire { dots: List<Int>, direction: Direction = :left_to_right }

// Each number is the index of a dot, except in `empty_wire`.
pub type CellError =
  | bad_size
  | dot_outside_cell(Int)
  | bad_dot_size(Int)
  | missing_color(Color)
  | empty_wire(Int)
  | unknown_dot(Int)
  | wired_twice(Int)
  | unwired_dot(Int)

CellError is Shown {
  fn text(self) -> Text {
    match self {
      :bad_size => "a cell's sides must be from 1 to {max_cell_side} pixels"
      :dot_outside_cell(dot) => "the center of dot {dot} is outside the cell"
      :bad_dot_size(dot) => "the sides of dot {dot} must be from 1 to {max_dot_side} twelfths"
      :missing_color(color) => "the cell has no {color.name} dot"
      :empty_wire(wire) => "wire {wire} has no dots"
      :unknown_dot(dot) => "dot {dot} is wired, but the cell has no such dot"
      :wired_twice(dot) => "dot {dot} is wired twice"
      :unwired_dot(dot) => "dot {dot} isn't wired"
    }
  }
}

type CellSide = Int where 1 <= it <= max_cell_side

// A checked description. It covers `width` by `height` pixels of the picture.
pub type Cell {
  pub readonly width: CellSide,
  pub readonly height: CellSide,
  pub readonly dots: List<Dot>,
  pub readonly wires: List<Wire>,
}
  claim has_every_color(@dots)
  claim every dot in @dots { is_well_placed(dot, @width, @height) }
  claim wires_each_dot_once(@wires, @dots.size)

// Whether a pixel has a dot of a color, where the cell repeats from the top left corner.
pub spec fn Cell.has_dot(self, color: Color, x: Int, y: Int) -> Bool {
  @dots.any(dot => dot.color == color and dot.x / 12 == x % @width and dot.y / 12 == y % @height)
}

spec fn has_every_color(dots: [Dot]) -> Bool {
  dots.any(dot => dot.color == :red)
    and dots.any(dot => dot.color == :green)
    and dots.any(dot => dot.color == :blue)
}

spec fn wires_each_dot_once(wires: [Wire], dot_count: Int) -> Bool {
  has_each_dot_once(wires.flat_map(wire => wire.dots), dot_count)
}

spec fn has_each_dot_once(wired: [Int], dot_count: Int) -> Bool {
  (every dot in wired { 0 <= dot < dot_count })
    and (every dot in 0..dot_count { wired.count(other => other == dot) == 1 })
}

spec fn is_well_placed(dot: Dot, width: Int, height: Int) -> Bool {
  0 <= dot.x < 12 * width
    and 0 <= dot.y < 12 * height
    and 1 <= dot.width <= 192
    and 1 <= dot.height <= 192
}

// `wires` has one item for each of the panel's lines that passes through the cell, in the order
// that those lines are sent.
pub fn Cell.new(width: Int, height: Int, take dots: List<Dot>, take wires: List<Wire>) -> Cell
    fails CellError {
  claim succeeds
    == (1 <= width <= 16
      and 1 <= height <= 16
      and (every dot in old dots { is_well_placed(dot, width, height) })
      and has_every_color(old dots)
      and (every wire in old wires { wire.dots.size > 0 })
      and wires_each_dot_once(old wires, (old dots).size))
  claim if succeeds {
    result.width == width
      and result.height == height
      and result.dots == old dots
      and result.wires == old wires
  }

  if not (1 <= width <= max_cell_side and 1 <= height <= max_cell_side) { fail :bad_size }
  check_places(dots, width, height)
  check_color(dots, :red)
  check_color(dots, :green)
  check_color(dots, :blue)
  if wires.find_where(wire => wire.dots.is_empty()) is some(wire) { fail :empty_wire(wire) }
  check_wiring(wires.flat_map(wire => wire.dots), dots.size)
  Cell { width, height, dots, wires }
}

fn check_places(dots: [Dot], width: CellSide, height: CellSide) fails CellError {
  for index, dot in dots {
    if not (0 <= dot.x < width * steps_per_pixel and 0 <= dot.y < height * steps_per_pixel) {
      fail :dot_outside_cell(index)
    }

    if not (1 <= dot.width <= max_dot_side and 1 <= dot.height <= max_dot_side) {
      fail :bad_dot_size(index)
    }
  }
}

fn check_color(dots: [Dot], color: Color) fails CellError {
  if not dots.any(dot => dot.color == color) { fail :missing_color(color) }
}

fn check_wiring(wired: [Int], dot_count: Size) fails CellError {
  claim succeeds == has_each_dot_once(wired, dot_count)

  var is_wired = List.filled(dot_count, false)
  for at, dot in wired {
    invariant every known in 0..dot_count {
      wired[..at].count(other => other == known) == Int(is_wired[known])
    }

    if not (0 <= dot < dot_count) { fail :unknown_dot(dot) }
    if is_wired[dot] { fail :wired_twice(dot) }
    is_wired[dot] = true
  }

  if is_wired.find(false) is some(dot) { fail :unwired_dot(dot) }
}
