// Which of a panel's pixels are left once its corners are cut off.

import ./regions { Interval, Region }

pub const max_side = 65_535

pub type Side = Int where 1 <= it <= max_side

// A cut removes whole pixels, along with the dots whose centers lie in them.
//
// - `diagonal(n)` removes n pixels from the outermost row, n - 1 from the next, and so on.
// - `round(radius)` removes the pixels whose centers are outside a quarter circle.
// - `steps(counts)` says how many pixels each row loses, starting with the outermost.
pub type Corner = square | diagonal(u16) | round(u16) | steps(List<u16>)

pub data Corners {
  top_left: Corner = :square,
  top_right: Corner = :square,
  bottom_left: Corner = :square,
  bottom_right: Corner = :square,
}

pub fn Corners.all(corner: Corner) -> Corners {
  Corners { top_left: corner, top_right: corner, bottom_left: corner, bottom_right: corner }
}

// Whether a corner cuts off the pixel that's `x` columns and `y` rows in from it.
spec fn Corner.cuts(self, x: Int, y: Int) -> Bool {
  match self {
    :square => false
    :diagonal(size) => x + y < size
    :round(radius) => {
      (across, down) = (2 * (radius - x) - 1, 2 * (radius - y) - 1)
      across > 0 and down > 0 and across * across + down * down > 4 * Int(radius) * radius
    }
    :steps(counts) => 0 <= y < counts.size and x < counts[y]
  }
}

// Whether some corner cuts off a pixel of a panel that's `width` by `height`.
pub spec fn Corners.cut(self, width: Int, height: Int, x: Int, y: Int) -> Bool {
  (from_right, from_bottom) = (width - 1 - x, height - 1 - y)
  @top_left.cuts(x, y)
    or @top_right.cuts(from_right, y)
    or @bottom_left.cuts(x, from_bottom)
    or @bottom_right.cuts(from_right, from_bottom)
}

// Returns how many pixels are cut from the row that's `depth` rows from the top or bottom edge.
fn Corner.cut_at(self, depth: u16) -> Int {
  claim result >= 0 and every x: u16 { (x < result) == @cuts(x, depth) }

  match self {
    :square => 0
    :diagonal(size) => max(Int(size) - depth, 0)
    :round(radius) => if depth < radius { round_cut(radius, depth) } else { 0 }
    :steps(counts) => counts.get(depth) else 0
  }
}

// Lengths here are in half pixels, so that each pixel's center is a whole number.
fn round_cut(radius: Int, depth: Int) -> Int {
  proved require 0 <= depth < radius
  claim result >= 0
  claim every x: u16 {
    (across, down) = (2 * (radius - x) - 1, 2 * (radius - depth) - 1)
    (x < result) == (across > 0 and across * across + down * down > 4 * radius * radius)
  }

  rise = 2 * (radius - depth) - 1
  half_chord = (4 * radius * radius - rise * rise).isqrt()
  (2 * radius - half_chord) / 2
}

pub type Outline { pub readonly width: Side, pub readonly height: Side, rows: List<Interval> }
  claim @rows.size == @height and every row in @rows { 0 <= row.start and row.end <= @width }

pub spec fn Outline.columns(self, y: Int) -> Interval { @rows.get(y) else Interval {} }

// Whether a pixel is on the panel, and not cut off.
pub spec fn Outline.keeps(self, x: Int, y: Int) -> Bool { @columns(y).start <= x < @columns(y).end }

// Whether an outline keeps exactly the pixels that no corner cuts off.
pub spec fn Outline.is_cut_by(self, corners: Corners) -> Bool {
  every y in 0..@height {
    every x in 0..@width { @keeps(x, y) == not corners.cut(@width, @height, x, y) }
  }
}

pub fn Outline.new(width: Side, height: Side, corners: Corners) -> Outline {
  claim result.width == width and result.height == height and result.is_cut_by(corners)

  rows = List.filled_by(height, y => {
    (from_top, from_bottom) = (u16(y), u16(height - 1 - y))
    left = max(corners.top_left.cut_at(from_top), corners.bottom_left.cut_at(from_bottom))
    right = max(corners.top_right.cut_at(from_top), corners.bottom_right.cut_at(from_bottom))
    Interval { start: left, end: width - right }
  })

  Outline { width, height, rows }
}

// Returns the panel's rectangle, before any cuts.
pub fn Outline.bounds(self) -> Region {
  Region { columns: Interval { end: @width }, rows: Interval { end: @height } }
}

// Returns the columns of row `y` that are on the panel. A row above or below the panel has none.
pub fn Outline.row(self, y: Int) -> Interval { @rows.get(y) else Interval {} }

pub fn Outline.has(self, x: Int, y: Int) -> Bool { @row(y).has(x) }

// Returns the columns of row `y` that have `margin` pixels of panel all around them.
pub fn Outline.inner_row(self, y: Int, margin: Int) -> Interval {
  claim every other in y - margin..=y + margin {
    @columns(other).start + margin <= result.start and result.end <= @columns(other).end - margin
  }

  var columns = @row(y)
  for other in y - margin..=y + margin { columns = columns.intersection(@row(other)) }
  Interval { start: columns.start + margin, end: columns.end - margin }
}

// Whether each row from `top` up to `bottom` has the same columns as the one `period` rows above.
pub fn Outline.repeats(self, top: Int, bottom: Int, period: Int) -> Bool {
  claim result == every y in top..bottom { @columns(y) == @columns(y - period) }

  for y in top..bottom {
    if @row(y) != @row(y - period) { return false }
  }

  true
}

// Returns the panel's rows from `top` down, for as long as each has the same columns as the one
// `period` rows above.
pub fn Outline.repeating_rows(self, top: Int, period: Int) -> Interval {
  claim every y in result.start..result.end { @columns(y) == @columns(y - period) }

  var end = top
  while end < @height and @row(end) == @row(end - period) { end += 1 }
  Interval { start: top, end }
}
