// A cell repeated across a panel: where its dots fall, and which of them have bytes.

import ./cells { Cell, Color, Dot, Wire, steps_per_pixel }
import ./outlines { Outline }
import ./regions { Interval, Region }

// Whether a dot that's been cut off still has a byte in its line. Most controllers have a
// rectangle of memory whatever the glass's shape, while a chain of LEDs has just the real ones.
pub type CutDots = zero_filled | left_out

// One dot of the panel: its index in the cell, and the pixel that its center lies in.
pub data Site { dot: Int, x: Int, y: Int }

pub data Layout { cell: Cell, outline: Outline, cut_dots: CutDots }

// Returns the place of a cell's dot, in the cell whose top left pixel is at `left` and `top`.
pub fn Layout.site_in_cell(self, dot: Int, left: Int, top: Int) -> Site {
  Dot { x, y, .. } = @cell.dots[dot]
  Site { dot, x: left + x / steps_per_pixel, y: top + y / steps_per_pixel }
}

// Whether a row of the panel is one that a cell's dot falls in.
pub spec fn Layout.is_in_row_of(self, dot: Int, y: Int) -> Bool {
  y >= 0 and @cell.dots.get(dot) is some(shape) and y % @cell.height == shape.y / 12
}

// Returns the center of a site's dot, in twelfths of a pixel from the panel's top left corner.
pub fn Layout.center(self, site: Site) -> (Int, Int) {
  Dot { x, y, .. } = @cell.dots[site.dot]
  (site.x * steps_per_pixel + x % steps_per_pixel, site.y * steps_per_pixel + y % steps_per_pixel)
}

// Returns the pixels that a dot's face reaches into. They may stick out past the panel's edges.
pub fn Layout.face(self, site: Site) -> Region {
  claim result.has_pixels() and @has_face_in(site.dot, site.x, site.y, result)

  Dot { width, height, .. } = @cell.dots[site.dot]
  (x, y) = @center(site)
  Region { columns: extent(x, width), rows: extent(y, height) }
}

// Whether a region has the whole face of the dot whose center is in the pixel at `x` and `y`. The
// sums are in 24ths of a pixel.
pub spec fn Layout.has_face_in(self, dot: Int, x: Int, y: Int, region: Region) -> Bool {
  shape = @cell.dots.get(dot) else return false
  (center_x, center_y) = (24 * x + 2 * (shape.x % 12), 24 * y + 2 * (shape.y % 12))
  24 * region.columns.start <= center_x - shape.width
    and center_x + shape.width <= 24 * region.columns.end
    and 24 * region.rows.start <= center_y - shape.height
    and center_y + shape.height <= 24 * region.rows.end
}

fn extent(center: Int, size: Int) -> Interval {
  half_steps = 2 * steps_per_pixel
  Interval {
    start: (2 * center - size).floor_div(half_steps),
    end: (2 * center + size).ceil_div(half_steps),
  }
}

pub fn Layout.is_cut(self, site: Site) -> Bool { not @outline.has(site.x, site.y) }

// Returns the columns from the first of a cell's dot that's on the panel to the last, in a row that
// the dot falls in.
pub fn Layout.columns_of(self, dot: Int, y: Int) -> Interval {
  claim every column in @outline.columns(y).start..@outline.columns(y).end {
    if column % @cell.width == @cell.dots[dot].x / 12 { result.start <= column < result.end }
  }

  claim result.end <= result.start
    or (@outline.keeps(result.start, y) and result.start % @cell.width == @cell.dots[dot].x / 12)

  (row, x) = (@outline.row(y), @site_in_cell(dot, 0, 0).x)
  Interval {
    start: row.start + (x - row.start).floor_mod(@cell.width),
    end: row.end - (row.end - 1 - x).floor_mod(@cell.width),
  }
}

// Whether any dot of a color is on the panel, which may be smaller than its cell, or cut away.
pub fn Layout.has_color(self, color: Color) -> Bool {
  claim result == any y in 0..@outline.height {
    any x in 0..@outline.width { @outline.keeps(x, y) and @cell.has_dot(color, x, y) }
  }

  for index, dot in @cell.dots {
    invariant every other in @cell.dots[..index] {
      other.color != color or @lacks(other, @outline.height)
    }

    if dot.color != color { continue }
    for y in dot.y / steps_per_pixel..@outline.height by @cell.height {
      invariant y % @cell.height == dot.y / 12 and @lacks(dot, y)

      columns = @columns_of(index, y)
      if not columns.is_empty() { return true }
    }
  }

  false
}

// Whether one of the cell's dots is nowhere on the panel above row `bottom`.
spec fn Layout.lacks(self, dot: Dot, bottom: Int) -> Bool {
  every y in 0..bottom {
    every x in 0..@outline.width {
      not (@outline.keeps(x, y)
        and dot.x / 12 == x % @cell.width
        and dot.y / 12 == y % @cell.height)
    }
  }
}

// Dots beyond the right or bottom edge have no bytes, and those that are cut off may have none.
pub fn Layout.has_byte(self, site: Site) -> Bool {
  @is_within_edges(site) and (@cut_dots is :zero_filled or not @is_cut(site))
}

// The last row of cells may hang over the bottom edge, with lines that aren't there.
pub fn Layout.has_line(self, wire: Wire, top: Int) -> Bool {
  claim result == @shows(wire, top)

  wire.dots.any(dot => @is_within_edges(@site_in_cell(dot, 0, top)))
}

pub spec fn Layout.shows(self, wire: Wire, top: Int) -> Bool {
  wire.dots.any(index => {
    @cell.dots.get(index) is some(dot)
      and dot.x / 12 < @outline.width
      and top + dot.y / 12 < @outline.height
  })
}

fn Layout.is_within_edges(self, site: Site) -> Bool {
  site.x < @outline.width and site.y < @outline.height
}
