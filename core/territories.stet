// Shares the picture among the dots. Each point on the panel gives its red to the nearest red dot
// that exists, and likewise its green and blue. A dot's territory is all the points that it gets.

part proofs/territories

import ./cells { Cell, Color, steps_per_pixel }
import ./finders { Finder }
import ./kernels { Portion }
import ./layouts { Layout, Site }
import ./outlines { Corners, Outline }
import ./regions { Interval }

// A pixel is measured as 12 by 12 small squares. This is the area of one, which divides evenly
// among up to ten dots that tie for it.
const square_area = 2520

// A portion of a pixel, with the dot that gets it. `x` and `y` are that dot's pixel. Once a gift is
// kept with a row of cells, `y` is from the top of that row.
data Gift { x: Int, y: Int, dot: Int, portion: Portion }

// The areas that dots get from a pixel, by their centers as measured from its top left corner. The
// same few arrangements come up all along an outline.
type KnownSplits = Map<List<(Int, Int)>, List<Int>>

// The territories of all of a panel's dots. A pixel divides as it would on an endless panel, unless
// a dot that would get some of it is missing. Only those pixels are divided again.
pub type Territories {
  pub readonly layout: read Layout,

  // By the dot's index in the cell.
  pub readonly regular: List<List<Portion>>,

  // No regular portion is more than this many columns or rows from its dot.
  pub readonly reach: Int,

  // What the pixels that are divided again give. There's a list for each row of cells, in order of
  // the column and index of the dot, and then in reading order.
  gifts: List<List<Gift>>,
}
  claim @reach >= 0 and every portions in @regular {
    every portion in portions { is_within(portion, @reach) }
  }
  claim are_sound(@gifts, @layout) and every row in @gifts { are_sorted(row) }

// Whether a row of cells starts at this row of pixels.
pub spec fn Territories.is_top(self, top: Int) -> Bool {
  top >= 0 and top == top / @layout.cell.height * @layout.cell.height
}

spec fn Territories.gifts_at(self, top: Int) -> [Gift] {
  if @gifts.get(top / @layout.cell.height) is some(row) { row } else { [] }
}

// Whether a dot may draw on the pixel that's `dx` and `dy` from its own. That has to be close by
// and on the panel, or else a gift. `y` is from `top`, where the dot's row of cells starts.
pub spec fn Territories.may_use(self, top: Int, x: Int, y: Int, dx: Int, dy: Int) -> Bool {
  (-@reach <= dx <= @reach
      and -@reach <= dy <= @reach
      and @layout.outline.keeps(x + dx, top + y + dy))
    or @gifts_at(top)
      .any(gift => gift.x == x and gift.y == y and gift.portion.dx == dx and gift.portion.dy == dy)
}

pub spec fn Territories.allows(self, site: Site, portions: [Portion]) -> Bool {
  y = site.y % @layout.cell.height
  every portion in portions { @may_use(site.y - y, site.x, y, portion.dx, portion.dy) }
}

// Whether a row of cells has the same gifts as the one above, and the same outline around it.
pub spec fn Territories.repeats_at(self, top: Int) -> Bool {
  height = @layout.cell.height
  top >= height
    and @gifts_at(top) == @gifts_at(top - height)
    and every y in top - @reach..top + height + @reach {
      @layout.outline.columns(y) == @layout.outline.columns(y - height)
    }
}

// Whether some columns of a row of cells have no gifts, and are well inside the outline.
pub spec fn Territories.is_inner(self, top: Int, left: Int, right: Int) -> Bool {
  (every gift in @gifts_at(top) { not (left <= gift.x < right) })
    and every y in top - @reach..top + @layout.cell.height + @reach {
      @layout.outline.columns(y).start + @reach <= left
        and right <= @layout.outline.columns(y).end - @reach
    }
}

pub spec fn Territories.is_cut_off(self, top: Int, left: Int, right: Int) -> Bool {
  every y in top..top + @layout.cell.height {
    columns = @layout.outline.columns(y)
    min(right, columns.end) <= max(left, columns.start)
  }
}

pub spec fn Territories.is_stretch(self, top: Int, cells: Interval) -> Bool {
  (left, right) = (cells.start * @layout.cell.width, cells.end * @layout.cell.width)
  cells.start < cells.end
    and (cells.end == cells.start + 1
      or @is_cut_off(top, left, right)
      or @is_inner(top, left, right))
}

// The panel must have a dot of each color.
pub fn Territories.new(layout: Layout) -> Territories {
  claim result.layout == layout

  regular = regular_territories(layout.cell)
  reach = regular.flat_map(portions => portions.map(portion => distance(portion))).max() else 0
  prove reach >= 0 and every portions in regular {
    every portion in portions { is_within(portion, reach) }
  }

  (finder, owners) = (Finder.new(layout), usual_owners(layout, regular))
  cell_height = layout.cell.height
  var gifts = List.filled(layout.outline.height.ceil_div(cell_height), List<Gift>())
  var known = KnownSplits(), found = List<Gift>(), margin = reach, straight = Interval {}
  for top in 0..layout.outline.height by cell_height {
    invariant margin >= 0 and are_sound(gifts, layout)
    invariant every gift in found { gift.is_found_at(layout, top - cell_height) }
    invariant every y in straight.start..straight.end {
      layout.outline.columns(y) == layout.outline.columns(y - cell_height)
    }

    // Along a straight side, each row of cells has the same gifts as the one above it.
    if top >= straight.end { straight = layout.outline.repeating_rows(top, cell_height) }
    if not straight.covers(Interval { start: top - margin, end: top + cell_height + margin }) {
      found = find_gifts(finder, owners, reach, top, edit known)

      // A dot that's farther off than this is farther from each point than the dot that has it.
      margin = max(reach, 2 * (found.map(gift => distance(gift.portion)).max() else 0) + 3)
    } else {
      proof gifts_repeat(found, layout, top)
    }

    for gift in found {
      invariant are_sound(gifts, layout)

      y = top + gift.y
      gifts[y / cell_height].push(Gift { ..gift, y: y % cell_height })
    }
  }

  for done, edit row in gifts {
    invariant are_sound(gifts, layout) and every other in gifts[..done] { are_sorted(other) }

    row.sort_by(gift => (gift.x, gift.dot))
  }

  Territories { layout, regular, reach, gifts }
}

fn distance(portion: Portion) -> Int { max(portion.dx.abs(), portion.dy.abs()) }

// Returns how far each pixel of the cell is from the dots that share it on an endless panel. The
// list has an item for each color of each pixel, in reading order.
fn usual_owners(layout: Layout, regular: [List<Portion>]) -> List<List<Portion>> {
  (width, height) = (layout.cell.width, layout.cell.height)
  var owners = List.filled(3 * width * height, List<Portion>())
  for dot, portions in regular {
    site = layout.site_in_cell(dot, 0, 0)
    for portion in portions {
      pixel =
        (site.y + portion.dy).floor_mod(height) * width + (site.x + portion.dx).floor_mod(width)
      owners[3 * pixel + Int(layout.cell.dots[dot].color)].push(portion)
    }
  }

  owners
}

// Returns the gifts that come from the pixels of one row of cells, in reading order.
fn find_gifts(
  finder: Finder,
  owners: [List<Portion>],
  reach: Int,
  top: Int,
  edit known: KnownSplits,
) -> List<Gift> {
  claim every gift in result { gift.is_found_at(finder.layout, top) }

  layout = finder.layout
  outline = layout.outline
  var gifts = List<Gift>()
  for y in top..min(top + layout.cell.height, outline.height) {
    (row, inner) = (outline.row(y), outline.inner_row(y, reach))
    var x = row.start
    while x < row.end {
      invariant x >= row.start

      if inner.has(x) {
        x = inner.end
        continue
      }

      pixel = (y - top) * layout.cell.width + x % layout.cell.width
      for color in Color.all {
        usual = owners[3 * pixel + Int(color)]
        if usual.all(portion => outline.has(x - portion.dx, y - portion.dy)) { continue }
        for gift in split_pixel(finder, color, x, y, edit known) {
          gifts.push(Gift { ..gift, y: gift.y - top })
        }
      }

      x += 1
    }
  }

  gifts
}

// Whether each dot in a row of cells is like the one in the row above: beyond an edge, cut off, or
// with the same territory.
pub fn Territories.is_like_row_above(self, top: Int) -> Bool {
  claim not result or not @is_top(top) or @repeats_at(top)

  (outline, height) = (@layout.outline, @layout.cell.height)
  0 < top <= outline.height - height
    and outline.repeats(top - @reach, top + height + @reach, height)
    and @gifts[top / height] == @gifts[top / height - 1]
}

// Divides a row of cells, from left to right, into ranges of columns whose cells are sure to be
// alike. They're either wholly cut off or wholly regular. Any other cell is a range by itself.
pub fn Territories.stretches(self, top: Int) -> List<Interval> {
  claim every cells in result { @is_stretch(top, cells) }

  (outline, cell) = (@layout.outline, @layout.cell)
  var outer = Interval {}, inner = Interval { end: outline.width }
  for y in top..top + cell.height {
    invariant every other in top..y {
      outline.columns(other).end <= outline.columns(other).start
        or outer.holds(outline.columns(other), 0)
    }

    invariant y == top or every other in top - @reach..y + @reach {
      outline.columns(other).start + @reach <= inner.start
        and inner.end <= outline.columns(other).end - @reach
    }

    outer = outer.hull(outline.row(y))
    inner = inner.intersection(outline.inner_row(y, @reach))
  }

  var stretches = List<Interval>(), start = 0
  while start * cell.width < outline.width {
    left = start * cell.width
    alike_until = if left >= outer.end {
      outline.width
    } else if left < outer.start {
      min(outer.start, outline.width)
    } else if inner.has(left) {
      gifts = @gifts[top / cell.height]
      next_gift = gifts.get(gifts.partition_point(gift => gift.x < left))
      min(inner.end, next_gift?.x else inner.end)
    } else {
      left
    }

    end = max(alike_until / cell.width, start + 1)
    stretches.push(Interval { start, end })
    start = end
  }

  stretches
}

fn Territories.gifts_to(self, site: Site) -> [Gift] {
  claim every gift in result {
    gift.x == site.x and gift.dot == site.dot and @gifts_at(site.y).has(gift)
  }

  row = @gifts[site.y / @layout.cell.height]
  rest = row[row.partition_point(gift => (gift.x, gift.dot) < (site.x, site.dot))..]
  rest[..rest.find_where(gift => gift.x != site.x or gift.dot != site.dot) else rest.size]
}

// Whether a dot has the same territory as on an endless panel.
pub fn Territories.is_regular(self, site: Site) -> Bool {
  claim not result or site.y < 0 or @allows(site, @regular[site.dot])

  @regular[site.dot].all(portion => @layout.outline.has(site.x + portion.dx, site.y + portion.dy))
    and @gifts_to(site).is_empty()
}

// Returns the territory of a dot that's on the panel, in reading order. It's never empty, since no
// dot is nearer than this one to the square that's below and to the right of its center.
internal fn Territories.of_site(self, site: Site) -> List<Portion> {
  proved require @layout.is_in_row_of(site.dot, site.y)
  claim @allows(site, result)

  gifts = @gifts_to(site)
  prove @allows(site, gifts.map(gift => gift.portion))
  var portions = List<Portion>(), next = 0
  portions.reserve(@regular[site.dot].size + gifts.size)
  for portion in @regular[site.dot] {
    // A gift takes the place of the regular portion in its pixel.
    var is_replaced = false
    while gifts.get(next) is some(gift)
        and (gift.portion.dy, gift.portion.dx) <= (portion.dy, portion.dx) {
      portions.push(gift.portion)
      is_replaced = (gift.portion.dy, gift.portion.dx) == (portion.dy, portion.dx)
      next += 1
    }

    if not is_replaced and @layout.outline.has(site.x + portion.dx, site.y + portion.dy) {
      portions.push(portion)
    }
  }

  for gift in gifts[next..] { portions.push(gift.portion) }
  portions
}

// Divides one color of a pixel among the nearest dots. The panel must have a dot of that color.
fn split_pixel(
  finder: Finder,
  color: Color,
  x: Int,
  y: Int,
  edit known: KnownSplits,
) -> List<Gift> {
  claim every gift in result {
    finder.layout.is_in_row_of(gift.dot, gift.y)
      and gift.x + gift.portion.dx == x
      and gift.y + gift.portion.dy == y
  }

  sites = finder.contenders(color, x, y)
  centers = sites.map(site => {
    (center_x, center_y) = finder.layout.center(site)
    (center_x - x * steps_per_pixel, center_y - y * steps_per_pixel)
  })

  areas = known.get_or_insert_by(centers, () => nearest_areas(centers))
  var gifts = List<Gift>()
  gifts.reserve_exact(sites.size)
  for at, site in sites {
    if areas[at] == 0 { continue }
    portion = Portion { dx: x - site.x, dy: y - site.y, area: u32(areas[at]) }
    gifts.push(Gift { x: site.x, y: site.y, dot: site.dot, portion })
  }

  gifts
}

// Returns how much of a pixel is nearest to each center.
fn nearest_areas(centers: [(Int, Int)]) -> List<Int> {
  var areas = List.filled(centers.size, 0), distances = List.filled(centers.size, 0)
  for square_y in 0..steps_per_pixel {
    for square_x in 0..steps_per_pixel {
      var nearest = Int.max_value()
      for at, (center_x, center_y) in centers {
        // These are doubled, since a square's middle is half a step from its corner.
        (across, down) = (2 * (square_x - center_x) + 1, 2 * (square_y - center_y) + 1)
        distances[at] = across * across + down * down
        nearest = min(nearest, distances[at])
      }

      area = square_area.ceil_div(distances.count(other => other == nearest))
      for at, other in distances {
        if other == nearest { areas[at] += area }
      }
    }
  }

  areas
}

// Returns each of the cell's dots' territory on a panel that has no edges. The pattern repeats, so
// it's enough to divide one cell's pixels, and no point's nearest dot is beyond the next cell.
fn regular_territories(cell: Cell) -> List<List<Portion>> {
  outline = Outline.new(3 * cell.width, 3 * cell.height, Corners {})
  layout = Layout { cell, outline, cut_dots: :left_out }
  finder = Finder.new(layout)
  var territories = List.filled(cell.dots.size, List<Portion>()), known = KnownSplits()
  for y in cell.height..2 * cell.height {
    for x in cell.width..2 * cell.width {
      for color in Color.all {
        for gift in split_pixel(finder, color, x, y, edit known) {
          territories[gift.dot].push(gift.portion)
        }
      }
    }
  }

  for edit territory in territories { territory.sort_by(portion => (portion.dy, portion.dx)) }
  territories
}
