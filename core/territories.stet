// Shares the picture among the dots. Each point on the panel gives its red to the nearest red dot
// that exists, and likewise its green and blue. A dot's territory is all the points that it gets.

import ./cells { Cell, Color, steps_per_pixel }
import ./kernels { Patch }
import ./layouts { Layout, Site }
import ./outlines { Corners, Outline }
import ./regions { Interval }

// A pixel is measured as 12 by 12 small squares. This is the area of one, which divides evenly
// among up to ten dots that tie for it.
const square_area = 2520

// The part of one pixel that goes to one dot.
data Portion { site: Site, area: Int }

// The territories of all of a panel's dots. Most pixels are far enough inside the outline that they
// divide as they would on an endless panel. Those on the rim are divided one by one.
pub type Territories {
  // By the dot's index in the cell.
  pub readonly regular: List<List<Patch>>,

  // The pixels of each row that aren't on the rim.
  inner_rows: List<Interval>,
  rim_patches: Map<Site, List<Patch>>,
}

// The panel must have a dot of each color.
pub fn Territories.new(layout: Layout) -> Territories {
  regular = regular_territories(layout.cell)
  var reach = 0
  for territory in regular {
    for patch in territory { reach = max(reach, max(patch.dx.abs(), patch.dy.abs())) }
  }

  inner_rows = List.filled_by(layout.outline.height, y => layout.outline.inner_row(y, reach))
  var rim_patches = Map<Site, List<Patch>>()
  for y, inner in inner_rows {
    row = layout.outline.row(y)
    for x in row.start..row.end {
      if inner.has(x) { continue }
      for color in Color.all {
        for portion in split_pixel(layout, color, x, y) {
          rim_patches.get_or_insert(portion.site, []).push(portion.patch(x, y))
        }
      }
    }
  }

  Territories { regular, inner_rows, rim_patches }
}

// Whether a dot is far enough from the outline to have the same territory as on an endless panel.
pub fn Territories.is_regular(self, site: Site) -> Bool {
  @is_inner(site.x, site.y) and not @rim_patches.has(site)
}

// Returns the territory of a dot that's on the panel, in reading order. It's never empty, since no
// dot is nearer than this one to the square that's below and to the right of its center.
pub fn Territories.of_site(self, site: Site) -> List<Patch> {
  var patches = @regular[site.dot].filter(patch => @is_inner(site.x + patch.dx, site.y + patch.dy))
  if @rim_patches.get(site) is some(on_rim) { patches.extend(on_rim) }
  patches.sort_by(patch => (patch.dy, patch.dx))
  patches
}

fn Territories.is_inner(self, x: Int, y: Int) -> Bool {
  @inner_rows.get(y) is some(inner) and inner.has(x)
}

// Divides one color of a pixel among the nearest dots. The panel must have a dot of that color.
fn split_pixel(layout: Layout, color: Color, x: Int, y: Int) -> List<Portion> {
  var portions = contenders(layout, color, x, y).map(site => Portion { site, area: 0 })
  centers = portions.map(portion => layout.center(portion.site))
  var distances = List.filled(centers.size, 0)
  for square_y in y * steps_per_pixel..(y + 1) * steps_per_pixel {
    for square_x in x * steps_per_pixel..(x + 1) * steps_per_pixel {
      var nearest = Int.max_value()
      for at, (center_x, center_y) in centers {
        // These are doubled, since a square's middle is half a step from its corner.
        (across, down) = (2 * (square_x - center_x) + 1, 2 * (square_y - center_y) + 1)
        distances[at] = across * across + down * down
        nearest = min(nearest, distances[at])
      }

      area = square_area.ceil_div(distances.count(distance => distance == nearest))
      for at, distance in distances {
        if distance == nearest { portions[at].area += area }
      }
    }
  }

  portions.retain(portion => portion.area > 0)
  portions
}

// Returns the dots of a color that could be the nearest to some point in a pixel.
fn contenders(layout: Layout, color: Color, x: Int, y: Int) -> List<Site> {
  var radius = 1
  while radius <= 4 * outlines.max_side {
    sites = sites_around(layout, color, x, y, radius)

    // A dot that's nowhere nearer than some other dot is at its farthest can't win any point.
    // Every dot that wasn't found is at least `radius` pixels away.
    farthest = sites.map(site => distance_range(layout, site, x, y).1).min()
    if farthest is some(limit) and limit <= (radius * steps_per_pixel).pow(2) {
      return sites.filter(site => distance_range(layout, site, x, y).0 <= limit)
    }

    radius *= 2
  }

  panic("the panel has a dot of each color")
}

// Returns the least and the greatest squared distance from a dot to a point in a pixel, in steps.
fn distance_range(layout: Layout, site: Site, x: Int, y: Int) -> (Int, Int) {
  half = steps_per_pixel / 2
  (center_x, center_y) = layout.center(site)
  across = (x * steps_per_pixel + half - center_x).abs()
  down = (y * steps_per_pixel + half - center_y).abs()
  least = max(across - half, 0).pow(2) + max(down - half, 0).pow(2)
  (least, (across + half).pow(2) + (down + half).pow(2))
}

// Returns the dots of a color whose pixels are up to `radius` columns and rows from a pixel.
fn sites_around(layout: Layout, color: Color, x: Int, y: Int, radius: Int) -> List<Site> {
  (cell_width, cell_height) = (layout.cell.width, layout.cell.height)
  var sites = List<Site>()
  for index, dot in layout.cell.dots {
    if dot.color != color { continue }
    first = layout.site_in_cell(index, 0, 0)
    top = max(y - radius, 0)
    bottom = min(y + radius + 1, layout.outline.height)
    for row in top + (first.y - top).floor_mod(cell_height)..bottom by cell_height {
      columns =
        layout.outline.row(row).intersection(Interval { start: x - radius, end: x + radius + 1 })
      left = columns.start + (first.x - columns.start).floor_mod(cell_width)
      for column in left..columns.end by cell_width {
        sites.push(Site { dot: index, x: column, y: row })
      }
    }
  }

  sites
}

// Returns each of the cell's dots' territory on a panel that has no edges. The pattern repeats, so
// it's enough to divide one cell's pixels, and no point's nearest dot is beyond the next cell.
fn regular_territories(cell: Cell) -> List<List<Patch>> {
  outline = Outline.new(3 * cell.width, 3 * cell.height, Corners {})
  layout = Layout { cell, outline, cut_dots: :left_out }
  var territories = List.filled(cell.dots.size, List<Patch>())
  for y in cell.height..2 * cell.height {
    for x in cell.width..2 * cell.width {
      for color in Color.all {
        for portion in split_pixel(layout, color, x, y) {
          territories[portion.site.dot].push(portion.patch(x, y))
        }
      }
    }
  }

  for edit territory in territories { territory.sort_by(patch => (patch.dy, patch.dx)) }
  territories
}

fn Portion.patch(self, x: Int, y: Int) -> Patch {
  Patch { dx: x - @site.x, dy: y - @site.y, area: u32(@area) }
}
