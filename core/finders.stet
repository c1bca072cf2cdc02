// Finds the dots that are nearest to a pixel. Beside a long sliver of the panel they can be
// thousands of pixels away, so the search skips whole ranges of rows, and never walks along one.

import ./cells { Color, steps_per_pixel }
import ./layouts { Layout, Site }
import ./regions { Interval, Region }

// `trees` has a binary tree for each color. Each node is the smallest region around the pixels of
// some rows' dots. Node 1 has all the rows, node n has those of nodes 2n and 2n + 1, and row y is
// node y plus the panel's height.
pub type Finder { pub readonly layout: read Layout, trees: List<List<Region>> }

// The dots that have been found for one color of a pixel. No point in the pixel is farther than
// `limit` from the `best` of them, so a dot that's farther than that from the pixel can't win any.
data Search {
  color: Color,
  x: Int,
  y: Int,
  sites: List<Site> = [],
  best: Site? = none,
  limit: Int = Int.max_value(),
}

pub fn Finder.new(layout: Layout) -> Finder {
  claim result.layout == layout

  height = layout.outline.height
  var trees = List.filled(Color.all.size, List.filled(2 * height, Region {}))
  for index, dot in layout.cell.dots {
    edit tree = trees[Int(dot.color)]
    for y in dot.y / steps_per_pixel..height by layout.cell.height {
      columns = layout.columns_of(index, y)
      if columns.is_empty() { continue }
      row = Region { columns, rows: Interval { start: y, end: y + 1 } }
      tree[height + y] = tree[height + y].hull(row)
    }
  }

  for edit tree in trees {
    for node in reverse 1..height { tree[node] = tree[2 * node].hull(tree[2 * node + 1]) }
  }

  Finder { layout, trees }
}

// Returns the dots of a color that could be the nearest to some point in a pixel. The panel must
// have a dot of that color.
pub fn Finder.contenders(self, color: Color, x: Int, y: Int) -> List<Site> {
  claim are_in_their_rows(result, @layout)

  // The search starts in the pixel's own row, and works outward.
  var search = Search { color, x, y }, node = @layout.outline.height + y
  @search_node(node, edit search)
  while node > 1 {
    @search_node(node ^ 1, edit search)
    node /= 2
  }

  // From far off, many dots are about as near. But one that loses to another at all four corners of
  // the pixel loses everywhere in it.
  best = search.best else panic("the panel has a dot of each color")
  search.sites.retain(
    site => [(x, y), (x + 1, y), (x, y + 1), (x + 1, y + 1)].any(((left, top)) => {
      @distance(site, left, top) <= @distance(best, left, top)
    })
  )

  take search.sites
}

// allow(deep-input): a tree has at most 17 levels.
fn Finder.search_node(self, node: Int, edit search: Search) {
  require node >= 1
  claim if are_in_their_rows((old search).sites, @layout) {
    are_in_their_rows(search.sites, @layout)
  }

  decreases max(@layout.outline.height - node, 0)

  tree = @trees[Int(search.color)]
  if tree[node].rows.is_empty() or search.gap(tree[node]) > search.limit { return }
  if node >= @layout.outline.height {
    return @search_row(node - @layout.outline.height, edit search)
  }

  // The nearer half goes first, since what's found there may rule out the other.
  nearer = 2 * node + Int(search.gap(tree[2 * node + 1]) < search.gap(tree[2 * node]))
  @search_node(nearer, edit search)
  @search_node(nearer ^ 1, edit search)
}

// Of each of the cell's dots, only the three that are nearest to the pixel in a row can matter.
fn Finder.search_row(self, y: Size, edit search: Search) {
  cell = @layout.cell
  row_in_cell = y % cell.height
  for index, dot in cell.dots {
    if dot.color != search.color or dot.y / steps_per_pixel != row_in_cell { continue }
    Interval { start, end } = @layout.columns_of(index, y)
    if end <= start { continue }
    middle = start + (search.x.clamp(start, end - 1) - start) / cell.width * cell.width
    for x in max(middle - cell.width, start)..min(middle + cell.width + 1, end) by cell.width {
      if search.gap(Region.of_pixel(x, y)) > search.limit { continue }
      site = Site { dot: index, x, y }
      distance = @greatest_distance(site, search.x, search.y)
      if distance < search.limit { (search.best, search.limit) = (site, distance) }
      search.sites.push(site)
    }
  }
}

spec fn are_in_their_rows(sites: [Site], layout: Layout) -> Bool {
  every site in sites { layout.is_in_row_of(site.dot, site.y) }
}

// Returns the distance from a dot to a pixel's top left corner. All distances here are in steps,
// and squared.
fn Finder.distance(self, site: Site, x: Int, y: Int) -> Int {
  (center_x, center_y) = @layout.center(site)
  square(x * steps_per_pixel - center_x) + square(y * steps_per_pixel - center_y)
}

// Returns the distance from a dot to the farthest point in a pixel.
fn Finder.greatest_distance(self, site: Site, x: Int, y: Int) -> Int {
  half = steps_per_pixel / 2
  (center_x, center_y) = @layout.center(site)
  across = (x * steps_per_pixel + half - center_x).abs()
  down = (y * steps_per_pixel + half - center_y).abs()
  square(across + half) + square(down + half)
}

// Returns the least distance between the pixel and a region.
fn Search.gap(self, region: Region) -> Int {
  across = max(max(region.columns.start - (@x + 1), @x - region.columns.end), 0)
  down = max(max(region.rows.start - (@y + 1), @y - region.rows.end), 0)
  square(across * steps_per_pixel) + square(down * steps_per_pixel)
}

fn square(n: Int) -> Int { n * n }
