import ./cells { Dot, Wire }
import ./kernels { Kernel }
import ../patterns

fn taps_of(territory: [Portion]) -> List<(Int, Int, Int)> {
  Kernel.new(territory).taps.map(tap => (tap.dx, tap.dy, tap.weight))
}

test "a stripe's red and blue dots take a third of the pixel beside them" {
  expect regular_territories(patterns.stripe()).map(taps_of)
    == [[(-1, 0, 43), (0, 0, 85)], [(0, 0, 128)], [(0, 0, 85), (1, 0, 43)]]
}

test "dots on a checkerboard get the well-known diamond filter" {
  places = [(Color.red, 6, 6), (:red, 18, 18), (:blue, 18, 6), (:blue, 6, 18), (:green, 12, 12)]
  dots = places.map(((color, x, y)) => Dot { color, x, y, width: 6, height: 6 })
  taps = regular_territories(Cell.new(2, 2, dots, [Wire { dots: [0, 1, 2, 3, 4] }])).map(taps_of)
  expect taps[each(0..4)] == [(0, -1, 16), (-1, 0, 16), (0, 0, 64), (1, 0, 16), (0, 1, 16)]
  expect taps[4] == [(-1, -1, 32), (0, -1, 32), (-1, 0, 32), (0, 0, 32)]
}

test "a pixel's light goes to the nearest dot that's left, however far it is" {
  // The left column of a delta panel has no green dot, and the others are cut until the last row.
  outline = Outline.new(2, 41, Corners { top_right: :steps(List.filled(40, u16(1))) })
  layout = Layout { cell: patterns.delta(), outline, cut_dots: :left_out }
  var known = KnownSplits()
  portion = Portion { dx: -1, dy: -40, area: 144 * square_area }
  expect split_pixel(Finder.new(layout), :green, 0, 0, edit known)
    == [Gift { x: 1, y: 40, dot: 1, portion }]
}

fn layout_of(cell: Cell, width: Int, height: Int, corner: outlines.Corner) -> Layout {
  Layout { cell, outline: Outline.new(width, height, Corners.all(corner)), cut_dots: :left_out }
}

test "a dot at an edge covers only what's on the panel, and what has no nearer dot" {
  territories = Territories.new(layout_of(patterns.stripe(), 4, 3, :square))
  expect taps_of(territories.of_site(Site { dot: 0, x: 0, y: 1 })) == [(0, 0, 128)]
  expect taps_of(territories.of_site(Site { dot: 0, x: 3, y: 1 })) == [(-1, 0, 32), (0, 0, 96)]
}

fn sites_of(layout: Layout) -> List<Site> {
  var sites = List<Site>()
  for top in 0..layout.outline.height by layout.cell.height {
    for left in 0..layout.outline.width by layout.cell.width {
      for dot in 0..layout.cell.dots.size { sites.push(layout.site_in_cell(dot, left, top)) }
    }
  }

  sites.filter(site => layout.has_byte(site))
}

test "all of each pixel on the panel is given out, and none of any other" {
  cell = each(patterns.stripe(), patterns.pentile(), patterns.delta())
  layout = layout_of(cell, 13, 12, each(outlines.Corner.square, :round(6), :diagonal(4)))
  territories = Territories.new(layout)
  var given = Map<(Color, Int, Int), Int>()
  for site in sites_of(layout) {
    territory = territories.of_site(site)
    if territories.is_regular(site) { expect territory == territories.regular[site.dot] }
    for portion in territory {
      expect layout.outline.has(site.x + portion.dx, site.y + portion.dy)
      given.get_or_insert(
        (cell.dots[site.dot].color, site.x + portion.dx, site.y + portion.dy),
        0,
      ) += portion.area
    }
  }

  expect given.size
    == 3 * List.filled_by(12, y => layout.outline.row(y)).sum(row => row.end - row.start)
  expect given.all((_, area) => area == 144 * square_area)
}
