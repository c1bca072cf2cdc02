// Everything that's worked out ahead of time for one panel.
//
// The panel data is a list of lines. Each line follows a route, which is a few runs of cells, and
// each run repeats one block. planners.stet lays those out.

part planners, proofs/plans, proofs/planners

import ./blends { byte_at }
import ./cells { Color, Wire }
import ./curves { Curves }
import ./far_dots { FarDots }
import ./formats { Raster }
import ./kernels { Kernel, Tap }
import ./layouts { Layout, Site }
import ./regions { Interval, Region }
import ./routes { Block, Footprint, Lane, Position, Route, Run, Spot, are_in_order }
import ./territories { Territories }

// A line starts at byte `start` of the panel data, and its cells start at row `top`.
pub data Line { route: Size, start: Position, top: u16 }

pub type Plan {
  pub readonly layout: Layout,
  pub readonly raster: Raster,
  pub readonly curves: Curves?,
  pub readonly kernels: List<Kernel>,
  pub readonly blocks: List<Block>,
  pub readonly routes: List<Route>,
  pub readonly lines: List<Line>,
  pub readonly data_size: Size,

  // Where a picture's last pixel ends.
  pub readonly pixels_end: Size,

  // How many lines each row of cells has, though the last may have fewer.
  pub readonly lines_per_row: Size,

  // The rows that any line draws on, from the top of its cells.
  pub readonly source_rows: Interval,

  // It has these only if `source_rows` is long, as it is if a large part of the panel lacks a
  // color.
  pub readonly far_dots: FarDots?,
  pub readonly largest_block: Size,
}
  claim fill(@lines, sizes_of(@routes), @data_size)
  claim @lines_per_row > 0 and are_in_rows(@lines, @lines_per_row, @layout.cell.height)
  claim every block in @blocks { block.lanes.size <= @largest_block }
  claim every route in @routes { route.fits(@blocks, @raster) }
  claim every line in @lines {
    keeps_to_outline(@routes[line.route], line.top, @blocks, @kernels, @layout)
  }
  claim every route in @routes {
    route.is_summarized(@blocks)
      and (not route.sources.has_pixels() or @source_rows.holds(route.sources.rows, 0))
  }
  claim if @far_dots is some(far) { far.is_for(@lines, @routes, @blocks) }
  claim every block in @blocks {
    has_footprints(block.footprints, block.lanes, @kernels, @layout)
  }
  claim @pixels_end
    == (@layout.outline.height - 1) * @raster.row_size
      + @layout.outline.width * @raster.format.pixel_size

// One of the panel's dots: its index in the cell, the pixel that its center lies in, and its taps.
pub spec data PlacedDot { dot: Int, color: Color, x: Int, y: Int, taps: List<Tap> }

pub spec fn PlacedDot.weighted_sum(self, raster: Raster, picture: [u8]) -> Int {
  @taps.sum(tap => tap.weight * byte_at(picture, raster.place(@x + tap.dx, @y + tap.dy, @color)))
}

pub spec fn PlacedDot.weighted_light(self, raster: Raster, curves: Curves, picture: [u8]) -> Int {
  lights = curves.picture.lights
  @taps.sum(
    tap => tap.weight * lights[byte_at(picture, raster.place(@x + tap.dx, @y + tap.dy, @color))]
  )
}

pub spec fn PlacedDot.byte(self, raster: Raster, curves: Curves?, picture: [u8]) -> Int {
  given = curves else return (@weighted_sum(raster, picture) + 64) / 128
  if @taps.size == 0 { return 0 }
  given.of(@color).nearest(@weighted_light(raster, given, picture))
}

pub spec fn PlacedDot.draws_on(self, region: Region) -> Bool {
  @taps.any(tap => region.has(@x + tap.dx, @y + tap.dy))
}

// What a byte of the panel data has to be.
pub spec fn Plan.byte(self, picture: [u8], at: Int) -> Int {
  @dot_at(at).byte(@raster, @curves, picture)
}

pub spec fn Plan.dot_at(self, at: Int) -> PlacedDot {
  opaque
  line = @lines.get(@line_at(at)) else return no_dot()
  @dot_in(@route_of(@line_at(at)).spot(@blocks, at - line.start), line.top)
}

// The dot at a spot in a line whose cells start at row `top`.
pub spec fn Plan.dot_in(self, spot: Spot, top: Int) -> PlacedDot {
  block = @blocks.get(spot.block) else return no_dot()
  lane = block.lanes.get(spot.lane) else return no_dot()
  Site { dot, x, y } = lane.site
  PlacedDot { dot, color: @color_of(dot), x: spot.left + x, y: top + y, taps: @taps_of(lane) }
}

spec fn no_dot() -> PlacedDot { PlacedDot { dot: -1, color: :red, x: 0, y: 0, taps: [] } }

pub spec fn Plan.color_of(self, dot: Int) -> Color { @layout.cell.dots.get(dot)?.color else :red }

pub spec fn Plan.taps_of(self, lane: Lane) -> [Tap] { taps_in(@kernels, lane) }

spec fn taps_in(kernels: [Kernel], lane: Lane) -> [Tap] {
  if lane.kernel is some(id) and 0 <= id < kernels.size { kernels[id].taps } else { [] }
}

pub spec fn Plan.line_at(self, at: Int) -> Int {
  opaque
  @lines.partition_point(line => line.start <= at) - 1
}

// The line after the last starts where the data ends.
pub spec fn Plan.start_of(self, line: Int) -> Int {
  if 0 <= line < @lines.size { @lines[line].start } else { @data_size }
}

// The byte of the panel data that a line's affected dots are counted from.
pub spec fn Plan.origin(self, line: Int) -> Int {
  if 0 <= line < @lines.size { @lines[line].start + @route_of(line).origin } else { 0 }
}

pub spec fn Plan.route_of(self, line: Int) -> Route {
  require 0 <= line < @lines.size

  @routes[@lines[line].route]
}

// The panel must have a dot of each color.
pub fn Plan.new(layout: Layout, raster: Raster, curves: Curves? = none) -> Plan {
  claim result.layout == layout and result.raster == raster and result.curves == curves

  var planner = Planner.new(layout, raster)
  Chart { routes, lines, lines_per_row, data_size } = planner.chart()
  prove every line in lines {
    keeps_to_outline(routes[line.route], line.top, planner.blocks, planner.kernels, layout)
  } by {
    drawn_route_keeps_to_outline(planner, routes[line.route], line.top)
  }

  Planner { kernels, blocks, .. } = take planner
  largest_block = blocks.map(block => block.lanes.size).max() else 0
  source_rows = source_rows_of(routes)
  far: FarDots? = if far_dots.are_worth_listing(source_rows) {
    FarDots.new(lines, routes, blocks, layout.cell.height)
  } else {
    none
  }

  Plan {
    layout,
    raster,
    curves,
    kernels,
    blocks,
    routes,
    lines,
    data_size,
    pixels_end: raster.offset(layout.outline.width, layout.outline.height - 1),
    lines_per_row,
    source_rows,
    far_dots: far,
    largest_block,
  }
}

fn source_rows_of(routes: [Route]) -> Interval {
  claim every route in routes {
    not route.sources.has_pixels() or result.holds(route.sources.rows, 0)
  }

  var rows = Interval {}
  for route in routes { rows = rows.hull(route.sources.rows) }
  rows
}

// Whether two plans differ only in how far apart their pictures' rows are.
pub spec fn Plan.is_like(self, other: Plan) -> Bool {
  @layout == other.layout
    and @raster.format == other.raster.format
    and @curves == other.curves
    and @kernels == other.kernels
    and @blocks == other.blocks
    and @routes == other.routes
    and @lines == other.lines
    and @data_size == other.data_size
}

// Returns the same plan for pictures whose rows aren't padded.
pub fn Plan.without_padding(self) -> Plan {
  claim result.is_like(self)
  claim result.raster.row_size == @layout.outline.width * @raster.format.pixel_size

  outline = @layout.outline
  raster = Raster { ..@raster, row_size: u32(outline.width * @raster.format.pixel_size) }
  Plan { ..self, raster, pixels_end: raster.offset(outline.width, outline.height - 1) }
}

// Returns the lines whose `own_rows`, which are measured from the top of their cells, overlap
// `rows` of the panel.
pub fn Plan.lines_over(self, own_rows: Interval, rows: Interval) -> Interval {
  claim 0 <= result.start <= result.end <= @lines.size
  claim every index, line in @lines {
    not own_rows.meets(line.top, rows) or result.start <= index < result.end
  }

  if rows.is_empty() { return Interval {} }

  cell_rows = own_rows.repeats_over(rows, @layout.cell.height, @cell_row_count())
  prove every index, line in @lines {
    not own_rows.meets(line.top, rows) or cell_rows.start <= index / @lines_per_row < cell_rows.end
  }

  @lines_in(cell_rows)
}

pub fn Plan.cell_row_count(self) -> Size { @lines.size.ceil_div(@lines_per_row) }

// Returns the lines of some rows of cells.
pub fn Plan.lines_in(self, cell_rows: Interval) -> Interval {
  end = min(max(cell_rows.end, 0) * @lines_per_row, @lines.size)
  Interval { start: min(cell_rows.start * @lines_per_row, end), end }
}

// Returns where a line lies in the panel data.
pub fn Plan.bytes_of(self, line: Line) -> Interval {
  Interval { start: line.start, end: line.start + @routes[line.route].size }
}

// Returns the byte of the panel data that a line's affected dots are counted from.
pub fn Plan.origin_of(self, line: Int) -> Int {
  @lines[line].start + @routes[@lines[line].route].origin
}

// Returns the site and the kernel of one byte of the panel data.
pub fn Plan.lane_at(self, at: Size) -> Lane {
  require at < @data_size
  claim @dot_at(at) == PlacedDot {
    dot: result.site.dot,
    color: @color_of(result.site.dot),
    x: result.site.x,
    y: result.site.y,
    taps: @taps_of(result),
  }

  line = @lines[@lines.partition_point(other => other.start <= at) - 1]
  route = @routes[line.route]
  index = route.runs.partition_point(other => line.start + other.at <= at) - 1
  run = route.runs[index]
  proof {
    unfold @line_at(at)
    unfold @dot_at(at)
    line_has_byte(self, at)
    line_fits(self, @line_at(at))
    routes.byte_is_in_run(route, @blocks, index, at - line.start)
  }

  lanes = @blocks[run.block].lanes
  along = at - line.start - run.at
  Lane { site, kernel } = lanes[along % lanes.size]
  left = run.x + along / lanes.size * route.step
  Lane { site: Site { dot: site.dot, x: left + site.x, y: line.top + site.y }, kernel }
}
