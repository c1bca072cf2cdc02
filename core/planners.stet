// Lays out a panel's lines for `Plan.new`, with the routes, blocks and kernels that they need.
//
// Each different block is kept once. Along a straight side, the lines of each row of cells share
// their routes with the row above.

part of plans

// What a block is known by: its lanes, and the step between its cells.
data Pattern { lanes: List<Lane>, step: Int }

// The kernels and blocks that the lines so far have needed, each with a map that finds its index.
type Planner {
  layout: read Layout,
  raster: Raster,
  territories: Territories,
  kernels: List<Kernel>,
  kernel_ids: Map<List<Tap>, Int> = Map(),
  blocks: List<Block> = [],
  block_ids: Map<Pattern, Size> = Map(),
}

// Lines from the top of the panel, with the routes that they follow and the bytes that they fill.
data Chart {
  routes: List<Route> = [],
  lines: List<Line> = [],
  lines_per_row: Size,
  data_size: Size = 0,
}

fn Planner.new(layout: Layout, raster: Raster) -> Planner {
  claim result.layout == layout and result.raster == raster and result.is_sound()

  // The regular kernels come first, so that each has the same index as its dot.
  territories = Territories.new(layout)
  kernels = territories.regular.map(portions => Kernel.new(portions))
  Planner { layout, raster, territories, kernels }
}

// Lays out all the lines, one row of cells at a time.
fn Planner.chart(edit self) -> Chart {
  proved require @is_sound()
  claim @extends(old self) and @has_planned(result)

  lines_per_row = @layout.cell.wires.count(wire => @layout.has_line(wire, 0))
  if lines_per_row == 0 { panic("the panel has a dot") }
  prove lines_per_row == lines_at(@layout, 0)

  var chart = Chart { lines_per_row }, first_route = 0
  for top in 0..@layout.outline.height by @layout.cell.height {
    // The routes from `first_route` on are those of the row above.
    invariant @can_draw_from(chart.routes, first_route, top - @layout.cell.height)
    invariant top >= @layout.outline.height or chart.is_ready_for(@layout, top, first_route)

    if @territories.is_like_row_above(top) {
      proof routes_suit_row_below(self, chart.routes, first_route, top)
    } else {
      first_route = chart.routes.size
      @add_routes(top, edit chart)
    }

    proof rows_have_their_lines(@layout, top)
    @add_lines(top, first_route, edit chart)
  }

  chart
}

// Adds a route for each wire that has a line in the row of cells at `top`.
fn Planner.add_routes(edit self, top: Int, edit chart: Chart) {
  spec first_route = (old chart).routes.size
  proved require @has_planned(chart) and @territories.is_top(top)
  claim @extends(old self) and @has_planned(chart) and chart.has_lines_of(old chart)
  claim chart.routes.size == first_route + lines_at(@layout, top)
  claim @can_draw_from(chart.routes, first_route, top)

  stretches = @territories.stretches(top)
  for wire in @layout.cell.wires {
    invariant @extends(old self) and @has_planned(chart) and chart.has_lines_of(old chart)

    if not @layout.has_line(wire, top) { continue }
    spec earlier = self
    route = @route(wire, top, stretches)
    proof extending_keeps_routes(self, earlier, chart.routes)
    chart.routes.push(route)
  }
}

// Adds the row of cells at `top`, with a line for each route from `first_route` on.
fn Planner.add_lines(self, top: Int, first_route: Size, edit chart: Chart) {
  spec row = top / @layout.cell.height
  spec count = (old chart).routes.size - first_route
  proved require @has_planned(chart) and @can_draw_from(chart.routes, first_route, top)
  proved require @territories.is_top(top) and chart.lines.size == row * chart.lines_per_row
  proved require count <= chart.lines_per_row
  claim @has_planned(chart) and chart.has_routes_of(old chart)
  claim chart.lines.size == (old chart).lines.size + count

  for route in first_route..chart.routes.size {
    proof blends.division(chart.lines.size, chart.lines_per_row, row)
    chart.lines.push(Line { route, start: chart.data_size, top: u16(top) })
    chart.data_size += chart.routes[route].size
  }
}

// `stretches` divides the columns of cells into ranges whose cells are alike.
fn Planner.route(edit self, wire: Wire, top: Int, stretches: [Interval]) -> Route {
  proved require @is_sound() and @territories.is_top(top)
  proved require every cells in stretches { @territories.is_stretch(top, cells) }
  claim @extends(old self) and @is_sound() and @has_route(result) and @can_draw(result, top)

  width = @layout.cell.width
  is_forward = wire.direction is :left_to_right
  step = if is_forward { width } else { -width }
  var runs = List<Run>(), pattern = Pattern { lanes: [], step }
  for visited in 0..stretches.size {
    invariant @extends(old self) and @is_sound() and pattern.step == step

    columns = stretches[if is_forward { visited } else { stretches.size - 1 - visited }]
    x = width * (if is_forward { columns.start } else { columns.end - 1 })
    spec earlier = self
    @find_lanes(wire, x, top, edit pattern.lanes)
    proof extending_keeps_runs(self, earlier, runs, step, top)
    if pattern.lanes.is_empty() { continue }

    block = @block_id(pattern)
    proof stretch_is_alike(@territories, @kernels, pattern.lanes, columns, x, step, top)
    @add_cells(block, x, columns.end - columns.start, edit runs, proof_only(top))
  }

  size = size_of(runs)  // This comes first, so that `runs` can be moved.
  Route.new(runs, size, step, @blocks)
}

fn size_of(runs: [Run]) -> Size { runs.last()?.end else 0 }

// Replaces `lanes` with a wire's, in the cell whose top left pixel is at `x` and `top`.
inline fn Planner.find_lanes(edit self, wire: Wire, x: Int, top: Int, edit lanes: List<Lane>) {
  proved require @is_sound() and @territories.is_top(top)
  claim @extends(old self) and @is_sound()
  claim every lane in lanes { can_draw_lane(@territories, @kernels, lane, x, top) }

  lanes.clear()
  for dot in wire.dots {
    site = @layout.site_in_cell(dot, x, top)
    if not @layout.has_byte(site) { continue }
    proof blends.division(site.y, @layout.cell.height, top / @layout.cell.height)
    kernel = @kernel_id(site)

    lanes.push(Lane { site: Site { dot, x: site.x - x, y: site.y - top }, kernel })
  }
}

// Adds `count` cells of a block to the end of a line. The first starts at column `x`. They join the
// last run, if they carry on from it.
inline fn Planner.add_cells(
  edit self,
  block: Size,
  x: Int,
  count: Size,
  edit runs: List<Run>,
  top: ProofOnly<Int>,
) {
  proved require @is_sound() and @can_draw_block(block, x, count, top)
  spec step = (old @blocks)[block].step
  proved require @has_runs(runs, step, top)
  claim @extends(old self) and @is_sound() and @has_runs(runs, step, top)

  if runs.last() is some(last)
      and last.block == block
      and x == last.x + last.count * @blocks[block].step {
    proof cells_join(
      @territories,
      @kernels,
      @blocks[block].lanes,
      last.x,
      last.count,
      count,
      step,
      top,
    )
    run = @run(block, last.at, last.x, last.count + count, top)
    runs[runs.size - 1] = run
  } else {
    run = @run(block, size_of(runs), x, count, top)
    runs.push(run)
  }
}

// Returns a run that starts at byte `at` of its line, and makes its block allow one that long.
inline fn Planner.run(
  edit self,
  id: Size,
  at: Position,
  x: Int,
  count: Size,
  top: ProofOnly<Int>,
) -> Run {
  proved require @is_sound() and @can_draw_block(id, x, count, top)
  claim @extends(old self) and @is_sound() and @has_run(result, @blocks[id].step, top)
  claim result.at == at and result.end >= at

  edit block = @blocks[id]
  block.max_count = max(block.max_count, count)
  first = block.sources.columns.moved(x)
  Run {
    block: id,
    at,
    end: at + count * block.lanes.size,
    count,
    x,
    source: @raster.offset(x, 0),
    source_columns: first.hull(first.moved((count - 1) * block.step)),
  }
}

fn Planner.kernel_id(edit self, site: Site) -> Int? {
  spec y = site.y % old @layout.cell.height
  proved require @is_sound() and @layout.is_in_row_of(site.dot, site.y)
  claim @extends(old self) and @is_sound()
  claim (result is not none) == @layout.outline.keeps(site.x, site.y)
  claim if result is some(id) {
    0 <= id < @kernels.size and every tap in @kernels[id].taps {
      @territories.may_use(site.y - y, site.x, y, tap.dx, tap.dy)
    }
  }

  if @layout.is_cut(site) { return none }
  if @territories.is_regular(site) { return site.dot }

  kernel = Kernel.new(@territories.of_site(site))
  id = @kernel_ids.get_or_insert(kernel.taps, @kernels.size)
  if id == @kernels.size { @kernels.push(kernel) }
  proof more_kernels_keep_blocks(@blocks, old @kernels, @kernels, @layout)
  id
}

fn Planner.block_id(edit self, pattern: Pattern) -> Size {
  proved require @is_sound() and have_kernels(pattern.lanes, @kernels)
  claim @extends(old self) and @is_sound() and @kernels == old @kernels
  claim result < @blocks.size and pattern.is_of(@blocks[result])

  id = @block_ids.get_or_insert(pattern, @blocks.size)
  if id == @blocks.size { @blocks.push(@block(pattern)) }
  id
}

// Returns a block that has no runs yet.
fn Planner.block(self, pattern: Pattern) -> Block {
  claim result.is_sound() and has_footprints(result.footprints, result.lanes, @kernels, @layout)
  claim pattern.is_of(result)

  var footprints = List<Footprint>(), all_sources = Region {}
  for index, lane in pattern.lanes {
    kernel = lane.kernel else continue
    var sources = Region {}
    taps = @kernels[kernel].taps
    for done, tap in taps {
      invariant every other in taps[..done] {
        sources.has(lane.site.x + other.dx, lane.site.y + other.dy)
      }

      sources = sources.hull(Region.of_pixel(lane.site.x + tap.dx, lane.site.y + tap.dy))
    }

    footprints.push(Footprint { lane: index, sources, face: @layout.face(lane.site) })
    all_sources = all_sources.hull(sources)
  }

  Block { lanes: pattern.lanes, step: pattern.step, max_count: 0, footprints, sources: all_sources }
}
