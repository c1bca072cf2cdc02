// Why the routes that a planner lays out suit their lines, and still do as it goes on.

part of plans

// How many lines the row of cells at `top` has.
spec fn lines_at(layout: Layout, top: Int) -> Int {
  layout.cell.wires.count(wire => layout.shows(wire, top))
}

// Each row of cells has as many lines as the first, unless it hangs over the bottom edge.
proof fn rows_have_their_lines(layout: Layout, top: Int) {
  require top >= 0

  spec (count, most) = (lines_at(layout, top), lines_at(layout, 0))
  claim count <= most and (count == most or top + layout.cell.height > layout.outline.height)
}

spec fn Pattern.is_of(self, block: Block) -> Bool { block.lanes == @lanes and block.step == @step }

spec fn Planner.has_route(self, route: Route) -> Bool {
  route.fits(@blocks, @raster) and route.is_summarized(@blocks)
}

// The planner only ever adds kernels and blocks, and raises the blocks' counts.
spec fn Planner.extends(self, earlier: Planner) -> Bool {
  @raster == earlier.raster
    and @layout == earlier.layout
    and identical(@territories, earlier.territories)
    and earlier.kernels.is_prefix_of(@kernels)
    and routes.extend_blocks(@blocks, earlier.blocks)
}

spec fn have_kernels(lanes: [Lane], kernels: [Kernel]) -> Bool {
  every lane in lanes {
    lane.kernel is none or (lane.kernel is some(id) and 0 <= id < kernels.size)
  }
}

spec fn is_sound_block(block: Block, kernels: [Kernel], layout: Layout) -> Bool {
  block.is_sound()
    and have_kernels(block.lanes, kernels)
    and has_footprints(block.footprints, block.lanes, kernels, layout)
}

proof fn more_kernels_keep_blocks(
  blocks: [Block],
  earlier: [Kernel],
  kernels: [Kernel],
  layout: Layout,
) {
  require earlier.is_prefix_of(kernels),
    every block in blocks { is_sound_block(block, earlier, layout) }
  claim every block in blocks { is_sound_block(block, kernels, layout) }
}

// Whether the planner's ids lead to the right kernels and blocks.
spec fn Planner.is_sound(self) -> Bool {
  @territories.layout == @layout
    and @territories.regular.size <= @kernels.size
    and (every dot, portions in @territories.regular { @kernels[dot].is_from(portions) })
    and (every taps, id in @kernel_ids { 0 <= id < @kernels.size and @kernels[id].taps == taps })
    and (every pattern, id in @block_ids { id < @blocks.size and pattern.is_of(@blocks[id]) })
    and every block in @blocks { is_sound_block(block, @kernels, @layout) }
}

// Whether a lane suits the cell at `left` and `top`. It has a kernel just if its dot isn't cut off.
spec fn can_draw_lane(
  territories: Territories,
  kernels: [Kernel],
  lane: Lane,
  left: Int,
  top: Int,
) -> Bool {
  Site { x, y, .. } = lane.site
  0 <= x < territories.layout.cell.width
    and 0 <= y < territories.layout.cell.height
    and (lane.kernel is not none) == territories.layout.outline.keeps(left + x, top + y)
    and (lane.kernel is none or (lane.kernel is some(id) and 0 <= id < kernels.size))
    and every tap in taps_in(kernels, lane) {
      territories.may_use(top, left + x, y, tap.dx, tap.dy)
    }
}

spec fn can_draw_cells(
  territories: Territories,
  kernels: [Kernel],
  lanes: [Lane],
  x: Int,
  count: Int,
  step: Int,
  top: Int,
) -> Bool {
  opaque
  every cell in 0..count {
    every lane in lanes {
      can_draw_lane(territories, kernels, lane, x + cell * step, top)
    }
  }
}

// Whether `count` cells of a block would make a run, from column `x` on.
spec fn Planner.can_draw_block(self, id: Int, x: Int, count: Int, top: Int) -> Bool {
  block = @blocks.get(id) else return false
  block.lanes.size > 0
    and block.step != 0
    and x == x / block.step * block.step
    and can_draw_cells(@territories, @kernels, block.lanes, x, count, block.step, top)
}

spec fn Planner.can_draw_run(self, run: Run, step: Int, top: Int) -> Bool {
  run.block < @blocks.size
    and can_draw_cells(
      @territories,
      @kernels,
      @blocks[run.block].lanes,
      run.x,
      run.count,
      step,
      top,
    )
}

spec fn Planner.has_run(self, run: Run, step: Int, top: Int) -> Bool {
  run.is_on(@blocks, step)
    and run.has_columns_of(@blocks[run.block])
    and run.count <= @blocks[run.block].max_count
    and run.source == run.x * @raster.format.pixel_size
    and @can_draw_run(run, step, top)
}

// What holds of a line's runs at each stage of finding them.
spec fn Planner.has_runs(self, runs: [Run], step: Int, top: Int) -> Bool {
  are_in_order(runs, if runs.size == 0 { 0 } else { runs[runs.size - 1].end })
    and every run in runs { @has_run(run, step, top) }
}

spec fn Planner.can_draw(self, route: Route, top: Int) -> Bool {
  opaque
  @territories.is_top(top) and every run in route.runs { @can_draw_run(run, route.step, top) }
}

spec fn Planner.has_drawn(self, lines: [Line], routes: [Route]) -> Bool {
  every line in lines {
    line.route < routes.size and @can_draw(routes[line.route], line.top)
  }
}

// What holds of a plan at each stage of making it.
spec fn Planner.has_planned(self, chart: Chart) -> Bool {
  @is_sound()
    and (every route in chart.routes { @has_route(route) })
    and fill(chart.lines, sizes_of(chart.routes), chart.data_size)
    and are_in_rows(chart.lines, chart.lines_per_row, @layout.cell.height)
    and @has_drawn(chart.lines, chart.routes)
}

// Whether the routes from index `first` on suit the row of cells at `top`.
spec fn Planner.can_draw_from(self, known: [Route], first: Int, top: Int) -> Bool {
  0 <= first <= known.size and every route in known[first..] { @can_draw(route, top) }
}

// Whether all the rows of cells above `top` are full, and the last has the routes from
// `first_route` on.
spec fn Chart.is_ready_for(self, layout: Layout, top: Int, first_route: Int) -> Bool {
  row = top / layout.cell.height
  top == row * layout.cell.height
    and @lines.size == row * @lines_per_row
    and (top == 0 or @routes.size - first_route == @lines_per_row)
}

spec fn Chart.has_lines_of(self, other: Chart) -> Bool {
  @lines == other.lines and @lines_per_row == other.lines_per_row
}

spec fn Chart.has_routes_of(self, other: Chart) -> Bool {
  identical(@routes, other.routes) and @lines_per_row == other.lines_per_row
}

proof fn extending_keeps_run(planner: Planner, earlier: Planner, run: Run, step: Int, top: Int) {
  require planner.extends(earlier), earlier.can_draw_run(run, step, top)
  claim planner.can_draw_run(run, step, top)
}

proof fn extending_keeps_runs(
  planner: Planner,
  earlier: Planner,
  runs: [Run],
  step: Int,
  top: Int,
) {
  require planner.extends(earlier), earlier.has_runs(runs, step, top)
  claim planner.has_runs(runs, step, top)

  prove every run in runs { planner.has_run(run, step, top) } by {
    extending_keeps_run(planner, earlier, run, step, top)
  }
}

proof fn extending_keeps_route(planner: Planner, earlier: Planner, route: Route, top: Int) {
  require planner.extends(earlier), earlier.can_draw(route, top)
  claim planner.can_draw(route, top)

  prove every run in route.runs { planner.can_draw_run(run, route.step, top) } by {
    extending_keeps_run(planner, earlier, run, route.step, top)
  }
}

proof fn extending_keeps_routes(planner: Planner, earlier: Planner, known: [Route]) {
  require planner.extends(earlier), every route in known { earlier.has_route(route) }
  claim every route in known { planner.has_route(route) } by {
    routes.more_blocks_keep_route(route, earlier.blocks, planner.blocks, planner.raster)
  }

  claim every route: Route {
    every top: Int {
      not earlier.can_draw(route, top) or planner.can_draw(route, top)
    }
  } by {
    extending_keeps_route(planner, earlier, route, top)
  }
}

// The lanes of a stretch's first cell suit all of its cells.
proof fn stretch_is_alike(
  territories: Territories,
  kernels: [Kernel],
  lanes: [Lane],
  cells: Interval,
  x: Int,
  step: Int,
  top: Int,
) {
  spec width = territories.layout.cell.width

  require territories.is_stretch(top, cells)
  require (step == width and x == cells.start * width)
    or (step == -width and x == (cells.end - 1) * width)
  require every lane in lanes { can_draw_lane(territories, kernels, lane, x, top) }

  claim can_draw_cells(territories, kernels, lanes, x, cells.end - cells.start, step, top)
}

proof fn cells_join(
  territories: Territories,
  kernels: [Kernel],
  lanes: [Lane],
  x: Int,
  count: Int,
  more: Int,
  step: Int,
  top: Int,
) {
  require count >= 0, more >= 0, can_draw_cells(territories, kernels, lanes, x, count, step, top)
  require can_draw_cells(territories, kernels, lanes, x + count * step, more, step, top)
  claim can_draw_cells(territories, kernels, lanes, x, count + more, step, top)
}

proof fn lane_suits_row_below(
  territories: Territories,
  kernels: [Kernel],
  lane: Lane,
  left: Int,
  top: Int,
) {
  spec height = territories.layout.cell.height

  require territories.is_top(top),
    territories.repeats_at(top),
    can_draw_lane(territories, kernels, lane, left, top - height)

  claim can_draw_lane(territories, kernels, lane, left, top)
}

proof fn route_suits_row_below(planner: Planner, route: Route, top: Int) {
  spec above = top - planner.territories.layout.cell.height

  require planner.territories.is_top(top),
    planner.territories.repeats_at(top),
    planner.can_draw(route, above)

  claim planner.can_draw(route, top)

  prove every run in route.runs { planner.can_draw_run(run, route.step, top) } by {
    spec lanes = planner.blocks[run.block].lanes
    prove every cell in 0..run.count {
      every lane in lanes {
        can_draw_lane(planner.territories, planner.kernels, lane, run.x + cell * route.step, top)
      }
    } by {
      lane_suits_row_below(
        planner.territories,
        planner.kernels,
        lane,
        run.x + cell * route.step,
        top,
      )
    }
  }
}

proof fn routes_suit_row_below(planner: Planner, known: [Route], first: Int, top: Int) {
  require planner.territories.is_top(top), planner.territories.repeats_at(top)
  require planner.can_draw_from(known, first, top - planner.territories.layout.cell.height)
  claim planner.can_draw_from(known, first, top)

  prove every route in known[first..] { planner.can_draw(route, top) } by {
    route_suits_row_below(planner, route, top)
  }
}

proof fn drawn_route_keeps_to_outline(planner: Planner, route: Route, top: Int) {
  require planner.is_sound(), planner.can_draw(route, top)

  spec blocks = planner.blocks
  claim keeps_to_outline(route, top, blocks, planner.kernels, planner.layout)

  prove every run in route.runs {
    every cell in 0..run.count {
      every lane in blocks[run.block].lanes {
        lane_keeps_to_outline(lane, run.x + cell * route.step, top, planner.kernels, planner.layout)
      }
    }
  } by {
    unfold can_draw_cells(
      planner.territories,
      planner.kernels,
      blocks[run.block].lanes,
      run.x,
      run.count,
      route.step,
      top,
    )
  }
}
