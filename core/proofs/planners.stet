// Why the routes that a planner lays out suit their lines, and still do as it goes on.

part of plans

// Each row of cells has as many lines as the first, unless it hangs over the bottom edge.
proof fn rows_have_their_lines(layout: Layout, top: Int) {
  require top >= 0

  spec count = layout.cell.wires.count(wire => layout.shows(wire, top))
  spec most = layout.cell.wires.count(wire => layout.shows(wire, 0))
  claim count <= most and (count == most or top + layout.cell.height > layout.outline.height)
}

// Whether a run is of a block that the planner knows. Its `max_count` may not be counted yet.
spec fn Planner.knows(self, run: Run, step: Int) -> Bool {
  run.block < @max_counts.size
    and @max_counts.entry_list()[run.block].key.step == step
    and run.is_laid_out(@max_counts.entry_list()[run.block].key.lanes.size, step)
    and run.source == run.x * @raster.format.pixel_size
}

spec fn Planner.has_counted(self, route: Route) -> Bool {
  are_in_order(route.runs, route.size)
    and route.main.count == 0
    and route.main_columns == Interval {}
    and every run in route.runs {
      @knows(run, route.step) and run.count <= @max_counts.entry_list()[run.block].value
    }
}

// The planner only ever adds kernels and blocks, and raises the blocks' counts.
spec fn Planner.extends(self, earlier: Planner) -> Bool {
  @raster == earlier.raster
    and @layout == earlier.layout
    and identical(@territories, earlier.territories)
    and earlier.kernels.is_prefix_of(@kernels)
    and @max_counts.size >= earlier.max_counts.size
    and every at, entry in earlier.max_counts.entry_list() {
      @max_counts.entry_list()[at].key == entry.key
        and @max_counts.entry_list()[at].value >= entry.value
    }
}

// Whether the planner's ids lead to the right kernels.
spec fn Planner.is_sound(self) -> Bool {
  @territories.layout == @layout
    and @territories.regular.size <= @kernels.size
    and (every dot, portions in @territories.regular { @kernels[dot].is_from(portions) })
    and every taps, id in @kernel_ids { 0 <= id < @kernels.size and @kernels[id].taps == taps }
}

// Whether a lane suits the cell at `left` and `top`. It has a kernel just if its dot isn't cut off.
spec fn can_draw_lane(
  territories: Territories,
  kernels: [Kernel],
  lane: Lane,
  left: Int,
  top: Int,
) -> Bool {
  Site { x, y, .. } = lane.site
  0 <= x < territories.layout.cell.width
    and 0 <= y < territories.layout.cell.height
    and (lane.kernel is not none) == territories.layout.outline.keeps(left + x, top + y)
    and (lane.kernel is none or (lane.kernel is some(id) and 0 <= id < kernels.size))
    and every tap in taps_in(kernels, lane) {
      territories.may_use(top, left + x, y, tap.dx, tap.dy)
    }
}

spec fn can_draw_cells(
  territories: Territories,
  kernels: [Kernel],
  lanes: [Lane],
  x: Int,
  count: Int,
  step: Int,
  top: Int,
) -> Bool {
  opaque
  every cell in 0..count {
    every lane in lanes {
      can_draw_lane(territories, kernels, lane, x + cell * step, top)
    }
  }
}

spec fn Planner.can_draw_run(self, run: Run, step: Int, top: Int) -> Bool {
  run.block < @max_counts.size
    and can_draw_cells(
      @territories,
      @kernels,
      @max_counts.entry_list()[run.block].key.lanes,
      run.x,
      run.count,
      step,
      top,
    )
}

spec fn Planner.can_draw(self, route: Route, top: Int) -> Bool {
  opaque
  @territories.is_top(top) and every run in route.runs { @can_draw_run(run, route.step, top) }
}

spec fn Planner.has_drawn(self, lines: [Line], routes: [Route]) -> Bool {
  every line in lines {
    line.route < routes.size and @can_draw(routes[line.route], line.top)
  }
}

// What holds of a plan at each stage of making it.
spec fn Planner.has_planned(self, routes: [Route], lines: [Line], data_size: Int) -> Bool {
  @is_sound()
    and (every route in routes { @has_counted(route) })
    and fill(lines, sizes_of(routes), data_size)
    and @has_drawn(lines, routes)
}

proof fn more_kernels_keep_lane(
  territories: Territories,
  earlier: [Kernel],
  kernels: [Kernel],
  lane: Lane,
  left: Int,
  top: Int,
) {
  require earlier.is_prefix_of(kernels), can_draw_lane(territories, earlier, lane, left, top)
  claim can_draw_lane(territories, kernels, lane, left, top)
}

proof fn extending_keeps_run(planner: Planner, earlier: Planner, run: Run, step: Int, top: Int) {
  require planner.extends(earlier), earlier.can_draw_run(run, step, top)
  claim planner.can_draw_run(run, step, top)
}

proof fn extending_keeps_runs(
  planner: Planner,
  earlier: Planner,
  runs: [Run],
  step: Int,
  top: Int,
) {
  require planner.extends(earlier),
    every run in runs {
      earlier.knows(run, step) and earlier.can_draw_run(run, step, top)
    }

  claim every run in runs {
    planner.knows(run, step) and planner.can_draw_run(run, step, top)
  } by {
    extending_keeps_run(planner, earlier, run, step, top)
  }
}

proof fn extending_keeps_route(planner: Planner, earlier: Planner, route: Route, top: Int) {
  require planner.extends(earlier), earlier.can_draw(route, top)
  claim planner.can_draw(route, top)

  prove every run in route.runs { planner.can_draw_run(run, route.step, top) } by {
    extending_keeps_run(planner, earlier, run, route.step, top)
  }
}

proof fn extending_keeps_routes(planner: Planner, earlier: Planner) {
  require planner.extends(earlier)
  claim every route: Route {
    every top: Int {
      not earlier.can_draw(route, top) or planner.can_draw(route, top)
    }
  } by {
    extending_keeps_route(planner, earlier, route, top)
  }
}

// The lanes of a stretch's first cell suit all of its cells.
proof fn stretch_is_alike(
  territories: Territories,
  kernels: [Kernel],
  lanes: [Lane],
  cells: Interval,
  x: Int,
  step: Int,
  top: Int,
) {
  spec width = territories.layout.cell.width

  require territories.is_stretch(top, cells)
  require (step == width and x == cells.start * width)
    or (step == -width and x == (cells.end - 1) * width)
  require every lane in lanes { can_draw_lane(territories, kernels, lane, x, top) }

  claim can_draw_cells(territories, kernels, lanes, x, cells.end - cells.start, step, top)
}

proof fn cells_join(
  territories: Territories,
  kernels: [Kernel],
  lanes: [Lane],
  x: Int,
  count: Int,
  more: Int,
  step: Int,
  top: Int,
) {
  require count >= 0, more >= 0, can_draw_cells(territories, kernels, lanes, x, count, step, top)
  require can_draw_cells(territories, kernels, lanes, x + count * step, more, step, top)
  claim can_draw_cells(territories, kernels, lanes, x, count + more, step, top)
}

proof fn lane_suits_row_below(
  territories: Territories,
  kernels: [Kernel],
  lane: Lane,
  left: Int,
  top: Int,
) {
  spec height = territories.layout.cell.height

  require territories.is_top(top),
    territories.repeats_at(top),
    can_draw_lane(territories, kernels, lane, left, top - height)

  claim can_draw_lane(territories, kernels, lane, left, top)
}

proof fn route_suits_row_below(planner: Planner, route: Route, top: Int) {
  spec above = top - planner.territories.layout.cell.height

  require planner.territories.is_top(top),
    planner.territories.repeats_at(top),
    planner.can_draw(route, above)

  claim planner.can_draw(route, top)

  prove every run in route.runs { planner.can_draw_run(run, route.step, top) } by {
    spec lanes = planner.max_counts.entry_list()[run.block].key.lanes
    prove every cell in 0..run.count {
      every lane in lanes {
        can_draw_lane(planner.territories, planner.kernels, lane, run.x + cell * route.step, top)
      }
    } by {
      lane_suits_row_below(
        planner.territories,
        planner.kernels,
        lane,
        run.x + cell * route.step,
        top,
      )
    }
  }
}

proof fn drawn_route_keeps_to_outline(
  planner: Planner,
  planned: Route,
  route: Route,
  top: Int,
  blocks: [Block],
) {
  require planner.is_sound(), planner.can_draw(planned, top), route.has_runs_of(planned)
  require blocks.size == planner.max_counts.size
  require every at, block in blocks { block.lanes == planner.max_counts.entry_list()[at].key.lanes }
  claim keeps_to_outline(route, top, blocks, planner.kernels, planner.layout)

  prove every run in route.runs {
    every cell in 0..run.count {
      every lane in blocks[run.block].lanes {
        lane_keeps_to_outline(lane, run.x + cell * route.step, top, planner.kernels, planner.layout)
      }
    }
  } by {
    unfold can_draw_cells(
      planner.territories,
      planner.kernels,
      blocks[run.block].lanes,
      run.x,
      run.count,
      route.step,
      top,
    )
  }
}
