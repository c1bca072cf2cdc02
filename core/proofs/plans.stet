// Why a plan's lines and runs fit together, so that each byte has one place in them.

part of plans

// Whether the lines follow one another, and have `size` bytes in all.
spec fn fill(lines: [Line], sizes: [Int], size: Int) -> Bool {
  (every line in lines {
    line.route < sizes.size and line.start + sizes[line.route] <= size
  })
    and (if lines.size == 0 {
      size == 0
    } else {
      lines[0].start == 0
        and lines[lines.size - 1].start + sizes[lines[lines.size - 1].route] == size
    })
    and (every later in 1..lines.size {
      lines[later].start == lines[later - 1].start + sizes[lines[later - 1].route]
    })
    and every later in 0..lines.size {
      every earlier in 0..later {
        lines[earlier].start + sizes[lines[earlier].route] <= lines[later].start
      }
    }
}

spec fn are_in_rows(lines: [Line], lines_per_row: Int, cell_height: Int) -> Bool {
  lines_per_row > 0 and every at, line in lines { line.top == at / lines_per_row * cell_height }
}

// Each row of cells has as many lines as the first, unless it hangs over the bottom edge.
proof fn rows_have_their_lines(layout: Layout, top: Int) {
  require top >= 0

  spec count = layout.cell.wires.count(wire => layout.shows(wire, top))
  spec most = layout.cell.wires.count(wire => layout.shows(wire, 0))
  claim count <= most and (count == most or top + layout.cell.height > layout.outline.height)

  prove every wire in layout.cell.wires {
    if layout.shows(wire, top) { layout.shows(wire, 0) }
  }

  if top + layout.cell.height <= layout.outline.height {
    prove every wire in layout.cell.wires { layout.shows(wire, top) == layout.shows(wire, 0) }
  }
}

spec fn sizes_of(routes: [Route]) -> [Int] { routes.map(route => Int(route.size)) }

// Whether a run is of a block that the planner knows. Its `max_count` may not be counted yet.
spec fn Planner.knows(self, run: Run, step: Int) -> Bool {
  run.block < @max_counts.size
    and @max_counts.entry_list()[run.block].key.step == step
    and run.is_laid_out(@max_counts.entry_list()[run.block].key.lanes.size, step)
    and run.source == run.x * @raster.format.pixel_size
}

spec fn Planner.has_counted(self, route: Route) -> Bool {
  are_in_order(route.runs, route.size)
    and route.main.count == 0
    and route.main_columns == Interval {}
    and every run in route.runs {
      @knows(run, route.step) and run.count <= @max_counts.entry_list()[run.block].value
    }
}

// The planner only ever adds blocks, and raises their counts.
spec fn Planner.extends(self, earlier: Planner) -> Bool {
  @raster == earlier.raster
    and @max_counts.size >= earlier.max_counts.size
    and every at, entry in earlier.max_counts.entry_list() {
      @max_counts.entry_list()[at].key == entry.key
        and @max_counts.entry_list()[at].value >= entry.value
    }
}

pub proof fn line_has_byte(plan: Plan, at: Int) {
  require 0 <= at < plan.data_size

  spec line = plan.line_at(at)
  claim 0 <= line < plan.lines.size and plan.start_of(line) <= at < plan.start_of(line + 1)

  unfold plan.line_at(at)
}

pub proof fn byte_is_in_line(plan: Plan, line: Int, at: Int) {
  require 0 <= line < plan.lines.size, plan.start_of(line) <= at < plan.start_of(line + 1)
  claim 0 <= at < plan.data_size and plan.line_at(at) == line

  line_has_byte(plan, at)
}

pub proof fn line_fits(plan: Plan, line: Int) {
  require 0 <= line < plan.lines.size
  claim plan.lines[line].route < plan.routes.size
  claim plan.start_of(line + 1) == plan.start_of(line) + plan.route_of(line).size
  claim plan.route_of(line).fits(plan.blocks, plan.raster)
    and plan.route_of(line).is_summarized(plan.blocks)
}

pub proof fn lines_are_in_order(plan: Plan, earlier: Int, later: Int) {
  require 0 <= earlier <= later <= plan.lines.size
  claim plan.start_of(0) == 0 and plan.start_of(earlier) <= plan.start_of(later) <= plan.data_size
}

pub proof fn lines_go_down(plan: Plan, line: Int, rows: Int) {
  spec lower = line + rows * plan.lines_per_row

  require 0 <= line, 0 <= rows, lower < plan.lines.size

  claim line <= lower and plan.lines[lower].top == plan.lines[line].top + rows * plan.cell_height

  blends.division(lower, plan.lines_per_row, line / plan.lines_per_row + rows)
}

// Whether a footprint covers a lane's taps and its face.
spec fn is_footprint_of(
  footprint: Footprint,
  lane: Lane,
  kernels: [Kernel],
  layout: Layout,
) -> Bool {
  layout.has_face_in(lane.site.dot, lane.site.x, lane.site.y, footprint.face)
    and every tap in taps_in(kernels, lane) {
      footprint.sources.has(lane.site.x + tap.dx, lane.site.y + tap.dy)
    }
}

spec fn has_footprints(
  footprints: [Footprint],
  lanes: [Lane],
  kernels: [Kernel],
  layout: Layout,
) -> Bool {
  every index, lane in lanes {
    lane.kernel is none
      or footprints.any(
        footprint => footprint.lane == index and is_footprint_of(footprint, lane, kernels, layout)
      )
  }
}

// A dot that draws on some pixels has a footprint, which is within its route's sources.
pub proof fn dot_has_footprint(plan: Plan, at: Int) {
  require 0 <= at < plan.data_size,
    0 <= plan.line_at(at) < plan.lines.size,
    plan.dot_at(at).taps.size > 0

  spec dot = plan.dot_at(at)
  spec line = plan.lines[plan.line_at(at)]
  spec route = plan.route_of(plan.line_at(at))
  spec spot = route.spot(plan.blocks, at - line.start)
  claim 0 <= spot.block < plan.blocks.size
  claim plan.blocks[spot.block].footprints.any(footprint => {
    footprint.lane == spot.lane
      and plan.layout.has_face_in(dot.dot, dot.x - spot.left, dot.y - line.top, footprint.face)
      and every tap in dot.taps {
        footprint.sources.has(dot.x + tap.dx - spot.left, dot.y + tap.dy - line.top)
      }
  })

  claim every tap in dot.taps { route.sources.has(dot.x + tap.dx, dot.y + tap.dy - line.top) }

  line_has_byte(plan, at)
  line_fits(plan, plan.line_at(at))
  routes.sources_cover_spot(route, plan.blocks, at - line.start)
  unfold plan.dot_at(at)
  spec block = plan.blocks[spot.block]
  prove has_footprints(block.footprints, block.lanes, plan.kernels, plan.layout)
  prove block.footprints.any(
    footprint => footprint.lane == spot.lane
      and is_footprint_of(footprint, block.lanes[spot.lane], plan.kernels, plan.layout)
  )
}
