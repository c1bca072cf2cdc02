// Why a plan's lines and runs fit together, so that each byte has one place in them.

part of plans

// Whether the lines follow one another, and have `size` bytes in all.
spec fn fill(lines: [Line], sizes: [Int], size: Int) -> Bool {
  (every line in lines {
    line.route < sizes.size and line.start + sizes[line.route] <= size
  })
    and (if lines.size == 0 {
      size == 0
    } else {
      lines[0].start == 0
        and lines[lines.size - 1].start + sizes[lines[lines.size - 1].route] == size
    })
    and (every later in 1..lines.size {
      lines[later].start == lines[later - 1].start + sizes[lines[later - 1].route]
    })
    and every later in 0..lines.size {
      every earlier in 0..later {
        lines[earlier].start + sizes[lines[earlier].route] <= lines[later].start
      }
    }
}

spec fn are_in_rows(lines: [Line], lines_per_row: Int, cell_height: Int) -> Bool {
  lines_per_row > 0 and every at, line in lines { line.top == at / lines_per_row * cell_height }
}

spec fn sizes_of(routes: [Route]) -> [Int] { routes.map(route => Int(route.size)) }

pub proof fn line_has_byte(plan: Plan, at: Int) {
  require 0 <= at < plan.data_size

  spec line = plan.line_at(at)
  claim 0 <= line < plan.lines.size and plan.start_of(line) <= at < plan.start_of(line + 1)
}

pub proof fn byte_is_in_line(plan: Plan, line: Int, at: Int) {
  require 0 <= line < plan.lines.size, plan.start_of(line) <= at < plan.start_of(line + 1)
  claim 0 <= at < plan.data_size and plan.line_at(at) == line
}

pub proof fn line_fits(plan: Plan, line: Int) {
  require 0 <= line < plan.lines.size
  claim plan.lines[line].route < plan.routes.size
  claim plan.start_of(line + 1) == plan.start_of(line) + plan.route_of(line).size
  claim plan.route_of(line).fits(plan.blocks, plan.raster)
    and plan.route_of(line).is_summarized(plan.blocks)
}

pub proof fn lines_go_down(plan: Plan, line: Int, rows: Int) {
  spec lower = line + rows * plan.lines_per_row

  require 0 <= line, 0 <= rows, lower < plan.lines.size

  claim line <= lower
    and plan.lines[lower].top == plan.lines[line].top + rows * plan.layout.cell.height
}

// Whether a footprint covers a lane's taps and its face.
spec fn is_footprint_of(
  footprint: Footprint,
  lane: Lane,
  kernels: [Kernel],
  layout: Layout,
) -> Bool {
  layout.has_face_in(lane.site.dot, lane.site.x, lane.site.y, footprint.face)
    and every tap in taps_in(kernels, lane) {
      footprint.sources.has(lane.site.x + tap.dx, lane.site.y + tap.dy)
    }
}

spec fn has_footprints(
  footprints: [Footprint],
  lanes: [Lane],
  kernels: [Kernel],
  layout: Layout,
) -> Bool {
  every index, lane in lanes {
    lane.kernel is none
      or footprints.any(
        footprint => footprint.lane == index and is_footprint_of(footprint, lane, kernels, layout)
      )
  }
}

// A dot that draws on some pixels has a footprint, which is within its route's sources.
pub proof fn dot_has_footprint(plan: Plan, at: Int) {
  require 0 <= at < plan.data_size,
    0 <= plan.line_at(at) < plan.lines.size,
    plan.dot_at(at).taps.size > 0

  spec dot = plan.dot_at(at)
  spec line = plan.lines[plan.line_at(at)]
  spec route = plan.route_of(plan.line_at(at))
  spec spot = route.spot(plan.blocks, at - line.start)
  claim 0 <= spot.block < plan.blocks.size
  claim plan.blocks[spot.block].footprints.any(footprint => {
    footprint.lane == spot.lane
      and plan.layout.has_face_in(dot.dot, dot.x - spot.left, dot.y - line.top, footprint.face)
      and every tap in dot.taps {
        footprint.sources.has(dot.x + tap.dx - spot.left, dot.y + tap.dy - line.top)
      }
  })

  claim every tap in dot.taps { route.sources.has(dot.x + tap.dx, dot.y + tap.dy - line.top) }

  routes.sources_cover_spot(route, plan.blocks, at - line.start)
  unfold plan.dot_at(at)
  spec block = plan.blocks[spot.block]
  prove has_footprints(block.footprints, block.lanes, plan.kernels, plan.layout)
}

spec fn lane_keeps_to_outline(
  lane: Lane,
  left: Int,
  top: Int,
  kernels: [Kernel],
  layout: Layout,
) -> Bool {
  (x, y) = (left + lane.site.x, top + lane.site.y)
  (taps_in(kernels, lane).size > 0) == layout.outline.keeps(x, y)
    and every tap in taps_in(kernels, lane) { layout.outline.keeps(x + tap.dx, y + tap.dy) }
}

// Whether a line's dots have taps just if they aren't cut off, and no tap's pixel is cut off.
spec fn keeps_to_outline(
  route: Route,
  top: Int,
  blocks: [Block],
  kernels: [Kernel],
  layout: Layout,
) -> Bool {
  opaque
  every run in route.runs {
    blocks.get(run.block) is some(block) and every cell in 0..run.count {
      every lane in block.lanes {
        lane_keeps_to_outline(lane, run.x + cell * route.step, top, kernels, layout)
      }
    }
  }
}

proof fn lane_of_route(
  route: Route,
  top: Int,
  blocks: [Block],
  kernels: [Kernel],
  layout: Layout,
  run: Run,
  cell: Int,
  lane: Int,
) {
  require keeps_to_outline(route, top, blocks, kernels, layout), route.runs.has(run)
  require run.block < blocks.size, 0 <= cell < run.count, 0 <= lane < blocks[run.block].lanes.size
  claim lane_keeps_to_outline(
    blocks[run.block].lanes[lane],
    run.x + cell * route.step,
    top,
    kernels,
    layout,
  )
}

pub proof fn dot_keeps_to_outline(plan: Plan, at: Int) {
  require 0 <= at < plan.data_size

  spec dot = plan.dot_at(at)
  claim (dot.taps.size > 0) == plan.layout.outline.keeps(dot.x, dot.y)
  claim every tap in dot.taps { plan.layout.outline.keeps(dot.x + tap.dx, dot.y + tap.dy) }
  claim dot.taps.size == 0 or dot.taps.sum(tap => tap.weight) == 128

  spec line = plan.lines[plan.line_at(at)]
  spec route = plan.route_of(plan.line_at(at))
  spec spot = route.spot(plan.blocks, at - line.start)
  routes.spot_in_run(route, plan.blocks, at - line.start)
  spec run = route.runs[route.run_at(at - line.start)]
  spec cell = (at - line.start - run.at) / plan.blocks[run.block].lanes.size
  prove plan.blocks[run.block].step == route.step
  lane_of_route(route, line.top, plan.blocks, plan.kernels, plan.layout, run, cell, spot.lane)
  unfold plan.dot_at(at)
}
