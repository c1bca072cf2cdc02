// Why each dot that draws on a change is either near it, or among the far dots that are found.

part of far_dots

// Whether one lane of a run draws only on its own rows, or else is listed.
spec fn has_lane(
  dots: [FarDot],
  run: Run,
  step: Int,
  footprint: Footprint,
  own_rows: Interval,
  line: Int,
  top: Int,
) -> Bool {
  own_rows.holds(footprint.sources.rows, 0) or dots.any(dot => {
    dot.line == line
      and dot.sources.holds(footprint.sources, run.x, top)
      and dot.sources.holds(footprint.sources, run.x + (run.count - 1) * step, top)
  })
}

spec fn has_run(
  dots: [FarDot],
  run: Run,
  blocks: [Block],
  own_rows: Interval,
  line: Int,
  top: Int,
) -> Bool {
  blocks.get(run.block) is some(block) and every footprint in block.footprints {
    has_lane(dots, run, block.step, footprint, own_rows, line, top)
  }
}

spec fn has_line(
  dots: [FarDot],
  route: Route,
  blocks: [Block],
  own_rows: Interval,
  line: Int,
  top: Int,
) -> Bool {
  opaque
  own_rows.holds(route.sources.rows, 0)
    or every run in route.runs { has_run(dots, run, blocks, own_rows, line, top) }
}

spec fn has_lines(
  dots: [FarDot],
  lines: [Line],
  routes: [Route],
  blocks: [Block],
  own_rows: Interval,
) -> Bool {
  (every dot in dots { dot.line < lines.size }) and every index, line in lines {
    routes.get(line.route) is some(route)
      and has_line(dots, route, blocks, own_rows, index, line.top)
  }
}

proof fn lines_are_kept(
  some_dots: [FarDot],
  dots: [FarDot],
  lines: [Line],
  routes: [Route],
  blocks: [Block],
  own_rows: Interval,
) {
  require has_lines(some_dots, lines, routes, blocks, own_rows),
    every dot in some_dots { dots.has(dot) }
  claim every index, line in lines {
    routes.get(line.route) is some(route)
      and has_line(dots, route, blocks, own_rows, index, line.top)
  }
}

// Whether `found` has the line of each far dot before index `end` that draws on `target`, and only
// far dots' lines.
spec fn FarDots.has_found(self, target: Region, found: [Size], end: Int) -> Bool {
  (every at, dot in @dots {
    at >= end or not dot.sources.meets(target) or found.has(dot.line)
  }) and every line in found { @dots.any(dot => dot.line == line) }
}

proof fn dot_is_near_or_found(plan: Plan, far: FarDots, target: Region, found: [Size], at: Int) {
  require far.is_for(plan.lines, plan.routes, plan.blocks),
    far.has_found(target, found, far.dots.size)
  require 0 <= at < plan.data_size, plan.dot_at(at).draws_on(target)

  spec index = plan.line_at(at)
  claim 0 <= index < plan.lines.size
  claim far.own_rows.meets(plan.lines[index].top, target.rows) or found.any(line => line == index)

  plans.dot_has_footprint(plan, at)
  spec (line, route) = (plan.lines[index], plan.route_of(index))
  if not far.own_rows.holds(route.sources.rows, 0) {
    spot_is_near_or_listed(
      far.dots,
      route,
      plan.blocks,
      far.own_rows,
      index,
      line.top,
      at - line.start,
    )
  }
}

proof fn spot_is_near_or_listed(
  dots: [FarDot],
  route: Route,
  blocks: [Block],
  own_rows: Interval,
  line: Int,
  top: Int,
  index: Int,
) {
  require route.is_on(blocks), 0 <= index < route.size
  require has_line(dots, route, blocks, own_rows, line, top),
    not own_rows.holds(route.sources.rows, 0)

  spec spot = route.spot(blocks, index)
  claim 0 <= spot.block < blocks.size and every footprint in blocks[spot.block].footprints {
    own_rows.holds(footprint.sources.rows, 0)
      or dots.any(dot => dot.line == line and dot.sources.holds(footprint.sources, spot.left, top))
  }

  spec run = route.runs[route.run_at(index)]
  prove has_run(dots, run, blocks, own_rows, line, top)

  // The spot's cell lies between the run's first and last, and what's listed covers both.
  routes.between(0, (index - run.at) / blocks[run.block].lanes.size, run.count - 1, route.step)
}
