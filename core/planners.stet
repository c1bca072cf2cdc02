// Lays out a panel's lines for `Plan.new`, with the routes, blocks and kernels that they need.
//
// Each different block is kept once. Along a straight side, the lines of each row of cells share
// their routes with the row above.

part of plans

// What a block is known by: its lanes, and the step between its cells.
data Pattern { lanes: List<Lane>, step: Int }

// `max_counts` has the longest run of each block, whose index is its position there.
type Planner {
  layout: read Layout,
  raster: Raster,
  territories: Territories,
  kernels: List<Kernel>,
  kernel_ids: Map<List<Tap>, Int> = Map(),
  max_counts: Map<Pattern, Size> = Map(),
}

// `stretches` divides the columns of cells into ranges whose cells are alike.
fn Planner.route(edit self, wire: Wire, top: Int, stretches: [Interval]) -> Route {
  proved require @is_sound() and @territories.is_top(top)
  proved require every cells in stretches { @territories.is_stretch(top, cells) }
  claim @extends(old self) and @is_sound() and @has_counted(result) and @can_draw(result, top)

  width = @layout.cell.width
  is_forward = wire.direction is :left_to_right
  step = if is_forward { width } else { -width }
  var runs = List<Run>(), pattern = Pattern { lanes: [], step }, size = 0
  for visited in 0..stretches.size {
    invariant @extends(old self) and pattern.step == step and are_in_order(runs, size)
    invariant @is_sound()
      and every run in runs { @knows(run, step) and @can_draw_run(run, step, top) }

    columns = stretches[if is_forward { visited } else { stretches.size - 1 - visited }]
    x = width * (if is_forward { columns.start } else { columns.end - 1 })
    prove x == x / step * step by { cases is_forward }
    pattern.lanes.clear()
    spec earlier = self
    for dot in wire.dots {
      invariant identical(@max_counts, earlier.max_counts)
        and @extends(earlier)
        and @is_sound()
        and pattern.step == step
      invariant every lane in pattern.lanes { can_draw_lane(@territories, @kernels, lane, x, top) }

      site = @layout.site_in_cell(dot, x, top)
      if not @layout.has_byte(site) { continue }
      spec kernels = @kernels
      proof blends.division(site.y, @layout.cell.height, top / @layout.cell.height)
      kernel = @kernel_id(site)
      prove every lane in pattern.lanes { can_draw_lane(@territories, @kernels, lane, x, top) } by {
        more_kernels_keep_lane(@territories, kernels, @kernels, lane, x, top)
      }

      pattern.lanes.push(Lane { site: Site { dot, x: site.x - x, y: site.y - top }, kernel })
    }

    proof extending_keeps_runs(self, earlier, runs, step, top)
    if pattern.lanes.is_empty() { continue }
    spec before = self
    block = @max_counts.position_or_insert(pattern, 0)
    prove @max_counts.entry_list()[block].key == pattern
    proof extending_keeps_runs(self, before, runs, step, top)
    count = columns.end - columns.start
    proof stretch_is_alike(@territories, @kernels, pattern.lanes, columns, x, step, top)
    end = size + count * pattern.lanes.size
    if edit runs.last() is some(run) and run.block == block and x == run.x + run.count * step {
      proof cells_join(@territories, @kernels, pattern.lanes, run.x, run.count, count, step, top)
      (run.count, run.end) = (run.count + count, end)
    } else {
      runs.push(Run { block, at: size, end, count, x, source: @raster.offset(x, 0) })
    }

    size = end
  }

  spec uncounted = self
  for at, run in runs {
    invariant @extends(uncounted) and @is_sound()
    invariant @extends(old self) and every other in runs { @knows(other, step) }
    invariant every other in runs[..at] {
      other.count <= @max_counts.entry_list()[other.block].value
    }

    edit max_count = @max_counts.value_at(run.block)
    max_count = max(max_count, run.count)
  }

  proof extending_keeps_runs(self, uncounted, runs, step, top)
  Route { runs, size, step }
}

fn Planner.kernel_id(edit self, site: Site) -> Int? {
  spec y = site.y % old @layout.cell.height
  proved require @is_sound() and @layout.is_in_row_of(site.dot, site.y)
  claim identical(@max_counts, old @max_counts) and @extends(old self) and @is_sound()
  claim (result is not none) == @layout.outline.keeps(site.x, site.y)
  claim if result is some(id) {
    0 <= id < @kernels.size and every tap in @kernels[id].taps {
      @territories.may_use(site.y - y, site.x, y, tap.dx, tap.dy)
    }
  }

  if @layout.is_cut(site) { return none }
  if @territories.is_regular(site) { return site.dot }

  kernel = Kernel.new(@territories.of_site(site))
  id = @kernel_ids.get_or_insert(kernel.taps, @kernels.size)
  if id == @kernels.size { @kernels.push(kernel) }
  id
}

fn Planner.block(self, pattern: Pattern, max_count: Size) -> Block {
  claim result.is_sound() and has_footprints(result.footprints, result.lanes, @kernels, @layout)
  claim result.lanes == pattern.lanes
    and result.step == pattern.step
    and result.max_count == max_count

  var footprints = List<Footprint>(), all_sources = Region {}
  for index, lane in pattern.lanes {
    kernel = lane.kernel else continue
    var sources = Region {}
    taps = @kernels[kernel].taps
    for done, tap in taps {
      invariant every other in taps[..done] {
        sources.has(lane.site.x + other.dx, lane.site.y + other.dy)
      }

      sources = sources.hull(Region.of_pixel(lane.site.x + tap.dx, lane.site.y + tap.dy))
    }

    footprints.push(Footprint { lane: index, sources, face: @layout.face(lane.site) })
    all_sources = all_sources.hull(sources)
  }

  Block { lanes: pattern.lanes, step: pattern.step, max_count, footprints, sources: all_sources }
}
