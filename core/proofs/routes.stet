// Why each byte of a line has one place in its runs, and why no affected dot is missed.

part of routes

pub proof fn byte_is_in_run(route: Route, blocks: [Block], run: Int, index: Int) {
  require route.is_on(blocks), 0 <= run < route.runs.size
  require route.runs[run].at <= index < route.runs[run].end
  claim route.run_at(index) == run
  claim route.spot(blocks, index) == route.runs[run].spot(blocks, index)
}

// Whether a route's sources and common rows take a run into account.
spec fn is_counted(
  run: Run,
  block: Block,
  sources: Region,
  first_common_row: Int,
  last_common_row: Int,
) -> Bool {
  run.has_columns_of(block)
    and (block.footprints.size == 0
      or (sources.columns.holds(run.source_columns, 0)
        and sources.rows.holds(block.sources.rows, 0)))
    and have_common_rows(block.footprints, first_common_row, last_common_row)
}

spec fn have_common_rows(footprints: [Footprint], first: Int, last: Int) -> Bool {
  every footprint in footprints {
    footprint.sources.rows.start <= first and last < footprint.sources.rows.end
  }
}

// Whether some columns lie between what one more cell at either end of a run would draw on.
spec fn Run.has_between_ends(self, block: Block, columns: Interval) -> Bool {
  (before, after) = (@x - block.step, @x + @count * block.step)
  block.sources.columns.end + min(before, after) <= columns.start
    and columns.end <= block.sources.columns.start + max(before, after)
}

spec fn Route.has_main_run(self, blocks: [Block]) -> Bool {
  block = blocks.get(@main.block) else return false
  @runs.has(@main)
    and @main.count > 0
    and @step != 0
    and block.step == @step
    and @origin == @main.at - @main.x / @step * block.lanes.size
    and @main.has_between_ends(block, @main_columns)
}

// Whether `blocks` starts with the `earlier` ones, which may now allow longer runs.
pub spec fn extend_blocks(blocks: [Block], earlier: [Block]) -> Bool {
  blocks.size >= earlier.size and every at, block in earlier {
    blocks[at].lanes == block.lanes
      and blocks[at].step == block.step
      and blocks[at].footprints == block.footprints
      and blocks[at].sources == block.sources
      and blocks[at].max_count >= block.max_count
  }
}

pub proof fn more_blocks_keep_route(
  route: Route,
  earlier: [Block],
  blocks: [Block],
  raster: Raster,
) {
  require extend_blocks(blocks, earlier), route.fits(earlier, raster), route.is_summarized(earlier)
  claim route.fits(blocks, raster) and route.is_summarized(blocks)
}

spec fn Affected.has_lane(
  self,
  block: Block,
  run: Run,
  footprint: Footprint,
  target: Region,
) -> Bool {
  every cell in 0..run.count {
    @has_dot(
      footprint,
      run.x + cell * block.step,
      target,
      run.at + footprint.lane + cell * block.lanes.size,
    )
  }
}

spec fn Affected.has_run(self, block: Block, run: Run, target: Region) -> Bool {
  every footprint in block.footprints { @has_lane(block, run, footprint, target) }
}

// Whether a line's runs before `end` are covered, by bytes that are in the line.
spec fn Affected.has_runs(self, route: Route, blocks: [Block], target: Region, end: Int) -> Bool {
  0 <= end <= route.runs.size
    and (@bytes.end <= @bytes.start or (0 <= @bytes.start and @bytes.end <= route.size))
    and every run in route.runs[..end] {
      blocks.get(run.block) is some(block) and @has_run(block, run, target)
    }
}

spec fn are_sources_of(regions: [Region], runs: [Run], blocks: [Block]) -> Bool {
  regions.size == runs.size and every at, run in runs {
    blocks.get(run.block) is some(block)
      and regions[at].columns == run.source_columns
      and regions[at].rows == block.sources.rows
  }
}

spec fn Affected.widens(self, before: Affected) -> Bool {
  (before.bytes.end <= before.bytes.start or @bytes.holds(before.bytes, 0))
    and (not before.faces.has_pixels() or @faces.holds(before.faces, 0, 0))
}

// Whether a byte is in one of a run's cells that draws on some of these columns.
spec fn Run.is_near(self, block: Block, index: Int, columns: Interval) -> Bool {
  block.lanes.size > 0
    and @at <= index < @end
    and block.sources.columns.meets(@x + (index - @at) / block.lanes.size * block.step, columns)
}

// Whether each end of the bytes is either where it was, or in such a cell.
spec fn Affected.ends_near(
  self,
  before: Affected,
  block: Block,
  run: Run,
  columns: Interval,
) -> Bool {
  had_bytes = before.bytes.start < before.bytes.end
  @bytes.end <= @bytes.start
    or (((had_bytes and @bytes.start == before.bytes.start)
        or run.is_near(block, @bytes.start, columns))
      and ((had_bytes and @bytes.end == before.bytes.end)
        or run.is_near(block, @bytes.end - 1, columns)))
}

// Whether `cells` are exactly those of a run in which a dot draws on some of these columns.
spec fn are_cells_over(
  cells: Interval,
  block: Block,
  run: Run,
  footprint: Footprint,
  columns: Interval,
) -> Bool {
  every cell: Int {
    (cells.start <= cell < cells.end)
      == (0 <= cell < run.count
        and footprint.sources.columns.meets(run.x + cell * block.step, columns))
  }
}

pub proof fn between(first: Int, cell: Int, last: Int, step: Int) {
  require first <= cell <= last
  claim min(first * step, last * step) <= cell * step <= max(first * step, last * step)
}

proof fn widening_keeps_run(
  before: Affected,
  affected: Affected,
  block: Block,
  run: Run,
  target: Region,
) {
  require block.is_sound(), before.has_run(block, run, target), affected.widens(before)
  claim affected.has_run(block, run, target)
}

proof fn run_is_missed(affected: Affected, block: Block, run: Run, target: Region) {
  require block.is_sound(), run.has_columns_of(block)
  require not Region { columns: run.source_columns, rows: block.sources.rows }.meets(target)
  claim affected.has_run(block, run, target)
}

proof fn runs_are_missed(
  affected: Affected,
  route: Route,
  blocks: [Block],
  target: Region,
  start: Int,
  end: Int,
) {
  require route.is_on(blocks), route.is_summarized(blocks), start <= end <= route.runs.size
  require affected.has_runs(route, blocks, target, start)
  require route.run_sources is some(found) and found.misses(target, start, end)
  claim affected.has_runs(route, blocks, target, end)
}

proof fn lane_is_added(
  affected: Affected,
  block: Block,
  run: Run,
  footprint: Footprint,
  target: Region,
  cells: Interval,
) {
  spec (first, last) = (cells.start, cells.end - 1)
  spec start = run.at + footprint.lane + first * block.lanes.size
  spec final = run.at + footprint.lane + last * block.lanes.size

  require block.is_sound(),
    block.footprints.has(footprint),
    run.is_laid_out(block.lanes.size, block.step)
  require are_cells_over(cells, block, run, footprint, target.columns), first <= last
  require affected.bytes.start <= start, final < affected.bytes.end
  require affected.faces.holds(footprint.face, run.x + first * block.step, 0)
  require affected.faces.holds(footprint.face, run.x + last * block.step, 0)

  claim affected.has_lane(block, run, footprint, target)
  claim run.is_near(block, start, target.columns) and run.is_near(block, final, target.columns)

  prove 0 <= last < run.count
    and footprint.sources.columns.meets(run.x + last * block.step, target.columns)
  blends.division(start - run.at, block.lanes.size, first)
}

// Where a byte is in its run.
pub proof fn spot_in_run(route: Route, blocks: [Block], index: Int) {
  require route.is_on(blocks), 0 <= index < route.size
  claim 0 <= route.run_at(index) < route.runs.size

  spec run = route.runs[route.run_at(index)]
  spec block = blocks[run.block]
  spec cell = (index - run.at) / block.lanes.size
  spec spot = route.spot(blocks, index)
  claim 0 <= cell < run.count and 0 <= spot.lane < block.lanes.size
  claim spot.block == run.block and spot.left == run.x + cell * block.step
  claim index == run.at + spot.lane + cell * block.lanes.size
}

// A route's `sources` cover each of its dots'.
pub proof fn sources_cover_spot(route: Route, blocks: [Block], index: Int) {
  require route.is_on(blocks), route.is_summarized(blocks), 0 <= index < route.size

  spec spot = route.spot(blocks, index)
  claim 0 <= spot.block < blocks.size and 0 <= spot.lane < blocks[spot.block].lanes.size
  claim every footprint in blocks[spot.block].footprints {
    route.sources.holds(footprint.sources, spot.left, 0)
      and footprint.sources.rows.start <= route.first_common_row
      and route.last_common_row < footprint.sources.rows.end
  }

  spot_in_run(route, blocks, index)
}

// A byte of the main run is where it would be in an endless run.
proof fn main_spot(route: Route, blocks: [Block], index: Int) {
  require route.is_on(blocks), route.has_main_run(blocks), route.main.at <= index < route.main.end

  spec block = blocks[route.main.block]
  spec byte = index - route.origin
  claim block.lanes.size > 0 and 0 <= index < route.size
  claim route.spot(blocks, index) == Spot {
    block: route.main.block,
    lane: byte.floor_mod(block.lanes.size),
    left: byte.floor_div(block.lanes.size) * block.step,
  }

  claim route.spot(blocks, index) == route.main.spot(blocks, index)

  if route.runs.find(route.main) is some(run) { byte_is_in_run(route, blocks, run, index) }
  spec cell = route.main.x / route.step + (index - route.main.at) / block.lanes.size
  floor_division(byte, block.lanes.size, cell)
}

proof fn floor_division(byte: Int, size: Int, cell: Int) {
  require size > 0, cell * size <= byte < cell * size + size
  claim byte.floor_div(size) == cell and byte.floor_mod(size) == byte - cell * size
}

// Within the main columns, the cells that an endless run would have near a change are all real.
proof fn near_is_in_main(route: Route, blocks: [Block], columns: Interval, byte: Int) {
  require route.is_on(blocks), route.has_main_run(blocks), route.main_columns.holds(columns, 0)
  require blocks[route.main.block].is_near(byte, columns)
  claim route.main.at <= route.origin + byte < route.main.end

  spec size = blocks[route.main.block].lanes.size
  spec cell = byte.floor_div(size) - route.main.x / route.step
  prove route.main.is_laid_out(size, route.step) and blocks[route.main.block].step == route.step
  prove 0 <= cell < route.main.count
}

proof fn only_main_is_near(route: Route, blocks: [Block], columns: Interval, run: Run) {
  require route.is_on(blocks), route.is_summarized(blocks), route.runs.has(run)
  require route.main_columns.holds(columns, 0), columns.start < columns.end
  claim route.has_main_run(blocks) and run.has_columns_of(blocks[run.block])
  claim run == route.main or run.count == 0 or not run.source_columns.meets(0, columns)
}

proof fn main_run_is_enough(route: Route, blocks: [Block], target: Region, affected: Affected) {
  require route.is_on(blocks), route.is_summarized(blocks), route.has_main_run(blocks)
  require route.main_columns.holds(target.columns, 0), target.has_pixels()
  require affected.has_run(blocks[route.main.block], route.main, target)
  claim every run in route.runs { affected.has_run(blocks[run.block], run, target) } by {
    only_main_is_near(route, blocks, target.columns, run)
    if run != route.main and run.count > 0 {
      run_is_missed(affected, blocks[run.block], run, target)
    }
  }
}

proof fn runs_make_route(
  route: Route,
  blocks: [Block],
  target: Region,
  affected: Affected,
  from_origin: Affected,
) {
  require route.is_on(blocks),
    every run in route.runs { affected.has_run(blocks[run.block], run, target) }
  require from_origin.faces == affected.faces
  require from_origin.bytes.start == affected.bytes.start - route.origin
  require from_origin.bytes.end == affected.bytes.end - route.origin
  claim from_origin.is_complete(route, blocks, target)

  prove every index in 0..route.size {
    from_origin.has_spot(route.spot(blocks, index), blocks, target, index - route.origin)
  } by {
    spec run = route.runs[route.run_at(index)]
    spec block = blocks[run.block]
    spec cell = (index - run.at) / block.lanes.size
    prove every footprint in block.footprints {
      affected.has_dot(
        footprint,
        run.x + cell * block.step,
        target,
        run.at + footprint.lane + cell * block.lanes.size,
      )
    }
  }
}

// A line whose dots all draw on the changed rows has every dot that it could have in those columns.
pub proof fn same_route_is_alike(
  route: Route,
  blocks: [Block],
  affected: Affected,
  target: Region,
  other_target: Region,
) {
  require route.is_on(blocks),
    route.is_summarized(blocks),
    affected.is_complete(route, blocks, target)
  require target.has_pixels(), other_target.columns == target.columns
  require target.rows.start <= route.last_common_row, route.first_common_row < target.rows.end
  claim affected.is_complete(route, blocks, other_target)

  unfold affected.is_complete(route, blocks, target)
}

// Whether two routes have the same block in their main runs, and these columns are within both.
pub spec fn share_main(one: Route, other: Route, blocks: [Block], columns: Interval) -> Bool {
  one.is_on(blocks)
    and one.is_summarized(blocks)
    and other.is_on(blocks)
    and other.is_summarized(blocks)
    and one.main.block == other.main.block
    and columns.start < columns.end
    and one.main_columns.holds(columns, 0)
    and other.main_columns.holds(columns, 0)
}

pub proof fn shared_main_has_same_spots(
  one: Route,
  other: Route,
  blocks: [Block],
  affected: Affected,
  columns: Interval,
) {
  require share_main(one, other, blocks, columns)
  require affected.bytes.start < affected.bytes.end, affected.is_bounded(one, blocks, columns)
  claim 0 <= other.origin + affected.bytes.start and other.origin + affected.bytes.end <= other.size
  claim every byte in affected.bytes.start..affected.bytes.end {
    other.spot(blocks, other.origin + byte) == one.spot(blocks, one.origin + byte)
  }

  near_is_in_main(one, blocks, columns, affected.bytes.start)
  near_is_in_main(one, blocks, columns, affected.bytes.end - 1)
  near_is_in_main(other, blocks, columns, affected.bytes.start)
  near_is_in_main(other, blocks, columns, affected.bytes.end - 1)
  prove every byte in affected.bytes.start..affected.bytes.end {
    other.spot(blocks, other.origin + byte) == one.spot(blocks, one.origin + byte)
  } by {
    main_spot(one, blocks, one.origin + byte)
    main_spot(other, blocks, other.origin + byte)
  }
}

// A dot of one route that draws on the shared columns is at the same spot in the other.
proof fn shared_spot(one: Route, other: Route, blocks: [Block], columns: Interval, index: Int) {
  spec spot = other.spot(blocks, index)
  spec own_index = one.origin + index - other.origin

  require share_main(one, other, blocks, columns), 0 <= index < other.size
  require 0 <= spot.block < blocks.size, blocks[spot.block].footprints.size > 0
  require blocks[spot.block].sources.columns.meets(spot.left, columns)

  claim 0 <= own_index < one.size and one.spot(blocks, own_index) == spot

  spot_in_run(other, blocks, index)
  spec run = other.runs[other.run_at(index)]
  only_main_is_near(other, blocks, columns, run)
  between(0, (index - run.at) / blocks[run.block].lanes.size, run.count - 1, other.step)
  main_spot(other, blocks, index)
  near_is_in_main(one, blocks, columns, index - other.origin)
  main_spot(one, blocks, own_index)
}

pub proof fn shared_main_is_alike(
  one: Route,
  other: Route,
  blocks: [Block],
  affected: Affected,
  target: Region,
) {
  require share_main(one, other, blocks, target.columns), affected.is_complete(one, blocks, target)
  claim affected.is_complete(other, blocks, target)

  prove every index in 0..other.size {
    affected.has_spot(other.spot(blocks, index), blocks, target, index - other.origin)
  } by {
    spec spot = other.spot(blocks, index)
    spec block = blocks[spot.block]
    prove block.is_sound()
    if block.footprints.size > 0 and block.sources.columns.meets(spot.left, target.columns) {
      shared_spot(one, other, blocks, target.columns, index)
    }
  }
}
