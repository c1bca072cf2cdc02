// A line as runs of blocks, and which of its dots draw on a part of the picture.
//
// A block is one wire's bytes in one cell. Away from the outline one block repeats along the line,
// so a line is just a few runs. Blocks at the outline have other weights, but run the same way.

part proofs/routes

import ./blends
import ./formats { Raster }
import ./layouts { Site }
import ./outlines
import ./pieces { Offset }
import ./region_indexes { RegionIndex, end_of }
import ./regions { Interval, Region }

// How many runs a line may have before an update needs an index to find them.
const few_runs = 32

// A place in the panel data.
pub type Position = Offset where it >= 0

// One byte of a block. Its site is measured from the cell's top left pixel. `kernel` is an index
// into the plan's kernels, and a dot that's cut off has none.
pub data Lane { site: Site, kernel: Int? }

// One of a block's lanes, with the pixels that its dot draws on and those that it covers. They're
// measured from the cell's top left pixel.
pub data Footprint { lane: Size, sources: Region, face: Region }

// Each cell of a run is `step` pixels on from the last, and no run has more than `max_count`.
// `footprints` has one for each lane that isn't cut off, and `sources` covers all of theirs.
pub data Block {
  lanes: List<Lane>,
  step: Int,
  max_count: Size,
  footprints: List<Footprint>,
  sources: Region,
}

// Covers some of a line's dots: their bytes, and the pixels that their faces reach into.
pub data Affected { bytes: Interval = Interval {}, faces: Region = Region {} }

// `count` cells with the same block, from byte `at` of a line up to `end`. The first starts at
// column `x`, which is `source` bytes along a row of the picture. Their dots draw on
// `source_columns`.
pub data Run {
  block: Size,
  at: Position,
  end: Position,
  count: Size,
  x: Int,
  source: Offset,
  source_columns: Interval,
}

// The main run of a line whose dots are all cut off.
const no_run = Run {
  block: 0,
  at: 0,
  end: 0,
  count: 0,
  x: 0,
  source: 0,
  source_columns: Interval {},
}

// The `size` bytes of a line, at whatever height. Rows are measured from the top of its cells.
pub data Route {
  runs: List<Run>,
  size: Size,

  // Each cell of a run is this many pixels to the right of the last, or left if it's negative.
  step: Int,

  // The pixels that the line draws on. Each dot's sources start by `first_common_row`, and go on at
  // least to `last_common_row`, which may be above it.
  sources: Region,
  first_common_row: Int,
  last_common_row: Int,

  // The longest run that draws on any pixels. Within `main_columns`, a change affects the line as
  // if that run went on both ways for ever. Its cell at column 0 would then start at byte `origin`.
  main: Run,
  main_columns: Interval,
  origin: Int,

  // The pixels that each run draws on, if there are more than `few_runs`.
  run_sources: Frozen<RegionIndex>?,
}

// Where a byte is in a line: its block, its lane in that, and the column that its cell starts at.
pub spec data Spot { block: Int, lane: Int, left: Int }

pub spec fn Run.spot(self, blocks: [Block], index: Int) -> Spot {
  block = blocks.get(@block) else return Spot { block: -1, lane: 0, left: 0 }
  size = max(block.lanes.size, 1)
  Spot { block: @block, lane: (index - @at) % size, left: @x + (index - @at) / size * block.step }
}

pub spec fn Route.run_at(self, index: Int) -> Int {
  opaque
  @runs.partition_point(run => run.at <= index) - 1
}

pub spec fn Route.spot(self, blocks: [Block], index: Int) -> Spot {
  run = @runs.get(@run_at(index)) else return Spot { block: -1, lane: 0, left: 0 }
  run.spot(blocks, index)
}

// Whether a run's numbers agree, for cells of `size` bytes that are `step` pixels apart.
pub spec fn Run.is_laid_out(self, size: Int, step: Int) -> Bool {
  size > 0 and step != 0 and @end - @at == @count * size and @x == @x / step * step
}

// Whether the runs follow one another, and have `size` bytes in all.
pub spec fn are_in_order(runs: [Run], size: Int) -> Bool {
  (every run in runs { run.at <= run.end <= size })
    and (if runs.size == 0 {
      size == 0
    } else {
      runs[0].at == 0 and runs[runs.size - 1].end == size
    })
    and (every later in 1..runs.size { runs[later].at == runs[later - 1].end })
    and every later in 0..runs.size {
      every earlier in 0..later { runs[earlier].end <= runs[later].at }
    }
}

pub spec fn Route.fits(self, blocks: [Block], raster: Raster) -> Bool {
  @is_on(blocks) and every run in @runs {
    run.count <= blocks[run.block].max_count and run.source == run.x * raster.format.pixel_size
  }
}

// Whether a route's runs agree with their blocks.
pub spec fn Route.is_on(self, blocks: [Block]) -> Bool {
  are_in_order(@runs, @size) and every run in @runs { run.is_on(blocks, @step) }
}

pub spec fn Run.is_on(self, blocks: [Block], step: Int) -> Bool {
  blocks.get(@block) is some(block)
    and block.step == step
    and block.is_sound()
    and @is_laid_out(block.lanes.size, step)
}

pub spec fn Block.is_sound(self) -> Bool {
  (@footprints.size == 0 or @sources.has_pixels()) and every footprint in @footprints {
    footprint.lane < @lanes.size
      and footprint.sources.has_pixels()
      and footprint.face.has_pixels()
      and @sources.holds(footprint.sources, 0, 0)
  }
}

// Whether a run's `source_columns` cover what its first and last cells draw on.
pub spec fn Run.has_columns_of(self, block: Block) -> Bool {
  block.footprints.size == 0
    or (@source_columns.holds(block.sources.columns, @x)
      and @source_columns.holds(block.sources.columns, @x + (@count - 1) * block.step))
}

// Whether the fields that `Route.new` works out from the runs say what their comments do.
pub spec fn Route.is_summarized(self, blocks: [Block]) -> Bool {
  opaque
  (every run in @runs {
    blocks.get(run.block) is some(block)
      and is_counted(run, block, @sources, @first_common_row, @last_common_row)
      and (run.at == @main.at or not run.source_columns.meets(0, @main_columns))
  })
    and (@main_columns.end <= @main_columns.start or @has_main_run(blocks))
    and (if @run_sources is some(found) { are_sources_of(found.regions, @runs, blocks) })
}

// Whether all the dots of a line that draw on `target` are covered.
pub spec fn Affected.is_complete(self, route: Route, blocks: [Block], target: Region) -> Bool {
  opaque
  every index in 0..route.size {
    @has_spot(route.spot(blocks, index), blocks, target, index - route.origin)
  }
}

// Whether the dot at a spot is covered, if it draws on `target`.
pub spec fn Affected.has_spot(
  self,
  spot: Spot,
  blocks: [Block],
  target: Region,
  byte: Int,
) -> Bool {
  block = blocks.get(spot.block) else return true
  every footprint in block.footprints {
    footprint.lane != spot.lane or @has_dot(footprint, spot.left, target, byte)
  }
}

// The same, for the dot with this footprint in the cell at column `left`.
pub spec fn Affected.has_dot(
  self,
  footprint: Footprint,
  left: Int,
  target: Region,
  byte: Int,
) -> Bool {
  if footprint.sources.columns.meets(left, target.columns)
      and footprint.sources.rows.meets(0, target.rows) {
    @bytes.start <= byte < @bytes.end and @faces.holds(footprint.face, left, 0)
  } else {
    true
  }
}

// Whether the bytes are in the line. Within the main columns, they also have to start and end in
// cells that are near the change.
pub spec fn Affected.is_bounded(self, route: Route, blocks: [Block], columns: Interval) -> Bool {
  0 <= route.origin + @bytes.start
    and route.origin + @bytes.end <= route.size
    and (not route.main_columns.holds(columns, 0)
      or (blocks.get(route.main.block) is some(block)
        and block.is_near(@bytes.start, columns)
        and block.is_near(@bytes.end - 1, columns)))
}

// Whether a byte's cell draws on some of these columns, in an endless run that has byte 0 at
// column 0.
spec fn Block.is_near(self, byte: Int, columns: Interval) -> Bool {
  @lanes.size > 0 and @sources.columns.meets(byte.floor_div(@lanes.size) * @step, columns)
}

// Works out what updates need to know about a line's runs.
internal fn Route.new(take runs: List<Run>, size: Size, step: Int, blocks: [Block]) -> Route {
  proved require are_in_order(runs, size)
  proved require every run in runs {
    run.is_on(blocks, step) and run.has_columns_of(blocks[run.block])
  }

  claim result.runs == old runs and result.size == size and result.step == step
  claim result.is_summarized(blocks)

  var sources = Region {}, main = no_run
  var first_common_row = -outlines.max_side, last_common_row = outlines.max_side
  for done, run in runs {
    invariant every other in runs[..done] {
      is_counted(other, blocks[other.block], sources, first_common_row, last_common_row)
    }

    invariant main.count == 0 or runs.has(main)

    block = blocks[run.block]
    if block.footprints.is_empty() { continue }

    sources = sources.hull(Region { columns: run.source_columns, rows: block.sources.rows })
    if run.count > main.count { main = run }
    spec (first_before, last_before) = (first_common_row, last_common_row)
    for at, footprint in block.footprints {
      invariant first_common_row >= first_before and last_common_row <= last_before
      invariant have_common_rows(block.footprints[..at], first_common_row, last_common_row)

      first_common_row = max(first_common_row, footprint.sources.rows.start)
      last_common_row = min(last_common_row, footprint.sources.rows.end - 1)
    }
  }

  (main_columns, origin) = if main.count == 0 {
    (Interval {}, 0)
  } else {
    block = blocks[main.block]
    (columns_left_to(main, block, runs), main.at - main.x / step * block.lanes.size)
  }

  run_sources = index_of_sources(runs, blocks)
  Route {
    runs,
    size,
    step,
    sources,
    first_common_row,
    last_common_row,
    main,
    main_columns,
    origin,
    run_sources,
  }
}

// Returns the columns that a run has to itself. That leaves out what one more cell at either end
// would draw on, and what the other runs do.
fn columns_left_to(main: Run, block: Block, runs: [Run]) -> Interval {
  claim main.has_between_ends(block, result)
  claim every run in runs { run.at == main.at or not run.source_columns.meets(0, result) }

  first = block.sources.columns.moved(main.x)
  (before, after) = (first.moved(-block.step), first.moved(main.count * block.step))
  var columns = Interval { start: min(before.end, after.end), end: max(before.start, after.start) }
  for run in runs {
    if run.source_columns.is_empty() or run.at == main.at { continue }
    if run.x < main.x {
      columns.start = max(columns.start, run.source_columns.end)
    } else {
      columns.end = min(columns.end, run.source_columns.start)
    }
  }

  columns
}

fn index_of_sources(runs: [Run], blocks: [Block]) -> Frozen<RegionIndex>? {
  claim if result is some(found) { are_sources_of(found.regions, runs, blocks) }

  if runs.size <= few_runs { return none }
  regions =
    runs.map(run => Region { columns: run.source_columns, rows: blocks[run.block].sources.rows })
  Frozen.of(RegionIndex.new(regions))
}

// Whether each of the line's dots draws on some of these rows.
pub fn Route.has_all_rows_in(self, rows: Interval) -> Bool {
  rows.start <= @last_common_row and @first_common_row < rows.end
}

// Returns the dots of a line that draw on `target`. Their bytes are counted from the route's
// origin.
internal fn Route.affected(self, blocks: [Block], target: Region) -> Affected {
  proved require @is_on(blocks) and @is_summarized(blocks)
  claim result.is_complete(self, blocks, target)
  claim result.bytes.end <= result.bytes.start
    or (target.has_pixels() and result.is_bounded(self, blocks, target.columns))

  var affected = Affected {}
  if not @sources.overlaps(target) { return affected }

  if @main_columns.covers(target.columns) {
    add_run(blocks, @main, @step, target, edit affected)
    proof {
      main_run_is_enough(self, blocks, target, affected)
      if affected.bytes.start < affected.bytes.end {
        main_spot(self, blocks, affected.bytes.start)
        main_spot(self, blocks, affected.bytes.end - 1)
      }
    }
  } else if @run_sources is some(index) {
    ranges = index.over(target)
    for done, near in ranges {
      proof runs_are_missed(affected, self, blocks, target, end_of(ranges, done), near.start)
      @add_runs(blocks, near, target, edit affected)
    }

    proof runs_are_missed(affected, self, blocks, target, end_of(ranges, ranges.size), @runs.size)
  } else {
    @add_runs(blocks, Interval { end: @runs.size }, target, edit affected)
  }

  from_origin = Affected { ..affected, bytes: affected.bytes.moved(-@origin) }
  proof runs_make_route(self, blocks, target, affected, from_origin)
  from_origin
}

// Widens `affected` to cover the dots that draw on `target`, in the runs with these indexes.
inline fn Route.add_runs(
  self,
  blocks: [Block],
  indexes: Interval,
  target: Region,
  edit affected: Affected,
) {
  proved require @is_on(blocks) and @is_summarized(blocks) and target.has_pixels()
  proved require 0 <= indexes.start <= indexes.end <= @runs.size
  proved require affected.has_runs(self, blocks, target, indexes.start)
  claim affected.has_runs(self, blocks, target, indexes.end)

  for done, run in @runs[indexes.start..indexes.end] {
    invariant affected.has_runs(self, blocks, target, indexes.start + done)

    spec before = affected
    add_run(blocks, run, @step, target, edit affected)
    prove every other in @runs[..indexes.start + done] {
      affected.has_run(blocks[other.block], other, target)
    } by {
      widening_keeps_run(before, affected, blocks[other.block], other, target)
    }
  }
}

// Widens `affected` to cover a run's dots that draw on `target`.
inline fn add_run(blocks: [Block], run: Run, step: Int, target: Region, edit affected: Affected) {
  proved require run.block < blocks.size and target.has_pixels()
  proved require blocks[run.block].step == step and blocks[run.block].is_sound()
  proved require run.is_laid_out(blocks[run.block].lanes.size, step)
    and run.has_columns_of(blocks[run.block])
  claim affected.has_run(blocks[run.block], run, target)
  claim affected.widens(old affected)
    and affected.ends_near(old affected, blocks[run.block], run, target.columns)

  if not run.source_columns.overlaps(target.columns) { return }

  block = blocks[run.block]
  columns = target.columns.moved(-run.x)
  for done, footprint in block.footprints {
    invariant every other in block.footprints[..done] {
      affected.has_lane(block, run, other, target)
    }

    if not footprint.sources.rows.overlaps(target.rows) { continue }

    // Most runs at an outline are single cells, which need no division.
    repeats = if run.count == 1 {
      Interval { end: Int(footprint.sources.columns.overlaps(columns)) }
    } else {
      footprint.sources.columns.repeats_over(columns, step, run.count)
    }

    if repeats.is_empty() { continue }

    (first, last) = (repeats.start, repeats.end - 1)
    (lane, face) = (run.at + footprint.lane, footprint.face)
    affected.bytes = affected.bytes.hull(Interval {
      start: lane + first * block.lanes.size,
      end: lane + last * block.lanes.size + 1,
    })

    affected.faces = affected.faces.hull(Region {
      columns: Interval {
        start: face.columns.start + run.x + min(first * step, last * step),
        end: face.columns.end + run.x + max(first * step, last * step),
      },
      rows: face.rows,
    })

    proof lane_is_added(affected, block, run, footprint, target, repeats)
  }
}
