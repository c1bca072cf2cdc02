// Why the shuffles, run along a plan's lines, give each byte its own dot's weighted average.

part of converters

// Whether these are the terms of a lane's taps, from the top left corner of its cell.
spec fn are_terms_of(terms: [Term], plan: Plan, lane: Lane) -> Bool {
  taps = plan.taps_of(lane)
  terms.size == taps.size and every at in 0..taps.size {
    terms[at].weight == taps[at].weight
      and (plan.curves is none or terms[at].color == plan.color_of(lane.site.dot))
      and terms[at].offset == plan.raster.place(
        lane.site.x + taps[at].dx,
        lane.site.y + taps[at].dy,
        plan.color_of(lane.site.dot),
      )
  }
}

spec fn is_for(shuffle: Shuffle, plan: Plan, block: Block) -> Bool {
  shuffle.cell.size == block.lanes.size
    and shuffle.cell_step == block.step * plan.raster.format.pixel_size
    and shuffle.max_count == block.max_count
    and shuffle.curves == plan.curves
    and every at in 0..block.lanes.size { are_terms_of(shuffle.cell[at], plan, block.lanes[at]) }
}

proof fn same_sums(
  terms: [Term],
  source: Int,
  dot: PlacedDot,
  raster: Raster,
  curves: Curves?,
  picture: [u8],
) {
  require terms.size == dot.taps.size
  require every at in 0..terms.size {
    terms[at].weight == dot.taps[at].weight
      and source + terms[at].offset
        == raster.place(dot.x + dot.taps[at].dx, dot.y + dot.taps[at].dy, dot.color)
  }

  claim blends.weighted_sum(terms, picture, source) == dot.weighted_sum(raster, picture)
  claim if curves is some(given) {
    blends.weighted_light(terms, given, picture, source)
      == dot.weighted_light(raster, given, picture)
  }

  decreases terms.size

  if terms.size > 0 {
    same_sums(terms[1..], source, PlacedDot { ..dot, taps: dot.taps[1..] }, raster, curves, picture)
  }
}

// What a shuffle makes, from the cell at column `left` on, is what those cells' dots should have.
proof fn shuffle_makes_dots(
  converter: Converter,
  block: Int,
  left: Int,
  top: Int,
  picture: [u8],
  index: Int,
) {
  spec plan = converter.plan

  require 0 <= block < plan.blocks.size, index >= 0, plan.blocks[block].lanes.size > 0

  spec size = plan.blocks[block].lanes.size
  spec spot = Spot {
    block,
    lane: index % size,
    left: left + index / size * plan.blocks[block].step,
  }

  spec source = top * plan.raster.row_size + left * plan.raster.format.pixel_size
  claim converter.shuffles[block].byte(picture, source, index)
    == plan.dot_in(spot, top).byte(plan.raster, plan.curves, picture)

  spec shuffle = converter.shuffles[block]
  spec from = source + index / size * shuffle.cell_step
  prove is_for(shuffle, plan, plan.blocks[block])
  same_sums(
    shuffle.cell[spot.lane],
    from,
    plan.dot_in(spot, top),
    plan.raster,
    plan.curves,
    picture,
  )
}

// Whether `out`, which starts at byte `start` of the panel data, is right up to byte `end`.
spec fn is_right_until(plan: Plan, picture: [u8], start: Int, end: Int, out: [u8]) -> Bool {
  every at in 0..out.size {
    start + at >= end or out[at] == plan.byte(picture, start + at)
  }
}

proof fn run_fits_shuffle(converter: Converter, line: Int, index: Int) {
  spec plan = converter.plan

  require 0 <= line < plan.lines.size, 0 <= index < plan.route_of(line).runs.size

  spec run = plan.route_of(line).runs[index]
  claim run.block < plan.blocks.size
  claim run.end - run.at
    <= converter.shuffles[run.block].max_count * converter.shuffles[run.block].cell.size
}

proof fn run_makes_dots(converter: Converter, line: Int, index: Int, picture: [u8], at: Int) {
  spec plan = converter.plan

  require 0 <= line < plan.lines.size, 0 <= index < plan.route_of(line).runs.size

  spec run = plan.route_of(line).runs[index]
  spec first = plan.lines[line].start + run.at

  require first <= at < plan.lines[line].start + run.end, run.block < plan.blocks.size

  spec source = Int(plan.lines[line].top) * plan.raster.row_size + run.source
  claim converter.shuffles[run.block].byte(picture, source, at - first) == plan.byte(picture, at)

  plans.line_fits(plan, line)
  plans.byte_is_in_line(plan, line, at)
  routes.byte_is_in_run(plan.route_of(line), plan.blocks, index, at - plan.lines[line].start)
  shuffle_makes_dots(converter, run.block, run.x, plan.lines[line].top, picture, at - first)
}

proof fn next_run(
  converter: Converter,
  line: Int,
  index: Int,
  picture: [u8],
  sweep: Sweep,
  start: Int,
  before: [u8],
  out: [u8],
) {
  spec plan = converter.plan

  require 0 <= line < plan.lines.size, 0 <= index < plan.route_of(line).runs.size

  spec run = plan.route_of(line).runs[index]

  require run.block < plan.blocks.size, sweep.count == 1
  require sweep.source == Int(plan.lines[line].top) * plan.raster.row_size + run.source
  require start + sweep.target == plan.lines[line].start + run.at
  require start + sweep.end == plan.lines[line].start + run.end
  require is_right_until(plan, picture, start, start + sweep.target, before)
  require converter.shuffles[run.block].has_done(picture, sweep, before, out)

  claim is_right_until(plan, picture, start, start + sweep.end, out)

  unfold converter.shuffles[run.block].has_done(picture, sweep, before, out)
  prove every at in 0..out.size {
    at >= sweep.end or out[at] == plan.byte(picture, start + at)
  } by {
    if at >= sweep.target { run_makes_dots(converter, line, index, picture, start + at) }
  }
}

// The strip's first `count` lines are right, and no other byte has changed.
spec fn is_repaired(
  plan: Plan,
  picture: [u8],
  strip: Strip,
  count: Int,
  before: [u8],
  data: [u8],
) -> Bool {
  data.size == before.size and every at in 0..data.size {
    data[at] == if strip.has(plan, at, count) { plan.byte(picture, at) } else { before[at] }
  }
}

// Some lines of a strip, as they're laid out in scratch space.
spec data Batch { first_line: Int, count: Int, bytes: Interval }

spec fn Batch.fits(self, plan: Plan) -> Bool {
  @count > 0
    and 0 <= @first_line < plan.lines.size
    and @bytes.start < @bytes.end
    and 0 <= plan.route_of(@first_line).origin + @bytes.start
    and plan.route_of(@first_line).origin + @bytes.end <= plan.route_of(@first_line).size
}

spec fn Batch.pitch(self, plan: Plan) -> Int { plan.largest_block + @bytes.end - @bytes.start + 32 }

// Whether one byte of one of the lines is right. `index` is its place in the first line's route.
spec fn Batch.has_byte_in(
  self,
  scratch: [u8],
  plan: Plan,
  picture: [u8],
  row: Int,
  index: Int,
) -> Bool {
  opaque

  require @fits(plan)

  route = plan.route_of(@first_line)
  at = row * @pitch(plan) + plan.largest_block + index - route.origin - @bytes.start
  top = plan.lines[@first_line].top + row * plan.layout.cell.height
  not (0 <= at < scratch.size)
    or scratch[at]
      == plan.dot_in(route.spot(plan.blocks, index), top).byte(plan.raster, plan.curves, picture)
}

// Whether each line is right up to byte `end` of that route.
spec fn Batch.is_in(self, scratch: [u8], plan: Plan, picture: [u8], end: Int) -> Bool {
  require @fits(plan)

  origin = plan.route_of(@first_line).origin
  every row in 0..@count {
    every index in origin + @bytes.start..min(origin + @bytes.end, end) {
      @has_byte_in(scratch, plan, picture, row, index)
    }
  }
}

proof fn strip_has_line(plan: Plan, strip: Strip, index: Int) {
  require strip.is_sound(plan), 0 <= index < strip.count

  spec line = strip.first + index * plan.lines_per_row
  claim is_like_first(plan, line, strip.first, strip.bytes)
  claim Batch { first_line: line, count: 1, bytes: strip.bytes }.fits(plan)
}

// Whether a sweep is the batch's part of a run, once `skipped` of its cells are left out.
spec fn Batch.has_sweep(self, plan: Plan, run_index: Int, skipped: Int, sweep: Sweep) -> Bool {
  require @fits(plan)

  route = plan.route_of(@first_line)
  run = route.runs.get(run_index) else return false
  block = plan.blocks.get(run.block) else return false
  (start, end) = (route.origin + @bytes.start, route.origin + @bytes.end)
  start < run.end
    and run.at < end
    and block.lanes.size > 0
    and skipped == max(start - run.at, 0) / block.lanes.size
    and sweep.source
      == Int(plan.lines[@first_line].top) * plan.raster.row_size
        + (run.x + skipped * route.step) * plan.raster.format.pixel_size
    and sweep.target == plan.largest_block + run.at + skipped * block.lanes.size - start
    and sweep.end == plan.largest_block + min(end, run.end) - start
    and sweep.count == @count
    and sweep.source_pitch == plan.layout.cell.height * plan.raster.row_size
    and sweep.target_pitch == @pitch(plan)
}

proof fn run_keeps_earlier_byte(
  converter: Converter,
  batch: Batch,
  run_index: Int,
  skipped: Int,
  picture: [u8],
  sweep: Sweep,
  before: [u8],
  scratch: [u8],
  row: Int,
  index: Int,
) {
  spec plan = converter.plan

  require batch.fits(plan), batch.has_sweep(plan, run_index, skipped, sweep)

  spec route = plan.route_of(batch.first_line)
  spec run = route.runs[run_index]

  require converter.shuffles[run.block].has_done(picture, sweep, before, scratch)
  require 0 <= row < batch.count, route.origin + batch.bytes.start <= index < run.at
  require batch.has_byte_in(before, plan, picture, row, index)

  claim batch.has_byte_in(scratch, plan, picture, row, index)

  spec at = row * batch.pitch(plan) + plan.largest_block + index - route.origin - batch.bytes.start
  unfold converter.shuffles[run.block].has_done(picture, sweep, before, scratch)
  if row > 0 {
    blends.division(at - sweep.target, sweep.target_pitch, row - 1)
  }
}

proof fn run_makes_own_byte(
  converter: Converter,
  batch: Batch,
  run_index: Int,
  skipped: Int,
  picture: [u8],
  sweep: Sweep,
  before: [u8],
  scratch: [u8],
  row: Int,
  index: Int,
) {
  spec plan = converter.plan

  require batch.fits(plan), batch.has_sweep(plan, run_index, skipped, sweep)

  spec route = plan.route_of(batch.first_line)
  spec run = route.runs[run_index]

  require converter.shuffles[run.block].has_done(picture, sweep, before, scratch)
  require 0 <= row < batch.count, run.at <= index < run.end
  require batch.bytes.start <= index - route.origin < batch.bytes.end

  claim batch.has_byte_in(scratch, plan, picture, row, index)

  spec at = row * batch.pitch(plan) + plan.largest_block + index - route.origin - batch.bytes.start
  spec size = plan.blocks[run.block].lanes.size
  spec along = index - run.at - skipped * size
  spec top = plan.lines[batch.first_line].top + row * plan.layout.cell.height
  spec left = run.x + skipped * route.step
  pieces.place_in_line(sweep, row, at)
  prove sweep.source_of(at) == top * plan.raster.row_size + left * plan.raster.format.pixel_size
  routes.byte_is_in_run(route, plan.blocks, run_index, index)
  blends.division(index - run.at, size, skipped + along / size)

  shuffle_makes_dots(converter, run.block, left, top, picture, along)
}

proof fn next_run_of_batch(
  converter: Converter,
  batch: Batch,
  run_index: Int,
  skipped: Int,
  picture: [u8],
  sweep: Sweep,
  before: [u8],
  scratch: [u8],
) {
  spec plan = converter.plan

  require batch.fits(plan), batch.has_sweep(plan, run_index, skipped, sweep)

  spec route = plan.route_of(batch.first_line)
  spec run = route.runs[run_index]

  require converter.shuffles[run.block].has_done(picture, sweep, before, scratch)
  require batch.is_in(before, plan, picture, run.at)

  claim batch.is_in(scratch, plan, picture, run.end)

  prove every row in 0..batch.count {
    every index in route.origin + batch.bytes.start..min(route.origin + batch.bytes.end, run.end) {
      batch.has_byte_in(scratch, plan, picture, row, index)
    }
  } by {
    if index < run.at {
      run_keeps_earlier_byte(
        converter, batch, run_index, skipped, picture, sweep, before, scratch, row, index,
      )
    } else {
      run_makes_own_byte(
        converter, batch, run_index, skipped, picture, sweep, before, scratch, row, index,
      )
    }
  }
}

// A batch is made from its first line's route, and this is why that suits its other lines.
proof fn batch_byte_is_right(
  plan: Plan,
  picture: [u8],
  strip: Strip,
  done: Int,
  count: Int,
  row: Int,
  scratch: [u8],
  byte: Int,
) {
  spec batch = Batch {
    first_line: strip.first + done * plan.lines_per_row,
    count,
    bytes: strip.bytes,
  }

  spec line = strip.first + (done + row) * plan.lines_per_row
  spec from = row * batch.pitch(plan) + plan.largest_block + byte - strip.bytes.start

  require strip.is_sound(plan), 0 <= done, 0 <= row < count <= strip.count - done, batch.fits(plan)
  require batch.is_in(scratch, plan, picture, plan.route_of(batch.first_line).size)
  require strip.bytes.start <= byte < strip.bytes.end, 0 <= from < scratch.size

  claim scratch[from] == plan.byte(picture, plan.origin(line) + byte)

  strip_has_line(plan, strip, done)
  strip_has_line(plan, strip, done + row)
  unfold is_like_first(plan, batch.first_line, strip.first, strip.bytes)
  spec index = plan.route_of(batch.first_line).origin + byte
  prove plan.route_of(line).spot(plan.blocks, plan.route_of(line).origin + byte)
    == plan.route_of(batch.first_line).spot(plan.blocks, index)
  prove batch.has_byte_in(scratch, plan, picture, row, index)
  plans.lines_go_down(plan, batch.first_line, row)
  plans.byte_is_in_line(plan, line, plan.origin(line) + byte)
}

proof fn next_copy(
  plan: Plan,
  picture: [u8],
  strip: Strip,
  done: Int,
  count: Int,
  row: Int,
  scratch: [u8],
  first: [u8],
  before: [u8],
  data: [u8],
) {
  spec batch = Batch {
    first_line: strip.first + done * plan.lines_per_row,
    count,
    bytes: strip.bytes,
  }

  spec origin = plan.origin(strip.first + (done + row) * plan.lines_per_row)
  spec from = row * batch.pitch(plan) + plan.largest_block
  spec size = strip.bytes.end - strip.bytes.start
  spec to = origin + strip.bytes.start

  require strip.is_sound(plan), 0 <= done, 0 <= row < count <= strip.count - done, batch.fits(plan)
  require batch.is_in(scratch, plan, picture, plan.route_of(batch.first_line).size)
  require is_repaired(plan, picture, strip, done + row, first, before)
  require 0 <= from, from + size <= scratch.size, 0 <= to, to + size <= before.size
  require data == before[..to] + scratch[from..from + size] + before[to + size..]

  claim is_repaired(plan, picture, strip, done + row + 1, first, data)

  prove every at in 0..data.size {
    data[at] == if strip.has(plan, at, done + row + 1) { plan.byte(picture, at) } else { first[at] }
  } by {
    updates.strip_grows(strip, plan, done + row, at)
    if to <= at < to + size {
      batch_byte_is_right(plan, picture, strip, done, count, row, scratch, at - origin)
    }
  }
}
