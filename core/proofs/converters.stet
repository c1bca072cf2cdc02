// Why the shuffles, run along a plan's lines, give each byte its own dot's weighted average.

part of converters

// Whether these are the terms of a lane's taps, from the top left corner of its cell.
spec fn are_terms_of(terms: [Term], plan: Plan, lane: Lane) -> Bool {
  taps = plan.taps_of(lane)
  terms.size == taps.size and every at in 0..taps.size {
    terms[at].weight == taps[at].weight
      and terms[at].offset == plan.raster.place(
        lane.site.x + taps[at].dx,
        lane.site.y + taps[at].dy,
        plan.color_of(lane.site.dot),
      )
  }
}

spec fn is_for(shuffle: Shuffle, plan: Plan, block: Block) -> Bool {
  shuffle.cell.size == block.lanes.size
    and shuffle.cell_step == block.step * plan.raster.format.pixel_size
    and shuffle.max_count == block.max_count
    and every at in 0..block.lanes.size { are_terms_of(shuffle.cell[at], plan, block.lanes[at]) }
}

proof fn same_weights(terms: [Term], taps: [Tap]) {
  require terms.size == taps.size, every at in 0..taps.size { terms[at].weight == taps[at].weight }
  claim terms.sum(term => term.weight) == taps.sum(tap => tap.weight)
}

proof fn same_sums(terms: [Term], source: Int, dot: PlacedDot, raster: Raster, picture: [u8]) {
  require terms.size == dot.taps.size
  require every at in 0..terms.size {
    terms[at].weight == dot.taps[at].weight
      and source + terms[at].offset
        == raster.place(dot.x + dot.taps[at].dx, dot.y + dot.taps[at].dy, dot.color)
  }

  claim blends.weighted_sum(terms, picture, source) == dot.weighted_sum(raster, picture)
  decreases terms.size

  if terms.size > 0 {
    same_sums(terms[1..], source, PlacedDot { ..dot, taps: dot.taps[1..] }, raster, picture)
  }
}

// What a shuffle makes, from the cell at column `left` on, is what those cells' dots should have.
proof fn shuffle_makes_dots(
  converter: Converter,
  block: Int,
  left: Int,
  top: Int,
  picture: [u8],
  index: Int,
) {
  spec plan = converter.plan

  require 0 <= block < plan.blocks.size, index >= 0, plan.blocks[block].lanes.size > 0

  spec size = plan.blocks[block].lanes.size
  spec spot = Spot {
    block,
    lane: index % size,
    left: left + index / size * plan.blocks[block].step,
  }

  spec source = top * plan.raster.row_size + left * plan.raster.format.pixel_size
  claim converter.shuffles[block].byte(picture, source, index)
    == plan.dot_in(spot, top).byte(plan.raster, picture)

  spec shuffle = converter.shuffles[block]
  spec from = source + index / size * shuffle.cell_step
  prove is_for(shuffle, plan, plan.blocks[block])
  prove are_terms_of(shuffle.cell[spot.lane], plan, plan.blocks[block].lanes[spot.lane])
  prove from == top * plan.raster.row_size + spot.left * plan.raster.format.pixel_size
  same_sums(shuffle.cell[spot.lane], from, plan.dot_in(spot, top), plan.raster, picture)
  unfold blends.blend(shuffle.cell[spot.lane], picture, from)
}

// Whether `out`, which starts at byte `start` of the panel data, is right up to byte `end`.
spec fn is_right_until(plan: Plan, picture: [u8], start: Int, end: Int, out: [u8]) -> Bool {
  every at in 0..out.size {
    start + at >= end or out[at] == plan.byte(picture, start + at)
  }
}

proof fn run_fits_shuffle(converter: Converter, line: Int, index: Int) {
  spec plan = converter.plan

  require 0 <= line < plan.lines.size, 0 <= index < plan.route_of(line).runs.size

  spec run = plan.route_of(line).runs[index]
  claim run.block < plan.blocks.size
  claim run.end - run.at
    <= converter.shuffles[run.block].max_count * converter.shuffles[run.block].cell.size

  plans.line_fits(plan, line)
  prove is_for(converter.shuffles[run.block], plan, plan.blocks[run.block])
  mul_monotonic(run.count, plan.blocks[run.block].max_count, plan.blocks[run.block].lanes.size)
}

proof fn run_makes_dots(converter: Converter, line: Int, index: Int, picture: [u8], at: Int) {
  spec plan = converter.plan

  require 0 <= line < plan.lines.size, 0 <= index < plan.route_of(line).runs.size

  spec run = plan.route_of(line).runs[index]
  spec first = plan.lines[line].start + run.at

  require first <= at < plan.lines[line].start + run.end, run.block < plan.blocks.size

  spec source = Int(plan.lines[line].top) * plan.raster.row_size + run.source
  claim converter.shuffles[run.block].byte(picture, source, at - first) == plan.byte(picture, at)

  plans.line_fits(plan, line)
  plans.byte_is_in_line(plan, line, at)
  routes.byte_is_in_run(
    plan.route_of(line),
    plan.blocks,
    plan.raster,
    index,
    at - plan.lines[line].start,
  )
  shuffle_makes_dots(converter, run.block, run.x, plan.lines[line].top, picture, at - first)
  unfold plan.dot_at(at)
}

proof fn next_run(
  converter: Converter,
  line: Int,
  index: Int,
  picture: [u8],
  cells: Lines,
  start: Int,
  before: [u8],
  out: [u8],
) {
  spec plan = converter.plan

  require 0 <= line < plan.lines.size, 0 <= index < plan.route_of(line).runs.size

  spec run = plan.route_of(line).runs[index]

  require run.block < plan.blocks.size, cells.count == 1
  require cells.source == Int(plan.lines[line].top) * plan.raster.row_size + run.source
  require start + cells.target == plan.lines[line].start + run.at
  require start + cells.end == plan.lines[line].start + run.end
  require is_right_until(plan, picture, start, start + cells.target, before)
  require converter.shuffles[run.block].has_done(picture, cells, before, out)

  claim is_right_until(plan, picture, start, start + cells.end, out)

  unfold converter.shuffles[run.block].has_done(picture, cells, before, out)
  prove every at in 0..out.size {
    at >= cells.end or out[at] == plan.byte(picture, start + at)
  } by {
    if at >= cells.target { run_makes_dots(converter, line, index, picture, start + at) }
  }
}
