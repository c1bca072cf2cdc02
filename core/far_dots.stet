// Finds the lines that draw on a change from far above or below it.
//
// Where a cut leaves part of the panel with no dot of some color, that light goes to the dots at
// its edge. Thousands of those may draw on the same rows, or on the same columns, so a search has
// to go by both.

part proofs/far_dots

import ./plans { Line, Plan }
import ./region_indexes { RegionIndex }
import ./regions { Interval, Region }
import ./routes { Block, Footprint, Route, Run }

// How many rows an update may search in vain, instead of looking up the far dots. It decides both
// whether a plan lists them, and whether an update uses the list.
const spare_rows = 64

// One lane of a run: the line that it's in, and the pixels of the panel that it draws on.
data FarDot { line: Size, sources: Region }

// The dots that draw on more than their `own_rows`, which are measured from the top of their cells.
pub type FarDots { own_rows: Interval, dots: List<FarDot>, sources: RegionIndex }
  claim @sources.regions.size == @dots.size
  claim every at, dot in @dots { @sources.regions[at] == dot.sources }

// Whether it has all of these lines' far dots.
pub spec fn FarDots.is_for(self, lines: [Line], routes: [Route], blocks: [Block]) -> Bool {
  opaque
  has_lines(@dots, lines, routes, blocks, @own_rows)
}

// Whether the ranges are in order, don't overlap, and lie between 0 and `size`.
pub spec fn are_apart(ranges: [Interval], size: Int) -> Bool {
  (every range in ranges { 0 <= range.start <= range.end <= size })
    and every later in 0..ranges.size {
      every earlier in 0..later { ranges[earlier].end <= ranges[later].start }
    }
}

spec fn is_in_ranges(line: Int, ranges: [Interval]) -> Bool {
  ranges.any(range => range.start <= line < range.end)
}

// Whether each dot that draws on `changed` is in one of these ranges of lines.
pub spec fn have_all_dots(ranges: [Interval], plan: Plan, changed: Region) -> Bool {
  every at in 0..plan.data_size {
    not plan.dot_at(at).draws_on(changed) or is_in_ranges(plan.line_at(at), ranges)
  }
}

// Whether a plan needs its far dots. If its lines draw on no more than the spare rows, an update
// would hardly ever look them up.
pub fn are_worth_listing(source_rows: Interval) -> Bool { length(source_rows) > spare_rows }

// Whether looking up the far dots is likely to beat searching all of `lines`, for a change to
// `rows`. The change's own rows are searched either way. So the spare ones are on top of twice that
// many, which keeps a search in proportion to the change, and saves a tall change from listing and
// sorting many far dots just to skip less than half of its lines.
pub fn are_worth_looking_up(plan: Plan, lines: Interval, rows: Interval) -> Bool {
  searched = length(lines) / plan.lines_per_row * plan.layout.cell.height
  searched > 2 * length(rows) + spare_rows
}

pub fn FarDots.new(lines: [Line], routes: [Route], blocks: [Block], cell_height: Size) -> FarDots {
  proved require every route in routes { route.is_on(blocks) }
  claim result.is_for(lines, routes, blocks)

  // A dot only draws on more rows than these if the next one up or down is missing.
  own_rows = Interval { start: -cell_height, end: 2 * cell_height }
  var dots = List<FarDot>()
  for index, line in lines {
    invariant has_lines(dots, lines[..index], routes, blocks, own_rows)

    spec before = dots
    dots.extend(far_dots_in(routes[line.route], blocks, own_rows, index, line.top))
    proof lines_are_kept(before, dots, lines[..index], routes, blocks, own_rows)
  }

  arrange(edit dots)
  sources = RegionIndex.new(dots.map(dot => dot.sources))
  FarDots { own_rows, dots, sources }
}

fn far_dots_in(
  route: Route,
  blocks: [Block],
  own_rows: Interval,
  line: Size,
  top: Int,
) -> List<FarDot> {
  proved require route.is_on(blocks)
  claim has_line(result, route, blocks, own_rows, line, top)
  claim every dot in result { dot.line == line }

  var dots = List<FarDot>()
  if own_rows.covers(route.sources.rows) { return dots }

  for done, run in route.runs {
    invariant every other in route.runs[..done] {
      has_run(dots, other, blocks, own_rows, line, top)
    }

    block = blocks[run.block]
    for at, footprint in block.footprints {
      invariant every other in block.footprints[..at] {
        has_lane(dots, run, block.step, other, own_rows, line, top)
      }

      if own_rows.covers(footprint.sources.rows) { continue }
      first = footprint.sources.moved(run.x, top)
      dots.push(FarDot { line, sources: first.hull(first.moved((run.count - 1) * block.step, 0)) })
    }
  }

  dots
}

// Sorts each of the groups that a search can skip, starting with the largest. Its halves are the
// next smaller groups, so the dots in a small one draw on nearly the same pixels.
fn arrange(edit dots: [FarDot]) {
  claim is_permutation(dots, old dots)

  for level in reverse 1..=dots.size.bit_width() {
    size = 1 << level
    for start in 0..dots.size by size { sort_group(edit dots[start..min(start + size, dots.size)]) }
  }
}

// Sorts dots across or down, whichever way they're more spread out for the size of their sources.
fn sort_group(edit dots: [FarDot]) {
  var hull = Region {}, widths = 0, heights = 0
  for dot in dots {
    hull = hull.hull(dot.sources)
    (widths, heights) = (widths + length(dot.sources.columns), heights + length(dot.sources.rows))
  }

  is_across = length(hull.columns) * heights > length(hull.rows) * widths
  dots.sort_by_int(dot => {
    Interval { start, end } = if is_across { dot.sources.columns } else { dot.sources.rows }
    start + end
  })
}

fn length(interval: Interval) -> Int { interval.end - interval.start }

// Returns the lines that are near a change, and those that draw on it from far away.
internal fn FarDots.lines_to_search(self, plan: Plan, changed: Region) -> List<Interval> {
  proved require @is_for(plan.lines, plan.routes, plan.blocks)
  claim are_apart(result, plan.lines.size) and have_all_dots(result, plan, changed)

  far_lines = @lines_over(changed)
  var ranges = far_lines.map(line => Interval { start: line, end: line + 1 })
  ranges.push(plan.lines_over(@own_rows, changed.rows))
  prove have_all_dots(ranges, plan, changed) by {
    prove every at in 0..plan.data_size {
      not plan.dot_at(at).draws_on(changed) or is_in_ranges(plan.line_at(at), ranges)
    } by {
      if plan.dot_at(at).draws_on(changed) {
        dot_is_near_or_found(plan, self, changed, far_lines, at)
      }
    }
  }

  // Each range has a search of its own, which allocates. The far dots along a cut are often on one
  // wire, in one row of cells after another, so the other wires' lines between them are taken in.
  // That's less than a row of cells for each far dot, so the cost still follows the spans.
  joined(ranges, plan.lines_per_row, plan.lines.size)
}

// Puts ranges in order, and joins those that overlap or are less than `gap` apart. None goes past
// `size`.
fn joined(take ranges: List<Interval>, gap: Size, size: Size) -> List<Interval> {
  proved require every range in ranges { 0 <= range.start <= range.end <= size }
  claim are_apart(result, size)
  claim every range in old ranges { result.any(join => join.holds(range, 0)) }

  ranges.sort_by_int(range => range.start)
  var joins = List<Interval>()
  for done, range in ranges {
    // No range that's left starts before a join does, so only the last join has to grow.
    invariant every join in joins {
      every other in ranges[done..] { join.start <= other.start }
    }

    if edit joins.last() is some(last) and range.start - last.end < gap {
      last.end = max(last.end, range.end)
    } else {
      joins.push(range)
    }
  }

  joins
}

// Returns the line of each far dot that draws on `target`, in no order.
fn FarDots.lines_over(self, target: Region) -> List<Size> {
  claim @has_found(target, result, @dots.size)

  var lines = List<Size>()
  for range in @sources.over(target) {
    for at in range.start..range.end {
      invariant @has_found(target, lines, at)

      lines.push(@dots[at].line)
    }
  }

  lines
}
