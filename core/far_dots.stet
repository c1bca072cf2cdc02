// Finds the lines that draw on a change from far above or below it.
//
// Where a cut leaves part of the panel with no dot of some color, that light goes to the dots at
// its edge. Thousands of those may draw on the same rows, or on the same columns, so a search has
// to go by both.

part proofs/far_dots

import ./plans { Line, Plan }
import ./region_indexes { RegionIndex }
import ./regions { Interval, Region }
import ./routes { Block, Footprint, Route, Run }

// One lane of a run: the line that it's in, and the pixels of the panel that it draws on.
data FarDot { line: Size, sources: Region }

// The dots that draw on more than their `own_rows`, which are measured from the top of their cells.
pub type FarDots { pub readonly own_rows: Interval, dots: List<FarDot>, sources: RegionIndex }
  claim @sources.regions.size == @dots.size
  claim every at, dot in @dots { @sources.regions[at] == dot.sources }

// Whether it has all of these lines' far dots.
pub spec fn FarDots.is_for(self, lines: [Line], routes: [Route], blocks: [Block]) -> Bool {
  opaque
  has_lines(@dots, lines, routes, blocks, @own_rows)
}

// Whether `found` has the line of each far dot that draws on `target`, and only far dots' lines.
pub spec fn FarDots.is_found(self, target: Region, found: [Size]) -> Bool {
  @has_found(target, found, @dots.size)
}

pub fn FarDots.new(lines: [Line], routes: [Route], blocks: [Block], cell_height: Size) -> FarDots {
  proved require every route in routes { route.is_on(blocks) }
  claim result.is_for(lines, routes, blocks)

  // A dot only draws on more rows than these if the next one up or down is missing.
  own_rows = Interval { start: -cell_height, end: 2 * cell_height }
  var dots = List<FarDot>()
  for index, line in lines {
    invariant has_lines(dots, lines[..index], routes, blocks, own_rows)

    spec before = dots
    dots.extend(far_dots_in(routes[line.route], blocks, own_rows, index, line.top))
    proof lines_are_kept(before, dots, lines[..index], routes, blocks, own_rows)
  }

  arrange(edit dots)
  sources = RegionIndex.new(dots.map(dot => dot.sources))
  FarDots { own_rows, dots, sources }
}

fn far_dots_in(
  route: Route,
  blocks: [Block],
  own_rows: Interval,
  line: Size,
  top: Int,
) -> List<FarDot> {
  proved require route.is_on(blocks)
  claim has_line(result, route, blocks, own_rows, line, top)
  claim every dot in result { dot.line == line }

  var dots = List<FarDot>()
  if own_rows.covers(route.sources.rows) { return dots }

  for done, run in route.runs {
    invariant every other in route.runs[..done] {
      has_run(dots, other, blocks, own_rows, line, top)
    }

    block = blocks[run.block]
    for at, footprint in block.footprints {
      invariant every other in block.footprints[..at] {
        has_lane(dots, run, block.step, other, own_rows, line, top)
      }

      if own_rows.covers(footprint.sources.rows) { continue }
      first = footprint.sources.moved(run.x, top)
      dots.push(FarDot { line, sources: first.hull(first.moved((run.count - 1) * block.step, 0)) })
    }
  }

  dots
}

// Sorts each of the groups that a search can skip, starting with the largest. Its halves are the
// next smaller groups, so the dots in a small one draw on nearly the same pixels.
fn arrange(edit dots: [FarDot]) {
  claim is_permutation(dots, old dots)

  for level in reverse 1..=dots.size.bit_width() {
    size = 1 << level
    for start in 0..dots.size by size { sort_group(edit dots[start..min(start + size, dots.size)]) }
  }
}

// Sorts dots across or down, whichever way they're more spread out for the size of their sources.
fn sort_group(edit dots: [FarDot]) {
  var hull = Region {}, widths = 0, heights = 0
  for dot in dots {
    hull = hull.hull(dot.sources)
    (widths, heights) = (widths + length(dot.sources.columns), heights + length(dot.sources.rows))
  }

  is_across = length(hull.columns) * heights > length(hull.rows) * widths
  dots.sort_by_int(dot => {
    Interval { start, end } = if is_across { dot.sources.columns } else { dot.sources.rows }
    start + end
  })
}

fn length(interval: Interval) -> Int { interval.end - interval.start }

// Returns the line of each far dot that draws on `target`, in no order.
pub fn FarDots.lines_over(self, target: Region) -> List<Size> {
  claim @is_found(target, result)

  var lines = List<Size>()
  for range in @sources.over(target) {
    for at in range.start..range.end {
      invariant @has_found(target, lines, at)

      lines.push(@dots[at].line)
    }
  }

  lines
}
