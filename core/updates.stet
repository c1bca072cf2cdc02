// Finds the dots that a change to part of the picture can reach.

import ./plans { Block, Footprint, Line, Plan, Run }
import ./regions { Interval, Region }

// The bytes from `start` up to, but not including, `end` of the panel data. They're all in one
// line.
pub data Span { line: Int, start: Int, end: Int }

// `faces` covers the dots that are affected, and may stick out past the panel's edges.
pub data Damage { spans: List<Span>, faces: Region }

// A dot is affected if the change overlaps the smallest rectangle around its sources. Each span
// runs from the first such dot in its line to the last.
pub fn find_damage(plan: Plan, changed: Region) -> Damage {
  var spans = List<Span>(), faces = Region {}
  for index, line in plan.lines {
    route = plan.routes[line.route]
    var bytes = Interval {}
    for run in route.runs {
      add_run(plan.blocks[run.block], line, run, route.step, changed, edit bytes, edit faces)
    }

    if not bytes.is_empty() {
      spans.push(Span { line: index, start: bytes.start, end: bytes.end })
    }
  }

  Damage { spans, faces }
}

// Widens `bytes` and `faces` to cover a run's affected dots.
fn add_run(
  block: Block,
  line: Line,
  run: Run,
  step: Int,
  changed: Region,
  edit bytes: Interval,
  edit faces: Region,
) {
  sources = block.whole.sources.moved(run.x, line.top)
  if not sources.rows.overlaps(changed.rows) { return }

  // Work inward from both ends. Repeats that lie wholly within the change's columns all have the
  // same lanes affected, so only the outermost two of those matter.
  var repeats = sources.columns.repeats_over(changed.columns, step, run.count)
  for is_from_start in [true, false] {
    while not repeats.is_empty() {
      repeat = if is_from_start { repeats.start } else { repeats.end - 1 }
      if is_from_start { repeats.start += 1 } else { repeats.end -= 1 }

      x = run.x + repeat * step
      target = changed.moved(-x, -line.top)
      affected = affected_lanes(block, target)
      bytes = bytes.hull(affected.lanes.moved(line.start + run.at + repeat * block.lanes.size))
      faces = faces.hull(affected.faces.moved(x, line.top))
      if target.columns.covers(block.whole.sources.columns) { break }
    }
  }
}

inline fn affected_lanes(block: Block, target: Region) -> Footprint {
  if target.covers(block.whole.sources) { return block.whole }

  var affected = Footprint {}
  for footprint in block.footprints {
    if footprint.sources.overlaps(target) { affected = affected.hull(footprint) }
  }

  affected
}
