// Finds the dots that a change to part of the picture can reach.

import ./plans { Plan, Run }
import ./regions { Interval, Region }

// The bytes from `start` up to, but not including, `end` of the panel data. They're all in one
// line.
pub data Span { line: Int, start: Int, end: Int }

// `faces` covers the dots that are affected, and may stick out past the panel's edges.
pub data Damage { spans: List<Span>, faces: Region }

// A dot is affected if the change overlaps the smallest rectangle around its sources. Each span
// runs from the first such dot in its line to the last.
pub fn find_damage(plan: Plan, changed: Region) -> Damage {
  var spans = List<Span>(), faces = Region {}
  for index, line in plan.lines {
    if not line.source_rows.overlaps(changed.rows) { continue }

    var bytes = Interval {}
    for run in line.runs { add_run(plan, run, changed, edit bytes, edit faces) }
    if not bytes.is_empty() {
      spans.push(Span { line: index, start: bytes.start, end: bytes.end })
    }
  }

  Damage { spans, faces }
}

// Widens `bytes` and `faces` to cover a run's affected dots. It takes as long for any length of
// run.
fn add_run(plan: Plan, run: Run, changed: Region, edit bytes: Interval, edit faces: Region) {
  block = plan.blocks[run.block]
  target = changed.moved(-run.x, -run.y)
  if not block.sources.rows.overlaps(target.rows) { return }
  if block.sources.columns.repeats_over(target.columns, run.step, run.count).is_empty() { return }

  for footprint in block.footprints {
    if not footprint.sources.rows.overlaps(target.rows) { continue }
    repeats = footprint.sources.columns.repeats_over(target.columns, run.step, run.count)
    if repeats.is_empty() { continue }

    for repeat in [repeats.start, repeats.end - 1] {
      at = run.at + repeat * block.lanes.size + footprint.lane
      bytes = bytes.hull(Interval { start: at, end: at + 1 })
      faces = faces.hull(footprint.face.moved(run.x + repeat * run.step, run.y))
    }
  }
}
