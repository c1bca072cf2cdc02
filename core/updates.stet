// Finds the dots that a change to part of the picture can reach, and converts them again.

import ./pieces
import ./plans { Plan }
import ./regions { Interval, Region }
import ./routes { Footprint, Likeness }

// The bytes from `start` up to, but not including, `end` of the panel data. They're all in one
// line.
pub data Span { line: Int, start: Int, end: Int }

// `faces` covers the dots that are affected, and may stick out past the panel's edges.
pub data Damage { spans: List<Span>, faces: Region }

// A dot is affected if the change overlaps the smallest rectangle around its sources. Each span
// runs from the first such dot in its line to the last. `changed` must be on the panel.
pub fn find_damage(plan: Plan, changed: Region) -> Damage {
  lines = plan.lines_over(plan.source_rows, 1, changed.rows)
  var spans = List.filled(lines.end - lines.start, Span { line: 0, start: 0, end: 0 })
  var faces = Region {}

  // Each wire is followed down the panel, since most of its lines are affected like the one above.
  for first in lines.start..min(lines.start + plan.lines_per_row, lines.end) {
    var known: Likeness? = none, affected = Footprint {}, tops = Interval {}
    for index in first..lines.end by plan.lines_per_row {
      line = plan.lines[index]
      route = plan.routes[line.route]
      target = changed.moved(0, -Int(line.top))
      if not route.sources.overlaps(target) { continue }

      likeness = route.likeness(line.route, target)
      if likeness is none or likeness != known {
        faces = faces.hull(swept(affected.faces, tops))
        (known, affected, tops) =
          (likeness, route.affected(plan.blocks, target), Interval { start: line.top })
      }

      tops.end = Int(line.top) + 1
      bytes = affected.lanes.moved(line.start + route.origin)
      spans[index - lines.start] = Span { line: index, start: bytes.start, end: bytes.end }
    }

    faces = faces.hull(swept(affected.faces, tops))
  }

  spans.retain(span => span.start < span.end)
  Damage { spans, faces }
}

// Returns what the faces cover as they're moved down by each of `tops`.
fn swept(faces: Region, tops: Interval) -> Region {
  if faces.rows.is_empty() { return Region {} }
  Region {
    columns: faces.columns,
    rows: Interval { start: faces.rows.start + tops.start, end: faces.rows.end + tops.end - 1 },
  }
}

// Converts the spans, and leaves the rest of `data` as it is. A shuffle starts at a cell's first
// byte, and may write past its last, so each span is made in a scratch line and then copied.
pub simd fn convert_spans(plan: Plan, picture: [u8], spans: [Span], edit data: [u8]) {
  var longest = 0
  for span in spans {
    longest = max(longest, span.end - span.start)
    data.prefetch(span.start)
    data.prefetch(span.end - 1)
  }

  margin = plan.largest_block
  var scratch = List.filled(margin + longest + pieces.lanes, u8(0))
  for span in spans {
    line = plan.lines[span.line]
    route = plan.routes[line.route]
    (start, end) = (span.start - line.start, span.end - line.start)
    row = Int(line.top) * plan.raster.row_size
    runs = if route.main.at <= start and end <= route.main.end {
      route.runs[route.main_index..][..1]
    } else {
      route.runs[..]
    }

    for run in runs {
      if run.end <= start or end <= run.at { continue }
      block = plan.blocks[run.block]
      first = max(start - run.at, 0) / block.lanes.size
      source = row + run.source + first * route.step * plan.raster.format.pixel_size
      target = margin + run.at + first * block.lanes.size - start
      stop = margin + min(end, run.end) - start
      block.shuffle.apply(picture, source, edit scratch, target, stop, is_streaming: false)
    }

    data[span.start..span.end].copy_from(scratch[margin..margin + end - start])
  }
}
