// Finds the dots that a change to part of the picture can reach, and converts them again.

import ./pieces { Lines }
import ./plans { Line, Plan }
import ./regions { Interval, Region }

// The bytes from `start` up to, but not including, `end` of the panel data. They're all in one
// line.
pub data Span { line: Int, start: Int, end: Int }

// `count` lines of one wire, one below another from the line `first`, that are affected alike.
// `bytes` are counted from each line's origin.
pub data Strip { first: Size, count: Size, bytes: Interval }

// `strips` has the same bytes as `spans`. `faces` covers the dots that are affected, and may stick
// out past the panel's edges.
pub data Damage { spans: List<Span>, strips: List<Strip>, faces: Region }

// How many bytes of a strip are made before they're copied out, so that they stay in the cache.
const scratch_size = 8192

// A dot is affected if the change overlaps the smallest rectangle around its sources. Each span
// runs from the first such dot in its line to the last. `changed` must be on the panel.
pub fn find_damage(plan: Plan, changed: Region) -> Damage {
  lines = plan.lines_over(plan.source_rows, 1, changed.rows)
  var spans = List.filled(lines.end - lines.start, Span { line: 0, start: 0, end: 0 })
  var strips = List<Strip>(), faces = Region {}
  strips.reserve(8)

  // Each wire is followed down the panel, since most of its lines are affected like the one above.
  stride = plan.lines_per_row
  for top_line in lines.start..min(lines.start + stride, lines.end) {
    var first = top_line
    while first < lines.end {
      line = plan.lines[first]
      affected = plan.routes[line.route].affected(plan.blocks, changed.moved(0, -Int(line.top)))
      if affected.bytes.is_empty() {
        first += stride
        continue
      }

      var index = first, count = 0
      while index == first
          or (index < lines.end and is_alike(plan, line, plan.lines[index], changed)) {
        bytes = affected.bytes.moved(plan.origin_of(index))
        spans[index - lines.start] = Span { line: index, start: bytes.start, end: bytes.end }
        (index, count) = (index + stride, count + 1)
      }

      strips.push(Strip { first, count, bytes: affected.bytes })
      last_top = plan.lines[index - stride].top
      faces = faces.hull(affected.faces.moved(0, line.top)).hull(affected.faces.moved(0, last_top))
      first = index
    }
  }

  spans.retain(span => span.start < span.end)
  Damage { spans, strips, faces }
}

// Whether a change is sure to affect the same bytes of two lines, as counted from their origins.
inline fn is_alike(plan: Plan, one: Line, other: Line, changed: Region) -> Bool {
  route = plan.routes[one.route]
  other_route = plan.routes[other.route]
  route.has_all_rows_in(changed.rows.moved(-Int(one.top)))
    and other_route.has_all_rows_in(changed.rows.moved(-Int(other.top)))
    and (one.route == other.route
      or (route.main.block == other_route.main.block
        and route.main_columns.covers(changed.columns)
        and other_route.main_columns.covers(changed.columns)))
}

// Converts the strips, and leaves the rest of `data` as it is. A shuffle starts at a cell's first
// byte, and may write past its last, so they're made in scratch lines and then copied.
pub simd fn repair(plan: Plan, picture: [u8], strips: [Strip], edit data: [u8]) {
  margin = plan.largest_block
  var scratch = List<u8>()
  for strip in strips {
    size = strip.bytes.end - strip.bytes.start
    pitch = margin + size + pieces.lanes
    batch = if strip.count * pitch <= scratch_size {
      strip.count
    } else {
      max(scratch_size / pitch, 1)
    }

    scratch.grow_to(batch * pitch, 0)
    for done in 0..strip.count by batch {
      (first_line, count) =
        (strip.first + done * plan.lines_per_row, min(batch, strip.count - done))
      line = plan.lines[first_line]
      route = plan.routes[line.route]
      Interval { start, end } = strip.bytes.moved(route.origin)
      for run in route.runs {
        if run.end <= start or end <= run.at { continue }
        block = plan.blocks[run.block]
        skipped = max(start - run.at, 0) / block.lanes.size
        lines = Lines {
          source: plan.raster.offset(run.x + skipped * route.step, line.top),
          target: margin + run.at + skipped * block.lanes.size - start,
          end: margin + min(end, run.end) - start,
          count,
          source_pitch: plan.raster.offset(0, plan.cell_height),
          target_pitch: pitch,
        }

        block.shuffle.apply(picture, lines, edit scratch, is_streaming: false)
      }

      for index in 0..count {
        at = plan.origin_of(first_line + index * plan.lines_per_row) + strip.bytes.start
        data[at..at + size].copy_from(scratch[index * pitch + margin..][..size])
      }
    }
  }
}
