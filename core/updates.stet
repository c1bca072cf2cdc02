// Finds the dots that a change to part of the picture can reach, and converts them again.

import ./pieces { Lines }
import ./plans { Plan }
import ./regions { Interval, Region }
import ./routes { Footprint }

// The bytes from `start` up to, but not including, `end` of the panel data. They're all in one
// line.
pub data Span { line: Int, start: Int, end: Int }

// `count` lines of one wire, one below another from the line `first`, that are affected alike.
// `bytes` are counted from each line's origin.
pub data Strip { first: Size, count: Size, bytes: Interval }

// `strips` has the same bytes as `spans`. `faces` covers the dots that are affected, and may stick
// out past the panel's edges.
pub data Damage { spans: List<Span>, strips: List<Strip>, faces: Region }

// How many bytes of a strip are made before they're copied out, so that they stay in the cache.
const scratch_size = 8192

// A dot is affected if the change overlaps the smallest rectangle around its sources. Each span
// runs from the first such dot in its line to the last. `changed` must be on the panel.
pub fn find_damage(plan: Plan, changed: Region) -> Damage {
  lines = plan.lines_over(plan.source_rows, 1, changed.rows)
  var spans = List.filled(lines.end - lines.start, Span { line: 0, start: 0, end: 0 })
  var strips = List<Strip>(), faces = Region {}
  strips.reserve(8)

  // Each wire is followed down the panel, since most of its lines are affected like the one above.
  for top_line in lines.start..min(lines.start + plan.lines_per_row, lines.end) {
    var first = top_line
    while first < lines.end {
      line = plan.lines[first]
      route = plan.routes[line.route]
      target = changed.moved(0, -Int(line.top))
      affected = if route.sources.overlaps(target) {
        route.affected(plan.blocks, target)
      } else {
        Footprint {}
      }

      if affected.lanes.is_empty() {
        first += plan.lines_per_row
        continue
      }

      is_whole = route.has_all_rows_in(target.rows)
      is_main = route.main_columns.covers(changed.columns)
      var index = first, count = 0, last_top = line.top
      while index < lines.end {
        next = plan.lines[index]
        other = plan.routes[next.route]
        if count > 0 {
          is_alike = next.route == line.route
            or (is_main
              and other.main.block == route.main.block
              and other.main_columns.covers(changed.columns))
          if not (is_whole
              and is_alike
              and other.has_all_rows_in(changed.rows.moved(-Int(next.top)))) {
            break
          }
        }

        bytes = affected.lanes.moved(next.start + other.origin)
        spans[index - lines.start] = Span { line: index, start: bytes.start, end: bytes.end }
        (index, count, last_top) = (index + plan.lines_per_row, count + 1, next.top)
      }

      strips.push(Strip { first, count, bytes: affected.lanes })
      faces = faces.hull(affected.faces.moved(0, line.top)).hull(affected.faces.moved(0, last_top))
      first = index
    }
  }

  spans.retain(span => span.start < span.end)
  Damage { spans, strips, faces }
}

// Starts to load the pixels around a small change, which its dots will draw on.
pub fn prefetch_around(plan: Plan, picture: [u8], changed: Region) {
  if changed.columns.end - changed.columns.start > 128 { return }
  for y in changed.rows.start - 1..changed.rows.end + 1 {
    (start, end) =
      (plan.raster.offset(changed.columns.start - 3, y), plan.raster.offset(changed.columns.end, y))
    for at in start..end + 128 by 64 { picture.prefetch(at) }
  }
}

// Converts the spans, and leaves the rest of `data` as it is. A shuffle starts at a cell's first
// byte, and may write past its last, so the spans are made in scratch lines and then copied.
pub simd fn repair(plan: Plan, picture: [u8], damage: Damage, edit data: [u8]) {
  for span in damage.spans {
    data.prefetch(span.start)
    data.prefetch(span.end - 1)
  }

  margin = plan.largest_block
  var scratch = List<u8>()
  for strip in damage.strips {
    size = strip.bytes.end - strip.bytes.start
    pitch = margin + size + pieces.lanes
    batch = if strip.count * pitch <= scratch_size {
      strip.count
    } else {
      max(scratch_size / pitch, 1)
    }

    scratch.grow_to(batch * pitch + 1, 0)
    for done in 0..strip.count by batch {
      (first_line, count) =
        (strip.first + done * plan.lines_per_row, min(batch, strip.count - done))
      line = plan.lines[first_line]
      route = plan.routes[line.route]
      Interval { start, end } = strip.bytes.moved(route.origin)
      for run in route.runs {
        if run.end <= start or end <= run.at { continue }
        block = plan.blocks[run.block]
        skipped = max(start - run.at, 0) / block.lanes.size
        lines = Lines {
          source: plan.raster.offset(run.x + skipped * route.step, line.top),
          target: margin + run.at + skipped * block.lanes.size - start,
          end: margin + min(end, run.end) - start,
          count,
          source_pitch: plan.raster.offset(0, plan.cell_height),
          target_pitch: pitch,
        }

        block.shuffle.apply(picture, lines, edit scratch, is_streaming: false)
      }

      for index in 0..count {
        next = plan.lines[first_line + index * plan.lines_per_row]
        at = next.start + plan.routes[next.route].origin + strip.bytes.start
        data[at..at + size].copy_from(scratch[index * pitch + margin..][..size])
      }
    }
  }
}
