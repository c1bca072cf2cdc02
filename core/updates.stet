// Finds the dots that a change to part of the picture can reach.

part proofs/updates

import ./blends
import ./plans { Line, Plan }
import ./regions { Interval, Region }

// The bytes from `start` up to, but not including, `end` of the panel data. They're all in one
// line.
pub data Span { line: Int, start: Int, end: Int }

// `count` lines of one wire, one below another from the line `first`, that are affected alike.
// `bytes` are counted from each line's origin.
pub data Strip { first: Size, count: Size, bytes: Interval }

// Whether a byte of the panel data is in one of the strip's first `count` lines.
pub spec fn Strip.has(self, plan: Plan, at: Int, count: Int) -> Bool {
  opaque
  below = plan.line_at(at) - @first
  0 <= at < plan.data_size
    and below >= 0
    and below % plan.lines_per_row == 0
    and below / plan.lines_per_row < count
    and @bytes.start <= at - plan.origin(plan.line_at(at)) < @bytes.end
}

pub spec fn any_has(strips: [Strip], plan: Plan, at: Int) -> Bool {
  strips.any(strip => strip.has(plan, at, strip.count))
}

// Whether a line has these bytes, and they're at the same spots as in the line `first`.
pub spec fn is_like_first(plan: Plan, line: Int, first: Int, bytes: Interval) -> Bool {
  opaque
  0 <= first <= line < plan.lines.size
    and 0 <= plan.route_of(line).origin + bytes.start
    and plan.route_of(line).origin + bytes.end <= plan.route_of(line).size
    and every byte in bytes.start..bytes.end {
      plan.route_of(line).spot(plan.blocks, plan.route_of(line).origin + byte)
        == plan.route_of(first).spot(plan.blocks, plan.route_of(first).origin + byte)
    }
}

// Whether one route can stand for all of the strip's lines.
pub spec fn Strip.is_sound(self, plan: Plan) -> Bool {
  @bytes.start < @bytes.end and every index in 0..@count {
    is_like_first(plan, @first + index * plan.lines_per_row, @first, @bytes)
  }
}

// `strips` has the same bytes as `spans`. `faces` covers the dots that are affected, and may stick
// out past the panel's edges.
pub data Damage { spans: List<Span>, strips: List<Strip>, faces: Region }

// A dot is affected if the change overlaps the smallest rectangle around its sources. Each span
// runs from the first such dot in its line to the last. `changed` must be on the panel.
pub fn find_damage(plan: Plan, changed: Region) -> Damage {
  lines = plan.lines_over(plan.source_rows, 1, changed.rows)
  var spans = List.filled(lines.end - lines.start, Span { line: 0, start: 0, end: 0 })
  var strips = List<Strip>(), faces = Region {}
  strips.reserve(8)

  // Each wire is followed down the panel, since most of its lines are affected like the one above.
  stride = plan.lines_per_row
  for top_line in lines.start..min(lines.start + stride, lines.end) {
    var first = top_line
    while first < lines.end {
      line = plan.lines[first]
      affected = plan.routes[line.route].affected(plan.blocks, changed.moved(0, -Int(line.top)))
      if affected.bytes.is_empty() {
        first += stride
        continue
      }

      var index = first, count = 0
      while index == first
          or (index < lines.end and is_alike(plan, line, plan.lines[index], changed)) {
        bytes = affected.bytes.moved(plan.origin_of(index))
        spans[index - lines.start] = Span { line: index, start: bytes.start, end: bytes.end }
        (index, count) = (index + stride, count + 1)
      }

      strips.push(Strip { first, count, bytes: affected.bytes })
      last_top = plan.lines[index - stride].top
      faces = faces.hull(affected.faces.moved(0, line.top)).hull(affected.faces.moved(0, last_top))
      first = index
    }
  }

  spans.retain(span => span.start < span.end)
  Damage { spans, strips, faces }
}

// Whether a change is sure to affect the same bytes of two lines, as counted from their origins.
inline fn is_alike(plan: Plan, one: Line, other: Line, changed: Region) -> Bool {
  route = plan.routes[one.route]
  other_route = plan.routes[other.route]
  route.has_all_rows_in(changed.rows.moved(-Int(one.top)))
    and other_route.has_all_rows_in(changed.rows.moved(-Int(other.top)))
    and (one.route == other.route
      or (route.main.block == other_route.main.block
        and route.main_columns.covers(changed.columns)
        and other_route.main_columns.covers(changed.columns)))
}
