// Finds the dots that a change to part of the picture can reach.

part proofs/updates

import ./far_dots { are_apart, have_all_dots }
import ./plans { Line, Plan }
import ./region_indexes { end_of }
import ./regions { Interval, Region }
import ./routes { Affected }

// The bytes from `start` up to, but not including, `end` of the panel data. They're all in one
// line.
pub data Span { line: Int, start: Int, end: Int }

// `count` lines of one wire, one below another from the line `first`, that are affected alike.
// `bytes` are counted from each line's origin.
pub data Strip { first: Size, count: Size, bytes: Interval }

// Whether a byte of the panel data is in one of the strip's first `count` lines.
pub spec fn Strip.has(self, plan: Plan, at: Int, count: Int) -> Bool {
  opaque
  below = plan.line_at(at) - @first
  0 <= at < plan.data_size
    and below >= 0
    and below % plan.lines_per_row == 0
    and below / plan.lines_per_row < count
    and @bytes.start <= at - plan.origin(plan.line_at(at)) < @bytes.end
}

pub spec fn any_has(strips: [Strip], plan: Plan, at: Int) -> Bool {
  strips.any(strip => strip.has(plan, at, strip.count))
}

// Whether a line has these bytes, and they're at the same spots as in the line `first`.
pub spec fn is_like_first(plan: Plan, line: Int, first: Int, bytes: Interval) -> Bool {
  opaque
  0 <= first <= line < plan.lines.size
    and 0 <= plan.route_of(line).origin + bytes.start
    and plan.route_of(line).origin + bytes.end <= plan.route_of(line).size
    and every byte in bytes.start..bytes.end {
      plan.route_of(line).spot(plan.blocks, plan.route_of(line).origin + byte)
        == plan.route_of(first).spot(plan.blocks, plan.route_of(first).origin + byte)
    }
}

// Whether one route can stand for all of the strip's lines.
pub spec fn Strip.is_sound(self, plan: Plan) -> Bool {
  @bytes.start < @bytes.end and every index in 0..@count {
    is_like_first(plan, @first + index * plan.lines_per_row, @first, @bytes)
  }
}

// `strips` has the same bytes as `spans`. `faces` covers the dots that are affected, and may stick
// out past the panel's edges.
pub data Damage { spans: List<Span>, strips: List<Strip>, faces: Region }

pub spec fn any_span_has(spans: [Span], at: Int) -> Bool {
  spans.any(span => span.start <= at < span.end)
}

// Whether the spans are in order, and each is some of its own line's bytes.
pub spec fn are_in_lines(spans: [Span], plan: Plan) -> Bool {
  (every span in spans { span.is_in_line(plan) }) and every later in 0..spans.size {
    every earlier in 0..later { spans[earlier].line < spans[later].line }
  }
}

spec fn Span.is_in_line(self, plan: Plan) -> Bool {
  0 <= @line < plan.lines.size and plan.start_of(@line) <= @start < @end <= plan.start_of(@line + 1)
}

// Whether a byte is in the strips and its dot's face is in `faces`, if that dot draws on `changed`.
pub spec fn is_covered(
  plan: Plan,
  changed: Region,
  strips: [Strip],
  faces: Region,
  at: Int,
) -> Bool {
  dot = plan.dot_at(at)
  not dot.draws_on(changed)
    or (any_has(strips, plan, at) and plan.layout.has_face_in(dot.dot, dot.x, dot.y, faces))
}

pub spec fn Damage.covers(self, plan: Plan, changed: Region) -> Bool {
  are_in_lines(@spans, plan)
    and (every at in 0..plan.data_size { any_span_has(@spans, at) == any_has(@strips, plan, at) })
    and every at in 0..plan.data_size { is_covered(plan, changed, @strips, @faces, at) }
}

// A dot is affected if the change overlaps the smallest rectangle around its sources. Each span
// runs from the first such dot in its line to the last. `changed` must be on the panel.
pub fn find_damage(plan: Plan, changed: Region) -> Damage {
  require changed.rows.start >= 0
  claim every strip in result.strips { strip.is_sound(plan) }
  claim result.covers(plan, changed)

  // There are two ways to choose the lines to search. Usually every dot draws on just a few rows,
  // so one short range will do, and it needs no list or sorting. But one far dot widens that range
  // for every change, so then the far dots are looked up, to keep the cost from following the
  // panel's size. Both ways give the same answer.
  lines = plan.lines_over(plan.source_rows, changed.rows)
  if plan.far_dots is some(far) and far_dots.are_worth_looking_up(plan, lines, changed.rows) {
    return search_ranges(plan, changed, far.lines_to_search(plan, changed))
  }

  damage = search_lines(plan, changed, lines)
  proof one_range_is_enough(plan, changed, lines, damage)
  damage
}

fn search_ranges(plan: Plan, changed: Region, ranges: [Interval]) -> Damage {
  proved require changed.rows.start >= 0
  proved require are_apart(ranges, plan.lines.size) and have_all_dots(ranges, plan, changed)
  claim every strip in result.strips { strip.is_sound(plan) }
  claim result.covers(plan, changed)

  var damage = Damage { spans: [], strips: [], faces: Region {} }
  for done, lines in ranges {
    invariant damage.covers_lines(plan, changed, 0, end_of(ranges, done))

    proof gap_is_unaffected(plan, changed, ranges, damage, done)
    later = search_lines(plan, changed, lines)
    damage.spans.extend(later.spans)
    damage.strips.extend(later.strips)
    damage.faces = damage.faces.hull(later.faces)
  }

  damage
}

fn search_lines(plan: Plan, changed: Region, lines: Interval) -> Damage {
  proved require changed.rows.start >= 0 and 0 <= lines.start <= lines.end <= plan.lines.size
  claim result.covers_lines(plan, changed, lines.start, lines.end)

  var spans = List.filled(lines.end - lines.start, Span { line: 0, start: 0, end: 0 })
  var strips = List<Strip>(), faces = Region {}
  strips.reserve(8)

  // Each wire is followed down the panel, since most of its lines are affected like the one above.
  stride = plan.lines_per_row
  proof nothing_is_searched(plan, changed, lines, Found { spans, strips, faces })
  for top_line in lines.start..min(lines.start + stride, lines.end) {
    var first = top_line
    while first < lines.end {
      invariant Found { spans, strips, faces }.is_right(plan, changed, Search {
        lines,
        top_line,
        first,
      })

      spec search = Search { lines, top_line, first }
      spec before = Found { spans, strips, faces }
      line = plan.lines[first]
      target = changed.moved(0, -Int(line.top))
      affected = plan.routes[line.route].affected(plan.blocks, target)
      if affected.bytes.is_empty() {
        proof line_is_unaffected(plan, changed, search, before, affected, target)
        first += stride
        continue
      }

      var index = first, count = 0
      while index == first
          or (index < lines.end and is_alike(plan, line, plan.lines[index], changed)) {
        invariant count >= 0
          and index == first + count * stride
          and (count == 0 or index - stride < lines.end)
        invariant every done in 0..count {
          stands_for(plan, changed, affected, first, first + done * stride)
        }

        invariant has_spans(spans, before.spans, plan, lines, first, count, affected.bytes)

        proof line_is_alike(plan, changed, affected, target, first, index)
        bytes = affected.bytes.moved(plan.origin_of(index))
        spec earlier = spans
        spans[index - lines.start] = Span { line: index, start: bytes.start, end: bytes.end }
        proof next_span(spans, earlier, before.spans, plan, lines, first, count, affected.bytes)
        (index, count) = (index + stride, count + 1)
      }

      strips.push(Strip { first, count, bytes: affected.bytes })
      last_top = plan.lines[index - stride].top
      faces = faces.hull(affected.faces.moved(0, line.top)).hull(affected.faces.moved(0, last_top))
      spec after = Found { spans, strips, faces }
      proof strip_is_added(plan, changed, search, before, after, affected, count)
      first = index
    }
  }

  proof all_is_searched(plan, changed, lines, Found { spans, strips, faces })
  spans.retain(span => span.start < span.end)
  Damage { spans, strips, faces }
}

// Whether a change is sure to affect the same bytes of two lines, as counted from their origins.
inline fn is_alike(plan: Plan, one: Line, other: Line, changed: Region) -> Bool {
  claim not result or are_alike(plan, one, other, changed)

  route = plan.routes[one.route]
  other_route = plan.routes[other.route]
  route.has_all_rows_in(changed.rows.moved(-Int(one.top)))
    and other_route.has_all_rows_in(changed.rows.moved(-Int(other.top)))
    and (one.route == other.route
      or (route.main.block == other_route.main.block
        and route.main_columns.covers(changed.columns)
        and other_route.main_columns.covers(changed.columns)))
}
