// Why an update's spans have every byte that a change can reach.

part of updates

pub proof fn strip_starts_empty(strip: Strip, plan: Plan) {
  claim every at: Int { not strip.has(plan, at, 0) }
}

// A strip's bytes are those of its lines.
pub proof fn strip_grows(strip: Strip, plan: Plan, index: Int, at: Int) {
  spec line = strip.first + index * plan.lines_per_row

  require index >= 0, is_like_first(plan, line, strip.first, strip.bytes)

  claim strip.has(plan, at, index + 1)
    == (strip.has(plan, at, index) or strip.bytes.start <= at - plan.origin(line) < strip.bytes.end)

  unfold is_like_first(plan, line, strip.first, strip.bytes)
}

spec fn are_alike(plan: Plan, one: Line, other: Line, changed: Region) -> Bool {
  route = plan.routes.get(one.route) else return false
  other_route = plan.routes.get(other.route) else return false
  changed.rows.start - one.top <= route.last_common_row
    and route.first_common_row < changed.rows.end - one.top
    and (one.route == other.route
      or (route.main.block == other_route.main.block
        and route.main_columns.holds(changed.columns, 0)
        and other_route.main_columns.holds(changed.columns, 0)))
}

// Whether `target` is the change, with its rows measured from the top of a line's cells.
spec fn is_seen_from(target: Region, changed: Region, line: Line) -> Bool {
  target.columns == changed.columns
    and target.rows.start == changed.rows.start - line.top
    and target.rows.end == changed.rows.end - line.top
}

// Whether a byte and its dot's face are covered, if that dot draws on `changed`.
spec fn covers_byte(plan: Plan, changed: Region, affected: Affected, line: Int, at: Int) -> Bool {
  require 0 <= line < plan.lines.size

  dot = plan.dot_at(at)
  not dot.draws_on(changed)
    or (affected.bytes.start <= at - plan.origin(line) < affected.bytes.end
      and plan.layout.has_face_in(dot.dot, dot.x, dot.y - plan.lines[line].top, affected.faces))
}

spec fn covers_line(plan: Plan, changed: Region, affected: Affected, line: Int) -> Bool {
  opaque
  0 <= line < plan.lines.size and every at in plan.start_of(line)..plan.start_of(line + 1) {
    covers_byte(plan, changed, affected, line, at)
  }
}

proof fn complete_covers_line(
  plan: Plan,
  changed: Region,
  affected: Affected,
  target: Region,
  line: Int,
) {
  require 0 <= line < plan.lines.size,
    affected.is_complete(plan.route_of(line), plan.blocks, target)
  require is_seen_from(target, changed, plan.lines[line])
  claim covers_line(plan, changed, affected, line)

  spec route = plan.route_of(line)
  prove every at in plan.start_of(line)..plan.start_of(line + 1) {
    covers_byte(plan, changed, affected, line, at)
  } by {
    plans.dot_has_footprint(plan, at)
    prove affected.has_spot(
      route.spot(plan.blocks, at - plan.start_of(line)),
      plan.blocks,
      target,
      at - plan.origin(line),
    )
  }
}

// Whether what was worked out for the line `first` is right for another.
spec fn stands_for(plan: Plan, changed: Region, affected: Affected, first: Int, line: Int) -> Bool {
  is_like_first(plan, line, first, affected.bytes) and covers_line(plan, changed, affected, line)
}

proof fn line_is_alike(
  plan: Plan,
  changed: Region,
  affected: Affected,
  target: Region,
  first: Int,
  line: Int,
) {
  require 0 <= first <= line < plan.lines.size, is_seen_from(target, changed, plan.lines[first])
  require changed.rows.start >= 0,
    line == first or are_alike(plan, plan.lines[first], plan.lines[line], changed)

  spec (one, other) = (plan.route_of(first), plan.route_of(line))

  require affected.is_complete(one, plan.blocks, target), target.has_pixels()
  require affected.bytes.start < affected.bytes.end,
    affected.is_bounded(one, plan.blocks, target.columns)

  claim stands_for(plan, changed, affected, first, line)

  if line == first { return }

  spec top = Int(plan.lines[line].top)
  spec other_target = Region {
    columns: changed.columns,
    rows: Interval { start: changed.rows.start - top, end: changed.rows.end - top },
  }

  routes.same_route_is_alike(one, plan.blocks, affected, target, other_target)
  if plan.lines[first].route != plan.lines[line].route {
    routes.shared_main_has_same_spots(one, other, plan.blocks, affected, changed.columns)
    routes.shared_main_is_alike(one, other, plan.blocks, affected, other_target)
  }

  complete_covers_line(plan, changed, affected, other_target, line)
}

// How far a search of `lines` has got. It has done the wires before `top_line`'s, and that one's
// lines before `first`.
spec data Search { lines: Interval, top_line: Int, first: Int }

spec fn Search.has_done(self, line: Int, stride: Int) -> Bool {
  require stride > 0

  wire = (line - @lines.start) % stride
  wire < @top_line - @lines.start or (wire == @top_line - @lines.start and line < @first)
}

spec fn Search.is_on_wire(self, stride: Int) -> Bool {
  stride > 0
    and @lines.start <= @top_line <= @first
    and (@first - @lines.start) % stride == @top_line - @lines.start
}

// Whether a line is one of `count` on a wire, from `first` down.
spec fn is_below(line: Int, first: Int, count: Int, stride: Int) -> Bool {
  stride > 0 and line >= first and (line - first) % stride == 0 and (line - first) / stride < count
}

proof fn search_goes_down(search: Search, count: Int, stride: Int, line: Int) {
  require search.is_on_wire(stride), count >= 0, line >= search.lines.start

  spec next = Search { ..search, first: search.first + count * stride }
  claim next.is_on_wire(stride)
  claim next.has_done(line, stride)
    == (search.has_done(line, stride) or is_below(line, search.first, count, stride))
  claim not (search.has_done(line, stride) and is_below(line, search.first, count, stride))
}

// What a search has found. `spans` has an item for each of its lines, which may be empty.
spec data Found { spans: List<Span>, strips: List<Strip>, faces: Region }

spec fn Found.has_line(self, plan: Plan, search: Search, line: Int) -> Bool {
  span = @spans.get(line - search.lines.start) else return false
  span.end <= span.start
    or (search.has_done(line, plan.lines_per_row) and span.line == line and span.is_in_line(plan))
}

spec fn Found.has_byte(self, plan: Plan, changed: Region, search: Search, at: Int) -> Bool {
  line = plan.line_at(at)
  span = @spans.get(line - search.lines.start) else return not any_has(@strips, plan, at)
  any_has(@strips, plan, at) == (span.start <= at < span.end)
    and (not search.has_done(line, plan.lines_per_row)
      or is_covered(plan, changed, @strips, @faces, at))
}

spec fn Found.is_right(self, plan: Plan, changed: Region, search: Search) -> Bool {
  opaque
  0 <= search.lines.start <= search.lines.end <= plan.lines.size
    and @spans.size == search.lines.end - search.lines.start
    and (every strip in @strips { strip.is_sound(plan) })
    and (every line in search.lines.start..search.lines.end { @has_line(plan, search, line) })
    and every at in 0..plan.data_size { @has_byte(plan, changed, search, at) }
}

proof fn nothing_is_searched(plan: Plan, changed: Region, lines: Interval, found: Found) {
  require 0 <= lines.start <= lines.end <= plan.lines.size,
    found.spans.size == lines.end - lines.start
  require found.strips.size == 0, every span in found.spans { span.end <= span.start }
  claim found.is_right(plan, changed, Search { lines, top_line: lines.start, first: lines.start })
}

proof fn line_is_unaffected(
  plan: Plan,
  changed: Region,
  search: Search,
  found: Found,
  affected: Affected,
  target: Region,
) {
  require found.is_right(plan, changed, search), search.is_on_wire(plan.lines_per_row)
  require 0 <= search.first < plan.lines.size,
    is_seen_from(target, changed, plan.lines[search.first])
  require affected.is_complete(plan.route_of(search.first), plan.blocks, target),
    affected.bytes.end <= affected.bytes.start

  spec next = Search { ..search, first: search.first + plan.lines_per_row }
  claim found.is_right(plan, changed, next) and next.is_on_wire(plan.lines_per_row)

  unfold found.is_right(plan, changed, search)
  complete_covers_line(plan, changed, affected, target, search.first)
  search_goes_down(search, 1, plan.lines_per_row, search.first)
}

// Whether `spans` is `before`, with the spans of `count` lines from `first` down filled in.
spec fn has_spans(
  spans: [Span],
  before: [Span],
  plan: Plan,
  lines: Interval,
  first: Int,
  count: Int,
  bytes: Interval,
) -> Bool {
  spans.size == before.size and every at, span in spans {
    line = lines.start + at
    if is_below(line, first, count, plan.lines_per_row) {
      span.line == line
        and span.start == plan.origin(line) + bytes.start
        and span.end == plan.origin(line) + bytes.end
    } else {
      span == before[at]
    }
  }
}

proof fn next_span(
  spans: [Span],
  earlier: [Span],
  before: [Span],
  plan: Plan,
  lines: Interval,
  first: Int,
  count: Int,
  bytes: Interval,
) {
  spec line = first + count * plan.lines_per_row

  require count >= 0, has_spans(earlier, before, plan, lines, first, count, bytes)
  require 0 <= line - lines.start < spans.size, spans.size == earlier.size
  require every at, span in spans {
    if lines.start + at == line {
      span.line == line
        and span.start == plan.origin(line) + bytes.start
        and span.end == plan.origin(line) + bytes.end
    } else {
      span == earlier[at]
    }
  }

  claim has_spans(spans, before, plan, lines, first, count + 1, bytes)
}

// Whether `found` is `before` with one more strip, of `count` lines.
spec fn Found.adds_strip(
  self,
  before: Found,
  plan: Plan,
  changed: Region,
  search: Search,
  affected: Affected,
  count: Int,
) -> Bool {
  (first, stride) = (search.first, plan.lines_per_row)
  last = first + (count - 1) * stride
  strip = @strips.last() else return false
  count > 0
    and 0 <= first <= last < search.lines.end
    and last < plan.lines.size
    and affected.bytes.start < affected.bytes.end
    and (every done in 0..count {
      stands_for(plan, changed, affected, first, first + done * stride)
    })
    and has_spans(@spans, before.spans, plan, search.lines, first, count, affected.bytes)
    and @strips == before.strips + [strip]
    and (strip.first == first and strip.count == count and strip.bytes == affected.bytes)
    and (not before.faces.has_pixels() or @faces.holds(before.faces, 0, 0))
    and (not affected.faces.has_pixels()
      or (@faces.holds(affected.faces, 0, plan.lines[first].top)
        and @faces.holds(affected.faces, 0, plan.lines[last].top)))
}

proof fn strip_line_fits(
  plan: Plan,
  changed: Region,
  search: Search,
  before: Found,
  found: Found,
  affected: Affected,
  count: Int,
  line: Int,
) {
  require found.adds_strip(before, plan, changed, search, affected, count)
  require is_below(line, search.first, count, plan.lines_per_row)
  claim search.first <= line < search.lines.end and line < plan.lines.size
  claim covers_line(plan, changed, affected, line)
  claim plan.start_of(line) <= plan.origin(line) + affected.bytes.start
  claim plan.origin(line) + affected.bytes.end <= plan.start_of(line + 1)
  claim not affected.faces.has_pixels()
    or found.faces.holds(affected.faces, 0, plan.lines[line].top)

  spec done = (line - search.first) / plan.lines_per_row
  prove stands_for(plan, changed, affected, search.first, search.first + done * plan.lines_per_row)
  plans.lines_go_down(plan, search.first, done)
  plans.lines_go_down(plan, line, count - 1 - done)
}

proof fn strip_keeps_byte(
  plan: Plan,
  changed: Region,
  search: Search,
  before: Found,
  found: Found,
  affected: Affected,
  count: Int,
  at: Int,
) {
  require found.adds_strip(before, plan, changed, search, affected, count),
    search.is_on_wire(plan.lines_per_row)
  require before.is_right(plan, changed, search), 0 <= at < plan.data_size
  claim found.has_byte(
    plan,
    changed,
    Search { ..search, first: search.first + count * plan.lines_per_row },
    at,
  )

  spec line = plan.line_at(at)
  prove before.has_byte(plan, changed, search, at)
  if line >= search.lines.start { search_goes_down(search, count, plan.lines_per_row, line) }
  if is_below(line, search.first, count, plan.lines_per_row) {
    strip_line_fits(plan, changed, search, before, found, affected, count, line)
    prove is_covered(plan, changed, found.strips, found.faces, at)
  } else {
    prove not is_covered(plan, changed, before.strips, before.faces, at)
      or is_covered(plan, changed, found.strips, found.faces, at)
  }
}

proof fn strip_is_added(
  plan: Plan,
  changed: Region,
  search: Search,
  before: Found,
  found: Found,
  affected: Affected,
  count: Int,
) {
  require found.adds_strip(before, plan, changed, search, affected, count),
    search.is_on_wire(plan.lines_per_row)
  require before.is_right(plan, changed, search)

  spec next = Search { ..search, first: search.first + count * plan.lines_per_row }
  claim found.is_right(plan, changed, next) and next.is_on_wire(plan.lines_per_row)

  prove every line in search.lines.start..search.lines.end { found.has_line(plan, next, line) } by {
    if is_below(line, search.first, count, plan.lines_per_row) {
      strip_line_fits(plan, changed, search, before, found, affected, count, line)
    }
  }

  prove every at in 0..plan.data_size { found.has_byte(plan, changed, next, at) } by {
    strip_keeps_byte(plan, changed, search, before, found, affected, count, at)
  }
}

proof fn all_is_searched(plan: Plan, changed: Region, lines: Interval, found: Found) {
  spec end = min(lines.start + plan.lines_per_row, lines.end)
  spec search = Search { lines, top_line: end, first: end }
  spec kept = found.spans.filter(span => span.start < span.end)

  require found.is_right(plan, changed, search)

  claim every strip in found.strips { strip.is_sound(plan) }
  claim are_in_lines(kept, plan) and every span in kept { lines.start <= span.line < lines.end }
  claim every at in 0..plan.data_size { any_span_has(kept, at) == any_has(found.strips, plan, at) }
  claim every at in 0..plan.data_size {
    not (lines.start <= plan.line_at(at) < lines.end)
      or is_covered(plan, changed, found.strips, found.faces, at)
  }

  prove every index, span in found.spans {
    span.end <= span.start or (span.line == lines.start + index and span.is_in_line(plan))
  }

  prove every at in 0..plan.data_size {
    any_span_has(found.spans, at) == any_has(found.strips, plan, at)
  } by {
    prove found.has_byte(plan, changed, search, at)
  }
}

// Whether the damage is all in the lines from `start` up to `end`, and covers those.
spec fn Damage.covers_lines(self, plan: Plan, changed: Region, start: Int, end: Int) -> Bool {
  (every strip in @strips { strip.is_sound(plan) })
    and are_in_lines(@spans, plan)
    and (every span in @spans { start <= span.line < end })
    and (every at in 0..plan.data_size { any_span_has(@spans, at) == any_has(@strips, plan, at) })
    and every at in 0..plan.data_size {
      not (start <= plan.line_at(at) < end) or is_covered(plan, changed, @strips, @faces, at)
    }
}

// No line has to be searched outside the one range that the plan's `source_rows` give.
proof fn one_range_is_enough(plan: Plan, changed: Region, lines: Interval, damage: Damage) {
  require damage.covers_lines(plan, changed, lines.start, lines.end)
  require every index, line in plan.lines {
    not plan.source_rows.meets(line.top, changed.rows) or lines.start <= index < lines.end
  }

  claim damage.covers(plan, changed)

  prove every at in 0..plan.data_size {
    is_covered(plan, changed, damage.strips, damage.faces, at)
  } by {
    plans.dot_has_footprint(plan, at)
  }
}

// Of the ranges that the far dots give, no line between the first `done` and the next has to be
// searched.
proof fn gap_is_unaffected(
  plan: Plan,
  changed: Region,
  ranges: [Interval],
  damage: Damage,
  done: Int,
) {
  require are_apart(ranges, plan.lines.size), have_all_dots(ranges, plan, changed)
  require 0 <= done <= ranges.size, damage.covers_lines(plan, changed, 0, end_of(ranges, done))

  spec next = if done < ranges.size { ranges[done].start } else { plan.lines.size }
  claim damage.covers_lines(plan, changed, 0, next)
}
