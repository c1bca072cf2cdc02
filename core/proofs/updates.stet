// Why an update's spans have every byte that a change can reach.

part of updates

pub proof fn strip_starts_empty(strip: Strip, plan: Plan) {
  claim every at: Int { not strip.has(plan, at, 0) }
}

// A strip's bytes are those of its lines.
pub proof fn strip_grows(strip: Strip, plan: Plan, index: Int, at: Int) {
  spec line = strip.first + index * plan.lines_per_row

  require index >= 0, is_like_first(plan, line, strip.first, strip.bytes)

  claim strip.has(plan, at, index + 1)
    == (strip.has(plan, at, index) or strip.bytes.start <= at - plan.origin(line) < strip.bytes.end)

  unfold is_like_first(plan, line, strip.first, strip.bytes)
  unfold strip.has(plan, at, index)
  unfold strip.has(plan, at, index + 1)
  plans.line_fits(plan, line)
  blends.division(index * plan.lines_per_row, plan.lines_per_row, index)
  if strip.bytes.start <= at - plan.origin(line) < strip.bytes.end {
    plans.byte_is_in_line(plan, line, at)
  }
}
