import random

test "the ranges have each interval that overlaps, and start and end with one" (seed: u64) {
  var rng = random.new(seed)
  intervals = List.filled_by(rng.below(100), at => {
    reach = if rng.below(10) == 0 { 100 } else { 3 }
    Interval { start: at - rng.below(reach), end: at + rng.below(reach) }
  })

  start = rng.below(110) - 5
  (target, gap) = (Interval { start, end: start + rng.below(9) }, 1 + rng.below(4))
  ranges = Reaches.new(intervals).over(target, gap)
  for at, interval in intervals {
    if interval.overlaps(target) { expect ranges.any(range => range.has(at)) }
  }

  for at, range in ranges {
    expect intervals[range.start].overlaps(target) and intervals[range.end - 1].overlaps(target)
    if at > 0 { expect range.start - ranges[at - 1].end >= gap }
  }
}
