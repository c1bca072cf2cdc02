// Finds which of many intervals overlap another, without looking at them all. It's quick if most of
// them are in order, however far a few reach.

import ./regions { Interval }

// `hull` covers the intervals from this group's own index up to `end`.
data Group { hull: Interval, end: Size }

// A group starts at each interval. Its size is the largest power of two that divides its index, so
// a search that skips groups takes ever longer steps.
pub type Reaches { pub readonly intervals: List<Interval>, groups: List<Group> }
  claim @groups.size == @intervals.size
  claim every start, group in @groups { group.covers(@intervals, start) }

spec fn Group.covers(self, intervals: [Interval], start: Int) -> Bool {
  0 <= start < @end <= intervals.size and every at in start..@end {
    intervals[at].end <= intervals[at].start or @hull.holds(intervals[at], 0)
  }
}

// Whether none of the intervals from index `start` up to `end` overlaps `target`.
pub spec fn Reaches.misses(self, target: Interval, start: Int, end: Int) -> Bool {
  every at, interval in @intervals { not (start <= at < end and interval.meets(0, target)) }
}

// Where the first `count` ranges end.
pub spec fn end_of(ranges: [Interval], count: Int) -> Int {
  if 0 < count <= ranges.size { ranges[count - 1].end } else { 0 }
}

// Whether the ranges are in order, and no other interval below index `end` overlaps `target`.
pub spec fn Reaches.is_found(self, target: Interval, ranges: [Interval], end: Int) -> Bool {
  (every at, range in ranges {
    0 <= end_of(ranges, at) <= range.start < range.end <= end
      and @misses(target, end_of(ranges, at), range.start)
  }) and @misses(target, end_of(ranges, ranges.size), end)
}

pub fn Reaches.new(take intervals: List<Interval>) -> Reaches {
  claim result.intervals == intervals

  var groups = List<Group>()
  for start in 0..intervals.size {
    end = min(start + max(start & -start, 1), intervals.size)
    var hull = Interval {}
    for at in start..end {
      invariant every done in start..at {
        intervals[done].end <= intervals[done].start or hull.holds(intervals[done], 0)
      }

      hull = hull.hull(intervals[at])
    }

    groups.push(Group { hull, end })
  }

  Reaches { intervals, groups }
}

// Returns ranges of indexes, in order, that have each interval that overlaps `target`. Ranges that
// would be less than `gap` apart are joined.
pub fn Reaches.over(self, target: Interval, gap: Size) -> List<Interval> {
  claim @is_found(target, result, @intervals.size)

  var ranges = List<Interval>(), at = 0
  while at < @intervals.size {
    decreases @intervals.size - at

    if not @groups[at].hull.overlaps(target) {
      at = @groups[at].end
      continue
    }

    if @intervals[at].overlaps(target) {
      if edit ranges.last() is some(last) and at - last.end < gap {
        last.end = at + 1
      } else {
        ranges.push(Interval { start: at, end: at + 1 })
      }
    }

    at += 1
  }

  ranges
}
