// Finds which of many intervals overlap another, without looking at them all. It's quick if most of
// them are in order, however far a few reach.

import ./regions { Interval }

// `hull` covers the intervals from this group's own index up to `end`.
data Group { hull: Interval, end: Size }

// A group starts at each interval. Its size is the largest power of two that divides its index, so
// a search that skips groups takes ever longer steps.
pub type Reaches { pub readonly intervals: List<Interval>, groups: List<Group> }

pub fn Reaches.new(take intervals: List<Interval>) -> Reaches {
  var groups = List<Group>()
  for start in 0..intervals.size {
    end = min(start + max(start & -start, 1), intervals.size)
    var hull = Interval {}
    for interval in intervals[start..end] { hull = hull.hull(interval) }
    groups.push(Group { hull, end })
  }

  Reaches { intervals, groups }
}

// Returns ranges of indexes, in order, that have each interval that overlaps `target`. Ranges that
// would be less than `gap` apart are joined.
pub fn Reaches.over(self, target: Interval, gap: Size) -> List<Interval> {
  var ranges = List<Interval>(), at = 0
  while at < @intervals.size {
    if not @groups[at].hull.overlaps(target) {
      at = @groups[at].end
      continue
    }

    if @intervals[at].overlaps(target) {
      if edit ranges.last() is some(last) and at - last.end < gap {
        last.end = at + 1
      } else {
        ranges.push(Interval { start: at, end: at + 1 })
      }
    }

    at += 1
  }

  ranges
}
