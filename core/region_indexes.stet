// Finds which of many regions overlap another, without looking at them all. It's quick if those
// that are close in the list are mostly close on the panel, however far a few reach.

import ./regions { Interval, Region }

// `hull` covers the regions from this group's own index up to `end`.
data Group { hull: Region, end: Size }

// A group starts at each region. Its size is the largest power of two that divides its index, so a
// search that skips groups takes ever longer steps.
pub type RegionIndex { pub readonly regions: List<Region>, groups: List<Group> }
  claim @groups.size == @regions.size
  claim every start, group in @groups { group.covers(@regions, start) }

spec fn Group.covers(self, regions: [Region], start: Int) -> Bool {
  0 <= start < @end <= regions.size and every at in start..@end {
    not regions[at].has_pixels() or @hull.holds(regions[at], 0, 0)
  }
}

// Whether none of the regions from index `start` up to `end` overlaps `target`.
pub spec fn RegionIndex.misses(self, target: Region, start: Int, end: Int) -> Bool {
  every at, region in @regions { not (start <= at < end and region.meets(target)) }
}

// Where the first `count` ranges end.
pub spec fn end_of(ranges: [Interval], count: Int) -> Int {
  if 0 < count <= ranges.size { ranges[count - 1].end } else { 0 }
}

// Whether the ranges are in order, and no other region below index `end` overlaps `target`.
pub spec fn RegionIndex.is_found(self, target: Region, ranges: [Interval], end: Int) -> Bool {
  (every at, range in ranges {
    0 <= end_of(ranges, at) <= range.start < range.end <= end
      and @misses(target, end_of(ranges, at), range.start)
  }) and @misses(target, end_of(ranges, ranges.size), end)
}

pub fn RegionIndex.new(take regions: List<Region>) -> RegionIndex {
  claim result.regions == regions

  var groups = List<Group>()
  for start in 0..regions.size {
    end = min(start + max(start & -start, 1), regions.size)
    var hull = Region {}
    for at in start..end {
      invariant every done in start..at {
        not regions[done].has_pixels() or hull.holds(regions[done], 0, 0)
      }

      hull = hull.hull(regions[at])
    }

    groups.push(Group { hull, end })
  }

  RegionIndex { regions, groups }
}

// Returns the indexes of the regions that overlap `target`, as ranges in order.
pub fn RegionIndex.over(self, target: Region) -> List<Interval> {
  claim @is_found(target, result, @regions.size)

  var ranges = List<Interval>(), at = 0
  while at < @regions.size {
    decreases @regions.size - at

    if not @groups[at].hull.overlaps(target) {
      at = @groups[at].end
      continue
    }

    if @regions[at].overlaps(target) {
      if edit ranges.last() is some(last) and last.end == at {
        last.end = at + 1
      } else {
        ranges.push(Interval { start: at, end: at + 1 })
      }
    }

    at += 1
  }

  ranges
}
