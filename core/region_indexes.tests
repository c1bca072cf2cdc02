import random { Rng }

fn any_interval(edit rng: Rng, middle: Int) -> Interval {
  reach = if rng.below(10) == 0 { 100 } else { 6 }
  Interval { start: middle - rng.below(reach), end: middle + rng.below(reach) }
}

test "the ranges have just the regions that overlap, in order" (seed: u64) {
  var rng = random.new(seed)
  regions = List.filled_by(rng.below(100), at => Region {
    columns: any_interval(edit rng, at),
    rows: any_interval(edit rng, at % 8),
  })

  target = Region {
    columns: any_interval(edit rng, rng.below(110) - 5),
    rows: any_interval(edit rng, 4),
  }

  ranges = RegionIndex.new(regions).over(target)
  for at, region in regions {
    expect ranges.any(range => range.has(at)) == region.overlaps(target)
  }

  for at, range in ranges {
    expect not range.is_empty()
    if at > 0 { expect range.start > ranges[at - 1].end }
  }
}
