// Turns the areas that a dot covers into whole-number weights that add up to exactly one.

pub const weight_bits = 7

// One, in fixed point. It's the largest for which a dot's weighted sum fits a signed 16-bit lane.
pub const full_weight = 1 << weight_bits

// How much of one pixel a dot covers, in any unit. `dx` and `dy` are from the dot's own pixel.
pub data Portion { dx: Int, dy: Int, area: u32 }

// A pixel that a dot draws on. `dx` and `dy` are from the dot's own pixel.
pub data Tap { dx: Int, dy: Int, weight: Int }

spec fn Tap.is_at(self, portion: Portion) -> Bool { @dx == portion.dx and @dy == portion.dy }

// All the pixels that one dot draws on.
pub type Kernel { pub readonly taps: List<Tap> }
  claim @taps.sum(tap => tap.weight) == 128
  claim every tap in @taps { tap.weight > 0 }

// Whether each tap is at the place of one of the portions.
pub spec fn Kernel.is_from(self, portions: [Portion]) -> Bool {
  every tap in @taps { portions.any(portion => tap.is_at(portion)) }
}

// A portion that's too small to get any weight is left out.
pub fn Kernel.new(portions: [Portion]) -> Kernel {
  require portions.any(portion => portion.area > 0)
  spec total = portions.sum(portion => portion.area)
  claim result.is_from(portions)

  // Each tap has its own portion's share, to less than a unit, and no larger share is left out.
  claim every tap in result.taps {
    portions.any(
      portion => tap.is_at(portion) and -total < tap.weight * total - 128 * portion.area < total
    )
  }

  claim every portion in portions {
    128 * portion.area < total or result.taps.any(tap => tap.is_at(portion))
  }

  weights = apportion(portions.map(portion => portion.area))
  var taps = List<Tap>()
  taps.reserve_exact(min(weights.size, full_weight))
  for at, weight in weights {
    if weight > 0 {
      taps.push(Tap { dx: portions[at].dx, dy: portions[at].dy, weight })
    }
  }

  Kernel { taps }
}

// Divides `full_weight` in proportion to the areas. What one weight loses by rounding is carried
// to the next, so that the total is exact, and many tiny areas get an even spread of weight.
fn apportion(areas: [u32]) -> List<Int> {
  require areas.any(area => area > 0)
  claim result.size == areas.size and result.sum() == 128
  claim every weight in result { weight >= 0 }

  // No weight is a whole unit away from its exact share.
  claim every at, weight in result {
    -areas.sum() < weight * areas.sum() - 128 * areas[at] < areas.sum()
  }

  total = areas.sum(area => Int(area))
  var weights = List<Int>(), carry = total / 2
  weights.reserve_exact(areas.size)
  for at, area in areas {
    invariant 0 <= carry < total
    invariant weights.sum() * total + carry == 128 * areas[..at].sum() + total / 2

    due = full_weight * Int(area) + carry
    weights.push(due / total)
    carry = due % total
  }

  weights
}
