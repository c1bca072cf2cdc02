// Turns the areas that a dot covers into whole-number weights that add up to exactly one.

pub const weight_bits = 7

// One, in fixed point. It's the largest for which a dot's weighted sum fits a signed 16-bit lane.
pub const full_weight = 1 << weight_bits

// How much of one pixel a dot covers, in any unit. `dx` and `dy` are from the dot's own pixel.
pub data Patch { dx: Int, dy: Int, area: u32 }

// A pixel that a dot draws on. `dx` and `dy` are from the dot's own pixel.
pub data Tap { dx: Int, dy: Int, weight: Int }

spec fn Tap.is_at(self, patch: Patch) -> Bool { @dx == patch.dx and @dy == patch.dy }

// All the pixels that one dot draws on.
pub type Kernel { pub readonly taps: List<Tap> }
  claim @taps.sum(tap => tap.weight) == 128
  claim every tap in @taps { tap.weight > 0 }

// Whether each tap is at the place of one of the patches.
pub spec fn Kernel.is_from(self, patches: [Patch]) -> Bool {
  every tap in @taps { patches.any(patch => tap.is_at(patch)) }
}

// A patch that's too small to get any weight is left out.
pub fn Kernel.new(patches: [Patch]) -> Kernel {
  require patches.any(patch => patch.area > 0)
  spec total = patches.sum(patch => patch.area)
  claim result.is_from(patches)

  // Each tap has its own patch's share, to less than a unit, and no larger share is left out.
  claim every tap in result.taps {
    patches.any(
      patch => tap.is_at(patch) and -total < tap.weight * total - 128 * patch.area < total
    )
  }

  claim every patch in patches {
    128 * patch.area < total or result.taps.any(tap => tap.is_at(patch))
  }

  weights = apportion(patches.map(patch => patch.area))
  var taps = List<Tap>()
  for at, weight in weights {
    if weight > 0 {
      taps.push(Tap { dx: patches[at].dx, dy: patches[at].dy, weight })
    }
  }

  Kernel { taps }
}

// Divides `full_weight` in proportion to the areas. What one weight loses by rounding is carried
// to the next, so that the total is exact, and many tiny areas get an even spread of weight.
fn apportion(areas: [u32]) -> List<Int> {
  require areas.any(area => area > 0)
  claim result.size == areas.size and result.sum() == 128
  claim every weight in result { weight >= 0 }

  // No weight is a whole unit away from its exact share.
  claim every at, weight in result {
    -areas.sum() < weight * areas.sum() - 128 * areas[at] < areas.sum()
  }

  total = areas.sum(area => Int(area))
  var weights = List<Int>(), carry = total / 2
  for at, area in areas {
    invariant 0 <= carry < total
    invariant weights.sum() * total + carry == 128 * areas[..at].sum() + total / 2

    due = full_weight * Int(area) + carry
    weights.push(due / total)
    carry = due % total
  }

  weights
}
