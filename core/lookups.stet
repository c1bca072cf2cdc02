// The tables that take a picture's bytes to light, and a dot's light to its level.

import ./cells { Color }
import ./curves { Curves, max_levels, table_size }

// A place in a lookup's `levels`.
pub const last_slot = 3 * table_size - 1
pub type Slot = u32 where it <= last_slot

// `lights` is the picture's curve, less the light of level 0, so that a zero adds nothing to a sum,
// as it does without curves. `low` and `high` have the two bytes of each, for the shuffles.
// `levels` has each color's table of levels in turn.
pub type Lookup {
  pub readonly curves: Curves,
  pub readonly lights: [u16; max_levels],
  pub readonly low: [u8; max_levels],
  pub readonly high: [u8; max_levels],
  pub readonly levels: List<u8>,
} where levels.size == 3 * table_size
  claim every level in 0..256 {
    @lights[level] == @curves.picture.lights[level] - @curves.picture.lights[0]
      and @low[level] == @lights[level] % 256
      and @high[level] == @lights[level] / 256
  }
  claim every color: Color {
    every wanted in 0..64 * table_size {
      @levels[Int(color) * table_size + wanted / 64] == @curves.of(color).nearest(wanted)
    }
  }
  claim @levels[0] == 0

pub fn Lookup.new(curves: Curves) -> Lookup {
  claim result.curves == curves

  var lights = [u16(0); max_levels], low = [u8(0); max_levels], high = [u8(0); max_levels]
  for level, light in curves.picture.lights {
    lights[level] = light - curves.picture.lights[0]
    (low[level], high[level]) = (u8(lights[level] % 256), u8(lights[level] / 256))
  }

  levels = curves.red.level_table() + curves.green.level_table() + curves.blue.level_table()
  Lookup { curves, lights, low, high, levels }
}

// Returns where `levels` has the level for a dot whose sources are all at level 0. Each half of a
// unit of light more is one item further on.
pub fn Lookup.black_slot(self, color: Color) -> Slot {
  u32(Int(color) * table_size + 2 * Int(@curves.picture.lights[0]))
}

pub spec fn curves_of(lookup: Frozen<Lookup>?) -> Curves? {
  if lookup is some(found) { found.curves } else { none }
}
