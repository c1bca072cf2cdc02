// The tables that take a picture's bytes to light, and a dot's light to its level.

import ./cells { Color }
import ./curves { Curves, max_levels, table_size }

// `low` and `high` have the two bytes of each light of the picture's curve, so that the shuffles
// can weigh them like any other bytes. They count from the light of level 0, since a lane that
// loads nothing has to add nothing. `levels` has each color's table of levels in turn.
pub type Lookup {
  pub readonly curves: Curves,
  pub readonly low: [u8; max_levels],
  pub readonly high: [u8; max_levels],
  pub readonly levels: List<u8>,
} where levels.size == 3 * table_size

pub fn Lookup.new(curves: Curves) -> Lookup {
  lights = curves.picture.lights
  var low = [u8(0); max_levels], high = [u8(0); max_levels]
  for level, light in lights {
    above_black = light - lights[0]
    (low[level], high[level]) = (u8(above_black % 256), u8(above_black / 256))
  }

  levels = curves.red.level_table() + curves.green.level_table() + curves.blue.level_table()
  Lookup { curves, low, high, levels }
}

// Returns where `levels` has the level for a dot whose sources are all at level 0. Each half of a
// unit of light more is one item further on.
pub fn Lookup.black_slot(self, color: Color) -> u32 {
  u32(Int(color) * table_size + 2 * Int(@curves.picture.lights[0]))
}

pub spec fn curves_of(lookup: Frozen<Lookup>?) -> Curves? {
  if lookup is some(found) { found.curves } else { none }
}
