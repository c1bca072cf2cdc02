// Works out a piece's bytes by light, for a mapper that has curves.
//
// A light has 16 bits, so the passes weigh its low and its high bytes apart, each in the 16-bit
// lanes that would hold a sum of levels. The two sums then say where the dot's level is in a table.

part of pieces

// How many repeats go by before a repeat's slots are read. Reading single numbers from a vector
// that has only just been stored would stall.
const lag = 3
const ring_size = lag + 1

// `black_slots` has each lane's place in the lookup's levels when both of its sums are zero.
type Shader { lookup: Frozen<Lookup>, black_slots: [Slot; lanes] }

// A dot that's cut off keeps slot 0, which has level 0 with any curve.
fn Shader.new(lookup: Frozen<Lookup>, terms_by_lane: [List<Term>]) -> Shader {
  require terms_by_lane.size <= lanes

  var black_slots: [Slot; lanes] = [0; lanes]
  for lane, terms in terms_by_lane {
    if terms.first() is some(term) { black_slots[lane] = lookup.black_slot(term.color) }
  }

  Shader { lookup, black_slots }
}

// Does what `finish` does, with curves.
simd fn Piece.shade(
  self,
  shader: Shader,
  picture: [u8],
  source: Place,
  edit out: [u8],
  target: Size,
  end: Place,
) {
  match @window {
    :quarters => @shade_line<16>(shader, picture, source, edit out, target, end)
    :single => @shade_line<64>(shader, picture, source, edit out, target, end)
    :double => @shade_line<128>(shader, picture, source, edit out, target, end)
  }
}

inline fn Piece.shade_line<width>(
  self,
  shader: Shader,
  picture: [u8],
  source: Place,
  edit out: [u8],
  target: Size,
  end: Place,
) {
  require @window.size == width

  (step, size, levels) = (@step, @size, shader.lookup.levels[..])
  var ring: [[Slot; lanes]; ring_size] = [[0; lanes]; ring_size]
  var from = source, to = target
  while to < end {
    // The slots are found from `ahead` on, while the levels are still being stored from `to` on.
    var ahead = to, found: Size = 0
    while ahead < end and ahead <= out.size - lanes and @fits(picture, from) {
      ring[found % ring_size] = @find_slots<width>(shader, picture, from)
      if found >= lag {
        store_levels(levels, ring[(found - lag) % ring_size], edit out, to)
        to += size
      }

      (from, ahead, found) = (from + step, ahead + size, found + 1)
    }

    for waiting in max(found - lag, 0)..found {
      store_levels(levels, ring[waiting % ring_size], edit out, to)
      to += size
    }

    if found == 0 {
      @shade_by_lane(shader, picture, from, edit out[to..min(to + lanes, end)])
      (from, to) = (from + step, to + size)
    }
  }
}

// Returns where the lookup has each lane's level. No sum is negative, and no slot is past the last.
// The wrapping and the `min` only save the tests for that.
inline fn Piece.find_slots<width>(
  self,
  shader: Shader,
  picture: [u8],
  source: Int,
) -> [Slot; lanes] {
  var lows = [i16(0); lanes], highs = [i16(0); lanes]
  for pass in @passes {
    (low, high) = pass.gather_lights<width>(shader.lookup, picture, source)
    pass.weigh(low, edit lows)
    pass.weigh(high, edit highs)
  }

  var slots: [Slot; lanes] = [0; lanes]
  for k in 0..lanes {
    halves = 4 * u32(u16.wrap(highs[k])) + u32(u16.wrap(lows[k])) / 64
    slots[k] = min(shader.black_slots[k] + halves, last_slot)
  }

  slots
}

// Returns the low and the high bytes of the lights of what `gather` would.
inline fn Pass.gather_lights<width>(
  self,
  lookup: Lookup,
  picture: [u8],
  source: Int,
) -> ([u8; items], [u8; items]) {
  if width > 16 {
    picked = @gather<width>(picture, source)
    return (translate(picked, lookup.low), translate(picked, lookup.high))
  }

  // With narrow shuffles, it's quicker to look up one byte at a time.
  var lights = [u16(0); items], low = [u8(0); items], high = [u8(0); items]
  for k in 0..16 { lights[k] = lookup.lights[picture[source + @windows[0] + k]] }
  for k in 0..16 {
    lights[16 + k] = lookup.lights[picture[source + @windows[1] + k]]
  }

  for k in 0..16 {
    lights[32 + k] = lookup.lights[picture[source + @windows[2] + k]]
  }

  for k in 0..16 {
    lights[48 + k] = lookup.lights[picture[source + @windows[3] + k]]
  }

  for k in 0..items { low[k] = u8(lights[k] % 256) }
  for k in 0..items { high[k] = u8(lights[k] / 256) }
  (@pick_in_quarters(low), @pick_in_quarters(high))
}

// A wide shuffle reaches 128 bytes, so each half of the table takes one.
inline fn translate(bytes: [u8; items], table: [u8; 256]) -> [u8; items] {
  (lower, upper) = (load<128>(table, 0), load<128>(table, 128))
  var below = [u8(0); items], above = [u8(0); items], found = [u8(0); items]
  for k in 0..items { below[k] = lower[bytes[k] & 127] }
  for k in 0..items { above[k] = upper[bytes[k] & 127] }
  for k in 0..items {
    found[k] = if bytes[k] < 128 { below[k] } else { above[k] }
  }

  found
}

// A plain loop would collect the bytes in a vector, which is slower than storing each.
inline fn store_levels(levels: [u8], slots: [Slot; lanes], edit out: [u8], at: Int) {
  require 0 <= at, at + lanes <= out.size, levels.size == last_slot + 1

  for k in 0..lanes by 4 {
    out[at + k] = levels[slots[k]]
    out[at + k + 1] = levels[slots[k + 1]]
    out[at + k + 2] = levels[slots[k + 2]]
    out[at + k + 3] = levels[slots[k + 3]]
  }
}

// Does one repeat where a load or a store would run past the end of its buffer.
fn Piece.shade_by_lane(self, shader: Shader, picture: [u8], source: Int, edit out: [u8]) {
  proved require out.size <= lanes

  lookup = shader.lookup
  for lane, edit byte in out {
    var low = 0, high = 0
    for pass in @passes {
      for item in 2 * lane..2 * lane + 2 {
        weight = -Int(pass.negated_weights[item])
        if weight == 0 { continue }
        level = picture[source + pass.windows[lane * @window.count / lanes] + pass.picks[item]]
        (low, high) = (low + weight * lookup.low[level], high + weight * lookup.high[level])
      }
    }

    byte = lookup.levels[shader.black_slots[lane] + (256 * high + low) / (full_weight / 2)]
  }
}
