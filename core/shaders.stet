// Works out a piece's bytes by light, for a mapper that has curves.
//
// A light has 16 bits, so the passes weigh its low and its high bytes apart, each in the 16-bit
// lanes that would hold a sum of levels. The two sums then say where the dot's level is in a table.

part of pieces

// How many repeats go by before a repeat's slots are read. Reading single numbers from a vector
// that has only just been stored would stall.
const lag = 3
const ring_size = lag + 1

// `black_slots` has each lane's place in the lookup's levels when both of its sums are zero.
type Shader { lookup: Frozen<Lookup>, black_slots: [Slot; lanes] }

// A dot that's cut off keeps slot 0, which has level 0 with any curve.
fn Shader.new(lookup: Frozen<Lookup>, terms_by_lane: [List<Term>]) -> Shader {
  require terms_by_lane.size <= lanes
  claim result.lookup.curves == lookup.curves and result.is_for(terms_by_lane)

  var black_slots: [Slot; lanes] = [0; lanes]
  for lane, terms in terms_by_lane {
    if terms.first() is some(term) { black_slots[lane] = lookup.black_slot(term.color) }
  }

  Shader { lookup, black_slots }
}

// Does one line of a piece that has curves.
simd fn Piece.shade(
  self,
  shader: Shader,
  picture: [u8],
  source: Place,
  edit out: [u8],
  target: Size,
  end: Place,
) {
  proved require @has_shader(shader)
  claim @has_made(picture, source, target, end, end, old out, out)

  match @window {
    :quarters => @shade_line<16>(shader, picture, source, edit out, target, end)
    :single => @shade_line<64>(shader, picture, source, edit out, target, end)
    :double => @shade_line<128>(shader, picture, source, edit out, target, end)
  }
}

inline fn Piece.shade_line<width>(
  self,
  shader: Shader,
  picture: [u8],
  source: Place,
  edit out: [u8],
  target: Size,
  end: Place,
) {
  require @window.size == width
  proved require @has_shader(shader)
  claim @has_made(picture, source, target, end, end, old out, out)

  (step, size, levels) = (@step, @size, shader.lookup.levels[..])
  var ring: [[Slot; lanes]; ring_size] = [[0; lanes]; ring_size]
  var from = source, to = target
  spec var made = 0
  while to < end {
    invariant made >= 0 and from == source + made * step and to == target + made * size
    invariant @has_made(picture, source, target, end, to, old out, out)

    spec first = made

    // The slots are found from `ahead` on, while the levels are still being stored from `to` on.
    var ahead = to, found: Size = 0
    while ahead < end and ahead <= out.size - lanes and @fits(picture, from) {
      invariant made == first + max(found - lag, 0) and to == target + made * size
      invariant from == source + (first + found) * step and ahead == target + (first + found) * size
      invariant found == 0 or ahead - size < end
      invariant @has_made(picture, source, target, end, to, old out, out)
      invariant every index in max(found - lag, 0)..found {
        @has_found(levels, picture, source + (first + index) * step, ring[index % ring_size])
      }

      ring[found % ring_size] = @find_slots<width>(shader, picture, from)
      if found >= lag {
        slots = ring[(found - lag) % ring_size]
        @store_repeat(levels, slots, edit out, to, picture, proof_only(source + made * step))
        to += size
        spec made += 1
      }

      (from, ahead, found) = (from + step, ahead + size, found + 1)
    }

    // The last few are stored by a loop of their own, since one loop for both takes longer.
    for waiting in max(found - lag, 0)..found {
      invariant made == first + waiting and to == target + made * size
      invariant @has_made(picture, source, target, end, to, old out, out)

      slots = ring[waiting % ring_size]
      @store_repeat(levels, slots, edit out, to, picture, proof_only(source + made * step))
      to += size
      spec made += 1
    }

    if found == 0 {
      spec before = out
      @shade_by_lane(shader, picture, from, edit out[to..min(to + lanes, end)])
      proof next_repeat(self, picture, source, target, end, made, old out, before, out)
      (from, to) = (from + step, to + size)
      spec made += 1
    }
  }
}

// Stores the levels of the repeat whose slots were found at `source`.
inline fn Piece.store_repeat(
  self,
  levels: [u8],
  slots: [Slot; lanes],
  edit out: [u8],
  to: Int,
  picture: [u8],
  source: ProofOnly<Int>,
) {
  // This is repeated from `store_levels`, to keep its test out of the loop.
  require 0 <= to, to + lanes <= out.size, levels.size == last_slot + 1
  proved require @has_found(levels, picture, source, slots)
  claim every end: Int { @has_stored(picture, source, to, end, old out, out) }

  store_levels(levels, slots, edit out, to)
}

// Returns where the lookup has each lane's level. No sum is negative, and no slot is past the last.
// The wrapping and the `min` only save the tests for that.
inline fn Piece.find_slots<width>(
  self,
  shader: Shader,
  picture: [u8],
  source: Int,
) -> [Slot; lanes] {
  proved require @window.size == width and @has_shader(shader)
  claim @has_found(shader.lookup.levels, picture, source, result)

  spec low_bytes = translated(picture, shader.lookup.low)
  spec high_bytes = translated(picture, shader.lookup.high)
  var lows = [i16(0); lanes], highs = [i16(0); lanes]
  for at, pass in @passes {
    invariant @has_added(0, at, low_bytes, source, lows)
      and @has_added(0, at, high_bytes, source, highs)

    spec (lows_before, highs_before) = (lows, highs)
    (low, high) = pass.gather_lights<width>(shader.lookup, picture, source)
    pass.weigh(low, edit lows)
    proof next_pass(self, 0, at, low_bytes, source, lows_before, lows)
    pass.weigh(high, edit highs)
    proof next_pass(self, 0, at, high_bytes, source, highs_before, highs)
  }

  // A lane's light is 256 times one sum plus the other, in 128ths, and each half has a slot.
  var slots: [Slot; lanes] = [0; lanes]
  for k in 0..lanes {
    halves = 4 * u32(u16.wrap(highs[k])) + u32(u16.wrap(lows[k])) / 64
    slots[k] = min(shader.black_slots[k] + halves, last_slot)
  }

  prove every lane in 0..@terms.size {
    shader.lookup.levels[slots[lane]] == blend(@terms[lane], @curves(), picture, source)
  } by {
    totals_find_level(self, shader, picture, source, lane)
  }

  slots
}

// Returns the low and the high bytes of the lights of what `gather` would.
inline fn Pass.gather_lights<width>(
  self,
  lookup: Lookup,
  picture: [u8],
  source: Int,
) -> ([u8; items], [u8; items]) {
  claim every item in 0..64 {
    if @picks[item] < width {
      result.0[item] == @picked(width, translated(picture, lookup.low), source, item)
        and result.1[item] == @picked(width, translated(picture, lookup.high), source, item)
    }
  } by {
    spec at = source + @windows[window_of(width, item / 2)] + @picks[item]
    translated_byte(picture, lookup.low, at)
    translated_byte(picture, lookup.high, at)
  }

  if width > 16 {
    picked = @gather<width>(picture, source)
    return (translate(picked, lookup.low), translate(picked, lookup.high))
  }

  // This repeats the rest of `gather`, for speed. With narrow shuffles, it's quicker to look up
  // each byte as it's loaded than to call `translate`. The four loads are written out as they are
  // there.
  var lights = [u16(0); items], low = [u8(0); items], high = [u8(0); items]
  for k in 0..16 { lights[k] = lookup.lights[picture[source + @windows[0] + k]] }
  for k in 0..16 {
    lights[16 + k] = lookup.lights[picture[source + @windows[1] + k]]
  }

  for k in 0..16 {
    lights[32 + k] = lookup.lights[picture[source + @windows[2] + k]]
  }

  for k in 0..16 {
    lights[48 + k] = lookup.lights[picture[source + @windows[3] + k]]
  }

  for k in 0..items { low[k] = u8(lights[k] % 256) }
  for k in 0..items { high[k] = u8(lights[k] / 256) }
  (@pick_in_quarters(low), @pick_in_quarters(high))
}

// A wide shuffle reaches 128 bytes, so each half of the table takes one.
inline fn translate(bytes: [u8; items], table: [u8; 256]) -> [u8; items] {
  claim every k in 0..64 { result[k] == table[bytes[k]] }

  (lower, upper) = (load<128>(table, 0), load<128>(table, 128))
  var below = [u8(0); items], above = [u8(0); items], found = [u8(0); items]
  for k in 0..items { below[k] = lower[bytes[k] & 127] }
  for k in 0..items { above[k] = upper[bytes[k] & 127] }
  for k in 0..items {
    found[k] = if bytes[k] < 128 { below[k] } else { above[k] }
  }

  found
}

// A plain loop would collect the bytes in a vector, which is slower than storing each.
inline fn store_levels(levels: [u8], slots: [Slot; lanes], edit out: [u8], at: Int) {
  require 0 <= at, at + lanes <= out.size, levels.size == last_slot + 1
  claim are_levels_stored(levels, slots, at, old out, out)

  for k in 0..lanes by 4 {
    out[at + k] = levels[slots[k]]
    out[at + k + 1] = levels[slots[k + 1]]
    out[at + k + 2] = levels[slots[k + 2]]
    out[at + k + 3] = levels[slots[k + 3]]
  }
}

// Does one repeat where a load or a store would run past the end of its buffer.
fn Piece.shade_by_lane(self, shader: Shader, picture: [u8], source: Int, edit out: [u8]) {
  proved require out.size <= lanes and @has_shader(shader)
  claim every lane in 0..min(out.size, @terms.size) {
    out[lane] == blend(@terms[lane], @curves(), picture, source)
  }

  for lane, edit byte in out {
    low = @weigh_lane(0, picture, source, lane, level => shader.lookup.low[level])
    high = @weigh_lane(0, picture, source, lane, level => shader.lookup.high[level])
    proof {
      if lane < @terms.size { totals_find_level(self, shader, picture, source, lane) }
    }

    byte = shader.lookup.levels[shader.black_slots[lane] + 4 * high + low / 64]
  }
}
