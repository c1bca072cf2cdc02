// Works out a piece's bytes by light, for a mapper that has curves.
//
// A light has 16 bits, so the passes weigh its low and its high bytes apart, each in the 16-bit
// lanes that would hold a sum of levels. The two sums then say where the dot's level is in a table.

part of pieces

// `black_slots` has each lane's place in the lookup's levels when both of its sums are zero.
type Shader { lookup: Frozen<Lookup>, black_slots: [u32; lanes] }

// A dot that's cut off keeps slot 0, which has level 0 with any curve.
fn Shader.new(lookup: Frozen<Lookup>, terms_by_lane: [List<Term>]) -> Shader {
  require terms_by_lane.size <= lanes

  var black_slots = [u32(0); lanes]
  for lane, terms in terms_by_lane {
    if terms.first() is some(term) { black_slots[lane] = lookup.black_slot(term.color) }
  }

  Shader { lookup, black_slots }
}

// Does what `finish` does, with curves.
fn Piece.shade(
  self,
  shader: Shader,
  picture: [u8],
  source: Place,
  edit out: [u8],
  target: Size,
  end: Place,
) {
  var from = source, to = target
  while to < end {
    @shade_by_lane(shader, picture, from, edit out[to..min(to + lanes, end)])
    (from, to) = (from + @step, to + @size)
  }
}

fn Piece.shade_by_lane(self, shader: Shader, picture: [u8], source: Int, edit out: [u8]) {
  proved require out.size <= lanes

  lookup = shader.lookup
  for lane, edit byte in out {
    var low = 0, high = 0
    for pass in @passes {
      for item in 2 * lane..2 * lane + 2 {
        weight = -Int(pass.negated_weights[item])
        if weight == 0 { continue }
        level = picture[source + pass.windows[lane * @window.count / lanes] + pass.picks[item]]
        (low, high) = (low + weight * lookup.low[level], high + weight * lookup.high[level])
      }
    }

    byte = lookup.levels[shader.black_slots[lane] + (256 * high + low) / (full_weight / 2)]
  }
}
