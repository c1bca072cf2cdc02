// Why two sums of bytes lead to each dot's level. Each is an ordinary weighted sum, of the picture
// that one of the lookup's tables would turn the real one into.

part of pieces

spec fn Shader.is_for(self, terms_by_lane: [List<Term>]) -> Bool {
  terms_by_lane.size <= 32 and every lane, terms in terms_by_lane {
    @black_slots[lane] == if terms.size == 0 { 0 } else { @lookup.black_slot(terms[0].color) }
  }
}

spec fn Piece.has_shader(self, shader: Shader) -> Bool {
  @curves() == some(shader.lookup.curves) and shader.is_for(@terms)
}

spec fn translated(picture: [u8], table: [u8; 256]) -> [u8] {
  opaque

  claim result.size == picture.size

  picture.map(byte => table[byte])
}

proof fn translated_byte(picture: [u8], table: [u8; 256], at: Int) {
  require table[0] == 0
  claim byte_at(translated(picture, table), at) == table[byte_at(picture, at)]
}

proof fn light_splits(terms: [Term], lookup: Lookup, picture: [u8], source: Int) {
  claim blends.weighted_light(terms, lookup.curves, picture, source)
    == 256 * weighted_sum(terms, translated(picture, lookup.high), source)
      + weighted_sum(terms, translated(picture, lookup.low), source)
      + lookup.curves.picture.lights[0] * terms.sum(term => term.weight)
  decreases terms.size

  if terms.size > 0 {
    // Without this step, the search is too long for a program that adds the package.
    term_splits(lookup, picture, source + terms[0].offset, terms[0].weight)
    light_splits(terms[1..], lookup, picture, source)
  }
}

proof fn term_splits(lookup: Lookup, picture: [u8], at: Int, weight: Int) {
  spec lights = lookup.curves.picture.lights
  claim weight * lights[byte_at(picture, at)]
    == 256 * (weight * byte_at(translated(picture, lookup.high), at))
      + weight * byte_at(translated(picture, lookup.low), at)
      + lights[0] * weight

  translated_byte(picture, lookup.low, at)
  translated_byte(picture, lookup.high, at)
  spec byte = byte_at(picture, at)
  prove lights[byte] == 256 * lookup.high[byte] + lookup.low[byte] + lights[0]
}

proof fn light_is_bounded(terms: [Term], curves: Curves, picture: [u8], source: Int) {
  require every term in terms { term.weight > 0 }
  claim 0
    <= blends.weighted_light(terms, curves, picture, source)
    <= 65_535 * terms.sum(term => term.weight)
}

proof fn totals_find_level(piece: Piece, shader: Shader, picture: [u8], source: Int, lane: Int) {
  require piece.has_shader(shader), 0 <= lane < piece.terms.size, is_real(picture, source)

  spec lookup = shader.lookup
  spec low = total(piece.passes, piece.window, translated(picture, lookup.low), source, lane)
  spec high = total(piece.passes, piece.window, translated(picture, lookup.high), source, lane)
  spec slot = shader.black_slots[lane] + 4 * high + low / 64
  claim low >= 0 and high >= 0 and slot <= last_slot
  claim lookup.levels[slot] == blend(piece.terms[lane], piece.curves(), picture, source)

  spec terms = piece.terms[lane]
  total_is_sum(piece, translated(picture, lookup.low), source, lane)
  total_is_sum(piece, translated(picture, lookup.high), source, lane)
  if terms.size > 0 {
    spec wanted = blends.weighted_light(terms, lookup.curves, picture, source)
    light_splits(terms, lookup, picture, source)
    light_is_bounded(terms, lookup.curves, picture, source)
    prove wanted == 256 * high + low + 128 * lookup.curves.picture.lights[0]
  }
}

// Each lane's slot has its byte of the repeat at `source`.
spec fn Piece.has_found(
  self,
  levels: [u8],
  picture: [u8],
  source: Int,
  slots: [Slot; lanes],
) -> Bool {
  opaque
  levels.size == last_slot + 1 and every lane in 0..@terms.size {
    levels[slots[lane]] == blend(@terms[lane], @curves(), picture, source)
  }
}

spec fn are_levels_stored(
  levels: [u8],
  slots: [Slot; lanes],
  to: Int,
  before: [u8],
  out: [u8],
) -> Bool {
  levels.size == last_slot + 1 and out.size == before.size and every at in 0..out.size {
    out[at] == if to <= at < to + 32 { levels[slots[at - to]] } else { before[at] }
  }
}
