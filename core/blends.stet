// What a dot's byte has to be: the weighted average of some bytes of the picture, or with curves
// the level that's nearest to the average of their light. The proofs about the vector code are all
// in these terms.

import ./curves { Curves }
import ./pieces { Term }

// A place outside the picture counts as zero.
pub spec fn byte_at(picture: [u8], at: Int) -> Int {
  claim 0 <= result <= 255

  if 0 <= at < picture.size { picture[at] } else { 0 }
}

// The terms' offsets are from `source`.
pub spec fn weighted_sum(terms: [Term], picture: [u8], source: Int) -> Int {
  terms.sum(term => term.weight * byte_at(picture, source + term.offset))
}

pub spec fn weighted_light(terms: [Term], curves: Curves, picture: [u8], source: Int) -> Int {
  terms.sum(term => term.weight * curves.picture.lights[byte_at(picture, source + term.offset)])
}

pub spec fn blend(terms: [Term], curves: Curves?, picture: [u8], source: Int) -> Int {
  opaque
  given = curves else return (weighted_sum(terms, picture, source) + 64) / 128
  first = terms.first() else return 0
  given.of(first.color).nearest(weighted_light(terms, given, picture, source))
}

// A dot that's cut off has no terms.
pub spec fn adds_up(terms: [Term]) -> Bool {
  (every term in terms { term.weight > 0 })
    and (terms.size == 0 or terms.sum(term => term.weight) == 128)
}

pub proof fn weighted_sum_is_bounded(terms: [Term], picture: [u8], source: Int) {
  require every term in terms { term.weight > 0 }
  claim 0 <= weighted_sum(terms, picture, source) <= 255 * terms.sum(term => term.weight)
}

// Names the quotient, for the proofs that split an index into a repeat and a place in it.
pub proof fn division(index: Int, size: Int, count: Int) {
  require count >= 0, size > 0, count * size <= index < count * size + size
  claim index / size == count and index % size == index - count * size
}
