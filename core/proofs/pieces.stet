// Why a piece's passes hold its terms, and why the vector code adds them up correctly.

part of pieces

// Which of a pass's windows a lane reads.
spec fn window_of(width: Int, lane: Int) -> Int {
  claim 0 <= result < 4

  if width == 16 and 0 <= lane < 32 { lane / 8 } else { 0 }
}

spec fn Pass.is_sound(self, window: Window) -> Bool {
  every item in 0..64 { @picks[item] < window.size and @negated_weights[item] <= 0 }
}

spec fn Pass.picked(self, width: Int, picture: [u8], source: Int, item: Int) -> Int {
  require 0 <= item < 64

  byte_at(picture, source + @windows[window_of(width, item / 2)] + @picks[item])
}

spec fn Pass.product(self, window: Window, picture: [u8], source: Int, item: Int) -> Int {
  require 0 <= item < 64

  -Int(@negated_weights[item]) * @picked(window.size, picture, source, item)
}

// What a pass adds to a lane's sum.
spec fn Pass.share(self, window: Window, picture: [u8], source: Int, lane: Int) -> Int {
  opaque
  if not (0 <= lane < 32) { return 0 }
  @product(window, picture, source, 2 * lane) + @product(window, picture, source, 2 * lane + 1)
}

spec fn total(passes: [Pass], window: Window, picture: [u8], source: Int, lane: Int) -> Int {
  passes.sum(pass => pass.share(window, picture, source, lane))
}

// On any picture, the passes add up to each lane's weighted sum.
spec fn holds(passes: [Pass], window: Window, terms_by_lane: [List<Term>]) -> Bool {
  opaque
  every picture: List<u8> {
    every source: Int {
      every lane in 0..terms_by_lane.size {
        total(passes, window, picture, source, lane)
          == weighted_sum(terms_by_lane[lane], picture, source)
      }
    }
  }
}

// `holds` speaks only of the pictures and sources that code can have, while a lemma's may be of any
// size. The prover makes that allowance by itself here, but not in a program that adds the package.
spec fn is_real(picture: [u8], source: Int) -> Bool {
  picture.size <= Size.max_items() and -(1 << 63) <= source < 1 << 63
}

// Whether one of a pass's items is this term.
spec fn Pass.has_term(self, window: Window, item: Int, term: Term) -> Bool {
  require 0 <= item < 64

  @negated_weights[item] == -term.weight
    and @windows[window_of(window.size, item / 2)] + @picks[item] == term.offset
}

// Whether a lane's two items are the terms that `before` starts with and `after` lacks.
spec fn Pass.took(self, window: Window, lane: Int, before: [Term], after: [Term]) -> Bool {
  count = before.size - after.size
  0 <= lane < 32
    and 0 <= count <= 2
    and after == before[count..]
    and (if count > 0 {
      @has_term(window, 2 * lane, before[0])
    } else {
      @negated_weights[2 * lane] == 0
    })
    and (if count > 1 {
      @has_term(window, 2 * lane + 1, before[1])
    } else {
      @negated_weights[2 * lane + 1] == 0
    })
}

// Whether two passes differ only in the lanes from `start` up to `end`.
spec fn Pass.is_like_outside(self, other: Pass, start: Int, end: Int) -> Bool {
  @windows == other.windows and every item in 0..64 {
    2 * start <= item < 2 * end
      or (@picks[item] == other.picks[item]
        and @negated_weights[item] == other.negated_weights[item])
  }
}

proof fn share_of_taken(
  pass: Pass,
  window: Window,
  picture: [u8],
  source: Int,
  lane: Int,
  before: [Term],
  after: [Term],
) {
  require pass.took(window, lane, before, after)
  claim pass.share(window, picture, source, lane) + weighted_sum(after, picture, source)
    == weighted_sum(before, picture, source)

  unfold pass.share(window, picture, source, lane)
  cases before.size - after.size == 0, before.size - after.size == 1
}

spec fn Pass.is_blank(self) -> Bool {
  opaque
  every item in 0..64 { @picks[item] == 0 and @negated_weights[item] == 0 }
}

// Whether two lists have the same passes in some order, apart from blank ones.
spec fn is_rearranged(arranged: [Pass], passes: [Pass]) -> Bool {
  opaque
  is_permutation(
    arranged.filter(pass => not pass.is_blank()),
    passes.filter(pass => not pass.is_blank()),
  )
}

proof fn pairing_rearranges(passes: [Pass], at: Int, others: [Pass], blank: Pass) {
  require 1 <= at < passes.size <= 4, blank.is_blank()
  require others == (passes[..at - 1] + passes[at + 1..] + [blank, blank])[..2]
  claim is_rearranged([others[0], passes[at - 1], passes[at], others[1]], passes)

  spec rest = passes[..at - 1] + passes[at + 1..]
  spec pair = [passes[at - 1], passes[at]]
  spec padding = [blank, blank][..4 - passes.size]
  prove passes == passes[..at - 1] + pair + passes[at + 1..]
  prove others == rest + padding
  prove padding.filter(pass => not pass.is_blank()).size == 0
  prove is_permutation([others[0], passes[at - 1], passes[at], others[1]], others + pair)
  prove is_permutation(others + pair, passes + padding)
  permutation_transitive(
    [others[0], passes[at - 1], passes[at], others[1]],
    others + pair,
    passes + padding,
  )
  permutation_filter(
    [others[0], passes[at - 1], passes[at], others[1]],
    passes + padding,
    pass => not pass.is_blank(),
  )
}

proof fn padding_rearranges(passes: [Pass], others: [Pass], blank: Pass) {
  require 1 <= passes.size <= 3, blank.is_blank()
  require others == ([passes[0], blank] + passes[1..] + [blank, blank])[..4]
  claim is_rearranged([others[2], others[0], others[1], others[3]], passes)

  unfold is_rearranged([others[2], others[0], others[1], others[3]], passes)
  prove passes.size != 1 or passes == [passes[0]]
  prove passes.size != 2 or passes == [passes[0], passes[1]]
  prove passes.size != 3 or passes == [passes[0], passes[1], passes[2]]
  cases passes.size
}

proof fn blanks_add_nothing(passes: [Pass], window: Window, picture: [u8], source: Int, lane: Int) {
  claim total(passes.filter(pass => not pass.is_blank()), window, picture, source, lane)
    == total(passes, window, picture, source, lane)

  prove every pass in passes {
    if pass.is_blank() { pass.share(window, picture, source, lane) == 0 }
  }
}

proof fn rearranging_keeps_terms(
  arranged: [Pass],
  passes: [Pass],
  window: Window,
  terms: [List<Term>],
) {
  require is_rearranged(arranged, passes), holds(passes, window, terms)
  require every pass in passes { pass.is_sound(window) }
  claim holds(arranged, window, terms)
  claim every pass in arranged { pass.is_sound(window) }

  prove every picture: List<u8> {
    every source: Int {
      every lane in 0..terms.size {
        total(arranged, window, picture, source, lane)
          == total(passes, window, picture, source, lane)
      }
    }
  } by {
    blanks_add_nothing(arranged, window, picture, source, lane)
  }
}

// Each lane's sum has the first `count` passes in it.
spec fn Piece.has_added(self, count: Int, picture: [u8], source: Int, sums: [i16; lanes]) -> Bool {
  opaque
  0 <= count <= @passes.size and every lane in 0..@terms.size {
    sums[lane] == 64 + total(@passes[..count], @window, picture, source, lane)
  }
}

proof fn total_is_blend(piece: Piece, picture: [u8], source: Int, lane: Int) {
  require 0 <= lane < piece.terms.size, is_real(picture, source)

  spec sum = total(piece.passes, piece.window, picture, source, lane)
  claim 0 <= sum <= 255 * 128
    and (sum + 64) / 128 == blend(piece.terms[lane], none, picture, source)

  // The passes hold the lane's terms, whose weights add up to 128.
  prove sum == weighted_sum(piece.terms[lane], picture, source) by {
    unfold holds(piece.passes, piece.window, piece.terms)
  }

  blends.weighted_sum_is_bounded(piece.terms[lane], picture, source)
}

// No pass takes anything away, so no sum on the way is more than the total.
proof fn totals_grow(
  passes: [Pass],
  window: Window,
  count: Int,
  picture: [u8],
  source: Int,
  lane: Int,
) {
  require 0 <= count < passes.size, every pass in passes { pass.is_sound(window) }

  spec so_far = total(passes[..count], window, picture, source, lane)
  spec share = passes[count].share(window, picture, source, lane)
  claim total(passes[..count + 1], window, picture, source, lane) == so_far + share
  claim 0 <= so_far
    and 0 <= share
    and so_far + share <= total(passes, window, picture, source, lane)
}

// This is why 16 bits are enough.
proof fn next_pass(
  piece: Piece,
  at: Int,
  picture: [u8],
  source: Int,
  before: [i16; lanes],
  sums: [i16; lanes],
) {
  require 0 <= at < piece.passes.size, piece.has_added(at, picture, source, before)
  require is_real(picture, source)
  require every lane in 0..32 {
    share = piece.passes[at].product(piece.window, picture, source, 2 * lane)
      + piece.passes[at].product(piece.window, picture, source, 2 * lane + 1)
    if 0 <= share <= 32_768 and before[lane] + share <= 32_767 {
      sums[lane] == before[lane] + share
    }
  }

  claim piece.has_added(at + 1, picture, source, sums)

  prove every lane in 0..piece.terms.size {
    sums[lane] == 64 + total(piece.passes[..at + 1], piece.window, picture, source, lane)
  } by {
    // The pass's share keeps the sum within the total, which fits, so nothing is clamped or wraps.
    unfold piece.has_added(at, picture, source, before)
    unfold piece.passes[at].share(piece.window, picture, source, lane)
    total_is_blend(piece, picture, source, lane)
    totals_grow(piece.passes, piece.window, at, picture, source, lane)
  }
}

spec fn is_stored(sums: [i16; lanes], to: Int, before: [u8], out: [u8]) -> Bool {
  out.size == before.size and every at in 0..out.size {
    if to <= at < to + 32 {
      sums[at - to] < 0 or out[at] == sums[at - to] / 128
    } else {
      out[at] == before[at]
    }
  }
}

// One repeat has been written at `to`, or at least its bytes before `end`.
spec fn Piece.has_stored(
  self,
  picture: [u8],
  source: Int,
  to: Int,
  end: Int,
  before: [u8],
  out: [u8],
) -> Bool {
  opaque
  out.size == before.size and every at in 0..out.size {
    if to <= at < to + 32 {
      at >= end
        or at - to >= @terms.size
        or out[at] == blend(@terms[at - to], @curves(), picture, source)
    } else {
      out[at] == before[at]
    }
  }
}

proof fn sums_are_stored(
  piece: Piece,
  picture: [u8],
  source: Int,
  sums: [i16; lanes],
  to: Int,
  before: [u8],
  out: [u8],
) {
  require piece.has_added(piece.passes.size, picture, source, sums),
    is_stored(sums, to, before, out)
  require piece.shader is none
  require is_real(picture, source)
  claim every end: Int { piece.has_stored(picture, source, to, end, before, out) }

  // Once all the passes are in, each sum is the lane's byte in fixed point.
  prove every lane in 0..piece.terms.size {
    sums[lane] >= 0 and sums[lane] / 128 == blend(piece.terms[lane], none, picture, source)
  } by {
    unfold piece.has_added(piece.passes.size, picture, source, sums)
    total_is_blend(piece, picture, source, lane)
  }
}

// The piece has made its bytes of one line, in the repeats that it starts before `to`. Like `to`,
// `target` is where the piece starts in a repeat.
spec fn Piece.has_made(
  self,
  picture: [u8],
  source: Int,
  target: Int,
  end: Int,
  to: Int,
  before: [u8],
  out: [u8],
) -> Bool {
  opaque
  start = target - @first
  out.size == before.size and every at in 0..out.size {
    if @makes(end - start, at - start) {
      at >= to or out[at] == @byte(picture, source, at - start)
    } else {
      out[at] == before[at] or (start <= at and end <= at < end + 31)
    }
  }
}

proof fn next_repeat(
  piece: Piece,
  picture: [u8],
  source: Int,
  target: Int,
  end: Int,
  repeat: Int,
  first: [u8],
  before: [u8],
  out: [u8],
) {
  spec to = target + repeat * piece.size

  require repeat >= 0, to < end
  require piece.has_made(picture, source, target, end, to, first, before)
  require piece.has_stored(picture, source + repeat * piece.step, to, end, before, out)

  claim piece.has_made(picture, source, target, end, to + piece.size, first, out)
}

proof fn no_line_yet(piece: Piece, picture: [u8], lines: Lines, out: [u8]) {
  claim piece.has_done(picture, lines, 0, out, out)
}

// Where a byte is, if it's in a line or just after it.
pub proof fn place_in_line(lines: Lines, line: Int, at: Int) {
  require lines.are_apart(), 0 <= line < lines.count

  spec index = at - lines.target - line * lines.target_pitch
  claim if 0 <= index < lines.end - lines.target + 32 { lines.line_of(at) == line }
  claim if lines.line_of(at) == line { lines.index_of(at) == index }
}

proof fn next_line(
  piece: Piece,
  picture: [u8],
  lines: Lines,
  line: Int,
  to: Int,
  first: [u8],
  before: [u8],
  out: [u8],
) {
  spec source = lines.source + line * lines.source_pitch
  spec target = lines.target + line * lines.target_pitch + piece.first
  spec end = lines.end + line * lines.target_pitch

  require lines.are_apart(), 0 <= line < lines.count
  require piece.has_done(picture, lines, line, first, before)
  require piece.has_made(picture, source, target, end, to, before, out)

  spec done = if to >= end { line + 1 } else { line }
  claim piece.has_done(picture, lines, done, first, out)

  spec length = lines.end - lines.target
  prove every at in 0..out.size {
    index = lines.index_of(at)
    if piece.makes(length, index) {
      lines.line_of(at) >= done or out[at] == piece.byte(picture, lines.source_of(at), index)
    } else {
      out[at] == first[at] or (0 <= index and length <= index < length + 31)
    }
  } by {
    place_in_line(lines, line, at)
  }
}

proof fn blank_line_is_done(piece: Piece, picture: [u8], line: Lines, before: [u8], out: [u8]) {
  require line.count == 1, piece.size <= 32, piece.form is :blank, out.size == before.size
  require every at in 0..out.size {
    if line.target <= at < line.end {
      out[at] == 0
    } else {
      out[at] == before[at] or (line.target <= at < line.end + 31)
    }
  }

  claim piece.has_done(picture, line, 1, before, out)
}
