// Why the vector code adds up a piece's passes correctly, and stores each byte in its place.

part of pieces

// `holds` speaks only of the pictures and sources that code can have, while a lemma's may be of any
// size. The prover makes that allowance by itself here, but not in a program that adds the package.
spec fn is_real(picture: [u8], source: Int) -> Bool {
  picture.size <= Size.max_items() and -(1 << 63) <= source < 1 << 63
}

// Each lane's sum is `start` plus the first `count` passes. A sum of levels starts at a half, so
// that it's rounded to the nearest, and a sum of light starts at zero.
spec fn Piece.has_added(
  self,
  start: Int,
  count: Int,
  picture: [u8],
  source: Int,
  sums: [i16; lanes],
) -> Bool {
  opaque
  0 <= count <= @passes.size and every lane in 0..@terms.size {
    sums[lane] == start + total(@passes[..count], @window, picture, source, lane)
  }
}

// The passes hold the lane's terms, whose weights add up to 128.
proof fn total_is_sum(piece: Piece, picture: [u8], source: Int, lane: Int) {
  require 0 <= lane < piece.terms.size, is_real(picture, source)

  spec sum = total(piece.passes, piece.window, picture, source, lane)
  claim sum == weighted_sum(piece.terms[lane], picture, source) and 0 <= sum <= 255 * 128

  blends.weighted_sum_is_bounded(piece.terms[lane], picture, source)
}

// No pass takes anything away, so no sum on the way is more than the total.
proof fn totals_grow(
  passes: [Pass],
  window: Window,
  count: Int,
  picture: [u8],
  source: Int,
  lane: Int,
) {
  require 0 <= count < passes.size, every pass in passes { pass.is_sound(window) }

  spec so_far = total(passes[..count], window, picture, source, lane)
  spec share = passes[count].share(window, picture, source, lane)
  claim total(passes[..count + 1], window, picture, source, lane) == so_far + share
  claim 0 <= so_far
    and 0 <= share
    and so_far + share <= total(passes, window, picture, source, lane)
}

// This is why 16 bits are enough.
proof fn next_pass(
  piece: Piece,
  start: Int,
  at: Int,
  picture: [u8],
  source: Int,
  before: [i16; lanes],
  sums: [i16; lanes],
) {
  require 0 <= at < piece.passes.size, piece.has_added(start, at, picture, source, before)
  require 0 <= start <= half_weight, is_real(picture, source)
  require every lane in 0..32 {
    share = piece.passes[at].product(piece.window, picture, source, 2 * lane)
      + piece.passes[at].product(piece.window, picture, source, 2 * lane + 1)
    if 0 <= share <= 32_768 and before[lane] + share <= 32_767 {
      sums[lane] == before[lane] + share
    }
  }

  claim piece.has_added(start, at + 1, picture, source, sums)

  prove every lane in 0..piece.terms.size {
    sums[lane] == start + total(piece.passes[..at + 1], piece.window, picture, source, lane)
  } by {
    // The pass's share keeps the sum within the total, which fits, so nothing is clamped or wraps.
    unfold piece.has_added(start, at, picture, source, before)
    unfold piece.passes[at].share(piece.window, picture, source, lane)
    total_is_sum(piece, picture, source, lane)
    totals_grow(piece.passes, piece.window, at, picture, source, lane)
  }
}

spec fn is_stored(sums: [i16; lanes], to: Int, before: [u8], out: [u8]) -> Bool {
  out.size == before.size and every at in 0..out.size {
    if to <= at < to + 32 {
      sums[at - to] < 0 or out[at] == sums[at - to] / 128
    } else {
      out[at] == before[at]
    }
  }
}

// One repeat has been written at `to`, or at least its bytes before `end`.
spec fn Piece.has_stored(
  self,
  picture: [u8],
  source: Int,
  to: Int,
  end: Int,
  before: [u8],
  out: [u8],
) -> Bool {
  opaque
  out.size == before.size and every at in 0..out.size {
    if to <= at < to + 32 {
      at >= end
        or at - to >= @terms.size
        or out[at] == blend(@terms[at - to], @curves(), picture, source)
    } else {
      out[at] == before[at]
    }
  }
}

proof fn sums_are_stored(
  piece: Piece,
  picture: [u8],
  source: Int,
  sums: [i16; lanes],
  to: Int,
  before: [u8],
  out: [u8],
) {
  require piece.has_added(half_weight, piece.passes.size, picture, source, sums),
    is_stored(sums, to, before, out)
  require piece.shader is none
  require is_real(picture, source)
  claim every end: Int { piece.has_stored(picture, source, to, end, before, out) }

  // Once all the passes are in, each sum is the lane's byte in fixed point.
  prove every lane in 0..piece.terms.size {
    sums[lane] >= 0 and sums[lane] / 128 == blend(piece.terms[lane], none, picture, source)
  } by {
    unfold piece.has_added(half_weight, piece.passes.size, picture, source, sums)
    total_is_sum(piece, picture, source, lane)
  }
}

// The piece has made its bytes of one line, in the repeats that it starts before `to`. Like `to`,
// `target` is where the piece starts in a repeat.
spec fn Piece.has_made(
  self,
  picture: [u8],
  source: Int,
  target: Int,
  end: Int,
  to: Int,
  before: [u8],
  out: [u8],
) -> Bool {
  opaque
  start = target - @first
  out.size == before.size and every at in 0..out.size {
    if @makes(end - start, at - start) {
      at >= to or out[at] == @byte(picture, source, at - start)
    } else {
      out[at] == before[at] or (start <= at and end <= at < end + 31)
    }
  }
}

proof fn next_repeat(
  piece: Piece,
  picture: [u8],
  source: Int,
  target: Int,
  end: Int,
  repeat: Int,
  first: [u8],
  before: [u8],
  out: [u8],
) {
  spec to = target + repeat * piece.size

  require repeat >= 0, to < end
  require piece.has_made(picture, source, target, end, to, first, before)
  require piece.has_stored(picture, source + repeat * piece.step, to, end, before, out)

  claim piece.has_made(picture, source, target, end, to + piece.size, first, out)
}

proof fn no_line_yet(piece: Piece, picture: [u8], sweep: Sweep, out: [u8]) {
  claim piece.has_done(picture, sweep, 0, out, out)
}

// Where a byte is, if it's in a line or just after it.
pub proof fn place_in_line(sweep: Sweep, line: Int, at: Int) {
  require sweep.are_apart(), 0 <= line < sweep.count

  spec index = at - sweep.target - line * sweep.target_pitch
  claim if 0 <= index < sweep.end - sweep.target + 32 { sweep.line_of(at) == line }
  claim if sweep.line_of(at) == line { sweep.index_of(at) == index }
}

proof fn next_line(
  piece: Piece,
  picture: [u8],
  sweep: Sweep,
  line: Int,
  to: Int,
  first: [u8],
  before: [u8],
  out: [u8],
) {
  spec source = sweep.source + line * sweep.source_pitch
  spec target = sweep.target + line * sweep.target_pitch + piece.first
  spec end = sweep.end + line * sweep.target_pitch

  require sweep.are_apart(), 0 <= line < sweep.count
  require piece.has_done(picture, sweep, line, first, before)
  require piece.has_made(picture, source, target, end, to, before, out)

  spec done = if to >= end { line + 1 } else { line }
  claim piece.has_done(picture, sweep, done, first, out)

  spec length = sweep.end - sweep.target
  prove every at in 0..out.size {
    index = sweep.index_of(at)
    if piece.makes(length, index) {
      sweep.line_of(at) >= done or out[at] == piece.byte(picture, sweep.source_of(at), index)
    } else {
      out[at] == first[at] or (0 <= index and length <= index < length + 31)
    }
  } by {
    place_in_line(sweep, line, at)
  }
}

proof fn blank_line_is_done(piece: Piece, picture: [u8], sweep: Sweep, before: [u8], out: [u8]) {
  require sweep.count == 1, piece.size <= 32, piece.form is :blank, out.size == before.size
  require every at in 0..out.size {
    if sweep.target <= at < sweep.end {
      out[at] == 0
    } else {
      out[at] == before[at] or (sweep.target <= at < sweep.end + 31)
    }
  }

  claim piece.has_done(picture, sweep, 1, before, out)
}
