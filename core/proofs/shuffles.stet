// Why a shuffle's pieces make a row of cells, though a repeat may be shorter or longer than a cell.

part of shuffles

// Whether two lists of terms have the same bytes, weights and colors, once each is moved by its
// distance.
spec fn are_alike(one: [Term], one_distance: Int, other: [Term], other_distance: Int) -> Bool {
  one.size == other.size and every at in 0..one.size {
    one[at].weight == other[at].weight
      and one[at].color == other[at].color
      and one[at].offset + one_distance == other[at].offset + other_distance
  }
}

// Whether `whole` is some copies of `period`, each `step` on from the last.
spec fn repeats(whole: [List<Term>], whole_step: Int, period: [List<Term>], step: Int) -> Bool {
  period.size > 0
    and whole.size > 0
    and whole.size == whole.size / period.size * period.size
    and whole_step == whole.size / period.size * step
    and every lane in 0..whole.size {
      are_alike(whole[lane], 0, period[lane % period.size], lane / period.size * step)
    }
}

// Whether rows of two cells have the same first `length` bytes.
spec fn same_rows(
  one: [List<Term>],
  one_step: Int,
  other: [List<Term>],
  other_step: Int,
  length: Int,
) -> Bool {
  opaque
  one.size > 0 and other.size > 0 and every index in 0..length {
    are_alike(
      one[index % one.size],
      index / one.size * one_step,
      other[index % other.size],
      index / other.size * other_step,
    )
  }
}

proof fn repeats_make_same_rows(
  whole: [List<Term>],
  whole_step: Int,
  period: [List<Term>],
  step: Int,
  length: Int,
) {
  require repeats(whole, whole_step, period, step)
  claim same_rows(whole, whole_step, period, step, length)
  claim same_rows(period, step, whole, whole_step, length)
}

// A cell that matches itself one period on is made of copies of that period.
proof fn shifted_cell_repeats(cell: [List<Term>], period: Int, step: Int, lane: Int) {
  require 0 < period <= cell.size, 0 <= lane < cell.size
  require every later in period..cell.size { are_alike(cell[later], 0, cell[later - period], step) }
  claim are_alike(cell[lane], 0, cell[lane % period], lane / period * step)

  if lane >= period { shifted_cell_repeats(cell, period, step, lane - period) }
}

proof fn period_repeats(cell: [List<Term>], cell_step: Int, period: Int) {
  spec step = cell_step * period / cell.size

  require 0 < period <= cell.size, cell.size % period == 0, cell_step * period % cell.size == 0
  require every later in period..cell.size { are_alike(cell[later], 0, cell[later - period], step) }

  claim repeats(cell, cell_step, cell[..period], step)

  prove every lane in 0..cell.size {
    are_alike(cell[lane], 0, cell[lane % period], lane / period * step)
  } by {
    shifted_cell_repeats(cell, period, step, lane)
  }
}

// Whether the bytes that a piece makes, of the first `length`, are those of a row of cells.
spec fn follows(piece: Piece, cell: [List<Term>], cell_step: Int, length: Int) -> Bool {
  opaque
  cell.size > 0 and every index in 0..length {
    if piece.makes(length, index) {
      are_alike(
        piece.terms[index % piece.size - piece.first],
        index / piece.size * piece.step,
        cell[index % cell.size],
        index / cell.size * cell_step,
      )
    }
  }
}

proof fn follows_same_row(
  piece: Piece,
  one: [List<Term>],
  one_step: Int,
  other: [List<Term>],
  other_step: Int,
  length: Int,
) {
  require follows(piece, one, one_step, length), same_rows(one, one_step, other, other_step, length)
  claim follows(piece, other, other_step, length)
}

proof fn follows_in_bytes(
  piece: Piece,
  cell: [List<Term>],
  cell_step: Int,
  length: Int,
  picture: [u8],
  source: Int,
  index: Int,
) {
  require follows(piece, cell, cell_step, length), piece.makes(length, index), cell.size > 0
  claim piece.byte(picture, source, index)
    == row_byte(cell, cell_step, piece.curves(), picture, source, index)
}

// Whether the pieces have one size of repeat, and make all of it between them.
spec fn cover_a_repeat(pieces: [Piece]) -> Bool {
  pieces.size > 0 and pieces.size == pieces[0].size.ceil_div(32) and every at, piece in pieces {
    piece.size == pieces[0].size and piece.first == max(min(32 * at, piece.size - 32), 0)
  }
}

// The first `count` pieces have made their bytes.
spec fn Shuffle.has_begun(
  self,
  count: Int,
  picture: [u8],
  sweep: Sweep,
  before: [u8],
  out: [u8],
) -> Bool {
  opaque
  length = sweep.end - sweep.target
  out.size == before.size and every at in 0..out.size {
    index = sweep.index_of(at)
    if 0 <= index < length {
      index % @pieces[0].size >= 32 * count or out[at] == @byte(picture, sweep.source_of(at), index)
    } else {
      out[at] == before[at] or (0 <= index and length <= index < length + 31)
    }
  }
}

proof fn next_piece(
  shuffle: Shuffle,
  count: Int,
  picture: [u8],
  sweep: Sweep,
  first: [u8],
  before: [u8],
  out: [u8],
) {
  require 0 <= count < shuffle.pieces.size, shuffle.accepts(sweep)
  require shuffle.has_begun(count, picture, sweep, first, before)
  require shuffle.pieces[count].has_done(picture, sweep, sweep.count, before, out)
  claim shuffle.has_begun(count + 1, picture, sweep, first, out)

  spec piece = shuffle.pieces[count]
  spec length = sweep.end - sweep.target
  prove every at in 0..out.size {
    if piece.makes(length, sweep.index_of(at)) {
      out[at] == shuffle.byte(picture, sweep.source_of(at), sweep.index_of(at))
    }
  } by {
    follows_in_bytes(
      piece,
      shuffle.cell,
      shuffle.cell_step,
      shuffle.max_count * shuffle.cell.size,
      picture,
      sweep.source_of(at),
      sweep.index_of(at),
    )
  }
}
