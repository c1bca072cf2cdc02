// Converts a row of cells that are all alike, by repeating a few pieces of vector code.

part proofs/shuffles

import ./blends { adds_up, blend }
import ./curves { Curves }
import ./lookups { Lookup, curves_of }
import ./pieces { Offset, Piece, Spacing, Sweep, Term, lanes }

// Which vector instructions the shuffles are laid out for. Both give the same bytes on any
// processor. `wide` looks up bytes in 64 or 128 at once, as AVX-512 can, and `narrow` in 16.
pub type Vectors = wide | narrow

// The work is done in repeats. One is usually a single piece that holds several cells, but a large
// cell takes several pieces. The first cell's sources end at `terms_end`.
pub type Shuffle {
  pieces: List<Piece>,
  terms_end: Offset,

  // What it was made for.
  pub readonly cell: ProofOnly<List<List<Term>>>,
  pub readonly cell_step: ProofOnly<Int>,
  pub readonly max_count: ProofOnly<Int>,
  pub readonly curves: ProofOnly<Curves?>,
}
  claim @cell.size > 0 and cover_a_repeat(@pieces)
  claim every piece in @pieces { follows(piece, @cell, @cell_step, @max_count * @cell.size) }
  claim every piece in @pieces { piece.curves() == @curves }

// What a byte of a row of cells has to be.
pub spec fn row_byte(
  cell: [List<Term>],
  cell_step: Int,
  curves: Curves?,
  picture: [u8],
  source: Int,
  index: Int,
) -> Int {
  require cell.size > 0, index >= 0

  blend(cell[index % cell.size], curves, picture, source + index / cell.size * cell_step)
}

pub spec fn Shuffle.byte(self, picture: [u8], source: Int, index: Int) -> Int {
  require index >= 0

  row_byte(@cell, @cell_step, @curves, picture, source, index)
}

pub spec fn Shuffle.accepts(self, sweep: Sweep) -> Bool {
  sweep.count > 0 and sweep.are_apart() and sweep.end - sweep.target <= @max_count * @cell.size
}

// Each byte of the sweep is right, and nothing else has changed but the 31 bytes after each line.
pub spec fn Shuffle.has_done(self, picture: [u8], sweep: Sweep, before: [u8], out: [u8]) -> Bool {
  opaque
  length = sweep.end - sweep.target
  out.size == before.size and every at in 0..out.size {
    index = sweep.index_of(at)
    if 0 <= index < length {
      out[at] == @byte(picture, sweep.source_of(at), index)
    } else {
      out[at] == before[at] or (0 <= index and length <= index < length + 31)
    }
  }
}

// Takes the terms of each of a cell's bytes, in rising order. Their weights add up to
// `full_weight`, unless there are none. Each cell's sources are `cell_step` bytes on from the last
// one's, and no row will be longer than `max_count` cells.
internal fn Shuffle.new(
  cell: [List<Term>],
  cell_step: Offset,
  max_count: Size,
  vectors: Vectors,
  lookup: Frozen<Lookup>? = none,
) -> Shuffle {
  require cell.size > 0, max_count > 0
  proved require every terms in cell { adds_up(terms) }
  claim result.cell == cell and result.cell_step == cell_step and result.max_count == max_count
  claim result.curves == curves_of(lookup)

  size = if max_count > 1 { shortest_period(cell, cell_step) } else { cell.size }
  step = if max_count > 1 { cell_step * size / cell.size } else { 0 }
  spec length = max_count * cell.size
  prove same_rows(cell[..size], step, cell, cell_step, length) by {
    if max_count > 1 {
      repeats_make_same_rows(cell, cell_step, cell[..size], step, length)
    }
  }

  pieces: List<Piece> = if size <= lanes {
    max_periods = min(lanes, max_count * cell.size) / size
    piece = best_piece(cell[..size], step, max_periods, vectors, lookup)
    proof repeats_make_same_rows(piece.terms, piece.step, cell[..size], step, length)

    [piece]
  } else {
    long_pieces(cell[..size], step, vectors, lookup)
  }

  prove every piece in pieces { follows(piece, cell, cell_step, length) } by {
    follows_same_row(piece, cell[..size], step, cell, cell_step, length)
  }

  Shuffle {
    pieces,
    terms_end: (cell.filter_map(terms => terms.last()?.offset).max() else -1) + 1,
    cell: proof_only(cell),
    cell_step: proof_only(cell_step),
    max_count: proof_only(max_count),
    curves: proof_only(curves_of(lookup)),
  }
}

// Divides a period that's too long for one piece.
fn long_pieces(
  period: [List<Term>],
  step: Offset,
  vectors: Vectors,
  lookup: Frozen<Lookup>?,
) -> List<Piece> {
  proved require period.size > lanes, every terms in period { adds_up(terms) }
  claim cover_a_repeat(result) and every piece in result { piece.curves() == curves_of(lookup) }
  claim every piece in result {
    piece.size == period.size
      and piece.step == step
      and piece.terms == period[piece.first..piece.first + lanes]
  }

  size = period.size
  List.filled_by(size.ceil_div(lanes), index => {
    // The last piece overlaps the one before, since it mustn't spill into the next repeat.
    first = min(index * lanes, size - lanes)
    cheapest_piece(period[first..first + lanes], Spacing { first, size, step }, vectors, lookup)
  })
}

// Returns how many bytes it takes for the terms to repeat, which may be less than a cell.
fn shortest_period(cell: [List<Term>], cell_step: Offset) -> Size {
  proved require cell.size > 0
  claim 0 < result <= cell.size
  claim repeats(cell, cell_step, cell[..result], cell_step * result / cell.size)

  for period in 1..cell.size {
    if cell.size % period != 0 or cell_step * period % cell.size != 0 { continue }
    step = cell_step * period / cell.size
    if cell[period..] == cell[..cell.size - period].map(terms => moved(terms, step)) {
      proof period_repeats(cell, cell_step, period)
      return period
    }
  }

  cell.size
}

fn moved(terms: [Term], distance: Offset) -> List<Term> {
  claim are_alike(result, 0, terms, distance)

  terms.map(term => Term { ..term, offset: term.offset + distance })
}

// Returns the piece that does the most periods for its cost. The longest isn't always the best,
// since its sources may need more windows.
fn best_piece(
  period: [List<Term>],
  step: Offset,
  max_periods: Size,
  vectors: Vectors,
  lookup: Frozen<Lookup>?,
) -> Piece {
  proved require period.size > 0, max_periods > 0, max_periods * period.size <= lanes
  proved require every terms in period { adds_up(terms) }
  claim result.size <= lanes and repeats(result.terms, result.step, period, step)
  claim result.curves() == curves_of(lookup)

  var best = cheapest_piece(period, Spacing { size: period.size, step }, vectors, lookup)
  var best_periods = 1
  if max_periods == 1 { return best }

  terms = List.filled_by(
    max_periods * period.size,
    lane => moved(period[lane % period.size], lane / period.size * step),
  )

  prove every lane in 0..terms.size {
    are_alike(terms[lane], 0, period[lane % period.size], lane / period.size * step)
  }

  prove every lane in 0..terms.size { adds_up(terms[lane]) }

  least_cost = best.cost()
  for periods in reverse 2..=max_periods {
    if periods * best.cost() <= best_periods * least_cost { break }
    size = periods * period.size
    piece = cheapest_piece(terms[..size], Spacing { size, step: periods * step }, vectors, lookup)
    if periods * best.cost() > best_periods * piece.cost() {
      (best, best_periods) = (piece, periods)
    }
  }

  best
}

fn cheapest_piece(
  terms: [List<Term>],
  spacing: Spacing,
  vectors: Vectors,
  lookup: Frozen<Lookup>?,
) -> Piece {
  proved require terms.size == min(spacing.size, lanes)
  proved require spacing.first + terms.size <= spacing.size
  proved require every lane in terms { adds_up(lane) }
  claim result.terms == terms and result.curves() == curves_of(lookup)
  claim result.first == spacing.first
    and result.size == spacing.size
    and result.step == spacing.step

  if vectors is :narrow { return Piece.new(terms, spacing, :quarters, lookup) }

  single = Piece.new(terms, spacing, :single, lookup)
  if single.is_three_rows() { return single }
  double = Piece.new(terms, spacing, :double, lookup)
  if double.cost() < single.cost() { double } else { single }
}

// A sweep has to start at a cell's first byte. Up to 31 bytes after each of its lines may be
// overwritten too, if `out` has them, so it has to be filled from its start to its end.
// `is_streaming` says that the bytes after these will be wanted soon, in both buffers.
internal inline fn Shuffle.apply(
  self,
  picture: [u8],
  sweep: Sweep,
  edit out: [u8],
  is_streaming: Bool,
) {
  require sweep.source + @terms_end <= picture.size
  proved require @accepts(sweep)
  claim @has_done(picture, sweep, old out, out)

  if sweep.count == 1 and @pieces.size == 1 and @pieces[0].try_short(picture, sweep, edit out) {
    proof next_piece(self, 0, picture, sweep, old out, old out, out)

    return
  }

  for at, piece in @pieces {
    // No piece undoes another's work, since where two overlap they make the same bytes.
    invariant @has_begun(at, picture, sweep, old out, out)

    spec before = out
    piece.apply(picture, sweep, edit out, is_streaming)
    proof next_piece(self, at, picture, sweep, old out, before, out)
  }
}
