// Converts a row of cells that are all alike, by repeating a few pieces of vector code.

import ./pieces { Lines, Offset, Piece, Spacing, Term, lanes }

// Which vector instructions the shuffles are laid out for. Both give the same bytes on any
// processor. `wide` looks up bytes in 64 or 128 at once, as AVX-512 can, and `narrow` in 16.
pub type Vectors = wide | narrow

// The work is done in repeats. One is usually a single piece that holds several cells, but a large
// cell takes several pieces. The first cell's sources end at `terms_end`.
pub type Shuffle { pieces: List<Piece>, terms_end: Offset }

// Takes the terms of each of a cell's bytes, in rising order. Their weights add up to
// `full_weight`, unless there are none. Each cell's sources are `cell_step` bytes on from the last
// one's, and no row will be longer than `max_count` cells.
pub fn Shuffle.new(
  cell: [List<Term>],
  cell_step: Offset,
  max_count: Size,
  vectors: Vectors,
) -> Shuffle {
  require cell.size > 0, max_count > 0

  size = if max_count > 1 { shortest_period(cell, cell_step) } else { cell.size }
  step = if max_count > 1 { cell_step * size / cell.size } else { 0 }
  terms_end = (cell.filter_map(terms => terms.last()?.offset).max() else -1) + 1
  if size <= lanes {
    max_periods = min(lanes, max_count * cell.size) / size
    return Shuffle { pieces: [best_piece(cell[..size], step, max_periods, vectors)], terms_end }
  }

  pieces = List.filled_by(size.ceil_div(lanes), index => {
    // The last piece overlaps the one before, since it mustn't spill into the next repeat.
    first = min(index * lanes, size - lanes)
    cheapest_piece(cell[first..first + lanes], Spacing { first, size, step }, vectors)
  })

  Shuffle { pieces, terms_end }
}

// Returns how many bytes it takes for the terms to repeat, which may be less than a cell.
fn shortest_period(cell: [List<Term>], cell_step: Offset) -> Size {
  for period in 1..cell.size {
    if cell.size % period != 0 or cell_step * period % cell.size != 0 { continue }
    step = cell_step * period / cell.size
    if cell[period..] == cell[..cell.size - period].map(terms => moved(terms, step)) {
      return period
    }
  }

  cell.size
}

fn moved(terms: [Term], distance: Offset) -> List<Term> {
  terms.map(term => Term { ..term, offset: term.offset + distance })
}

// Returns the piece that does the most periods for its cost. The longest isn't always the best,
// since its sources may need more windows.
fn best_piece(period: [List<Term>], step: Offset, max_periods: Size, vectors: Vectors) -> Piece {
  var best = cheapest_piece(period, Spacing { size: period.size, step }, vectors), best_periods = 1
  if max_periods == 1 { return best }

  terms = List.filled_by(
    max_periods * period.size,
    lane => moved(period[lane % period.size], lane / period.size * step),
  )

  least_cost = best.cost()
  for periods in reverse 2..=max_periods {
    if periods * best.cost() <= best_periods * least_cost { break }
    size = periods * period.size
    piece = cheapest_piece(terms[..size], Spacing { size, step: periods * step }, vectors)
    if periods * best.cost() > best_periods * piece.cost() {
      (best, best_periods) = (piece, periods)
    }
  }

  best
}

fn cheapest_piece(terms: [List<Term>], spacing: Spacing, vectors: Vectors) -> Piece {
  if vectors is :narrow { return Piece.new(terms, spacing, :quarters) }

  single = Piece.new(terms, spacing, :single)
  if single.is_three_rows() { return single }
  double = Piece.new(terms, spacing, :double)
  if double.cost() < single.cost() { double } else { single }
}

// Each of the lines has to start at a cell's first byte. Up to 31 bytes after each may be
// overwritten too, if `out` has them, so it has to be filled from its start to its end.
// `is_streaming` says that the bytes after these will be wanted soon, in both buffers.
pub inline fn Shuffle.apply(self, picture: [u8], lines: Lines, edit out: [u8], is_streaming: Bool) {
  require lines.source + @terms_end <= picture.size

  if lines.count == 1 and @pieces.size == 1 and @pieces[0].try_short(picture, lines, edit out) {
    return
  }

  for piece in @pieces { piece.apply(picture, lines, edit out, is_streaming) }
}
