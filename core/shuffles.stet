// Works out up to 32 bytes of panel data at once, with byte shuffles.
//
// A pass loads four windows of 16 bytes from the picture, one for each quarter of the output. A
// shuffle picks two bytes of its window for each dot, and a multiply-add weighs them. On x86-64
// that's vpshufb and vpmaddubsw. Dots with more sources, or sources farther apart, take more
// passes.

import ./kernels { full_weight, weight_bits }

pub const lanes = 32
const items = 2 * lanes
const window_size = 16
const window_count = 4

// How many repeats of a piece are worked on together, so that they share the loads of its tables.
const batch_size = 4

// A distance in bytes. No picture comes near this range, which lets sums of them go unchecked.
pub type Offset = Int where -(1 << 50) <= it <= 1 << 50

// One byte of the picture that goes into a dot. Its offset is from a place that the caller chooses.
pub data Term { offset: Offset, weight: Int }

// Lane k uses items 2k and 2k + 1 of each array. The weights are negated, since an i8 can hold
// -128 but not 128.
type Pass { windows: [Offset; window_count], picks: [u8; items], negated_weights: [i8; items] }

// Makes `lanes` bytes of a repeat, from byte `first` on. All the windows lie between the offsets
// `start` and `end`, so one test covers all of their loads.
type Piece { first: Offset, passes: List<Pass>, start: Offset, end: Offset }
  where every pass in passes {
    every window in pass.windows { start <= window <= end - window_size }
  }

// Converts a row of cells that are all alike. Each has `cell_size` bytes, and its sources are
// `cell_step` bytes on from the last one's. The first cell's sources end at `terms_end`.
//
// The work is done in repeats of `size` bytes, whose sources are `step` bytes apart. A repeat is
// usually one piece that holds several cells, but a large cell takes several pieces.
pub type Shuffle {
  cell_size: Size,
  cell_step: Offset,
  terms_end: Offset,
  size: Offset where it > 0,
  step: Offset,
  pieces: List<Piece>,
}

// Takes the terms of each of a cell's bytes, in rising order. Their weights add up to
// `full_weight`, unless there are none. No row will be longer than `max_count` cells.
pub fn Shuffle.new(cell: [List<Term>], cell_step: Offset, max_count: Size) -> Shuffle {
  require cell.size > 0, max_count > 0

  period = shortest_period(cell, cell_step)
  (terms, period_step) = (cell[..period], cell_step * period / cell.size)
  var pieces = List<Piece>(), periods = 1
  if period <= lanes {
    (piece, best) = best_piece(terms, period_step, min(lanes, max_count * cell.size) / period)
    pieces.push(piece)
    periods = best
  } else {
    // The last piece overlaps the one before, since it mustn't spill into the next repeat.
    for at in 0..period by lanes {
      first = min(at, period - lanes)
      pieces.push(Piece.new(terms[first..first + lanes], first))
    }
  }

  Shuffle {
    cell_size: cell.size,
    cell_step,
    terms_end: (cell.filter_map(lane => lane.last()?.offset).max() else -1) + 1,
    size: periods * period,
    step: periods * period_step,
    pieces,
  }
}

// Returns how many bytes it takes for the terms to repeat, which may be less than a cell.
fn shortest_period(cell: [List<Term>], cell_step: Offset) -> Size {
  for period in 1..cell.size {
    if cell.size % period != 0 or cell_step * period % cell.size != 0 { continue }
    step = cell_step * period / cell.size
    if cell[period..] == cell[..cell.size - period].map(terms => moved(terms, step)) {
      return period
    }
  }

  cell.size
}

fn moved(terms: [Term], distance: Offset) -> List<Term> {
  terms.map(term => Term { ..term, offset: term.offset + distance })
}

// Returns the piece that does the most for its cost, and how many periods it holds. The longest
// isn't always the best, since its sources may need more windows.
fn best_piece(period: [List<Term>], step: Offset, max_periods: Size) -> (Piece, Size) {
  terms = List.filled_by(
    max_periods * period.size,
    lane => moved(period[lane % period.size], lane / period.size * step),
  )

  var best = Piece.new(period, 0), best_periods = 1
  least_cost = best.cost()
  for periods in reverse 2..=max_periods {
    if periods * best.cost() <= best_periods * least_cost { break }
    piece = Piece.new(terms[..periods * period.size], 0)
    if periods * best.cost() > best_periods * piece.cost() {
      (best, best_periods) = (piece, periods)
    }
  }

  (best, best_periods)
}

// Packing and storing the bytes takes about as long as a pass.
fn Piece.cost(self) -> Int { @passes.size + 1 }

fn Piece.new(terms_by_lane: [List<Term>], first: Offset) -> Piece {
  require terms_by_lane.size <= lanes

  var waiting = terms_by_lane.map(terms => terms[..])
  waiting.grow_to(lanes, [])
  var passes = List<Pass>()
  while lowest_offset(waiting) is some(lowest) {
    var pass = Pass {
      windows: [lowest; window_count],
      picks: [0; items],
      negated_weights: [0; items],
    }

    for window in 0..window_count {
      pass.fill(window, edit waiting.chunk(window, lanes / window_count))
    }

    passes.push(pass)
  }

  var start = 0, end = 0
  for pass in passes {
    for window in pass.windows {
      (start, end) = (min(start, window), max(end, window + window_size))
    }
  }

  Piece { first, passes, start, end }
}

fn lowest_offset(waiting: [[Term]]) -> Offset? {
  var lowest: Offset? = none
  for terms in waiting {
    term = terms.first() else continue
    lowest = min(term.offset, lowest else term.offset)
  }

  lowest
}

// Starts a window at the lowest byte that's still needed, and takes two terms from it for each
// lane.
fn Pass.fill(edit self, window: Int, edit waiting: [[Term]]) {
  start = lowest_offset(waiting) else return
  @windows[window] = start
  for lane, edit terms in waiting {
    first_item = 2 * (window * waiting.size + lane)
    for item in first_item..first_item + 2 {
      term = terms.first() else break
      if term.offset >= start + window_size { break }
      @picks[item] = u8(term.offset - start)
      @negated_weights[item] = i8(-term.weight)
      terms = terms[1..]
    }
  }
}

// Converts `count` cells into `out`, from byte `target` on. The first cell's offsets are from
// `source` in the picture. Up to 31 bytes after the last cell may be overwritten too, if `out` has
// them, so it has to be filled from its start to its end.
pub inline fn Shuffle.apply(
  self,
  picture: [u8],
  source: Offset,
  count: Size,
  edit out: [u8],
  target: Size,
) {
  require source + max((count - 1) * @cell_step, 0) + @terms_end <= picture.size
  require target + count * @cell_size <= out.size

  (size, step, end) = (@size, @step, target + count * @cell_size)
  last = batch_size - 1
  for piece in @pieces {
    var from = source, to = target + piece.first
    while to + last * size < end
        and to + last * size + lanes <= out.size
        and piece.fits(picture, from)
        and piece.fits(picture, from + last * step) {
      bytes = piece.blend<batch_size>(picture, from, step)
      for repeat in 0..batch_size { store(bytes[repeat], edit out, to + repeat * size) }
      (from, to) = (from + batch_size * step, to + batch_size * size)
    }

    while to < end {
      if to + lanes <= out.size and piece.fits(picture, from) {
        store(piece.blend<1>(picture, from, 0)[0], edit out, to)
      } else {
        piece.blend_by_lane(picture, from, edit out[to..min(to + lanes, end)])
      }

      (from, to) = (from + step, to + size)
    }
  }
}

inline fn Piece.fits(self, picture: [u8], source: Int) -> Bool {
  -@start <= source <= picture.size - @end
}

// Returns the bytes of `n` repeats. The weights add up to one, so no sum comes near the ends of an
// i16. The clamp and the wrapping are only there to match the instructions.
inline fn Piece.blend<n>(self, picture: [u8], source: Offset, step: Offset) -> [[u8; lanes]; n] {
  require @fits(picture, source), @fits(picture, source + (n - 1) * step)

  var sums = [[i16(full_weight / 2); lanes]; n]
  for pass in @passes {
    for repeat in 0..n {
      var windows = [u8(0); items], picked = [u8(0); items]
      from = source + repeat * step
      for k in 0..16 { windows[k] = picture[from + pass.windows[0] + k] }
      for k in 0..16 { windows[16 + k] = picture[from + pass.windows[1] + k] }
      for k in 0..16 { windows[32 + k] = picture[from + pass.windows[2] + k] }
      for k in 0..16 { windows[48 + k] = picture[from + pass.windows[3] + k] }
      for k in 0..items { picked[k] = windows[(k & 48) + Int(pass.picks[k] & 15)] }
      for k in 0..lanes {
        pair = i32(picked[2 * k]) * i32(pass.negated_weights[2 * k])
          + i32(picked[2 * k + 1]) * i32(pass.negated_weights[2 * k + 1])
        sums[repeat][k] = sums[repeat][k] -% i16(pair.clamp(-32_768, 32_767))
      }
    }
  }

  var bytes = [[u8(0); lanes]; n]
  for repeat in 0..n {
    for k in 0..lanes { bytes[repeat][k] = u8.wrap(sums[repeat][k] >> weight_bits) }
  }

  bytes
}

// Does the same as `blend` where a load or a store would run past the end of its buffer.
fn Piece.blend_by_lane(self, picture: [u8], source: Offset, edit out: [u8]) {
  for lane, edit byte in out {
    var sum = full_weight / 2
    for pass in @passes {
      for item in 2 * lane..2 * lane + 2 {
        if pass.negated_weights[item] == 0 { continue }
        at = source + pass.windows[item / window_size] + pass.picks[item]
        sum -= Int(pass.negated_weights[item]) * picture[at]
      }
    }

    byte = u8(sum >> weight_bits)
  }
}

inline fn store(bytes: [u8; lanes], edit out: [u8], at: Int) {
  require 0 <= at, at + lanes <= out.size

  for k in 0..lanes { out[at + k] = bytes[k] }
}
