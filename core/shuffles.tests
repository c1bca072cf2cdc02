import random
import ./pieces { is_narrow }

pub fn is_laid_out_for(shuffle: Shuffle, vectors: Vectors) -> Bool {
  shuffle.pieces.all(piece => is_narrow(piece) == (vectors is :narrow))
}

// The plain version of one output byte.
fn plain_blend(terms: [Term], picture: [u8], source: Int) -> u8 {
  u8((terms.sum(term => term.weight * picture[source + term.offset]) + 64) / 128)
}

// Returns no terms at all, or some from the `2 * reach` bytes around offset 0.
fn any_terms(edit rng: random.Rng, reach: Int) -> List<Term> {
  var terms = List<Term>(), left = if rng.below(8) == 0 { 0 } else { 128 }
  while left > 0 {
    weight = if rng.below(3) == 0 { left } else { 1 + rng.below(left) }
    terms.push(Term { offset: rng.below(2 * reach) - reach, weight })
    left -= weight
  }

  terms.sorted_by(term => term.offset)
}

test "shuffles give the plain sums, whichever way they step and wherever the buffers end" (
  seed: u64,
) {
  var rng = random.new(seed)
  reach = [5, 25, 100][rng.below(3)]
  period = List.filled_by(1 + rng.below([4, 16, 70][rng.below(3)]), _ => any_terms(edit rng, reach))
  (periods, period_step) = (1 + rng.below(3), rng.below(41) - 20)
  cell = List.filled_by(
    periods * period.size,
    lane => moved(period[lane % period.size], lane / period.size * period_step),
  )

  (count, step) = (1 + rng.below(400 / cell.size), periods * period_step)
  span = (count * periods - 1) * period_step
  (source, target) = (reach + max(-span, 0), rng.below(40))
  picture = List.filled_by(
    2 * reach + span.abs() + rng.below(2) * rng.below(200),
    _ => u8(if rng.below(2) == 0 { 255 } else { rng.below(256) }),
  )

  end = target + count * cell.size - rng.below(2) * rng.below(cell.size)
  var out = List.filled(end + rng.below(2) * rng.below(60), u8(7))
  shuffle = Shuffle.new(cell, step, count + rng.below(3), Vectors.all[rng.below(2)])
  shuffle.apply(picture, Sweep { source, target, end }, edit out, is_streaming: true)
  for at, byte in out {
    if target <= at < end {
      (repeat, lane) = ((at - target) / cell.size, (at - target) % cell.size)
      expect byte == plain_blend(cell[lane], picture, source + repeat * step)
    } else if at < target or at >= end + 31 {
      expect byte == 7
    }
  }
}

test "a picture can be smaller than a window" {
  shuffle = Shuffle.new(
    [
      [Term { offset: 2, weight: 128 }],
      [Term { offset: 0, weight: 96 }, Term { offset: 1, weight: 32 }],
    ],
    0,
    1,
    each(Vectors.all),
  )

  var out = [u8(0); 2]
  shuffle.apply(
    [100, 200, 255],
    Sweep { source: 0, target: 0, end: 2 },
    edit out,
    is_streaming: false,
  )
  expect out == [255, 125]
}

fn pair_at(offset: Int) -> List<Term> {
  [Term { offset, weight: 43 }, Term { offset: offset + 3, weight: 85 }]
}

test "a cell that repeats within itself is cut to fill the lanes" {
  shuffle = Shuffle.new(List.filled_by(18, lane => pair_at(lane + lane % 6 / 5)), 18, 100, :wide)
  expect shuffle.pieces.map(piece => (piece.size, piece.step)) == [(30, 30)]
}
