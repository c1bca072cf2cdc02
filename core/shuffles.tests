import random

// The plain version of one output byte.
fn plain_blend(terms: [Term], picture: [u8], source: Int) -> u8 {
  u8((terms.sum(term => term.weight * picture[source + term.offset]) + 64) / 128)
}

// Returns no terms at all, or some from the 50 bytes around offset 0.
fn any_terms(edit rng: random.Rng) -> List<Term> {
  var terms = List<Term>(), left = if rng.below(8) == 0 { 0 } else { 128 }
  while left > 0 {
    weight = if rng.below(3) == 0 { left } else { 1 + rng.below(left) }
    terms.push(Term { offset: rng.below(50) - 25, weight })
    left -= weight
  }

  terms
}

test "shuffles give the plain sums, whichever way they step and wherever they're clipped" (
  seed: u64,
) {
  var rng = random.new(seed)
  terms_by_lane = List.filled_by(1 + rng.below(16), _ => any_terms(edit rng))
  size = terms_by_lane.size
  (count, step) = (1 + rng.below(12), rng.below(41) - 20)
  span = (count - 1) * step
  repeats = Repeats { source: 25 + max(-span, 0), step, target: -rng.below(size), count }
  picture =
    List.filled_by(50 + span.abs(), _ => u8(if rng.below(2) == 0 { 255 } else { rng.below(256) }))

  var out = List.filled(count * size + repeats.target - rng.below(size + repeats.target), u8(7))
  Shuffle.new(terms_by_lane).apply(picture, repeats, edit out)
  for at, byte in out {
    (repeat, lane) = ((at - repeats.target) / size, (at - repeats.target) % size)
    expect byte == plain_blend(terms_by_lane[lane], picture, repeats.source + repeat * step)
  }
}

test "a picture can be smaller than a window" {
  shuffle = Shuffle.new([
    [Term { offset: 2, weight: 128 }],
    [Term { offset: 0, weight: 96 }, Term { offset: 1, weight: 32 }],
  ])
  var out = [u8(0); 2]
  shuffle.apply([100, 200, 255], Repeats { source: 0, step: 0, target: 0, count: 1 }, edit out)
  expect out == [255, 125]
}

test "two sources for each dot, close together, take one pass" {
  pairs = List.filled_by(
    16,
    lane => [Term { offset: lane, weight: 43 }, Term { offset: lane + 3, weight: 85 }].map(
      term => term
    ),
  )
  expect Shuffle.new(pairs).passes.size == 1
}
