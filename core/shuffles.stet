// Works out up to 16 bytes of panel data at once, with byte shuffles.
//
// A pass loads two windows of 16 bytes from the picture, one for each half of the output. A shuffle
// picks two bytes of its window for each dot, and a multiply-add weighs them. On x86-64 that's
// vpshufb and vpmaddubsw. Dots with more sources, or sources farther apart, take more passes.

import ./kernels { full_weight, weight_bits }

pub const lanes = 16
const half_lanes = lanes / 2
const window_size = 16

// How many repeats of a shuffle are worked on together, so that they share the loads of its tables.
const batch_size = 4

// A distance in bytes. No picture comes near this range, which lets sums of them go unchecked.
pub type Offset = Int where -(1 << 50) <= it <= 1 << 50

// One byte of the picture that goes into a dot. Its offset is from a place that the caller chooses.
pub data Term { offset: Offset, weight: Int }

// Lane k uses items 2k and 2k + 1 of each array. The weights are negated, since an i8 can hold
// -128 but not 128.
type Pass { windows: [Offset; 2], picks: [u8; 32], negated_weights: [i8; 32] }

type LaneCount = Int where 1 <= it <= lanes

// All the windows lie between the offsets `start` and `end`, so one test covers all of their loads.
// The bytes that are really used end at `terms_end`, which may be sooner.
pub type Shuffle {
  pub readonly size: LaneCount,
  passes: List<Pass>,
  start: Offset,
  end: Offset,
  terms_end: Offset,
}
  where every pass in passes {
    start <= pass.windows[0] <= end - window_size and start <= pass.windows[1] <= end - window_size
  }

// Takes the terms of each output byte. Their weights add up to `full_weight`, unless there are
// none.
pub fn Shuffle.new(take terms_by_lane: List<List<Term>>) -> Shuffle {
  require 1 <= terms_by_lane.size <= lanes

  size = terms_by_lane.size
  terms_end = terms_by_lane.flat_map(terms => terms.map(term => term.offset + 1)).max() else 0
  var waiting = terms_by_lane
  waiting.grow_to(lanes, [])
  for edit terms in waiting { terms.sort_by(term => -term.offset) }

  var passes = List<Pass>()
  while lowest_offset(waiting) is some(lowest) {
    var pass = Pass { windows: [lowest; 2], picks: [0; 32], negated_weights: [0; 32] }
    for half in 0..2 {
      pass.fill_half(half, edit waiting[half * half_lanes..][..half_lanes])
    }

    passes.push(pass)
  }

  var start = 0, end = 0
  for pass in passes {
    for window in pass.windows {
      (start, end) = (min(start, window), max(end, window + window_size))
    }
  }

  Shuffle { size, passes, start, end, terms_end }
}

// Each lane's terms are in falling order, so its lowest is its last.
fn lowest_offset(waiting: [List<Term>]) -> Offset? {
  waiting.filter_map(terms => terms.last()?.offset).min()
}

// Starts a window at the lowest byte that's still needed, and takes two terms from it for each
// lane.
fn Pass.fill_half(edit self, half: Int, edit waiting: [List<Term>]) {
  start = lowest_offset(waiting) else return
  @windows[half] = start
  for lane, edit terms in waiting {
    first_item = 2 * (half * half_lanes + lane)
    for item in first_item..first_item + 2 {
      term = terms.last() else break
      if term.offset >= start + window_size { break }
      @picks[item] = u8(term.offset - start)
      @negated_weights[item] = i8(-term.weight)
      _ = terms.pop()
    }
  }
}

// Where a shuffle is applied `count` times in a row. The first repeat's offsets are from `source`
// in the picture, and its bytes go to `target`. Each later one reads `step` bytes further on.
pub data Repeats { source: Offset, step: Offset, target: Offset, count: Size }

// Bytes that fall outside `out` are dropped. Up to 15 bytes of `out` after the last repeat may be
// overwritten too, so a line has to be filled from its start to its end.
pub simd fn Shuffle.apply(self, picture: [u8], repeats: Repeats, edit out: [u8]) {
  require repeats.source + max((repeats.count - 1) * repeats.step, 0) + @terms_end <= picture.size

  step = repeats.step
  var source = repeats.source, target = repeats.target, left = repeats.count
  while left > 0 {
    last = batch_size - 1
    if left >= batch_size
        and target >= 0
        and target + last * @size + lanes <= out.size
        and @fits(picture, source)
        and @fits(picture, source + last * step) {
      bytes = @blend<batch_size>(picture, source, step)
      for repeat in 0..batch_size { store(bytes[repeat], edit out, target + repeat * @size) }
      (source, target, left) =
        (source + batch_size * step, target + batch_size * @size, left - batch_size)
      continue
    }

    bytes = if @fits(picture, source) {
      @blend<1>(picture, source, 0)[0]
    } else {
      @blend_by_lane(picture, source)
    }

    if target >= 0 and target + lanes <= out.size {
      store(bytes, edit out, target)
    } else {
      (start, end) = (max(target, 0), min(target + @size, out.size))
      if start < end {
        out[start..end].copy_from(bytes[start - target..end - target])
      }
    }

    (source, target, left) = (source + step, target + @size, left - 1)
  }
}

inline fn Shuffle.fits(self, picture: [u8], source: Int) -> Bool {
  -@start <= source <= picture.size - @end
}

// Returns the bytes of `n` repeats. The weights add up to one, so no sum comes near the ends of an
// i16. The clamp and the wrapping are only there to match the instructions.
inline fn Shuffle.blend<n>(self, picture: [u8], source: Offset, step: Offset) -> [[u8; lanes]; n] {
  require @fits(picture, source), @fits(picture, source + (n - 1) * step)

  var sums = [[i16(full_weight / 2); lanes]; n]
  for pass in @passes {
    (low, high) = (source + pass.windows[0], source + pass.windows[1])
    for repeat in 0..n {
      var windows = [u8(0); 32], picked = [u8(0); 32]
      for k in 0..window_size { windows[k] = picture[low + repeat * step + k] }
      for k in 0..window_size { windows[window_size + k] = picture[high + repeat * step + k] }
      for k in 0..32 { picked[k] = windows[(k & 16) + Int(pass.picks[k] & 15)] }
      for k in 0..lanes {
        pair = i32(picked[2 * k]) * i32(pass.negated_weights[2 * k])
          + i32(picked[2 * k + 1]) * i32(pass.negated_weights[2 * k + 1])
        sums[repeat][k] = sums[repeat][k] -% i16(pair.clamp(-32_768, 32_767))
      }
    }
  }

  var bytes = [[u8(0); lanes]; n]
  for repeat in 0..n {
    for k in 0..lanes { bytes[repeat][k] = u8.wrap(sums[repeat][k] >> weight_bits) }
  }

  bytes
}

// Does the same as `blend` for a repeat whose windows would run past the end of the picture.
fn Shuffle.blend_by_lane(self, picture: [u8], source: Offset) -> [u8; lanes] {
  var sums = [full_weight / 2; lanes]
  for pass in @passes {
    for item, negated_weight in pass.negated_weights {
      if negated_weight == 0 { continue }
      at = source + pass.windows[item / window_size] + pass.picks[item]
      sums[item / 2] -= Int(negated_weight) * picture[at]
    }
  }

  var bytes = [u8(0); lanes]
  for lane, sum in sums { bytes[lane] = u8(sum >> weight_bits) }
  bytes
}

inline fn store(bytes: [u8; lanes], edit out: [u8], at: Int) {
  require 0 <= at, at + lanes <= out.size

  for k in 0..lanes { out[at + k] = bytes[k] }
}
