// Runs a piece's passes along lines, on each frame or update.

part of pieces

// Each sum of levels starts at this, so that its byte is rounded to the nearest.
const half_weight = full_weight / 2

// How many repeats are worked on together, so that they share the loads of a pass's tables.
const batch_size = 4

// How many bytes ahead each buffer is prefetched. The processor's own guesses are poor when several
// rows are read at once.
const picture_lead = 6144
const out_lead = 2048

// Where a piece reads and writes, to make the same bytes of `count` lines. In the first line, those
// go from byte `target` of the output up to `end`, and the first repeat's offsets are from `source`
// in the picture. Each later line reads `source_pitch` bytes further on, and writes `target_pitch`
// bytes further on.
pub data Sweep {
  source: Place,
  target: Place where it >= 0,
  end: Place,
  count: Size = 1,
  source_pitch: Offset = 0,
  target_pitch: Offset where it >= 0 = 0,
}

// What's written past the end of one line mustn't reach the next.
pub spec fn Sweep.are_apart(self) -> Bool {
  @count == 1 or @target_pitch >= max(@end - @target, 0) + lanes
}

// Which line a byte of the output is in or after. One that's before them all counts with the first.
pub spec fn Sweep.line_of(self, at: Int) -> Int {
  if @count <= 1 or @target_pitch == 0 or at < @target {
    0
  } else {
    min((at - @target) / @target_pitch, @count - 1)
  }
}

// How far a byte of the output is from the start of that line.
pub spec fn Sweep.index_of(self, at: Int) -> Int { at - @target - @line_of(at) * @target_pitch }

// Where that line's offsets are from.
pub spec fn Sweep.source_of(self, at: Int) -> Int { @source + @line_of(at) * @source_pitch }

// Whether the piece makes this byte of a line that has `length` of them.
pub spec fn Piece.makes(self, length: Int, index: Int) -> Bool {
  0 <= index < length and @first <= index % @size < @first + @terms.size
}

pub spec fn Piece.byte(self, picture: [u8], source: Int, index: Int) -> Int {
  lane = index % @size - @first
  if not (0 <= lane < @terms.size) { return 0 }
  blend(@terms[lane], @curves(), picture, source + index / @size * @step)
}

// The piece has made its bytes of the first `done` lines. It has changed no other piece's, and
// nothing outside the lines but the 31 bytes after each.
pub spec fn Piece.has_done(
  self,
  picture: [u8],
  sweep: Sweep,
  done: Int,
  before: [u8],
  out: [u8],
) -> Bool {
  opaque
  length = sweep.end - sweep.target
  out.size == before.size and every at in 0..out.size {
    index = sweep.index_of(at)
    if @makes(length, index) {
      sweep.line_of(at) >= done or out[at] == @byte(picture, sweep.source_of(at), index)
    } else {
      out[at] == before[at] or (0 <= index and length <= index < length + 31)
    }
  }
}

// Up to 31 bytes after each line may be overwritten too, if `out` has them. `is_streaming` says
// that the bytes after these will be wanted soon, in both buffers.
internal inline fn Piece.apply(
  self,
  picture: [u8],
  sweep: Sweep,
  edit out: [u8],
  is_streaming: Bool,
) {
  proved require sweep.are_apart()
  claim @has_done(picture, sweep, sweep.count, old out, out)

  proof no_line_yet(self, picture, sweep, out)
  done = if @form is :three_rows and @window is :single {
    @three_rows<64>(picture, sweep, edit out, is_streaming)
  } else if @form is :three_rows and @window is :double {
    @three_rows<128>(picture, sweep, edit out, is_streaming)
  } else {
    0
  }

  for line in done..sweep.count {
    invariant @has_done(picture, sweep, line, old out, out)

    (source, shift) = (sweep.source + line * sweep.source_pitch, line * sweep.target_pitch)
    spec before = out
    @make_line(
      picture,
      source,
      edit out,
      sweep.target + shift + @first,
      sweep.end + shift,
      is_streaming,
    )

    proof next_line(self, picture, sweep, line, sweep.end + shift, old out, before, out)
  }
}

// Does a line that's blank, or no longer than one repeat, with less to set up than `apply` has.
// Returns false if it didn't. Most of an outline is such lines.
internal inline fn Piece.try_short(self, picture: [u8], sweep: Sweep, edit out: [u8]) -> Bool {
  proved require sweep.count == 1 and @size <= lanes
  claim if result { @has_done(picture, sweep, 1, old out, out) } else { out == old out }

  if sweep.end > out.size - lanes { return false }
  if @form is :blank {
    for to in sweep.target..sweep.end by lanes { store([0; lanes], edit out, to) }
    proof blank_line_is_done(self, picture, sweep, old out, out)
    return true
  }

  is_short = 0 < sweep.end - sweep.target <= @size
  if not (is_short
      and @form is :three_rows
      and @window is :single
      and @fits(picture, sweep.source)) {
    return false
  }

  var sums = [i16(half_weight); lanes]
  for at in 0..4 {
    spec before = sums
    @passes[at].weigh(@passes[at].gather<64>(picture, sweep.source), edit sums)
    proof next_pass(self, half_weight, at, picture, sweep.source, before, sums)
  }

  store(sums, edit out, sweep.target)
  true
}

// Returns how many of the lines it did, before one came too near the end of a buffer.
inline fn Piece.three_rows<width>(
  self,
  picture: [u8],
  sweep: Sweep,
  edit out: [u8],
  is_streaming: Bool,
) -> Int {
  require @form is :three_rows, @window.size == width
  proved require sweep.are_apart()
  claim 0 <= result <= sweep.count and @has_done(picture, sweep, result, old out, out)

  // For speed, these are copies that stay in registers, and the loop over them is written out, so
  // that the middle two share one load.
  var above = @passes[0], middle = @passes[1], rest = @passes[2], below = @passes[3]
  var source = sweep.source, target = sweep.target + @first, end = sweep.end
  for line in 0..sweep.count {
    invariant source == sweep.source + line * sweep.source_pitch
    invariant target == sweep.target + line * sweep.target_pitch + @first
    invariant end == sweep.end + line * sweep.target_pitch

    // A line that's left half done has spoiled nothing, so `make_line` can do it again.
    invariant @has_done(picture, sweep, line, old out, out)

    if end > out.size - lanes { return line }
    var from = source, to = target
    spec at_line = out
    spec var repeat = 0
    while to < end {
      invariant repeat >= 0 and from == source + repeat * @step and to == target + repeat * @size
      invariant @has_made(picture, source, target, end, to, at_line, out)

      proof next_line(self, picture, sweep, line, to, old out, at_line, out)
      if not @fits(picture, from) { return line }
      if is_streaming { @prefetch<width>(picture, from, out, to) }
      var sums = [i16(half_weight); lanes]
      spec sums0 = sums
      own_row = load<width>(picture, from + middle.windows[0])
      above.weigh(above.pick<width>(load<width>(picture, from + above.windows[0])), edit sums)
      proof next_pass(self, half_weight, 0, picture, from, sums0, sums)
      spec sums1 = sums
      middle.weigh(middle.pick<width>(own_row), edit sums)
      proof next_pass(self, half_weight, 1, picture, from, sums1, sums)
      spec sums2 = sums
      rest.weigh(rest.pick<width>(own_row), edit sums)
      proof next_pass(self, half_weight, 2, picture, from, sums2, sums)
      spec sums3 = sums
      below.weigh(below.pick<width>(load<width>(picture, from + below.windows[0])), edit sums)
      proof next_pass(self, half_weight, 3, picture, from, sums3, sums)
      spec before = out
      store(sums, edit out, to)
      proof {
        sums_are_stored(self, picture, from, sums, to, before, out)
        next_repeat(self, picture, source, target, end, repeat, at_line, before, out)
      }

      (from, to) = (from + @step, to + @size)
      spec repeat += 1
    }

    source += sweep.source_pitch
    (target, end) = (target + sweep.target_pitch, end + sweep.target_pitch)
  }

  sweep.count
}

// Does one line of any piece. Without curves, it gets the lines that `try_short` and `three_rows`
// don't do, and with curves, that's nearly every line. It's a `simd fn` of its own, since
// inlining it would slow those two down.
simd fn Piece.make_line(
  self,
  picture: [u8],
  source: Place,
  edit out: [u8],
  target: Size,
  end: Place,
  is_streaming: Bool,
) {
  claim @has_made(picture, source, target, end, end, old out, out)

  if @shader is some(shader) {
    return @shade(shader, picture, source, edit out, target, end)
  }

  match @window {
    :quarters => @any_form<16>(picture, source, edit out, target, end, is_streaming)
    :single => @any_form<64>(picture, source, edit out, target, end, is_streaming)
    :double => @any_form<128>(picture, source, edit out, target, end, is_streaming)
  }
}

inline fn Piece.any_form<width>(
  self,
  picture: [u8],
  source: Place,
  edit out: [u8],
  target: Size,
  end: Place,
  is_streaming: Bool,
) {
  require @window.size == width
  proved require @shader is none
  claim @has_made(picture, source, target, end, end, old out, out)

  (step, size, last) = (@step, @size, batch_size - 1)
  var from = source, to = target
  spec var made = 0

  // This loop is for speed, since a batch shares the loads of each pass's tables. The one after it
  // does the same for the repeats that are left, one at a time.
  while to + last * size < end
      and to + last * size <= out.size - lanes
      and @fits(picture, from)
      and @fits(picture, from + last * step) {
    invariant made >= 0 and from == source + made * step and to == target + made * size
    invariant @has_made(picture, source, target, end, to, old out, out)

    var sums = [[i16(half_weight); lanes]; batch_size]
    for at, pass in @passes {
      for repeat in 0..batch_size {
        invariant every other in 0..batch_size {
          @has_added(
            half_weight,
            if other < repeat { at + 1 } else { at },
            picture,
            from + other * step,
            sums[other],
          )
        }

        spec before = sums[repeat]
        pass.weigh(pass.gather<width>(picture, from + repeat * step), edit sums[repeat])
        proof next_pass(self, half_weight, at, picture, from + repeat * step, before, sums[repeat])
      }
    }

    for repeat in 0..batch_size {
      if is_streaming {
        @prefetch<width>(picture, from + repeat * step, out, to + repeat * size)
      }

      spec before = out
      store(sums[repeat], edit out, to + repeat * size)
      proof next_repeat(self, picture, source, target, end, made + repeat, old out, before, out)
    }

    (from, to) = (from + batch_size * step, to + batch_size * size)
    spec made += batch_size
  }

  while to < end {
    invariant made >= 0 and from == source + made * step and to == target + made * size
    invariant @has_made(picture, source, target, end, to, old out, out)

    if 0 <= to <= out.size - lanes and @fits(picture, from) {
      var sums = [i16(half_weight); lanes]
      for at, pass in @passes {
        invariant @has_added(half_weight, at, picture, from, sums)

        spec earlier = sums
        pass.weigh(pass.gather<width>(picture, from), edit sums)
        proof next_pass(self, half_weight, at, picture, from, earlier, sums)
      }

      store(sums, edit out, to)
    } else {
      @blend_by_lane(picture, from, edit out[to..min(to + lanes, end)])
    }

    (from, to) = (from + step, to + size)
    spec made += 1
  }
}

inline fn Piece.fits(self, picture: [u8], source: Int) -> Bool {
  -@start <= source <= picture.size - @end
}

inline fn Piece.prefetch<width>(self, picture: [u8], from: Int, out: [u8], to: Int) {
  picture.prefetch(from + @end + picture_lead)
  if width > 64 { picture.prefetch(from + @end + picture_lead + 64) }
  out.prefetch(to + out_lead)
}

// Returns two bytes of the picture for each lane.
inline fn Pass.gather<width>(self, picture: [u8], source: Int) -> [u8; items] {
  claim every item in 0..64 {
    if @picks[item] < width { result[item] == @picked(width, picture, source, item) }
  }

  if width > 16 {
    return @pick<width>(load<width>(picture, source + @windows[0]))
  }

  // The four loads are written out for speed. A loop over them is slightly slower with AVX2.
  var quarters = [u8(0); items]
  for k in 0..16 { quarters[k] = picture[source + @windows[0] + k] }
  for k in 0..16 { quarters[16 + k] = picture[source + @windows[1] + k] }
  for k in 0..16 { quarters[32 + k] = picture[source + @windows[2] + k] }
  for k in 0..16 { quarters[48 + k] = picture[source + @windows[3] + k] }
  @pick_in_quarters(quarters)
}

inline fn Pass.pick_in_quarters(self, quarters: [u8; items]) -> [u8; items] {
  claim every k in 0..64 {
    if @picks[k] < 16 { result[k] == quarters[k / 16 * 16 + @picks[k]] }
  }

  var picked = [u8(0); items]
  for k in 0..items { picked[k] = quarters[(k & 48) + Int(@picks[k] & 15)] }
  picked
}

inline fn load<width>(picture: [u8], at: Int) -> [u8; width] {
  require 0 <= at, at + width <= picture.size
  claim every k in 0..width { result[k] == picture[at + k] }

  var window = [u8(0); width]
  for k in 0..width { window[k] = picture[at + k] }
  window
}

inline fn Pass.pick<width>(self, window: [u8; width]) -> [u8; items] {
  claim every k in 0..64 {
    if @picks[k] < width { result[k] == window[@picks[k]] }
  }

  var picked = [u8(0); items]
  for k in 0..items { picked[k] = window[Int(@picks[k]) & (width - 1)] }
  picked
}

// A dot's weights add up to one, so no sum comes near the ends of an i16. The clamp and the
// wrapping are only there to match the instructions.
inline fn Pass.weigh(self, picked: [u8; items], edit sums: [i16; lanes]) {
  claim every k in 0..32 {
    pair = picked[2 * k] * Int(@negated_weights[2 * k])
      + picked[2 * k + 1] * Int(@negated_weights[2 * k + 1])
    if -32_768 <= pair <= 0 and (old sums)[k] - pair <= 32_767 { sums[k] == (old sums)[k] - pair }
  }

  for k in 0..lanes {
    pair = i32(picked[2 * k]) * i32(@negated_weights[2 * k])
      + i32(picked[2 * k + 1]) * i32(@negated_weights[2 * k + 1])
    sums[k] = sums[k] -% i16(pair.clamp(-32_768, 32_767))
  }
}

inline fn store(sums: [i16; lanes], edit out: [u8], at: Int) {
  require 0 <= at, at + lanes <= out.size
  claim is_stored(sums, at, old out, out)

  for k in 0..lanes { out[at + k] = u8.wrap(sums[k] >> weight_bits) }
}

// Does one repeat where a load or a store would run past the end of its buffer.
fn Piece.blend_by_lane(self, picture: [u8], source: Int, edit out: [u8]) {
  proved require out.size <= lanes and @shader is none
  claim every lane in 0..min(out.size, @terms.size) {
    out[lane] == blend(@terms[lane], @curves(), picture, source)
  }

  for lane, edit byte in out {
    sum = @weigh_lane(half_weight, picture, source, lane, level => level)
    byte = u8(sum >> weight_bits)
  }
}

// Adds one lane to `start`, without vectors. `value_of` says what a byte of the picture counts as.
inline fn Piece.weigh_lane(
  self,
  start: Int,
  picture: [u8],
  source: Place,
  lane: Int,
  value_of: pure fn(u8) -> u8,
) -> Int {
  spec values = picture.map(byte => value_of(byte))
  require 0 <= lane < lanes
  claim result == start + total(@passes, @window, values, source, lane)

  index = lane * @window.count / lanes
  var sum = start
  for passed, pass in @passes {
    invariant sum == start + total(@passes[..passed], @window, values, source, lane)

    spec before = sum
    for item in 2 * lane..2 * lane + 2 {
      invariant sum
        == before
          + (if item > 2 * lane { pass.product(@window, values, source, 2 * lane) } else { 0 })
          + (if item > 2 * lane + 1 {
            pass.product(@window, values, source, 2 * lane + 1)
          } else {
            0
          })

      if pass.negated_weights[item] == 0 { continue }
      at = source + pass.windows[index] + pass.picks[item]
      sum -= Int(pass.negated_weights[item]) * value_of(picture[at])
    }
  }

  sum
}
