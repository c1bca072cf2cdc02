// Works out up to 32 bytes of panel data at once, with byte shuffles.
//
// A pass loads a window of the picture. A shuffle picks two of its bytes for each dot, and a
// multiply-add weighs them. With AVX-512 that's vpermb and vpmaddubsw. Dots with more sources, or
// sources farther apart, take more passes.

part shaders, proofs/pieces, proofs/shaders

import ./blends { adds_up, blend, byte_at, weighted_sum }
import ./cells { Color }
import ./curves { Curves }
import ./kernels { full_weight, weight_bits }
import ./lookups { Lookup, Slot, curves_of, last_slot }

pub const lanes = 32
const items = 2 * lanes

// How many repeats are worked on together, so that they share the loads of a pass's tables.
const batch_size = 4

// How many bytes ahead each buffer is prefetched. The processor's own guesses are poor when several
// rows are read at once.
const picture_lead = 6144
const out_lead = 2048

// A distance in bytes. No picture comes near this range, which lets sums of them go unchecked.
pub type Offset = Int where -(1 << 50) <= it <= 1 << 50

// The sum of a few offsets.
pub type Place = Int where -(1 << 53) <= it <= 1 << 53

// One byte of the picture that goes into a dot. Its offset is from a place that the caller chooses.
// `color` says which curve gives the dot's level. It's left alone if there are no curves, so that
// dots of different colors can be repeats of each other.
pub data Term { offset: Offset, weight: Int, color: Color = :red }

// What a pass loads: `count` windows of `size` bytes, each for its own share of the lanes. `cost`
// is roughly how long the pass takes.
pub table Window | size: Int | count: Int | cost: Int {
  quarters       | 16        | 4          | 4
  single         | 64        | 1          | 4
  double         | 128       | 1          | 5
}

// Lane k uses items 2k and 2k + 1 of each array. The weights are negated, since an i8 can hold
// -128 but not 128.
type Pass { windows: [Offset; 4], picks: [u8; items], negated_weights: [i8; items] }

// Which loop runs a piece. Most dots draw on their own row, and on up to two pixels in the rows
// above and below. That's `three_rows`: four passes, of which the middle two share a window. With
// curves, such dots have no loop of their own.
type Form = blank | three_rows | other

// Makes `lanes` bytes of each repeat, from its byte `first` on. A repeat has `size` bytes, and its
// sources are `step` bytes on from the last one's. All the windows lie between the offsets `start`
// and `end`, so one test covers all of their loads. `terms` are what each lane has to add up.
// It has a `shader` if there are curves.
pub type Piece {
  pub readonly terms: ProofOnly<List<List<Term>>>,
  pub readonly first: Offset,
  pub readonly size: Offset,
  pub readonly step: Offset,
  window: Window,
  form: Form,
  passes: List<Pass>,
  start: Offset,
  end: Offset,
  shader: Box<Shader>?,
}
  where first >= 0,
    size > 0,
    form != :three_rows or passes.size == 4,
    every pass in passes {
      start <= pass.windows[0] <= end - window.size
        and start <= pass.windows[1] <= end - window.size
        and start <= pass.windows[2] <= end - window.size
        and start <= pass.windows[3] <= end - window.size
    }
  claim @terms.size == min(@size, lanes) and @first + @terms.size <= @size
  claim every terms in @terms { adds_up(terms) }
  claim every pass in @passes { pass.is_sound(@window) }
  claim @form != :blank or every terms in @terms { terms.size == 0 }
  claim @form != :three_rows or @passes[1].windows[0] == @passes[2].windows[0]
  claim @form != :three_rows or @shader is none
  claim if @shader is some(shader) { shader.is_for(@terms) }
  claim holds(@passes, @window, @terms)

pub spec fn Piece.curves(self) -> Curves? {
  if @shader is some(shader) { shader.lookup.curves } else { none }
}

// A repeat's size, where a piece starts in it, and the distance between repeats in the picture.
// That is 0 if there's never more than one.
pub data Spacing { first: Offset = 0, size: Offset, step: Offset }

// Takes the terms of each lane, in rising order.
internal fn Piece.new(
  terms_by_lane: [List<Term>],
  spacing: Spacing,
  window: Window,
  lookup: Frozen<Lookup>? = none,
) -> Piece {
  require terms_by_lane.size <= lanes
  proved require terms_by_lane.size == min(spacing.size, lanes)
  proved require spacing.first + terms_by_lane.size <= spacing.size
  proved require every terms in terms_by_lane { adds_up(terms) }
  claim result.terms == terms_by_lane and result.curves() == curves_of(lookup)
  claim result.first == spacing.first
    and result.size == spacing.size
    and result.step == spacing.step

  share_size = lanes / window.count
  var waiting = terms_by_lane.map(terms => terms[..]), passes = List<Pass>()
  while lowest_offset(waiting) is some(lowest) {
    invariant passes.size > 0 or waiting == terms_by_lane
    invariant every terms in waiting {
      every term in terms { term.weight > 0 }
    }

    invariant every pass in passes { pass.is_sound(window) }
    invariant every picture: List<u8> {
      every source: Int {
        every lane in 0..waiting.size {
          total(passes, window, picture, source, lane)
              + weighted_sum(waiting[lane], picture, source)
            == weighted_sum(terms_by_lane[lane], picture, source)
        }
      }
    }

    spec before = waiting
    var pass = Pass.blank(lowest)
    for index in 0..waiting.size.ceil_div(share_size) {
      invariant waiting.size == before.size and pass.is_sound(window)
      invariant every lane in 0..waiting.size {
        pass.took(window, lane, before[lane], waiting[lane])
      }

      edit share = waiting.chunk_up_to(index, share_size)
      start = lowest_offset(share) else continue

      // A window that still holds the lowest byte is kept, if moving it on would gain nothing.
      pass.windows[index] = if passes.last()?.windows[index] is some(last)
          and share.all(terms => terms.first_items(2).all(term => {
            term.offset < last + window.size or term.offset >= start + window.size
          })) {
        last
      } else {
        start
      }

      pass.fill(index, window, edit share)
    }

    prove every picture: List<u8> {
      every source: Int {
        every lane in 0..waiting.size {
          pass.share(window, picture, source, lane) + weighted_sum(waiting[lane], picture, source)
            == weighted_sum(before[lane], picture, source)
        }
      }
    } by {
      share_of_taken(pass, window, picture, source, lane, before[lane], waiting[lane])
    }

    passes.push(pass)
  }

  var start = 0, end = 0, form = if passes.is_empty() { Form.blank } else { Form.other }
  for pass in passes {
    for at in pass.windows { (start, end) = (min(start, at), max(end, at + window.size)) }
  }

  // One or two passes are quicker as they are, if they're repeated.
  if lookup is none
      and window is not :quarters
      and (passes.size > 2 or spacing.step == 0)
      and as_three_rows(passes) is some(arranged) {
    proof rearranging_keeps_terms(arranged, passes, window, terms_by_lane)
    (passes, form) = (arranged, :three_rows)
  }

  passes.shrink_to_fit()
  Spacing { first, size, step } = spacing
  shader = lookup.map(tables => Box.of(Shader.new(tables, terms_by_lane)))
  Piece {
    terms: proof_only(terms_by_lane),
    first,
    size,
    step,
    window,
    form,
    passes,
    start,
    end,
    shader,
  }
}

fn Pass.blank(window: Offset) -> Pass {
  Pass { windows: [window; 4], picks: [0; items], negated_weights: [0; items] }
}

fn lowest_offset(waiting: [[Term]]) -> Offset? {
  claim if result is none {
    every terms in waiting { terms.size == 0 }
  }

  var lowest: Offset? = none
  for terms in waiting {
    term = terms.first() else continue
    lowest = min(term.offset, lowest else term.offset)
  }

  lowest
}

// Takes two terms from one of the windows for each of its lanes.
fn Pass.fill(edit self, index: Int, window: Window, edit waiting: [[Term]]) {
  spec first = index * (32 / window.count)
  proved require 0 <= index < window.count and waiting.size <= 32 / window.count
  proved require @is_sound(window)
  proved require every terms in waiting {
    every term in terms { term.weight > 0 }
  }

  proved require every item in 0..64 { item < 2 * first or @negated_weights[item] == 0 }
  claim @is_sound(window) and @is_like_outside(old self, first, first + waiting.size)
  claim every lane in 0..waiting.size {
    @took(window, first + lane, (old waiting)[lane], waiting[lane])
  }

  start = @windows[index]
  for lane, edit terms in waiting {
    invariant @is_sound(window) and @is_like_outside(old self, first, first + lane)
    invariant every other in lane..waiting.size { waiting[other] == (old waiting)[other] }

    first_item = 2 * (index * lanes / window.count + lane)
    spec all = terms
    for item in first_item..first_item + 2 {
      invariant all.size - terms.size == item - first_item
        and @took(window, first + lane, all, terms)

      term = terms.first() else break
      if term.offset >= start + window.size { break }
      @picks[item] = u8(term.offset - start)
      @negated_weights[item] = i8(-term.weight)
      terms = terms[1..]
    }
  }
}

// Reorders and pads the passes into four whose middle two share a window.
fn as_three_rows(passes: [Pass]) -> List<Pass>? {
  claim if result is some(arranged) {
    arranged.size == 4 and arranged[1].windows[0] == arranged[2].windows[0]
  }

  claim if result is some(arranged) { is_rearranged(arranged, passes) }

  if not (1 <= passes.size <= 4) { return none }

  var others = copy passes
  for at in 1..passes.size {
    if passes[at - 1].windows[0] != passes[at].windows[0] { continue }
    others.remove_range(at - 1, at + 1)
    others.grow_to(2, Pass.blank(passes[at].windows[0]))
    proof pairing_rearranges(passes, at, others, Pass.blank(passes[at].windows[0]))
    return [others[0], passes[at - 1], passes[at], others[1]]
  }

  if passes.size == 4 { return none }
  blank = Pass.blank(passes[0].windows[0])
  others.insert(1, blank)
  others.grow_to(4, blank)
  proof padding_rearranges(passes, others, blank)
  [others[2], others[0], others[1], others[3]]
}

// Roughly how long a repeat takes. Packing and storing its bytes is like one more pass, and so
// is keeping its tables in memory.
pub fn Piece.cost(self) -> Int {
  @passes.size * @window.cost + (if @is_three_rows() { 4 } else { 8 })
}

pub fn Piece.is_three_rows(self) -> Bool { @form is :three_rows }

// Some lines that are converted alike. The first goes from byte `target` of the output up to `end`,
// and its first repeat's offsets are from `source` in the picture. Each later one reads
// `source_pitch` bytes further on, and writes `target_pitch` bytes further on.
pub data Lines {
  source: Place,
  target: Place where it >= 0,
  end: Place,
  count: Size = 1,
  source_pitch: Offset = 0,
  target_pitch: Offset where it >= 0 = 0,
}

// What's written past the end of one line mustn't reach the next.
pub spec fn Lines.are_apart(self) -> Bool {
  @count == 1 or @target_pitch >= max(@end - @target, 0) + lanes
}

// Which line a byte of the output is in or after. One that's before them all counts with the first.
pub spec fn Lines.line_of(self, at: Int) -> Int {
  if @count <= 1 or @target_pitch == 0 or at < @target {
    0
  } else {
    min((at - @target) / @target_pitch, @count - 1)
  }
}

// How far a byte of the output is from the start of that line.
pub spec fn Lines.index_of(self, at: Int) -> Int { at - @target - @line_of(at) * @target_pitch }

// Where that line's offsets are from.
pub spec fn Lines.source_of(self, at: Int) -> Int { @source + @line_of(at) * @source_pitch }

// Whether the piece makes this byte of a line that has `length` of them.
pub spec fn Piece.makes(self, length: Int, index: Int) -> Bool {
  0 <= index < length and @first <= index % @size < @first + @terms.size
}

pub spec fn Piece.byte(self, picture: [u8], source: Int, index: Int) -> Int {
  lane = index % @size - @first
  if not (0 <= lane < @terms.size) { return 0 }
  blend(@terms[lane], @curves(), picture, source + index / @size * @step)
}

// The piece has made its bytes of the first `done` lines. It has changed no other piece's, and
// nothing outside the lines but the 31 bytes after each.
pub spec fn Piece.has_done(
  self,
  picture: [u8],
  lines: Lines,
  done: Int,
  before: [u8],
  out: [u8],
) -> Bool {
  opaque
  length = lines.end - lines.target
  out.size == before.size and every at in 0..out.size {
    index = lines.index_of(at)
    if @makes(length, index) {
      lines.line_of(at) >= done or out[at] == @byte(picture, lines.source_of(at), index)
    } else {
      out[at] == before[at] or (0 <= index and length <= index < length + 31)
    }
  }
}

// Up to 31 bytes after each line may be overwritten too, if `out` has them. `is_streaming` says
// that the bytes after these will be wanted soon, in both buffers.
internal inline fn Piece.apply(
  self,
  picture: [u8],
  lines: Lines,
  edit out: [u8],
  is_streaming: Bool,
) {
  proved require lines.are_apart()
  claim @has_done(picture, lines, lines.count, old out, out)

  proof no_line_yet(self, picture, lines, out)
  done = if @form is :three_rows and @window is :single {
    @three_rows<64>(picture, lines, edit out, is_streaming)
  } else if @form is :three_rows and @window is :double {
    @three_rows<128>(picture, lines, edit out, is_streaming)
  } else {
    0
  }

  for line in done..lines.count {
    invariant @has_done(picture, lines, line, old out, out)

    (source, shift) = (lines.source + line * lines.source_pitch, line * lines.target_pitch)
    spec before = out
    @finish(
      picture,
      source,
      edit out,
      lines.target + shift + @first,
      lines.end + shift,
      is_streaming,
    )

    proof next_line(self, picture, lines, line, lines.end + shift, old out, before, out)
  }
}

// Does a line that's blank, or no longer than one repeat, with less to set up than `apply` has.
// Returns false if it didn't. Most of an outline is such lines.
internal inline fn Piece.try_short(self, picture: [u8], line: Lines, edit out: [u8]) -> Bool {
  proved require line.count == 1 and @size <= lanes
  claim if result { @has_done(picture, line, 1, old out, out) } else { out == old out }

  if line.end > out.size - lanes { return false }
  if @form is :blank {
    for to in line.target..line.end by lanes { store([0; lanes], edit out, to) }
    proof blank_line_is_done(self, picture, line, old out, out)
    return true
  }

  is_short = 0 < line.end - line.target <= @size
  if not (is_short
      and @form is :three_rows
      and @window is :single
      and @fits(picture, line.source)) {
    return false
  }

  var sums = [i16(full_weight / 2); lanes]
  for at in 0..4 {
    spec before = sums
    @passes[at].weigh(@passes[at].gather<64>(picture, line.source), edit sums)
    proof next_pass(self, at, picture, line.source, before, sums)
  }

  store(sums, edit out, line.target)
  true
}

// Returns how many of the lines it did, before one came too near the end of a buffer.
inline fn Piece.three_rows<width>(
  self,
  picture: [u8],
  lines: Lines,
  edit out: [u8],
  is_streaming: Bool,
) -> Int {
  require @form is :three_rows, @window.size == width
  proved require lines.are_apart()
  claim 0 <= result <= lines.count and @has_done(picture, lines, result, old out, out)

  // These are copies, so that they stay in registers.
  var above = @passes[0], middle = @passes[1], rest = @passes[2], below = @passes[3]
  var source = lines.source, target = lines.target + @first, end = lines.end
  for line in 0..lines.count {
    invariant source == lines.source + line * lines.source_pitch
    invariant target == lines.target + line * lines.target_pitch + @first
    invariant end == lines.end + line * lines.target_pitch

    // A line that's left half done has spoiled nothing, so `finish` can do it again.
    invariant @has_done(picture, lines, line, old out, out)

    if end > out.size - lanes { return line }
    var from = source, to = target
    spec at_line = out
    spec var repeat = 0
    while to < end {
      invariant repeat >= 0 and from == source + repeat * @step and to == target + repeat * @size
      invariant @has_made(picture, source, target, end, to, at_line, out)

      proof next_line(self, picture, lines, line, to, old out, at_line, out)
      if not @fits(picture, from) { return line }
      if is_streaming { @prefetch<width>(picture, from, out, to) }
      var sums = [i16(full_weight / 2); lanes]
      spec sums0 = sums
      own_row = load<width>(picture, from + middle.windows[0])
      above.weigh(above.pick<width>(load<width>(picture, from + above.windows[0])), edit sums)
      proof next_pass(self, 0, picture, from, sums0, sums)
      spec sums1 = sums
      middle.weigh(middle.pick<width>(own_row), edit sums)
      proof next_pass(self, 1, picture, from, sums1, sums)
      spec sums2 = sums
      rest.weigh(rest.pick<width>(own_row), edit sums)
      proof next_pass(self, 2, picture, from, sums2, sums)
      spec sums3 = sums
      below.weigh(below.pick<width>(load<width>(picture, from + below.windows[0])), edit sums)
      proof next_pass(self, 3, picture, from, sums3, sums)
      spec before = out
      store(sums, edit out, to)
      proof {
        sums_are_stored(self, picture, from, sums, to, before, out)
        next_repeat(self, picture, source, target, end, repeat, at_line, before, out)
      }

      (from, to) = (from + @step, to + @size)
      spec repeat += 1
    }

    source += lines.source_pitch
    (target, end) = (target + lines.target_pitch, end + lines.target_pitch)
  }

  lines.count
}

// Does a line that the quick loops leave. It's a `simd fn` of its own, since inlining it would
// slow those down.
simd fn Piece.finish(
  self,
  picture: [u8],
  source: Place,
  edit out: [u8],
  target: Size,
  end: Place,
  is_streaming: Bool,
) {
  claim @has_made(picture, source, target, end, end, old out, out)

  if @shader is some(shader) {
    return @shade(shader, picture, source, edit out, target, end)
  }

  match @window {
    :quarters => @any_form<16>(picture, source, edit out, target, end, is_streaming)
    :single => @any_form<64>(picture, source, edit out, target, end, is_streaming)
    :double => @any_form<128>(picture, source, edit out, target, end, is_streaming)
  }
}

inline fn Piece.any_form<width>(
  self,
  picture: [u8],
  source: Place,
  edit out: [u8],
  target: Size,
  end: Place,
  is_streaming: Bool,
) {
  require @window.size == width
  proved require @shader is none
  claim @has_made(picture, source, target, end, end, old out, out)

  (step, size, last) = (@step, @size, batch_size - 1)
  var from = source, to = target
  spec var made = 0
  while to + last * size < end
      and to + last * size <= out.size - lanes
      and @fits(picture, from)
      and @fits(picture, from + last * step) {
    invariant made >= 0 and from == source + made * step and to == target + made * size
    invariant @has_made(picture, source, target, end, to, old out, out)

    var sums = [[i16(full_weight / 2); lanes]; batch_size]
    for at, pass in @passes {
      for repeat in 0..batch_size {
        invariant every other in 0..batch_size {
          @has_added(
            if other < repeat { at + 1 } else { at },
            picture,
            from + other * step,
            sums[other],
          )
        }

        spec before = sums[repeat]
        pass.weigh(pass.gather<width>(picture, from + repeat * step), edit sums[repeat])
        proof next_pass(self, at, picture, from + repeat * step, before, sums[repeat])
      }
    }

    for repeat in 0..batch_size {
      if is_streaming {
        @prefetch<width>(picture, from + repeat * step, out, to + repeat * size)
      }

      spec before = out
      store(sums[repeat], edit out, to + repeat * size)
      proof next_repeat(self, picture, source, target, end, made + repeat, old out, before, out)
    }

    (from, to) = (from + batch_size * step, to + batch_size * size)
    spec made += batch_size
  }

  while to < end {
    invariant made >= 0 and from == source + made * step and to == target + made * size
    invariant @has_made(picture, source, target, end, to, old out, out)

    if 0 <= to <= out.size - lanes and @fits(picture, from) {
      var sums = [i16(full_weight / 2); lanes]
      for at, pass in @passes {
        invariant @has_added(at, picture, from, sums)

        spec earlier = sums
        pass.weigh(pass.gather<width>(picture, from), edit sums)
        proof next_pass(self, at, picture, from, earlier, sums)
      }

      store(sums, edit out, to)
    } else {
      @blend_by_lane(picture, from, edit out[to..min(to + lanes, end)])
    }

    (from, to) = (from + step, to + size)
    spec made += 1
  }
}

inline fn Piece.fits(self, picture: [u8], source: Int) -> Bool {
  -@start <= source <= picture.size - @end
}

inline fn Piece.prefetch<width>(self, picture: [u8], from: Int, out: [u8], to: Int) {
  picture.prefetch(from + @end + picture_lead)
  if width > 64 { picture.prefetch(from + @end + picture_lead + 64) }
  out.prefetch(to + out_lead)
}

// Returns two bytes of the picture for each lane.
inline fn Pass.gather<width>(self, picture: [u8], source: Int) -> [u8; items] {
  claim every item in 0..64 {
    if @picks[item] < width { result[item] == @picked(width, picture, source, item) }
  }

  if width > 16 {
    return @pick<width>(load<width>(picture, source + @windows[0]))
  }

  var quarters = [u8(0); items]
  for k in 0..16 { quarters[k] = picture[source + @windows[0] + k] }
  for k in 0..16 { quarters[16 + k] = picture[source + @windows[1] + k] }
  for k in 0..16 { quarters[32 + k] = picture[source + @windows[2] + k] }
  for k in 0..16 { quarters[48 + k] = picture[source + @windows[3] + k] }
  @pick_in_quarters(quarters)
}

inline fn Pass.pick_in_quarters(self, quarters: [u8; items]) -> [u8; items] {
  claim every k in 0..64 {
    if @picks[k] < 16 { result[k] == quarters[k / 16 * 16 + @picks[k]] }
  }

  var picked = [u8(0); items]
  for k in 0..items { picked[k] = quarters[(k & 48) + Int(@picks[k] & 15)] }
  picked
}

inline fn load<width>(picture: [u8], at: Int) -> [u8; width] {
  require 0 <= at, at + width <= picture.size
  claim every k in 0..width { result[k] == picture[at + k] }

  var window = [u8(0); width]
  for k in 0..width { window[k] = picture[at + k] }
  window
}

inline fn Pass.pick<width>(self, window: [u8; width]) -> [u8; items] {
  claim every k in 0..64 {
    if @picks[k] < width { result[k] == window[@picks[k]] }
  }

  var picked = [u8(0); items]
  for k in 0..items { picked[k] = window[Int(@picks[k]) & (width - 1)] }
  picked
}

// A dot's weights add up to one, so no sum comes near the ends of an i16. The clamp and the
// wrapping are only there to match the instructions.
inline fn Pass.weigh(self, picked: [u8; items], edit sums: [i16; lanes]) {
  claim every k in 0..32 {
    pair = picked[2 * k] * Int(@negated_weights[2 * k])
      + picked[2 * k + 1] * Int(@negated_weights[2 * k + 1])
    if -32_768 <= pair <= 0 and (old sums)[k] - pair <= 32_767 { sums[k] == (old sums)[k] - pair }
  }

  for k in 0..lanes {
    pair = i32(picked[2 * k]) * i32(@negated_weights[2 * k])
      + i32(picked[2 * k + 1]) * i32(@negated_weights[2 * k + 1])
    sums[k] = sums[k] -% i16(pair.clamp(-32_768, 32_767))
  }
}

inline fn store(sums: [i16; lanes], edit out: [u8], at: Int) {
  require 0 <= at, at + lanes <= out.size
  claim is_stored(sums, at, old out, out)

  for k in 0..lanes { out[at + k] = u8.wrap(sums[k] >> weight_bits) }
}

// Does one repeat where a load or a store would run past the end of its buffer.
fn Piece.blend_by_lane(self, picture: [u8], source: Int, edit out: [u8]) {
  proved require out.size <= lanes and @shader is none
  claim every lane in 0..min(out.size, @terms.size) {
    out[lane] == blend(@terms[lane], @curves(), picture, source)
  }

  for lane, edit byte in out {
    index = lane * @window.count / lanes
    var sum = full_weight / 2
    for passed, pass in @passes {
      invariant sum == 64 + total(@passes[..passed], @window, picture, source, lane)

      spec before = sum
      proof unfold pass.share(@window, picture, source, lane)
      for item in 2 * lane..2 * lane + 2 {
        invariant sum
          == before
            + (if item > 2 * lane { pass.product(@window, picture, source, 2 * lane) } else { 0 })
            + (if item > 2 * lane + 1 {
              pass.product(@window, picture, source, 2 * lane + 1)
            } else {
              0
            })

        if pass.negated_weights[item] == 0 { continue }
        at = source + pass.windows[index] + pass.picks[item]
        sum -= Int(pass.negated_weights[item]) * picture[at]
      }
    }

    byte = u8(sum >> weight_bits)
  }
}
