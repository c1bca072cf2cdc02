// Works out up to 32 bytes of panel data at once, with byte shuffles.
//
// A pass loads a window of the picture. A shuffle picks two of its bytes for each dot, and a
// multiply-add weighs them. With AVX-512 that's vpermb and vpmaddubsw. Dots with more sources, or
// sources farther apart, take more passes.
//
// This file says what a piece is. passes.stet lays out its passes, once, at setup. sweeps.stet runs
// them on each frame or update, and shaders.stet does that with curves.

part passes, sweeps, shaders, proofs/passes, proofs/sweeps, proofs/shaders

import ./blends { adds_up, blend, byte_at, weighted_sum }
import ./cells { Color }
import ./curves { Curves }
import ./kernels { full_weight, weight_bits }
import ./lookups { Lookup, Slot, curves_of, last_slot }

pub const lanes = 32
const items = 2 * lanes

// A distance in bytes. No picture comes near this range, which lets sums of them go unchecked.
pub type Offset = Int where -(1 << 50) <= it <= 1 << 50

// The sum of a few offsets.
pub type Place = Int where -(1 << 53) <= it <= 1 << 53

// One byte of the picture that goes into a dot. Its offset is from a place that the caller chooses.
// `color` says which curve gives the dot's level. It's left alone if there are no curves, so that
// dots of different colors can be repeats of each other.
pub data Term { offset: Offset, weight: Int, color: Color = :red }

// What a pass loads: `count` windows of `size` bytes, each for its own share of the lanes. `cost`
// is roughly how long the pass takes.
pub table Window | size: Int | count: Int | cost: Int {
  quarters       | 16        | 4          | 4
  single         | 64        | 1          | 4
  double         | 128       | 1          | 5
}

// Lane k uses items 2k and 2k + 1 of each array. The weights are negated, since an i8 can hold
// -128 but not 128.
type Pass { windows: [Offset; 4], picks: [u8; items], negated_weights: [i8; items] }

// Which loop runs a piece. Most dots draw on their own row, and on up to two pixels in the rows
// above and below. That's `three_rows`: four passes, of which the middle two share a window. With
// curves, such dots have no loop of their own.
type Form = blank | three_rows | other

// Makes `lanes` bytes of each repeat, from its byte `first` on. A repeat has `size` bytes, and its
// sources are `step` bytes on from the last one's. All the windows lie between the offsets `start`
// and `end`, so one test covers all of their loads. `terms` are what each lane has to add up.
// It has a `shader` if there are curves.
pub type Piece {
  pub readonly terms: ProofOnly<List<List<Term>>>,
  pub readonly first: Offset,
  pub readonly size: Offset,
  pub readonly step: Offset,
  window: Window,
  form: Form,
  passes: List<Pass>,
  start: Offset,
  end: Offset,
  shader: Box<Shader>?,
}
  where first >= 0,
    size > 0,
    form != :three_rows or passes.size == 4,
    every pass in passes {
      start <= pass.windows[0] <= end - window.size
        and start <= pass.windows[1] <= end - window.size
        and start <= pass.windows[2] <= end - window.size
        and start <= pass.windows[3] <= end - window.size
    }
  claim @terms.size == min(@size, lanes) and @first + @terms.size <= @size
  claim every terms in @terms { adds_up(terms) }
  claim every pass in @passes { pass.is_sound(@window) }
  claim @form != :blank or every terms in @terms { terms.size == 0 }
  claim @form != :three_rows or @passes[1].windows[0] == @passes[2].windows[0]
  claim @form != :three_rows or @shader is none
  claim if @shader is some(shader) { shader.is_for(@terms) }
  claim holds(@passes, @window, @terms)

pub spec fn Piece.curves(self) -> Curves? {
  if @shader is some(shader) { shader.lookup.curves } else { none }
}

// A repeat's size, where a piece starts in it, and the distance between repeats in the picture.
// That is 0 if there's never more than one.
pub data Spacing { first: Offset = 0, size: Offset, step: Offset }

// Takes the terms of each lane, in rising order.
internal fn Piece.new(
  terms_by_lane: [List<Term>],
  spacing: Spacing,
  window: Window,
  lookup: Frozen<Lookup>? = none,
) -> Piece {
  require terms_by_lane.size <= lanes
  proved require terms_by_lane.size == min(spacing.size, lanes)
  proved require spacing.first + terms_by_lane.size <= spacing.size
  proved require every terms in terms_by_lane { adds_up(terms) }
  claim result.terms == terms_by_lane and result.curves() == curves_of(lookup)
  claim result.first == spacing.first
    and result.size == spacing.size
    and result.step == spacing.step

  var passes = lay_out_passes(terms_by_lane, window)
  var form = if passes.is_empty() { Form.blank } else { Form.other }
  var start = 0, end = 0
  for pass in passes {
    for at in pass.windows { (start, end) = (min(start, at), max(end, at + window.size)) }
  }

  // One or two passes are quicker as they are, if they're repeated.
  if lookup is none
      and window is not :quarters
      and (passes.size > 2 or spacing.step == 0)
      and as_three_rows(passes) is some(arranged) {
    proof rearranging_keeps_terms(arranged, passes, window, terms_by_lane)
    (passes, form) = (arranged, :three_rows)
  }

  passes.shrink_to_fit()
  Spacing { first, size, step } = spacing
  shader = lookup.map(tables => Box.of(Shader.new(tables, terms_by_lane)))
  Piece {
    terms: proof_only(terms_by_lane),
    first,
    size,
    step,
    window,
    form,
    passes,
    start,
    end,
    shader,
  }
}

// Roughly how long a repeat takes. Packing and storing its bytes is like one more pass, and so
// is keeping its tables in memory.
pub fn Piece.cost(self) -> Int {
  @passes.size * @window.cost + (if @is_three_rows() { 4 } else { 8 })
}

pub fn Piece.is_three_rows(self) -> Bool { @form is :three_rows }
