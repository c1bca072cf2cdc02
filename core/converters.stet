// Runs a plan on pictures. Only this part depends on which vectors the shuffles are laid out for.

part proofs/converters

import parallel
import ./blends { adds_up }
import ./curves { Curves }
import ./formats { Raster }
import ./lookups { Lookup, curves_of }
import ./pieces { Sweep, Term }
import ./plans { PlacedDot, Plan }
import ./regions { Interval, Region }
import ./routes { Block, Lane, Position, Spot }
import ./shuffles { Shuffle, Vectors }
import ./updates { Damage, Strip, any_has, any_span_has, is_like_first }

// How many bytes of a strip are made before they're copied out, so that they stay in the cache.
const scratch_size = 8192

// `shuffles` has one for each of the plan's blocks.
pub type Converter { pub readonly plan: Plan, vectors: Vectors, shuffles: List<Shuffle> }
  claim @shuffles.size == @plan.blocks.size
  claim every at, shuffle in @shuffles { is_for(shuffle, @plan, @plan.blocks[at]) }

pub fn Converter.new(take plan: Plan, vectors: Vectors) -> Converter {
  claim identical(result.plan, plan)

  lookup = plan.curves.map(curves => Frozen.of(Lookup.new(curves)))
  var shuffles = List<Shuffle>()
  for block in plan.blocks { shuffles.push(shuffle_for(plan, block, vectors, lookup)) }
  Converter { plan, vectors, shuffles }
}

// Returns a converter for the same pictures, with no padding after their rows.
pub fn Converter.without_padding(take self) -> Converter {
  claim result.plan.is_like(@plan)
  claim result.plan.raster.row_size == @plan.layout.outline.width * @plan.raster.format.pixel_size

  if @plan.raster.row_size == @plan.raster.offset(@plan.layout.outline.width, 0) { return self }
  Converter.new(@plan.without_padding(), @vectors)
}

fn shuffle_for(plan: Plan, block: Block, vectors: Vectors, lookup: Frozen<Lookup>?) -> Shuffle {
  proved require curves_of(lookup) == plan.curves
  claim is_for(result, plan, block)

  cell = block.lanes.map(lane => terms_of(plan, lane))
  Shuffle.new(cell, plan.raster.offset(block.step, 0), block.max_count, vectors, lookup)
}

fn terms_of(plan: Plan, lane: Lane) -> List<Term> {
  claim are_terms_of(result, plan, lane) and adds_up(result)

  kernel = lane.kernel else return []
  color = plan.layout.cell.dots[lane.site.dot].color
  channel = plan.raster.format.channel(color)
  plan.kernels[kernel].taps.map(tap => Term {
    offset: plan.raster.offset(lane.site.x + tap.dx, lane.site.y + tap.dy) + channel,
    weight: tap.weight,
    color: if plan.curves is none { :red } else { color },
  })
}

// Fills all of `data`.
pub fn Converter.convert(self, picture: [u8], edit data: [u8]) {
  require picture.size >= @plan.pixels_end, data.size == @plan.data_size
  claim every at in 0..data.size { data[at] == @plan.byte(picture, at) }

  @convert_lines(picture, 0, @plan.lines.size, 0, edit data)
}

// Does the same on several cores, in parts of about `part_size` bytes.
pub fn Converter.convert_in_parts(self, picture: [u8], part_size: Size, edit data: [u8]) {
  require picture.size >= @plan.pixels_end, data.size == @plan.data_size, part_size > 0
  claim every at in 0..data.size { data[at] == @plan.byte(picture, at) }

  count = @plan.data_size.ceil_div(part_size)
  firsts = List.filled_by(
    count + 1,
    part => @plan.lines.partition_point(line => line.start < part * part_size),
  )
  bounds = firsts.map(first => @plan.lines.get(first)?.start else @plan.data_size)
  prove bounds[0] == 0 and bounds[count] == data.size
  parallel.parts(edit data, bounds, (part, edit out) => {
    // Each part has whole lines, and what a shuffle writes past a line stays inside the part.
    invariant every at in 0..data.size { at >= bounds[part] or data[at] == @plan.byte(picture, at) }

    @convert_lines(picture, firsts[part], firsts[part + 1], bounds[part], edit out)
  })
}

// Converts the lines from `first` up to `end`. `out` is their part of the panel data, which begins
// at byte `start`.
simd fn Converter.convert_lines(
  self,
  picture: [u8],
  first: Size,
  end: Size,
  start: Position,
  edit out: [u8],
) {
  proved require start == @plan.start_of(first)
  claim is_right_until(@plan, picture, start, @plan.start_of(end), out)

  for done, line in @plan.lines[first..end] {
    invariant is_right_until(@plan, picture, start, @plan.start_of(first + done), out)

    row = Int(line.top) * @plan.raster.row_size
    at: Position = line.start - start
    runs = @plan.routes[line.route].runs
    for index, run in runs {
      invariant is_right_until(
        @plan,
        picture,
        start,
        line.start + (if index == 0 { 0 } else { runs[index - 1].end }),
        out,
      )

      sweep = Sweep { source: row + run.source, target: at + run.at, end: at + run.end }
      spec before = out
      proof run_fits_shuffle(self, first + done, index)
      @shuffles[run.block].apply(picture, sweep, edit out, is_streaming: true)
      proof next_run(self, first + done, index, picture, sweep, start, before, out)
    }
  }
}

// Converts the spans that a change affects, and leaves the rest of `data` as it is.
pub inline fn Converter.update(self, picture: [u8], changed: Region, edit data: [u8]) -> Damage {
  require changed.rows.start >= 0, data.size == @plan.data_size
  claim result.covers(@plan, changed)
  claim every at in 0..data.size {
    data[at]
      == if any_span_has(result.spans, at) { @plan.byte(picture, at) } else { (old data)[at] }
  }

  damage = updates.find_damage(@plan, changed)
  @repair(picture, damage.strips, edit data)
  damage
}

simd fn Converter.repair(self, picture: [u8], strips: [Strip], edit data: [u8]) {
  proved require every strip in strips { strip.is_sound(@plan) }
  claim every at in 0..data.size {
    data[at] == if any_has(strips, @plan, at) { @plan.byte(picture, at) } else { (old data)[at] }
  }

  var scratch = List<u8>()
  for strip in strips { @repair_strip(picture, strip, edit scratch, edit data) }
}

// A shuffle starts at a cell's first byte, and may write past its last, so the lines are made in
// `scratch` and then copied.
inline fn Converter.repair_strip(
  self,
  picture: [u8],
  strip: Strip,
  edit scratch: List<u8>,
  edit data: [u8],
) {
  proved require strip.is_sound(@plan)
  claim is_repaired(@plan, picture, strip, strip.count, old data, data)

  margin = @plan.largest_block
  size = strip.bytes.end - strip.bytes.start
  pitch = margin + size + pieces.lanes
  batch = if strip.count * pitch <= scratch_size {
    strip.count
  } else {
    max(scratch_size / pitch, 1)
  }

  scratch.grow_to(batch * pitch, 0)
  proof updates.strip_starts_empty(strip, @plan)
  for done in 0..strip.count by batch {
    invariant is_repaired(@plan, picture, strip, min(done, strip.count), old data, data)

    (first_line, count) = (strip.first + done * @plan.lines_per_row, min(batch, strip.count - done))
    proof strip_has_line(@plan, strip, done)
    @make_lines(picture, first_line, count, strip.bytes, pitch, edit scratch)
    for index in 0..count {
      at = @plan.origin_of(first_line + index * @plan.lines_per_row) + strip.bytes.start
      spec before = data
      data[at..at + size].copy_from(scratch[index * pitch + margin..][..size])
      proof next_copy(@plan, picture, strip, done, count, index, scratch, old data, before, data)
    }
  }
}

// Makes `bytes` of `count` lines that are all like `first_line`, `pitch` apart in `scratch`. Each
// has room for a block before it.
inline fn Converter.make_lines(
  self,
  picture: [u8],
  first_line: Int,
  count: Size,
  bytes: Interval,
  pitch: Int,
  edit scratch: [u8],
) {
  spec made = Batch { first_line, count, bytes }
  proved require made.fits(@plan) and pitch == made.pitch(@plan)
  claim made.is_in(scratch, @plan, picture, @plan.route_of(first_line).size)

  margin = @plan.largest_block
  line = @plan.lines[first_line]
  route = @plan.routes[line.route]
  Interval { start, end } = bytes.moved(route.origin)
  proof plans.line_fits(@plan, first_line)
  for index in route.runs.partition_point(run => run.end <= start)..route.runs.size {
    invariant made.is_in(
      scratch,
      @plan,
      picture,
      if index == 0 { 0 } else { route.runs[index - 1].end },
    )

    run = route.runs[index]
    if end <= run.at { break }

    size = @plan.blocks[run.block].lanes.size
    skipped = max(start - run.at, 0) / size
    sweep = Sweep {
      source: @plan.raster.offset(run.x + skipped * route.step, line.top),
      target: margin + run.at + skipped * size - start,
      end: margin + min(end, run.end) - start,
      count,
      source_pitch: @plan.raster.offset(0, @plan.layout.cell.height),
      target_pitch: pitch,
    }

    spec before = scratch
    proof run_fits_shuffle(self, first_line, index)
    @shuffles[run.block].apply(picture, sweep, edit scratch, is_streaming: false)
    proof next_run_of_batch(self, made, index, skipped, picture, sweep, before, scratch)
  }
}
