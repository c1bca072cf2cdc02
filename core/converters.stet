// Runs a plan on pictures. Only this part depends on which vectors the shuffles are laid out for.

part proofs/converters

import parallel
import ./blends { adds_up }
import ./formats { Raster }
import ./kernels { Tap }
import ./pieces { Lines, Term }
import ./plans { PlacedDot, Plan }
import ./regions { Interval }
import ./routes { Block, Lane, Position, Spot }
import ./shuffles { Shuffle, Vectors }
import ./updates { Strip }

// How many bytes of a strip are made before they're copied out, so that they stay in the cache.
const scratch_size = 8192

// `shuffles` has one for each of the plan's blocks.
pub type Converter { pub readonly plan: Plan, shuffles: List<Shuffle> }
  claim @shuffles.size == @plan.blocks.size
  claim every at, shuffle in @shuffles { is_for(shuffle, @plan, @plan.blocks[at]) }

pub fn Converter.new(take plan: Plan, vectors: Vectors) -> Converter {
  claim identical(result.plan, plan)

  var shuffles = List<Shuffle>()
  for block in plan.blocks { shuffles.push(shuffle_for(plan, block, vectors)) }
  Converter { plan, shuffles }
}

fn shuffle_for(plan: Plan, block: Block, vectors: Vectors) -> Shuffle {
  claim is_for(result, plan, block)

  cell = block.lanes.map(lane => terms_of(plan, lane))
  Shuffle.new(cell, plan.raster.offset(block.step, 0), block.max_count, vectors)
}

fn terms_of(plan: Plan, lane: Lane) -> List<Term> {
  claim are_terms_of(result, plan, lane) and adds_up(result)

  kernel = lane.kernel else return []
  channel = plan.raster.format.channel(plan.layout.cell.dots[lane.site.dot].color)
  taps = plan.kernels[kernel].taps
  terms = taps.map(tap => Term {
    offset: plan.raster.offset(lane.site.x + tap.dx, lane.site.y + tap.dy) + channel,
    weight: tap.weight,
  })

  proof same_weights(terms, taps)
  terms
}

// Fills all of `data`.
pub fn Converter.convert(self, picture: [u8], edit data: [u8]) {
  require picture.size >= @plan.pixels_end, data.size == @plan.data_size
  claim every at in 0..data.size { data[at] == @plan.byte(picture, at) }

  proof plans.lines_are_in_order(@plan, 0, 0)
  @convert_lines(picture, 0, @plan.lines.size, 0, edit data)
}

// Does the same on several cores, in parts of about `part_size` bytes.
pub fn Converter.convert_in_parts(self, picture: [u8], part_size: Size, edit data: [u8]) {
  require picture.size >= @plan.pixels_end, data.size == @plan.data_size, part_size > 0
  claim every at in 0..data.size { data[at] == @plan.byte(picture, at) }

  count = @plan.data_size.ceil_div(part_size)
  firsts = List.filled_by(
    count + 1,
    part => @plan.lines.partition_point(line => line.start < part * part_size),
  )
  bounds = firsts.map(first => @plan.lines.get(first)?.start else @plan.data_size)
  prove every part in 0..=count { bounds[part] == @plan.start_of(firsts[part]) }
  proof plans.lines_are_in_order(@plan, 0, 0)
  prove bounds[0] == 0 and bounds[count] == data.size
  parallel.parts(edit data, bounds, (part, edit out) => {
    invariant every at in 0..data.size { at >= bounds[part] or data[at] == @plan.byte(picture, at) }

    @convert_lines(picture, firsts[part], firsts[part + 1], bounds[part], edit out)
  })
}

// Converts the lines from `first` up to `end`. `out` is their part of the panel data, which begins
// at byte `start`.
simd fn Converter.convert_lines(
  self,
  picture: [u8],
  first: Size,
  end: Size,
  start: Position,
  edit out: [u8],
) {
  proved require start == @plan.start_of(first)
  claim is_right_until(@plan, picture, start, @plan.start_of(end), out)

  for done, line in @plan.lines[first..end] {
    invariant is_right_until(@plan, picture, start, @plan.start_of(first + done), out)

    proof plans.line_fits(@plan, first + done)
    row = Int(line.top) * @plan.raster.row_size
    at: Position = line.start - start
    runs = @plan.routes[line.route].runs
    for index, run in runs {
      invariant is_right_until(
        @plan,
        picture,
        start,
        line.start + (if index == 0 { 0 } else { runs[index - 1].end }),
        out,
      )

      cells = Lines { source: row + run.source, target: at + run.at, end: at + run.end }
      spec before = out
      proof run_fits_shuffle(self, first + done, index)
      @shuffles[run.block].apply(picture, cells, edit out, is_streaming: true)
      proof next_run(self, first + done, index, picture, cells, start, before, out)
    }
  }
}

// Converts the strips, and leaves the rest of `data` as it is. A shuffle starts at a cell's first
// byte, and may write past its last, so they're made in scratch lines and then copied.
pub simd fn Converter.repair(self, picture: [u8], strips: [Strip], edit data: [u8]) {
  plan = @plan
  margin = plan.largest_block
  var scratch = List<u8>()
  for strip in strips {
    size = strip.bytes.end - strip.bytes.start
    pitch = margin + size + pieces.lanes
    batch = if strip.count * pitch <= scratch_size {
      strip.count
    } else {
      max(scratch_size / pitch, 1)
    }

    scratch.grow_to(batch * pitch, 0)
    for done in 0..strip.count by batch {
      (first_line, count) =
        (strip.first + done * plan.lines_per_row, min(batch, strip.count - done))
      line = plan.lines[first_line]
      route = plan.routes[line.route]
      Interval { start, end } = strip.bytes.moved(route.origin)
      for run in route.runs {
        if run.end <= start or end <= run.at { continue }
        block = plan.blocks[run.block]
        skipped = max(start - run.at, 0) / block.lanes.size
        lines = Lines {
          source: plan.raster.offset(run.x + skipped * route.step, line.top),
          target: margin + run.at + skipped * block.lanes.size - start,
          end: margin + min(end, run.end) - start,
          count,
          source_pitch: plan.raster.offset(0, plan.cell_height),
          target_pitch: pitch,
        }

        @shuffles[run.block].apply(picture, lines, edit scratch, is_streaming: false)
      }

      for index in 0..count {
        at = plan.origin_of(first_line + index * plan.lines_per_row) + strip.bytes.start
        data[at..at + size].copy_from(scratch[index * pitch + margin..][..size])
      }
    }
  }
}
