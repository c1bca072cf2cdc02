// Draws panel data as it would look under a magnifying glass.

import ./cells { Color, steps_per_pixel }
import ./curves { Curves }
import ./formats { Format }
import ./outlines { Outline }
import ./plans { Plan }
import ./regions { Interval }

// A preview takes three bytes for each of its pixels.
const max_pixels = 500_000_000

// The limits on a preview that's given no scale.
const max_default_scale = 12
const max_default_pixels = 100_000_000

// How many of a preview's pixels there are across one of the panel's.
pub type Scale = Int where it >= 1

// `rgb` has three bytes for each pixel, row by row, with no padding.
pub data Preview { width: Int, height: Int, rgb: List<u8> }

// Returns the preview as a binary PPM file, which most image viewers can open.
pub fn Preview.ppm(self) -> List<u8> { concat(["P6\n{@width} {@height}\n255\n", @rgb]) }

// A preview would be too large. `largest_scale` is the largest that the panel allows, if any.
pub data TooManyPixels { largest_scale: Scale? }

TooManyPixels is Shown {
  fn text(self) -> Text {
    advice = if @largest_scale is some(scale) {
      "the largest scale for this panel is {scale}"
    } else {
      "no scale is allowed for this panel"
    }

    "a preview can't have more than {max_pixels.with_commas()} pixels, so {advice}"
  }
}

// How many pixels a preview has at a scale, whatever the corners cut off.
pub spec fn pixels_at(outline: Outline, scale: Int) -> Int {
  outline.width * outline.height * scale * scale
}

pub fn default_scale(outline: Outline) -> Scale {
  claim never panics

  largest_scale(outline, max_default_pixels).clamp(1, max_default_scale)
}

// This compares scales and not pixels, since counting a huge scale's pixels would overflow.
pub fn check_scale(outline: Outline, scale: Scale) fails TooManyPixels {
  claim never panics

  largest = largest_scale(outline, max_pixels)
  if scale > largest { fail TooManyPixels { largest_scale: Scale.of(largest) } }
}

// Returns the largest scale that makes at most `pixels` pixels, or 0 if even 1 makes more.
fn largest_scale(outline: Outline, pixels: Size) -> Int {
  claim result >= 0 and every scale: Int {
    if scale >= 0 { (scale <= result) == (pixels_at(outline, scale) <= pixels) }
  }

  (pixels / (outline.width * outline.height)).isqrt()
}

// The preview's pixels that one of the cell's dots covers, from the cell's top left corner.
data Stamp { columns: Interval, rows: Interval, channel: Int }

// `stamps` has an item for each of the cell's dots, and `stamp_rows` covers all of their rows. If
// there are curves, `shades` has a table for each channel.
data Painter {
  plan: read Plan,
  data: [u8],
  scale: Scale,
  stamps: List<Stamp>,
  stamp_rows: Interval,
  shades: List<Shades>?,
}

// The picture's level that each byte of one color is drawn at.
type Shades = [u8; 256]

fn shades_of(curves: Curves) -> List<Shades> {
  levels = curves.picture.level_table()
  Color.all.map(color => {
    lights = curves.of(color).lights
    var shades = [u8(0); 256]
    for byte, edit shade in shades { shade = levels[2 * Int(lights[min(byte, lights.size - 1)])] }
    shades
  })
}

// `data` has a byte for each of the plan's dots.
pub fn draw(plan: Plan, data: [u8], scale: Scale) -> Preview {
  proved require pixels_at(plan.layout.outline, scale) <= 500_000_000
  claim result.width == plan.layout.outline.width * scale
    and result.height == plan.layout.outline.height * scale
    and result.rgb.size == 3 * result.width * result.height

  layout = plan.layout
  stamps = layout.cell.dots.map(dot => Stamp {
    columns: covered(dot.x, dot.width, scale),
    rows: covered(dot.y, dot.height, scale),
    channel: Format.rgb.channel(dot.color),
  })

  // A row is the same as the one above, unless some dot starts or ends there.
  period = layout.cell.height * scale
  var is_new = List.filled(period, false), stamp_rows = Interval {}
  for stamp in stamps {
    is_new[stamp.rows.start.floor_mod(period)] = true
    is_new[stamp.rows.end.floor_mod(period)] = true
    stamp_rows = stamp_rows.hull(stamp.rows)
  }

  shades = plan.curves.map(curves => shades_of(curves))
  painter = Painter { plan, data, scale, stamps, stamp_rows, shades }
  (width, height) = (layout.outline.width * scale, layout.outline.height * scale)
  row_size = 3 * width
  var rgb = List<u8>(), row = List.filled(row_size, u8(0))
  rgb.reserve_exact(row_size * height)
  for y in 0..height {
    invariant row.size == row_size and rgb.size == y * row_size

    if y == 0 or is_new[y % period] { painter.paint(y, edit row) }
    rgb.extend(row)
  }

  Preview { width, height, rgb }
}

fn Painter.paint(self, y: Int, edit row: [u8]) {
  row.fill(0)
  (this_row, period) = (Interval { start: y, end: y + 1 }, @plan.layout.cell.height * @scale)
  lines = @plan.lines_in(@stamp_rows.repeats_over(this_row, period, @plan.cell_row_count()))
  for line in @plan.lines[lines.start..lines.end] {
    route = @plan.routes[line.route]
    for run in route.runs {
      lanes = @plan.blocks[run.block].lanes
      for index, lane in lanes {
        stamp = @stamps[lane.site.dot]
        if lane.kernel is none or not stamp.rows.has(y - line.top * @scale) { continue }

        levels = @data[line.start + run.at + index..line.start + run.end]
        for column in stamp.columns.start..stamp.columns.end {
          first = 3 * (run.x * @scale + column) + stamp.channel
          step = 3 * route.step * @scale
          if @shades is some(shades) {
            table = shades[stamp.channel]
            light(levels, lanes.size, edit row, first, step, level => table[level])
          } else {
            light(levels, lanes.size, edit row, first, step, level => level)
          }
        }
      }
    }
  }
}

// Lights every `step`th byte of the row from `first` on, with every `stride`th of the levels. Where
// two dots of one color overlap, the brighter one shows. A dot may stick out past either end.
inline fn light(
  levels: [u8],
  stride: Size,
  edit row: [u8],
  first: Int,
  step: Int,
  shade: fn(u8) -> u8,
) {
  var from = 0, to = first
  while from < levels.size {
    if 0 <= to < row.size { row[to] = max(row[to], shade(levels[from])) }
    (from, to) = (from + stride, to + step)
  }
}

// Returns the preview's pixels that a dot covers in one direction. Its edges are rounded to the
// nearest pixel, but it always keeps the one under its center, so no dot vanishes at a small scale.
fn covered(center: Int, size: Int, scale: Scale) -> Interval {
  middle = center * scale / steps_per_pixel
  Interval {
    start: min(nearest_edge(2 * center - size, scale), middle),
    end: max(nearest_edge(2 * center + size, scale), middle + 1),
  }
}

fn nearest_edge(half_steps: Int, scale: Scale) -> Int {
  (half_steps * scale + steps_per_pixel).floor_div(2 * steps_per_pixel)
}
