// Maps ordinary pictures onto screens whose colored dots follow unusual repeating patterns.
//
// Describe the panel once, to make a Mapper. It then turns pictures into panel data, which has one
// byte for each dot, in the order that the panel is wired. A driver that's given only the pixels
// that were redrawn passes them to a Screen, in screens.stet. laws.stet has the words that the
// claims use, and the rules that compare two pictures or calls.

pub module

part screens, laws, proofs/subpixel, proofs/screens

import ./core/blends { byte_at }
import ./core/cells
import ./core/converters { Converter }
import ./core/curves
import ./core/formats { Raster }
import ./core/kernels
import ./core/layouts { Layout }
import ./core/outlines { Outline, Side, max_side }
import ./core/plans { PlacedDot, Plan }
import ./core/previews
import ./core/regions { Interval, Region }
import ./core/routes { Lane }
import ./core/shuffles
import ./core/updates { Damage, any_span_has, are_in_lines }

pub type Color = cells.Color
pub type Dot = cells.Dot
pub type Direction = cells.Direction
pub type Wire = cells.Wire
pub type Cell = cells.Cell
pub type CellError = cells.CellError
pub type Corner = outlines.Corner
pub type Corners = outlines.Corners
pub type CutDots = layouts.CutDots
pub type Curve = curves.Curve
pub type Curves = curves.Curves
pub type CurveError = curves.CurveError
pub type Format = formats.Format
pub type Vectors = shuffles.Vectors
pub type Span = updates.Span
pub type Preview = previews.Preview
pub type Scale = previews.Scale
pub type TooManyPixels = previews.TooManyPixels

// The weight that stands for one.
pub const full_weight = kernels.full_weight

// How a frame is divided among cores. A smaller part would take less time than handing it over.
const max_parts = 32
const min_part_size = 32_768

// `width` and `height` are in the picture's pixels. The cell repeats from the top left corner, and
// needn't fit a whole number of times.
pub data Panel {
  cell: Cell,
  width: Int,
  height: Int,
  corners: Corners = Corners {},
  cut_dots: CutDots = :zero_filled,
}

pub type PanelError = bad_size | missing_color(Color) | short_rows

PanelError is Shown {
  fn text(self) -> Text {
    match self {
      :bad_size => "a panel's sides must be from 1 to {max_side} pixels"
      :missing_color(color) => "no {color.name} dot is left on the panel"
      :short_rows => "the picture's row size is too small for the panel's width"
    }
  }
}

pub type Buffer = picture | panel_data

// A buffer doesn't fit the panel. Nothing has been written.
pub data WrongSize { buffer: Buffer, size: Int, expected: Int }

WrongSize is Shown {
  fn text(self) -> Text {
    name = match @buffer {
      :picture => "picture"
      :panel_data => "panel data"
    }

    "the {name} has {@size} bytes, but should have {@expected}"
  }
}

// A rectangle of the picture's pixels. Making one with a side that isn't from 0 to 2^56 panics, so
// check a toolkit's with `Size.of`.
pub data Rect { x: Int, y: Int, width: Size, height: Size }

// All that a change to part of the picture can affect. That's usually more than the part itself,
// since dots share pixels with their neighbors.
//
// `spans` has the bytes to send, with one item for each line that's affected, in order. `area` is
// the part of the panel that those changes can be seen in. It's none if there are no spans.
pub data Update { spans: List<Span>, area: Rect? }

// A pixel that a dot draws on, and its weight out of `full_weight`.
pub data Source { x: Int, y: Int, weight: Int }

// `dot` is an index into the cell's dots, and `x` and `y` are the pixel that its center lies in. A
// dot that's cut off has no sources.
pub data PanelDot { dot: Int, color: Color, x: Int, y: Int, sources: List<Source> }

// The weights, shuffles and curves for one panel and one format of picture. Using it doesn't change
// it.
pub type Mapper { converter: Converter }

fn Mapper.plan(self) -> read Plan { @converter.plan }

// `row_size` is the number of bytes from one row of a picture to the next, if the rows are padded.
// `vectors` changes only the speed. Pass `:narrow` on an x86 processor that has no AVX-512.
// With `curves`, dots share light, and without them they share the picture's bytes as they come.
pub fn Mapper.new(
  panel: Panel,
  format: Format = :rgb,
  row_size: u32? = none,
  vectors: Vectors = :wide,
  curves: Curves? = none,
) -> Mapper fails PanelError {
  // The mapper is for this panel, this kind of picture and these curves.
  claim if succeeds {
    result.is_for(panel, format, row_size) and result.curves() == curves
  }

  // It's refused just if a side is out of range, the rows overlap or some color has no dot.
  spec has_sides = 1 <= panel.width <= 65_535 and 1 <= panel.height <= 65_535
  spec has_rows = if row_size is some(size) {
    size >= panel.width * format.pixel_size
  } else {
    true
  }

  claim succeeds == (has_sides and has_rows and every color: Color { panel.has_color(color) })

  width = Side.of(panel.width) else fail :bad_size
  height = Side.of(panel.height) else fail :bad_size
  packed_size = u32(width * format.pixel_size)
  raster = Raster { format, row_size: row_size else packed_size }
  if raster.row_size < packed_size { fail :short_rows }

  outline = Outline.new(width, height, panel.corners)
  layout = Layout { cell: panel.cell, outline, cut_dots: panel.cut_dots }
  if Color.all.first_where(color => not layout.has_color(color)) is some(color) {
    fail :missing_color(color)
  }

  Mapper { converter: Converter.new(Plan.new(layout, raster, curves), vectors) }
}

// The number of bytes in a picture. The padding after its last row may be left off.
pub fn Mapper.picture_size(self) -> Int { @plan().raster.offset(0, @plan().layout.outline.height) }

// The number of bytes of panel data.
pub fn Mapper.data_size(self) -> Size { @plan().data_size }

// Returns where each of the panel's lines lies in the panel data.
pub fn Mapper.lines(self) -> List<Span> {
  // These are the lines that the claims about an update's spans speak of.
  claim result.size == @converter.plan.lines.size and every line, span in result {
    span.line == line
      and span.start == @converter.plan.start_of(line)
      and span.end == @converter.plan.start_of(line + 1)
  }

  List.filled_by(@plan().lines.size, line => {
    bytes = @plan().bytes_of(@plan().lines[line])
    Span { line, start: bytes.start, end: bytes.end }
  })
}

// Returns the dot that a byte of the panel data lights, or none if there's no such byte.
pub fn Mapper.dot_at(self, at: Int) -> PanelDot? {
  claim (result is not none) == (0 <= at < @data_size())
  claim if result is some(dot) { @is_dot_of(at, dot) }

  // Without curves, the byte is the weighted average of the dot's own color in its sources, rounded
  // to the nearest.
  claim if result is some(dot) and @curves() is none {
    every picture: List<u8> {
      total =
        dot.sources.sum(source => source.weight * @level(picture, source.x, source.y, dot.color))
      @byte(picture, at) == (total + 64) / 128
    }
  }

  // With curves, it's the level of the dot's own color that's nearest to the weighted average of
  // their light, or zero if it has none.
  claim if result is some(dot) and @curves() is some(given) {
    every picture: List<u8> {
      wanted = dot.sources.sum(source => {
        source.weight * given.picture.lights[@level(picture, source.x, source.y, dot.color)]
      })

      byte = @byte(picture, at)
      if dot.sources.size == 0 { byte == 0 } else { given.of(dot.color).is_nearest(wanted, byte) }
    }
  }

  // The weights add up to exactly one, unless the dot is cut off, and no source is cut off.
  claim if result is some(dot) {
    @is_cut(at) == not @keeps(dot.x, dot.y)
      and dot.sources.sum(source => source.weight) == (if @is_cut(at) { 0 } else { 128 })
      and every source in dot.sources { source.weight > 0 and @keeps(source.x, source.y) }
  }

  if not (0 <= at < @data_size()) { return none }

  Lane { site, kernel } = @plan().lane_at(at)
  var sources = List<Source>()
  if kernel is some(id) {
    taps = @plan().kernels[id].taps
    sources = taps.map(tap => Source { x: site.x + tap.dx, y: site.y + tap.dy, weight: tap.weight })
  }

  proof plans.dot_keeps_to_outline(@converter.plan, at)
  proof sources_are_taps(sources, @converter.plan.dot_at(at), @converter.plan.raster, @curves())

  PanelDot {
    dot: site.dot,
    color: @plan().layout.cell.dots[site.dot].color,
    x: site.x,
    y: site.y,
    sources,
  }
}

// Returns the panel data for a picture.
pub fn Mapper.convert(self, picture: [u8]) -> List<u8> fails WrongSize {
  claim succeeds == @fits(picture)
  claim if succeeds { @is_conversion(picture, result) }

  @check_picture(picture)  // A refusal mustn't first take a frame's memory.
  var data = List.filled(@data_size(), u8(0))
  @convert_into(picture, edit data)
  data
}

// Like `convert`, but fills the caller's buffer, and doesn't allocate.
pub fn Mapper.convert_into(self, picture: [u8], edit data: [u8]) fails WrongSize {
  claim never allocates
  claim succeeds == (@fits(picture) and data.size == @data_size())
  claim if succeeds { @is_conversion(picture, data) } else { data == old data }

  @check_picture(picture)
  @check_data(data)
  @converter.convert(picture, edit data)
}

// Like `convert_into`, but shares the work among the processor's idle cores. That starts threads,
// and allocates a little.
pub fn Mapper.convert_in_parallel(self, picture: [u8], edit data: [u8]) fails WrongSize {
  claim succeeds == (@fits(picture) and data.size == @data_size())
  claim if succeeds { @is_conversion(picture, data) } else { data == old data }

  @check_picture(picture)
  @check_data(data)
  @converter.convert_in_parts(picture, max(data.size.ceil_div(max_parts), min_part_size), edit data)
}

// Brings `data` up to date with a picture that has changed only inside `changed`, and returns what
// was affected. `picture` is the whole of the new picture. No byte outside the spans is written.
pub fn Mapper.update(self, picture: [u8], changed: Rect, edit data: [u8]) -> Update
    fails WrongSize {
  claim succeeds == (@fits(picture) and data.size == @data_size())
  claim if fails { data == old data }
  claim if succeeds { @reports_all(result, changed) }

  // The spans get the bytes of a full conversion, and nothing else is written.
  claim if succeeds {
    every at in 0..data.size {
      data[at] == if any_span_has(result.spans, at) { @byte(picture, at) } else { (old data)[at] }
    }
  }

  // So data that was right for the earlier picture is now what a full conversion would give.
  claim every earlier: List<u8> {
    if succeeds
        and @is_conversion(earlier, old data)
        and @differ_only_in(changed, earlier, picture) {
      @is_conversion(picture, data)
    }
  }

  @check_picture(picture)
  @check_data(data)
  region = @on_panel(changed)
  damage = @converter.update(picture, region, edit data)
  spec found = damage
  update = @report(damage)
  proof damage_is_reported(self, changed, region, found, update)
  prove every earlier: List<u8> {
    every at in 0..data.size {
      if @differ_only_in(changed, earlier, picture) and not @draws_on(at, changed) {
        @byte(earlier, at) == @byte(picture, at)
      }
    }
  } by {
    change_is_unseen(self, changed, earlier, picture, at)
  }

  update
}

// Returns what `update` would, without converting anything. `changed` may be partly or wholly off
// the panel.
pub fn Mapper.affected_by(self, changed: Rect) -> Update {
  claim @reports_all(result, changed)

  @report(updates.find_damage(@plan(), @on_panel(changed)))
}

fn Mapper.on_panel(self, rect: Rect) -> Region {
  claim result.rows.start >= 0 and @is_part_on_panel(result, rect)

  region = Region {
    columns: Interval { start: rect.x, end: rect.x.saturating_add(rect.width) },
    rows: Interval { start: rect.y, end: rect.y.saturating_add(rect.height) },
  }

  region.intersection(@plan().layout.outline.bounds())
}

fn Mapper.report(self, take damage: Damage) -> Update {
  claim @is_report_of(result, damage)

  if damage.spans.is_empty() { return Update { spans: [], area: none } }

  Region { columns, rows } = damage.faces.intersection(@plan().layout.outline.bounds())
  area = Rect {
    x: columns.start,
    y: rows.start,
    width: columns.end - columns.start,
    height: rows.end - rows.start,
  }

  Update { spans: take damage.spans, area }
}

// Draws each dot at its place and size, as bright as `data` says, on black. The preview is `scale`
// times as wide and as high as the panel, and is refused if that's more than 500,000,000 pixels.
// With no scale, it gets the largest from 1 to 12 that makes at most 100,000,000, or else 1.
// With curves, a dot is drawn at the picture's level whose light is nearest to its own.
pub fn Mapper.preview(self, data: [u8], scale: Scale? = none) -> Preview
    fails WrongSize | TooManyPixels {
  claim succeeds == (data.size == @data_size() and @preview_pixels(scale else 1) <= 500_000_000)
  claim if succeeds { result.width * result.height <= 500_000_000 }
  claim if fails { previews.draw never called }

  // The wrong size comes first. The other refusal gives the largest scale that's allowed.
  claim (fails WrongSize) == (data.size != @data_size())
  claim if fails TooManyPixels(refusal) {
    largest = refusal.largest_scale else 0
    @preview_pixels(largest) <= 500_000_000 < @preview_pixels(largest + 1)
  }

  // A scale that's given is never changed.
  claim if succeeds {
    if scale is some(given) {
      @is_at_scale(result, given)
    } else {
      any chosen in 1..=12 { @is_default_scale(chosen) and @is_at_scale(result, chosen) }
    }
  }

  @check_data(data)
  outline = @plan().layout.outline
  used = scale else previews.default_scale(outline)
  prove if scale is none { @is_default_scale(used) }
  previews.check_scale(outline, used)
  previews.draw(@plan(), data, used)
}

// A picture that's too long is refused too, since it probably has another format or width.
fn Mapper.check_picture(self, picture: [u8]) fails WrongSize {
  if not (@plan().pixels_end <= picture.size <= @picture_size()) {
    fail WrongSize { buffer: :picture, size: picture.size, expected: @picture_size() }
  }
}

fn Mapper.check_data(self, data: [u8]) fails WrongSize {
  if data.size != @data_size() {
    fail WrongSize { buffer: :panel_data, size: data.size, expected: @data_size() }
  }
}
