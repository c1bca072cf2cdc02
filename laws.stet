// The package's rules that compare pictures or calls, and the words that its claims are written in.

part of subpixel

// A flat color stays flat, at the edges and corners too, whatever the other two colors do. A dot
// that's cut off is sent as zero.
pub proof fn flat_stays_flat(mapper: Mapper, picture: [u8], data: [u8], color: Color, level: u8) {
  require mapper.is_conversion(picture, data), mapper.is_flat(picture, color, level)
  claim every at, byte in data {
    if mapper.color_of(at) == color {
      byte == if mapper.is_cut(at) { 0 } else { mapper.flat_level(color, level) }
    }
  } by {
    if mapper.color_of(at) == color { flat_byte(mapper, picture, level, at) }
  }
}

// Where the picture and a color have the same curve, with no equal neighbors, a flat color keeps
// the picture's own level, as it does without curves.
pub proof fn same_curve_keeps_level(mapper: Mapper, color: Color, level: u8) {
  require if mapper.curves() is some(given) {
    lights = given.picture.lights
    given.of(color) == given.picture and every next in 1..256 { lights[next - 1] != lights[next] }
  }

  claim mapper.flat_level(color, level) == level
}

// With curves, a dot gets a level that its color has, and no other level's light is nearer to what
// it wants.
pub proof fn no_level_is_nearer(mapper: Mapper, given: Curves, picture: [u8], data: [u8], at: Int) {
  require mapper.curves() == some(given), mapper.is_conversion(picture, data)
  require 0 <= at < data.size, not mapper.is_cut(at)

  spec lights = match mapper.color_of(at) {
    :red => given.red.lights
    :green => given.green.lights
    :blue => given.blue.lights
  }

  spec wanted = mapper.wanted_light(given, picture, at)
  claim data[at] < lights.size and every light in lights {
    (128 * lights[data[at]] - wanted).abs() <= (128 * light - wanted).abs()
  }

  plans.dot_keeps_to_outline(mapper.converter.plan, at)
}

// A change shows only in the spans and the area that `update` or `affected_by` reports for it.
pub proof fn nothing_else_changes(
  mapper: Mapper,
  update: Update,
  changed: Rect,
  earlier: [u8],
  picture: [u8],
) {
  require mapper.reports_all(update, changed), mapper.differ_only_in(changed, earlier, picture)
  claim every at in 0..mapper.data_size() {
    mapper.byte(earlier, at) == mapper.byte(picture, at) or mapper.reports(update, at)
  } by {
    if not mapper.draws_on(at, changed) { change_is_unseen(mapper, changed, earlier, picture, at) }
  }
}

// A pixel that's cut off lights nothing, and nor does alpha or padding.
pub proof fn only_kept_pixels_show(mapper: Mapper, one: [u8], other: [u8]) {
  spec nowhere = Rect { x: 0, y: 0, width: 0, height: 0 }

  require mapper.differ_only_in(nowhere, one, other)

  claim every at in 0..mapper.data_size() { mapper.byte(one, at) == mapper.byte(other, at) } by {
    change_is_unseen(mapper, nowhere, one, other, at)
  }
}

// The bytes don't depend on `vectors`.
pub proof fn vectors_change_nothing(
  panel: Panel,
  format: Format,
  row_size: u32?,
  given: Curves?,
  picture: [u8],
  data: [u8],
) {
  claim if Mapper.new(panel, format, row_size, :wide, given) returns wide
      and Mapper.new(panel, format, row_size, :narrow, given) returns narrow {
    wide.is_conversion(picture, data) == narrow.is_conversion(picture, data)
  }
}

// A screen's data is the full conversion of what it shows, by the mapper that it was made from,
// whatever padding that mapper's pictures have.
pub proof fn screen_is_a_conversion(screen: Screen, mapper: Mapper, picture: [u8]) {
  require screen.is_for(mapper), screen.shows(mapper, picture)
  claim mapper.is_conversion(picture, screen.data)

  prove every at in 0..screen.data.size {
    screen.mapper.byte(screen.picture, at) == mapper.byte(picture, at)
  } by {
    padding_is_unseen(screen, mapper, picture, at)
  }
}

// What one color of a pixel is, in a picture.
pub spec fn Mapper.level(self, picture: [u8], x: Int, y: Int, color: Color) -> Int {
  byte_at(picture, @converter.plan.raster.place(x, y, color))
}

// What a byte of the panel data has to be. The claims on `dot_at` spell it out.
pub spec fn Mapper.byte(self, picture: [u8], at: Int) -> Int { @converter.plan.byte(picture, at) }

pub spec fn Mapper.curves(self) -> Curves? { @converter.plan.curves }

// The weighted average of the light of a dot's sources, in 128ths.
pub spec fn Mapper.wanted_light(self, given: Curves, picture: [u8], at: Int) -> Int {
  @converter.plan.dot_at(at).weighted_light(@converter.plan.raster, given, picture)
}

// The level that all the dots of a color get from a flat picture.
pub spec fn Mapper.flat_level(self, color: Color, level: u8) -> Int {
  given = @curves() else return level
  given.of(color).nearest(128 * given.picture.lights[level])
}

pub spec fn Mapper.is_conversion(self, picture: [u8], data: [u8]) -> Bool {
  data.size == @converter.plan.data_size
    and every at in 0..data.size { data[at] == @byte(picture, at) }
}

// The padding after a picture's last row is optional.
pub spec fn Mapper.fits(self, picture: [u8]) -> Bool {
  raster = @converter.plan.raster
  outline = @converter.plan.layout.outline
  (outline.height - 1) * raster.row_size + outline.width * raster.format.pixel_size
    <= picture.size
    <= outline.height * raster.row_size
}

// Whether a pixel is on the panel, and not cut off.
pub spec fn Mapper.keeps(self, x: Int, y: Int) -> Bool {
  @converter.plan.layout.outline.keeps(x, y)
}

// Whether a byte's dot is cut off.
pub spec fn Mapper.is_cut(self, at: Int) -> Bool {
  dot = @converter.plan.dot_at(at)
  not @keeps(dot.x, dot.y)
}

pub spec fn Mapper.color_of(self, at: Int) -> Color { @converter.plan.dot_at(at).color }

// Whether this is the dot that the other claims mean by a byte's.
pub spec fn Mapper.is_dot_of(self, at: Int, dot: PanelDot) -> Bool {
  placed = @converter.plan.dot_at(at)
  dot.dot == placed.dot and dot.color == placed.color and dot.x == placed.x and dot.y == placed.y
}

// Whether a pixel that no corner cuts off has a dot of a color.
pub spec fn Panel.has_color(self, color: Color) -> Bool {
  any y in 0..@height {
    any x in 0..@width {
      not @corners.cut(@width, @height, x, y) and @cell.has_dot(color, x, y)
    }
  }
}

pub spec fn Mapper.is_for(self, panel: Panel, format: Format, row_size: u32?) -> Bool {
  plan = @converter.plan
  plan.layout.cell == panel.cell
    and plan.layout.cut_dots == panel.cut_dots
    and plan.layout.outline.width == panel.width
    and plan.layout.outline.height == panel.height
    and plan.layout.outline.is_cut_by(panel.corners)
    and plan.raster.format == format
    and plan.raster.row_size
      == (if row_size is some(size) { Int(size) } else { panel.width * format.pixel_size })
}

// Whether two pictures have the same colors outside a rectangle, wherever the panel has pixels.
pub spec fn Mapper.differ_only_in(self, rect: Rect, one: [u8], other: [u8]) -> Bool {
  every x: Int {
    every y: Int {
      every color: Color {
        if @keeps(x, y) and not rect.has(x, y) {
          @level(one, x, y, color) == @level(other, x, y, color)
        }
      }
    }
  }
}

// Whether one color has the same level in each pixel that the panel has.
pub spec fn Mapper.is_flat(self, picture: [u8], color: Color, level: Int) -> Bool {
  every x: Int {
    every y: Int {
      if @keeps(x, y) { @level(picture, x, y, color) == level }
    }
  }
}

pub spec fn Rect.has(self, x: Int, y: Int) -> Bool {
  @x <= x < @x + @width and @y <= y < @y + @height
}

// Whether a pixel is within the panel's edges. It may still be cut off.
pub spec fn Mapper.is_within(self, x: Int, y: Int) -> Bool {
  outline = @converter.plan.layout.outline
  0 <= x < outline.width and 0 <= y < outline.height
}

// Whether a byte's dot draws on some pixel of the panel that's in a rectangle.
pub spec fn Mapper.draws_on(self, at: Int, rect: Rect) -> Bool {
  dot = @converter.plan.dot_at(at)
  dot.taps.any(
    tap => rect.has(dot.x + tap.dx, dot.y + tap.dy) and @is_within(dot.x + tap.dx, dot.y + tap.dy)
  )
}

// Whether the face of a byte's dot reaches into a pixel. The sums are in 24ths of a pixel.
pub spec fn Mapper.shows_in(self, at: Int, x: Int, y: Int) -> Bool {
  dot = @converter.plan.dot_at(at)
  shape = @converter.plan.layout.cell.dots.get(dot.dot) else return true
  (across, down) = (24 * (dot.x - x) + 2 * (shape.x % 12), 24 * (dot.y - y) + 2 * (shape.y % 12))
  -shape.width < across < 24 + shape.width and -shape.height < down < 24 + shape.height
}

// Whether an update has a byte in its spans, and all of that dot's face that's on the panel in its
// area.
pub spec fn Mapper.reports(self, update: Update, at: Int) -> Bool {
  any_span_has(update.spans, at) and every x: Int {
    every y: Int {
      if @is_within(x, y) and @shows_in(at, x, y) { update.area is some(area) and area.has(x, y) }
    }
  }
}

// Whether an update reports each dot that draws on `changed`, in spans that stay in their lines.
pub spec fn Mapper.reports_all(self, update: Update, changed: Rect) -> Bool {
  are_in_lines(update.spans, @converter.plan) and every at in 0..@converter.plan.data_size {
    not @draws_on(at, changed) or @reports(update, at)
  }
}

// How many pixels a preview has at a scale, whatever the corners cut off.
pub spec fn Mapper.preview_pixels(self, scale: Int) -> Int {
  previews.pixels_at(@converter.plan.layout.outline, scale)
}

// Whether a scale is the largest from 1 to 12 that makes at most 100,000,000 pixels, or 1 if none
// does.
pub spec fn Mapper.is_default_scale(self, scale: Int) -> Bool {
  1 <= scale <= 12
    and (scale == 1 or @preview_pixels(scale) <= 100_000_000)
    and (scale == 12 or @preview_pixels(scale + 1) > 100_000_000)
}

// Whether a preview has the size that a scale gives it.
pub spec fn Mapper.is_at_scale(self, preview: Preview, scale: Int) -> Bool {
  outline = @converter.plan.layout.outline
  preview.width == outline.width * scale
    and preview.height == outline.height * scale
    and preview.rgb.size == 3 * preview.width * preview.height
}

// Whether a screen has the panel, format, curves and weights of a mapper.
pub spec fn Screen.is_for(self, mapper: Mapper) -> Bool {
  @mapper.converter.plan.is_like(mapper.converter.plan)
}

pub spec fn Screen.format(self) -> Format { @mapper.converter.plan.raster.format }

// What one color of a pixel is, on a screen.
pub spec fn Screen.level(self, x: Int, y: Int, color: Color) -> Int {
  @mapper.level(@picture, x, y, color)
}

pub spec fn Screen.is_black(self) -> Bool {
  every x: Int {
    every y: Int {
      every color: Color { @level(x, y, color) == 0 }
    }
  }
}

// Whether a screen has the colors of one of a mapper's pictures, wherever the panel has pixels.
pub spec fn Screen.shows(self, mapper: Mapper, picture: [u8]) -> Bool {
  every x: Int {
    every y: Int {
      every color: Color {
        if mapper.keeps(x, y) { @level(x, y, color) == mapper.level(picture, x, y, color) }
      }
    }
  }
}

// Whether a screen shows a patch inside its rectangle, and an earlier screen's pixels outside it.
pub spec fn Screen.shows_patch(self, earlier: Screen, rect: Rect, pixels: [u8]) -> Bool {
  every x: Int {
    every y: Int {
      every color: Color {
        if @mapper.is_within(x, y) {
          @level(x, y, color)
            == if rect.has(x, y) {
              rect.level(pixels, @format(), x, y, color)
            } else {
              earlier.level(x, y, color)
            }
        }
      }
    }
  }
}

// What one color of a pixel is, in a patch of this rectangle. It's as if its rows were all one.
pub spec fn Rect.level(self, pixels: [u8], format: Format, x: Int, y: Int, color: Color) -> Int {
  byte_at(pixels, Raster { format, row_size: 0 }.place((y - @y) * @width + x - @x, 0, color))
}
