// Why a patch lands in its own place, and why a screen can do without its mapper's padding.

part of subpixel

// Whether the mapper's rows have no padding, and the picture is one of its own.
spec fn Mapper.is_packed(self, picture: [u8]) -> Bool {
  plan = @converter.plan
  plan.raster.row_size == plan.layout.outline.width * plan.raster.format.pixel_size
    and picture.size == plan.pixels_end
}

spec fn is_in_row(columns: Interval, raster: Raster) -> Bool {
  0 <= columns.start and columns.end * raster.format.pixel_size <= raster.row_size
}

// Whether `picture` is `before`, with the region's rows above `bottom` copied from a patch.
spec fn is_pasted(
  rect: Rect,
  pixels: [u8],
  region: Region,
  raster: Raster,
  bottom: Int,
  before: [u8],
  picture: [u8],
) -> Bool {
  picture.size == before.size and every x: Int {
    every y: Int {
      every color: Color {
        if 0 <= x and (x + 1) * raster.format.pixel_size <= raster.row_size {
          byte_at(picture, raster.place(x, y, color))
            == if region.has(x, y) and y < bottom {
              rect.level(pixels, raster.format, x, y, color)
            } else {
              byte_at(before, raster.place(x, y, color))
            }
        }
      }
    }
  }
}

proof fn patch_is_pasted(
  mapper: Mapper,
  rect: Rect,
  pixels: [u8],
  region: Region,
  earlier: [u8],
  picture: [u8],
) {
  spec raster = mapper.converter.plan.raster

  require mapper.is_packed(picture), mapper.is_part_on_panel(region, rect)
  require is_pasted(rect, pixels, region, raster, region.rows.end, earlier, picture)

  claim mapper.differ_only_in(rect, earlier, picture)
}

proof fn padding_is_unseen(screen: Screen, mapper: Mapper, picture: [u8], at: Int) {
  require 0 <= at < mapper.data_size(), screen.is_for(mapper), screen.shows(mapper, picture)
  claim screen.mapper.byte(screen.picture, at) == mapper.byte(picture, at)

  spec (own, plan) = (screen.mapper.converter.plan, mapper.converter.plan)
  prove own.dot_at(at) == plan.dot_at(at) by {
    unfold own.line_at(at)
    unfold plan.line_at(at)
    unfold own.dot_at(at)
    unfold plan.dot_at(at)
  }

  spec dot = plan.dot_at(at)
  plans.dot_keeps_to_outline(plan, at)
  prove every tap in dot.taps {
    (x, y) = (dot.x + tap.dx, dot.y + tap.dy)
    screen.level(x, y, dot.color) == mapper.level(picture, x, y, dot.color)
  }

  same_sources_same_sums(dot, plan.curves, own.raster, screen.picture, plan.raster, picture)
}
