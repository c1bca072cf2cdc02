// Why no territory has a pixel that's cut off, even where the work on one cell is used for another.

part of territories

spec fn is_within(portion: Portion, reach: Int) -> Bool {
  -reach <= portion.dx <= reach and -reach <= portion.dy <= reach
}

// Whether a gift that's kept with the row of cells at `top` has its dot's row, and a pixel that's
// on the panel.
spec fn Gift.is_sound(self, layout: Layout, top: Int) -> Bool {
  layout.is_in_row_of(@dot, top + @y)
    and layout.outline.keeps(@x + @portion.dx, top + @y + @portion.dy)
}

// Whether a gift's pixel is in the row of cells that it was found for.
spec fn Gift.is_found_at(self, layout: Layout, top: Int) -> Bool {
  @is_sound(layout, top) and 0 <= @y + @portion.dy < layout.cell.height
}

spec fn are_sound(gifts: [List<Gift>], layout: Layout) -> Bool {
  every row, in_row in gifts {
    every gift in in_row {
      0 <= gift.y < layout.cell.height and gift.is_sound(layout, row * layout.cell.height)
    }
  }
}

spec fn are_sorted(gifts: [Gift]) -> Bool {
  every later in 0..gifts.size {
    every earlier in 0..later { gifts[earlier].x <= gifts[later].x }
  }
}

proof fn gifts_repeat(found: [Gift], layout: Layout, top: Int) {
  spec height = layout.cell.height

  require every gift in found { gift.is_found_at(layout, top - height) }
  require every y in top..top + height {
    layout.outline.columns(y) == layout.outline.columns(y - height)
  }

  claim every gift in found { gift.is_found_at(layout, top) }
}

pub proof fn usable_pixel_is_kept(
  territories: Territories,
  top: Int,
  x: Int,
  y: Int,
  dx: Int,
  dy: Int,
) {
  require territories.is_top(top), territories.may_use(top, x, y, dx, dy)
  claim territories.layout.outline.keeps(x + dx, top + y + dy)
}

pub proof fn usable_in_row_below(
  territories: Territories,
  top: Int,
  x: Int,
  y: Int,
  dx: Int,
  dy: Int,
) {
  spec height = territories.layout.cell.height

  require territories.is_top(top), territories.repeats_at(top), 0 <= y < height
  require territories.may_use(top - height, x, y, dx, dy)

  claim territories.may_use(top, x, y, dx, dy)
}

pub proof fn usable_along_stretch(
  territories: Territories,
  top: Int,
  left: Int,
  right: Int,
  x: Int,
  other_x: Int,
  y: Int,
  dx: Int,
  dy: Int,
) {
  require territories.is_inner(top, left, right), left <= x < right, left <= other_x < right
  require 0 <= y < territories.layout.cell.height, territories.may_use(top, x, y, dx, dy)
  claim territories.may_use(top, other_x, y, dx, dy)
}
