import ./formats { Raster }
import ./outlines { Corners }
import ./plans { Plan }
import ../patterns

// Each byte is shown as its color's letter and its pixel's column, or as a dot if it's cut off.
fn lines_of(layout: Layout) -> List<Text> {
  plan = Plan.new(layout, Raster { format: :rgb, row_size: u32(3 * layout.outline.width) })
  plan.lines.map(line => {
    bytes = plan.bytes_of(line)
    names = List.filled_by(bytes.end - bytes.start, index => {
      site = plan.lane_at(bytes.start + index).site
      letter = layout.cell.dots[site.dot].color.name[..1]
      if layout.is_cut(site) { "." } else { "{letter}{site.x}" }
    })

    names.join(" ")
  })
}

fn rectangle(cell: Cell, width: Int, height: Int) -> Layout {
  Layout { cell, outline: Outline.new(width, height, Corners {}), cut_dots: :zero_filled }
}

test "cells that hang over an edge lose the dots and lines beyond it" {
  expect lines_of(rectangle(patterns.pentile(), 3, 3))
    == ["r0 g0 b1 g1 r2 g2", "b0 g0 r1 g1 b2 g2", "r0 g0 b1 g1 r2 g2"]
}

test "lines follow the wiring, and not the dots' places" {
  wires = [Wire { dots: [5, 4, 3], direction: :right_to_left }, Wire { dots: [1, 0, 2] }]
  cell = Cell.new(3, 2, patterns.delta().dots, copy wires[..])
  expect lines_of(rectangle(cell, 5, 2)) == ["r4 b3 g2 r1 b0", "g1 r0 b2 g4 r3"]
}

test "dots that are cut off keep their bytes, or are left out" {
  cell = patterns.delta()
  outline = Outline.new(3, 3, Corners { top_left: :steps([3, 1]) })
  expect lines_of(Layout { cell, outline, cut_dots: :zero_filled })
    == [". . .", ". r1 g2", "r0 g1 b2"]
  expect lines_of(Layout { cell, outline, cut_dots: :left_out }) == ["", "r1 g2", "r0 g1 b2"]
}

test "a dot's center is measured from the panel's corner" {
  layout = rectangle(patterns.delta(), 6, 4)
  expect layout.center(layout.site_in_cell(4, 3, 2)) == (36 + 21, 24 + 18)
}

test "a panel that's smaller than its cell can lack a color" {
  expect Color.all.map(color => rectangle(patterns.pentile(), 1, 1).has_color(color))
    == [true, true, false]
  expect rectangle(patterns.pentile(), 1, 2).has_color(:blue)
}
