import ./formats { Raster }
import ./layouts { CutDots, Layout }
import ./outlines { Corners, Outline }
import ../patterns

test "a frame is the same however it's cut into parts, even with lines that have no bytes" {
  outline = Outline.new(40, 9, Corners.all(:steps([40, 7, 2])))
  layout = Layout { cell: patterns.pentile(), outline, cut_dots: each(CutDots.all) }
  plan = Plan.new(layout, Raster { format: :rgb, row_size: 120 })
  converter = Converter.new(plan, :wide)
  picture = List.filled_by(120 * 9, at => u8(at * 37 % 251))
  var whole = List.filled(plan.data_size, u8(1)), in_parts = List.filled(plan.data_size, u8(2))
  converter.convert(picture, edit whole)
  converter.convert_in_parts(picture, each(1, 79, 80, 81, 200, 10_000), edit in_parts)
  expect in_parts == whole
}
