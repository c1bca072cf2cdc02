import ./formats { Raster }
import ./layouts { CutDots, Layout }
import ./outlines { Corners, Outline }
import ./shuffles { is_laid_out_for }
import ../patterns
import ../tests/helpers { backward_stripes }

test "a frame is the same however it's cut into parts, even with lines that have no bytes" {
  outline = Outline.new(40, 9, Corners.all(:steps([40, 7, 2])))
  layout = Layout { cell: patterns.pentile(), outline, cut_dots: each(CutDots.all) }
  plan = Plan.new(layout, Raster { format: :rgb, row_size: 120 })
  converter = Converter.new(plan, :wide)
  picture = List.filled_by(120 * 9, at => u8(at * 37 % 251))
  var whole = List.filled(plan.data_size, u8(1)), in_parts = List.filled(plan.data_size, u8(2))
  converter.convert(picture, edit whole)
  converter.convert_in_parts(picture, each(1, 79, 80, 81, 200, 10_000), edit in_parts)
  expect in_parts == whole
}

// A screen does this to its mapper. Both kinds of vectors give the same bytes, so only the speed
// would show a slip.
test "shuffles that are laid out again without padding are for the same vectors" {
  outline = Outline.new(4, 1, Corners {})
  layout = Layout { cell: backward_stripes(4).cell, outline, cut_dots: :zero_filled }
  padded = Plan.new(layout, Raster { format: :bgra, row_size: 20 }, Curves.srgb())
  vectors = each(Vectors.all)
  packed = Converter.new(padded, vectors).without_padding()
  expect packed.plan.raster.row_size == 16 and not packed.shuffles.is_empty()
  for shuffle in packed.shuffles { expect is_laid_out_for(shuffle, vectors) }
}
