// Uses each call that README.md names, so that its release needs all that any driver's would.
// test/releases.sh releases it from its own project.

import subpixel {
  Cell, Color, Corners, Curve, Curves, Dot, Mapper, Panel, Rect, Scale, Screen, Wire,
}
import ../../patterns

fn show(data: [u8]) { Console.print("{data.map(byte => Int(byte))}") }

fn use_mapper(cell: Cell, curves: Curves?) {
  panel = Panel { cell, width: 8, height: 8, corners: Corners.all(:round(2)), cut_dots: :left_out }
  mapper = Mapper.new(panel, :bgra, none, :narrow, curves)
  picture = List.filled(mapper.picture_size(), u8(255))
  var data = mapper.convert(picture)
  mapper.convert_into(picture, edit data)
  mapper.convert_in_parallel(picture, edit data)

  changed = Rect { x: 3, y: 3, width: 1, height: 1 }
  is_same = mapper.update(picture, changed, edit data) == mapper.affected_by(changed)
  has_dots = mapper.lines().all(line => mapper.dot_at(line.start) is not none)
  has_preview = mapper.preview(data, Scale.of(2)).ppm().starts_with("P6\n16 16\n")
  if not (is_same and has_dots and has_preview and data.size == mapper.data_size()) {
    panic("the mapper's calls agree")
  }
}

fn main() {
  dots = Color.all.map(color => Dot { color, x: 6, y: 6, width: 4, height: 4 })
  use_mapper(Cell.new(1, 1, dots, [Wire { dots: [0, 1, 2] }]), none)
  use_mapper(patterns.pentile(), Curves.srgb())
  measured = Curve.new([120, 9000, 30_000, 64_000])
  use_mapper(
    patterns.delta(),
    Curves.new(Curve.srgb(256), Curve.srgb(32), Curve.even(64), measured),
  )

  panel = Panel { cell: patterns.stripe(), width: 3, height: 1 }
  var screen = Screen.new(Mapper.new(panel, row_size: 16, curves: Curves.srgb()))
  whole = Rect { x: 0, y: 0, width: Size.of(panel.width) else return, height: 1 }
  _ = screen.patch(whole, [0, 0, 0, 255, 255, 255, 0, 0, 0])
  show(screen.data)
}
