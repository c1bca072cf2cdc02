// A call that's refused doesn't first take the memory that its answer would have needed, and a
// screen takes none for padding.

import subpixel { Mapper, Panel, Rect, Screen, TooManyPixels, WrongSize }
import tasks
import ./helpers { stripes }
import ../patterns

const little_memory = tasks.Limits { memory: 1_000_000 }

test "a preview at a huge scale is refused" {
  mapper = Mapper.new(Panel { cell: patterns.pentile(), width: 4, height: 4 })
  data = List.filled(mapper.data_size(), u8(255))
  scale = each(5591, 100_000, 1 << 62, Int.max_value())
  tasks.isolated(limits: little_memory, () => {
    expect mapper.preview(data, scale) fails TooManyPixels { .. }
  })
}

test "a picture of the wrong size is refused on the largest panel" {
  mapper = Mapper.new(stripes(65_535, 65_535))
  tasks.isolated(limits: little_memory, () => {
    expect mapper.convert("abc") fails WrongSize { buffer: :picture, .. }
  })
}

test "a screen works with the longest rows that a mapper can have" {
  panel = Panel { cell: patterns.pentile(), width: 4, height: 100 }
  mapper = Mapper.new(panel, row_size: 4_294_967_295)
  pixels = List.filled_by(3 * 4 * 100, at => u8(at % 251))
  expected = Mapper.new(panel).convert(pixels)
  tasks.isolated(limits: little_memory, () => {
    var screen = Screen.new(mapper)
    _ = screen.patch(Rect { x: 0, y: 0, width: 4, height: 100 }, pixels)
    expect screen.data == expected
  })
}
