// A call that's refused doesn't first take the memory that its answer would have needed.

import subpixel { Mapper, Panel, TooManyPixels, WrongSize }
import tasks
import ../patterns

const little_memory = tasks.Limits { memory: 1_000_000 }

test "a preview at a huge scale is refused" {
  mapper = Mapper.new(Panel { cell: patterns.pentile(), width: 4, height: 4 })
  data = List.filled(mapper.data_size(), u8(255))
  scale = each(5591, 100_000, 1 << 62, Int.max_value())
  tasks.isolated(limits: little_memory, () => {
    expect mapper.preview(data, scale) fails TooManyPixels { .. }
  })
}

test "a picture of the wrong size is refused on the largest panel" {
  mapper = Mapper.new(Panel { cell: patterns.stripe(), width: 65_535, height: 65_535 })
  tasks.isolated(limits: little_memory, () => {
    expect mapper.convert("abc") fails WrongSize { buffer: :picture, .. }
  })
}
