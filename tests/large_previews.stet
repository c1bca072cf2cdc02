// Draws previews of real sizes in a built program. test/large_previews.sh builds it and runs it.

import subpixel { Cell, Mapper, Panel }
import ../patterns

data Mismatch { name: Text, width: Int, height: Int }

fn try_default(name: Str, cell: Cell, panel_size: (Int, Int), preview_size: (Int, Int)) {
  mapper = Mapper.new(Panel { cell, width: panel_size.0, height: panel_size.1 })
  preview = mapper.preview(List.filled(mapper.data_size(), u8(255)))
  if (preview.width, preview.height) != preview_size {
    fail Mismatch { name, width: preview.width, height: preview.height }
  }
}

fn main() {
  try_default("monitor", patterns.pentile(), (3840, 2160), (11_520, 6480))
  try_default("watch", patterns.pentile(), (466, 466), (5592, 5592))
  try_default("phone", patterns.pentile(), (1080, 2400), (6480, 14_400))
  try_default("on the limit", patterns.stripe(), (1000, 1000), (10_000, 10_000))
  try_default("just over it", patterns.stripe(), (1001, 1000), (9009, 9000))
}
