// Draws previews of real sizes, and the largest allowed, in a built program.
// test/large_previews.sh builds it and runs it.

import subpixel { Corners, Mapper, Panel, Preview, Scale }
import ./helpers { stripes }
import ../patterns

data Mismatch { name: Text, width: Int, height: Int }

fn draw(panel: Panel, scale: Scale?) -> Preview {
  mapper = Mapper.new(panel)
  mapper.preview(List.filled_by(mapper.data_size(), at => u8(1 + at % 251)), scale)
}

fn try_size(name: Str, panel: Panel, scale: Scale?, width: Int, height: Int) {
  preview = draw(panel, scale)
  if (preview.width, preview.height, preview.rgb.size) != (width, height, 3 * width * height) {
    fail Mismatch { name, width: preview.width, height: preview.height }
  }
}

fn try_default(name: Str, panel: Panel, scale: Scale) {
  preview = draw(panel, none)
  if preview != draw(panel, scale) {
    fail Mismatch { name, width: preview.width, height: preview.height }
  }
}

fn pentile(width: Int, height: Int) -> Panel { Panel { cell: patterns.pentile(), width, height } }

fn main() {
  try_size("monitor", pentile(3840, 2160), none, 11_520, 6480)
  try_default("monitor at scale 3", pentile(3840, 2160), 3)
  try_size("watch", pentile(466, 466), none, 5592, 5592)
  try_size("phone", pentile(1080, 2400), none, 6480, 14_400)
  try_size("on the default's limit", stripes(1000, 1000), none, 10_000, 10_000)
  try_size("just over it", stripes(1001, 1000), none, 9009, 9000)

  // Only one corner is left, which keeps the data small.
  corners = Corners { bottom_right: :diagonal(19_998) }
  vast = Panel { ..stripes(10_001, 10_000), corners, cut_dots: :left_out }
  try_size("over it at any scale", vast, none, 10_001, 10_000)

  try_size("largest scale", pentile(4, 4), 5590, 22_360, 22_360)
  try_size("most pixels", pentile(500, 400), 50, 25_000, 20_000)
}
