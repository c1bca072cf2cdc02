// Runs panels of real sizes, and the longest sides allowed, through a built program. Each is
// checked against a plain conversion, before and after a partial update.

import random
import subpixel { Cell, Color, Corner, Corners, Dot, Mapper, Panel, Rect, Vectors, Wire }
import ../patterns

data Mismatch { name: Text, at: Int }

fn compare_with_plain(name: Str, mapper: Mapper, width: Int, picture: [u8], data: [u8]) {
  for at, byte in data {
    dot = mapper.dot_at(at) else panic("each byte has a dot")
    total = dot.sources.sum(
      source => source.weight * picture[3 * (source.y * width + source.x) + Int(dot.color)]
    )
    if byte != (total + 64) / 128 { fail Mismatch { name, at } }
  }
}

fn try_panel(name: Str, cell: Cell, width: Size, height: Size, corner: Corner) {
  panel = Panel { cell, width, height, corners: Corners.all(corner) }
  for vectors in Vectors.all { try_vectors("{name}, {vectors.name}", panel, vectors) }
}

fn try_vectors(name: Str, panel: Panel, vectors: Vectors) {
  (width, height) = (panel.width, panel.height)
  start = Clock.monotonic()
  mapper = Mapper.new(panel, vectors: vectors)
  setup_time = Clock.monotonic() - start

  var rng = random.new(1)
  var picture = List.filled_by(mapper.picture_size(), _ => u8(rng.below(256)))
  var data = mapper.convert(picture)
  compare_with_plain(name, mapper, width, picture, data)

  var shared = data.map(byte => ~byte)
  mapper.convert_in_parallel(picture, edit shared)
  if shared != data {
    fail Mismatch { name: "{name}, in parallel", at: shared.common_prefix(data).size }
  }

  changed = Rect { x: width / 3, y: height / 3, width: width / 2, height: height / 2 }
  for y in changed.y..changed.y + changed.height {
    for edit byte in picture[3 * (y * width + changed.x)..][..3 * changed.width] { byte = ~byte }
  }

  _ = mapper.update(picture, changed, edit data)
  compare_with_plain(name, mapper, width, picture, data)
  _ = mapper.preview(data, 2)
  Console.print("{name}: {data.size} bytes match, set up in {setup_time}")
}

// The largest cell, with the fewest dots, so that each draws on as many pixels as a dot can.
fn sparse_cell() -> Cell {
  dots: List<Dot> = [
    Dot { color: :red, x: 0, y: 0, width: 192, height: 192 },
    Dot { color: :green, x: 100, y: 30, width: 9, height: 9 },
    Dot { color: :blue, x: 191, y: 191, width: 1, height: 1 },
  ]

  Cell.new(16, 16, dots, [Wire { dots: [2, 0, 1], direction: :right_to_left }])
}

// One wire with `count` dots, which lie high and low in turn across `width` pixels.
fn staggered_cell(width: Int, count: Int) -> Cell {
  dots = List.filled_by(count, index => Dot {
    color: Color.all[index % 3],
    x: 12 * width * index / count,
    y: if index % 2 == 0 { 3 } else { 9 },
    width: 3,
    height: 6,
  })

  Cell.new(width, 1, dots, [Wire { dots: List.filled_by(count, index => index) }])
}

fn main() {
  try_panel("watch", patterns.pentile(), 466, 466, :round(233))
  try_panel("viewfinder", patterns.delta(), 960, 240, :diagonal(20))
  try_panel("phone", patterns.stripe(), 720, 1280, :round(60))
  try_panel("dashboard", staggered_cell(6, 18), 800, 480, :square)
  try_panel("long wire", staggered_cell(16, 45), 400, 100, :round(30))
  try_panel("widest", patterns.pentile(), 65_535, 3, :square)
  try_panel("tallest", patterns.delta(), 3, 65_535, :square)
  try_panel("sparse", sparse_cell(), 300, 300, :round(150))
}
