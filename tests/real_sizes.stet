// Runs panels of real sizes, the longest sides allowed and random panels through a built program,
// which has the real vector instructions and threads. Every weight and byte is compared with the
// slow model's. The scripts in test/ build it and run it.

import random { Rng }
import subpixel {
  Cell, Color, Corner, Corners, Curves, CutDots, Dot, Format, Mapper, Panel, Rect, Screen, Source,
  Vectors, Wire,
}
import ../patterns
import ./helpers { Setup, any_curves, any_rect, any_setup, comb, slanting }
import ./model { ModelDot, model_lines, plain_sources }

data Mismatch { name: Text, at: Int }

// Each byte's dot and weights.
data Model { dots: List<ModelDot>, sources: List<List<Source>> }

fn Model.new(panel: Panel) -> Model {
  dots = model_lines(panel).flat_map(line => line)
  sources = plain_sources(panel, dots)
  Model { dots, sources }
}

fn Model.convert(self, setup: Setup, picture: [u8]) -> List<u8> {
  List.filled_by(@dots.size, at => setup.blend(@sources[at], @dots[at].color, picture))
}

fn compare(name: Str, found: [u8], expected: [u8]) {
  if found != expected {
    fail Mismatch { name, at: found.common_prefix(expected).size }
  }
}

fn try_weights(name: Str, model: Model, mapper: Mapper) {
  for at, sources in model.sources {
    if mapper.dot_at(at)?.sources != sources { fail Mismatch { name: "{name}, weights", at } }
  }
}

// Cuts a patch out of a picture. It's white wherever it sticks out past the panel.
fn patch_of(setup: Setup, rect: Rect, picture: [u8]) -> List<u8> {
  size = setup.format.name.size
  var pixels = List.filled(rect.width * rect.height * size, u8(255))
  (left, right) = (max(rect.x, 0), min(rect.x + rect.width, setup.panel.width))
  if right <= left { return pixels }

  for y in max(rect.y, 0)..min(rect.y + rect.height, setup.panel.height) {
    row = picture[setup.pixel_at(left, y)..setup.pixel_at(right, y)]
    pixels[((y - rect.y) * rect.width + left - rect.x) * size..][..row.size].copy_from(row)
  }

  pixels
}

fn try_bytes(name: Str, model: Model, setup: Setup, changes: [Rect], edit rng: Rng) {
  mapper = setup.mapper
  var picture = setup.any_picture(edit rng)
  var data = mapper.convert(picture)
  compare(name, data, model.convert(setup, picture))

  var shared = data.map(byte => ~byte)
  mapper.convert_in_parallel(picture, edit shared)
  compare("{name}, in parallel", shared, data)

  var screen = Screen.new(mapper)
  compare("{name}, black screen", screen.data, mapper.convert(setup.black_picture()))
  whole = Rect { x: 0, y: 0, width: setup.panel.width, height: setup.panel.height }
  _ = screen.patch(whole, patch_of(setup, whole, picture))

  // The panel gets only the spans.
  var sent = copy data
  for index, changed in changes {
    setup.scribble(changed, edit picture, edit rng)
    update = mapper.update(picture, changed, edit data)
    for span in update.spans {
      sent[span.start..span.end].copy_from(data[span.start..span.end])
    }

    if screen.patch(changed, patch_of(setup, changed, picture)) != update {
      fail Mismatch { name: "{name}, spans of a patch", at: index }
    }

    compare("{name}, patch {index}", screen.data, data)
    compare("{name}, update {index}", data, mapper.convert(picture))
    compare("{name}, spans of update {index}", sent, data)
  }

  compare("{name}, after the updates", data, model.convert(setup, picture))
}

// Returns the middle, each corner, a band along each edge, the whole panel and a few others.
fn changes_of(panel: Panel, edit rng: Rng) -> List<Rect> {
  (width, height) = (panel.width, panel.height)
  var changes: List<Rect> = [
    Rect { x: width / 3, y: height / 3, width: width / 2, height: height / 2 },
    Rect { x: 0, y: 0, width, height },
  ]

  for x in [-2, width - width / 5 - 1] {
    for y in [-2, height - height / 5 - 1] {
      changes.push(Rect { x, y, width: width / 5 + 3, height: height / 5 + 3 })
    }
  }

  for x in [0, width - 1] { changes.push(Rect { x, y: 0, width: 1, height }) }
  for y in [0, height - 1] { changes.push(Rect { x: 0, y, width, height: 1 }) }
  changes + List.filled_by(4, _ => any_rect(edit rng, panel))
}

// Each format and its padding. The first two go with dots that are sent as zeros, and the others
// with dots that are left out.
const pictures = [(Format.rgb, 0), (:bgra, 12), (:bgr, 1), (:rgba, 0)]

fn variations(edit rng: Rng) -> List<(Vectors, Curves?)> {
  [(:wide, none), (:narrow, none), (:wide, any_curves(edit rng)), (:narrow, any_curves(edit rng))]
}

fn try_panel(name: Str, cell: Cell, width: Size, height: Size, corner: Corner) {
  try_shape(name, Panel { cell, width, height, corners: Corners.all(corner) })
}

fn try_shape(name: Str, shape: Panel) {
  var rng = random.new(1), panel = copy shape
  for cut_dots in CutDots.all {
    panel.cut_dots = cut_dots
    model = Model.new(panel)
    try_weights("{name}, {cut_dots.name}", model, Mapper.new(panel))
    for (format, padding) in pictures[2 * Int(cut_dots)..][..2] {
      for (vectors, curves) in variations(edit rng) {
        row_size = panel.width * format.name.size + padding
        mapper = Mapper.new(panel, format, u32(row_size), vectors, curves)
        _ = mapper.preview(List.filled(mapper.data_size(), u8(255)), 2)
        setup = Setup { panel: copy panel, format, row_size, curves, mapper }
        changes = changes_of(panel, edit rng)
        kind = if curves is none { "no curves" } else { "curves" }
        try_bytes("{name}, {format.name}, {vectors.name}, {kind}", model, setup, changes, edit rng)
      }
    }

    Console.print("{name}, {cut_dots.name}: {model.dots.size} bytes match")
  }
}

fn try_random_panel(seed: u64, has_curves: Bool) {
  var rng = random.new(seed)
  (max_width, max_height) = [(300, 20), (12, 200), (90, 90)][rng.below(3)]
  curves: Curves? = if has_curves { any_curves(edit rng) } else { none }
  setup = any_setup(edit rng, max_width, max_height, curves)
  (name, model) = ("seed {seed}", Model.new(setup.panel))
  try_weights(name, model, setup.mapper)
  changes = changes_of(setup.panel, edit rng)
  try_bytes(name, model, setup, changes, edit rng)
}

// The largest cell, with the fewest dots, so that each draws on as many pixels as a dot can.
fn sparse_cell() -> Cell {
  dots: List<Dot> = [
    Dot { color: :red, x: 0, y: 0, width: 192, height: 192 },
    Dot { color: :green, x: 100, y: 30, width: 9, height: 9 },
    Dot { color: :blue, x: 191, y: 191, width: 1, height: 1 },
  ]

  Cell.new(16, 16, dots, [Wire { dots: [2, 0, 1], direction: :right_to_left }])
}

// One wire with `count` dots, which lie high and low in turn across `width` pixels.
fn staggered_cell(width: Int, count: Int) -> Cell {
  dots = List.filled_by(count, index => Dot {
    color: Color.all[index % 3],
    x: 12 * width * index / count,
    y: if index % 2 == 0 { 3 } else { 9 },
    width: 3,
    height: 6,
  })

  Cell.new(width, 1, dots, [Wire { dots: List.filled_by(count, index => index) }])
}

fn main() {
  try_panel("watch", patterns.pentile(), 466, 466, :round(233))
  try_panel("viewfinder", patterns.delta(), 960, 240, :diagonal(20))
  try_panel("phone", patterns.stripe(), 720, 1280, :round(60))
  try_panel("dashboard", staggered_cell(6, 18), 800, 480, :square)
  try_panel("long wire", staggered_cell(16, 45), 400, 100, :round(30))
  try_panel("widest", patterns.pentile(), 65_535, 3, :square)
  try_panel("tallest", patterns.delta(), 3, 65_535, :square)
  try_panel("sparse", sparse_cell(), 300, 300, :round(150))
  try_shape("comb", comb(90))
  try_shape("slanting", slanting(180))
  sliver = Corners {
    top_left: :steps(List.filled(300, u16(1))),
    bottom_right: :steps(List.filled(600, u16(1))),
  }

  try_shape("slivers", Panel { cell: patterns.delta(), width: 2, height: 910, corners: sliver })
  for seed in 0..1000 { try_random_panel(u64(seed), has_curves: seed >= 500) }
}
