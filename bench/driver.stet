// A display driver's work on four panels, which is the load that the package is tuned for. Build it
// first, so that it's optimized. The checksums go to standard output, and the times to the log.
//
// With the argument `srgb` it has those curves all round, and with `565` the panel's have 32, 64
// and 32 levels. With `narrow` it uses those vectors. With `patches` it times those too.

import random { Rng }
import subpixel {
  Cell, Color, Corner, Corners, Curve, Curves, Dot, Format, Mapper, Panel, Rect, Screen, Vectors,
  Wire,
}
import ../patterns

const rounds = 3
const frames = 600
const updates = 20_000

// Six pixels with three dots each, which lie high and low in turn, all on one wire.
fn staggered_cell() -> Cell {
  dots = List.filled_by(18, index => Dot {
    color: Color.all[index % 3],
    x: 4 * index + 2,
    y: if index % 2 == 0 { 3 } else { 9 },
    width: 3,
    height: 6,
  })

  Cell.new(6, 1, dots, [Wire { dots: List.filled_by(18, index => index) }])
}

fn any_picture(size: Size, edit rng: Rng) -> List<u8> {
  noise = List.filled_by(4099, _ => u8(rng.below(256)))
  var picture = List.filled(size, u8(0))
  for start in 0..size by noise.size {
    length = min(noise.size, size - start)
    picture[start..][..length].copy_from(noise[..length])
  }

  picture
}

// Most changes are glyphs and icons, and one in fifty is a band across the panel.
fn any_change(panel: Panel, edit rng: Rng) -> Rect {
  (width, height) = if rng.below(50) == 0 {
    (panel.width, 100)
  } else {
    (8 + rng.below(57), 16 + rng.below(49))
  }

  (x, y) = (rng.below(panel.width - width + 1), rng.below(panel.height - height + 1))
  Rect { x, y, width, height }
}

fn paint(edit picture: [u8], panel: Panel, format: Format, rect: Rect, level: u8) {
  for y in rect.y..rect.y + rect.height {
    picture[(y * panel.width + rect.x) * format.pixel_size..][..rect.width
      * format.pixel_size].fill(level)
  }
}

fn checksum(bytes: [u8]) -> u64 {
  var sum: u64 = 0
  for at in 0..bytes.size - 7 by 8 { sum = sum.rotate_left(7) +% bytes.load_le64(at) }
  sum
}

// Sends changes like the updates', each from the same small buffer.
fn time_patches(name: Str, panel: Panel, format: Format, mapper: Mapper, edit rng: Rng) {
  buffer = any_picture(panel.width * 100 * format.pixel_size, edit rng)
  started = Clock.monotonic()
  var screen = Screen.new(mapper)
  patches_started = Clock.monotonic()
  for _ in 0..updates {
    rect = any_change(panel, edit rng)
    _ = screen.patch(rect, buffer[..rect.width * rect.height * format.pixel_size])
  }

  patches_time = Clock.monotonic() - patches_started
  Console.print("{name} {format.name}, patched: {checksum(screen.data)}")
  Log.line("{name} {format.name}: screen {patches_started - started}, patches {patches_time}")
}

fn drive(name: Str, panel: Panel, format: Format, vectors: Vectors, curves: Curves?) {
  var rng = random.new(1), sum: u64 = 0
  started = Clock.monotonic()
  mapper = Mapper.new(panel, format, none, vectors, curves)
  setup_time = Clock.monotonic() - started

  // The driver draws into two pictures in turn.
  var pictures = List.filled_by(2, _ => any_picture(mapper.picture_size(), edit rng))
  var data = List.filled(mapper.data_size(), u8(0))
  frames_started = Clock.monotonic()
  for frame in 0..frames {
    edit picture = pictures[frame % 2]
    paint(edit picture, panel, format, any_change(panel, edit rng), u8.wrap(frame))
    mapper.convert_into(picture, edit data)
    sum +%= data[rng.below(data.size)]
  }

  updates_started = Clock.monotonic()
  edit picture = pictures[(frames - 1) % 2]
  for count in 0..updates {
    changed = any_change(panel, edit rng)
    paint(edit picture, panel, format, changed, u8.wrap(count))
    update = mapper.update(picture, changed, edit data)
    for span in update.spans { sum +%= u64(span.line + span.start + span.end) }
    if update.area is some(area) { sum +%= u64(area.x + area.y + area.width + area.height) }
  }

  preview_started = Clock.monotonic()
  preview = mapper.preview(data, 3)
  ended = Clock.monotonic()

  Console.print("{name} {format.name}: {sum} {checksum(data)} {checksum(preview.rgb)}")
  frames_time = updates_started - frames_started
  updates_time = preview_started - updates_started
  Log.line(
    "{name} {format.name}: setup {setup_time}, frames {frames_time}, updates {updates_time}, preview {ended - preview_started}"
  )

  if is_asked("patches") { time_patches(name, panel, format, mapper, edit rng) }
}

fn panel_of(cell: Cell, width: Int, height: Int, corner: Corner) -> Panel {
  Panel { cell, width, height, corners: Corners.all(corner) }
}

fn is_asked(word: Str) -> Bool { Env.args().any(arg => arg == word) }

fn asked_curves() -> Curves? {
  if is_asked("srgb") { return Curves.srgb() }
  if not is_asked("565") { return none }
  Curves.new(Curve.srgb(256), Curve.srgb(32), Curve.srgb(64), Curve.srgb(32))
}

fn main() {
  (vectors, curves) = (if is_asked("narrow") { Vectors.narrow } else { :wide }, asked_curves())
  for _ in 0..rounds {
    for format in [Format.rgb, :bgra] {
      drive("watch", panel_of(patterns.pentile(), 466, 466, :round(233)), format, vectors, curves)
      drive(
        "viewfinder",
        panel_of(patterns.delta(), 1280, 960, :diagonal(40)),
        format,
        vectors,
        curves,
      )
      drive("phone", panel_of(patterns.pentile(), 1080, 2400, :round(100)), format, vectors, curves)
      drive("dashboard", panel_of(staggered_cell(), 800, 480, :square), format, vectors, curves)
    }
  }
}
