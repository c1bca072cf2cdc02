// Times the package on a watch's screen and a phone's. Build it first, so that it's optimized.

import subpixel { Cell, Corners, Curves, Mapper, Panel, Rect }
import ../patterns

// Returns the best of many runs, which is the least disturbed by the rest of the machine.
fn best_time<E>(work: fn() fails E) -> Duration fails E {
  var best = 24h
  started = Clock.monotonic()
  while Clock.monotonic() - started < 300ms {
    start = Clock.monotonic()
    work()
    best = min(best, Clock.monotonic() - start)
  }

  best
}

fn measure(name: Str, cell: Cell, width: Size, height: Size, radius: u16, curves: Curves?) {
  start = Clock.monotonic()
  mapper =
    Mapper.new(Panel { cell, width, height, corners: Corners.all(:round(radius)) }, curves: curves)
  setup = Clock.monotonic() - start

  picture = List.filled_by(mapper.picture_size(), at => u8(at * 37 % 251))
  var data = mapper.convert(picture)
  full = best_time(() => mapper.convert_into(picture, edit data))
  shared = best_time(() => mapper.convert_in_parallel(picture, edit data))
  icon = Rect { x: width / 2, y: height / 2, width: 32, height: 32 }
  small = best_time(() => {
    for _ in 0..1000 { _ = mapper.update(picture, icon, edit data) }
  })

  half = Rect { x: 0, y: 0, width, height: height / 2 }
  large = best_time(() => { _ = mapper.update(picture, half, edit data) })
  Console.print(
    "{name} {width}x{height}, radius {radius}: setup {setup}, frame {full}, in parallel {shared}, 1,000 of 32x32 {small}, top half {large}"
  )
}

fn main() {
  for (title, curves) in [("No curves", none), ("sRGB", some(Curves.srgb()))] {
    Console.print(title)
    for (width, height, radius) in [(480, 480, u16(0)), (480, 480, 240), (1080, 2400, 100)] {
      measure("stripe ", patterns.stripe(), width, height, radius, curves)
      measure("pentile", patterns.pentile(), width, height, radius, curves)
      measure("delta  ", patterns.delta(), width, height, radius, curves)
    }
  }
}
