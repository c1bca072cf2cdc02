// Times a small patch beside a slanting cut, on panels that are too slow to set up in a development
// build. test/patch_times.sh builds it and runs it.

import subpixel { Mapper, Rect, Screen, Span, Update }
import ./helpers { slanting }

data WrongPatch { update: Update }
data TooSlow { small: Duration, large: Duration }

fn pixel_at_left(side: Int) -> Rect { Rect { x: 1, y: 3 * side / 4, width: 1, height: 1 } }

fn try_bytes() {
  var screen = Screen.new(Mapper.new(slanting(1000)))
  update = screen.patch(pixel_at_left(1000), [255; 3])
  spans = [749, 750, 751].map(line => Span { line, start: 1000 * line + 1, end: 1000 * line + 2 })
  area = Rect { x: 1, y: 749, width: 1, height: 3 }
  levels = spans.map(span => screen.data[span.start])
  if update != (Update { spans, area }) or levels != [86, 84, 86] { fail WrongPatch { update } }
}

fn time_patches(edit screen: Screen, rect: Rect) -> Duration {
  started = Clock.monotonic()
  for _ in 0..100 { _ = screen.patch(rect, [255; 3]) }
  Clock.monotonic() - started
}

// The two take turns, and each keeps its best time, so a busy machine doesn't matter.
fn try_times() {
  var small_screen = Screen.new(Mapper.new(slanting(250))), small = forever
  var large_screen = Screen.new(Mapper.new(slanting(2000))), large = forever
  for _ in 0..1000 {
    small = min(small, time_patches(edit small_screen, pixel_at_left(250)))
    large = min(large, time_patches(edit large_screen, pixel_at_left(2000)))
  }

  Console.print("100 patches take {small} with sides of 250, and {large} with 2,000")
  if large > small * 3 / 2 { fail TooSlow { small, large } }
}

fn main() {
  try_bytes()
  try_times()
}
