// Updating a screen from just the pixels that were redrawn.

import random
import subpixel {
  Cell, Corners, Curve, Curves, Dot, Mapper, Panel, Rect, Screen, Span, Update, Vectors, Wire,
  WrongPatchSize,
}
import ./helpers {
  any_curves, any_rect, any_setup, backward_stripes, slanting, stacked_cell, stripes,
}

const black_white_black: List<u8> = [0, 0, 0, 255, 255, 255, 0, 0, 0]
const nothing = Update { spans: [], area: none }

// Each pixel has its own three dots, so the panel data is the picture.
fn plain(width: Int, height: Int) -> Panel { Panel { cell: stacked_cell(), width, height } }

fn counting(first: Int, last: Int) -> List<u8> {
  List.filled_by(last - first + 1, at => u8(first + at))
}

fn zeros(count: Size) -> List<u8> { List.filled(count, u8(0)) }

test "a patch may cover the whole screen" {
  has_curves = each(false, true)
  curves: Curves? = if has_curves { Curves.srgb() } else { none }
  var screen = Screen.new(Mapper.new(stripes(3), curves: curves))
  expect screen.data == zeros(9)

  whole = Rect { x: 0, y: 0, width: 3, height: 1 }
  expect screen.patch(whole, black_white_black)
    == Update { spans: [Span { line: 0, start: 0, end: 9 }], area: whole }
  if has_curves {
    expect screen.data == [0, 0, 137, 213, 255, 213, 137, 0, 0]
  } else {
    expect screen.data == [0, 0, 64, 169, 255, 169, 64, 0, 0]
  }
}

test "a patch affects the dots on both sides of it" {
  var screen = Screen.new(Mapper.new(stripes(7)))
  expect screen.patch(Rect { x: 2, y: 0, width: 3, height: 1 }, black_white_black) == Update {
    spans: [Span { line: 0, start: 5, end: 16 }],
    area: Rect { x: 1, y: 0, width: 5, height: 1 },
  }

  expect screen.data == zeros(8) + [86, 169, 255, 169, 86] + zeros(8)
}

fn pixel(x: Int, y: Int) -> Rect { Rect { x, y, width: 1, height: 1 } }

test "beside a slanting cut, a pixel has a span in each line that draws on it" {
  var screen = Screen.new(Mapper.new(slanting(24)))
  update = screen.patch(pixel(18, 18), [255; 3])
  expect update.spans.map(span => (span.start, span.end))
    == [207, 276, 345, 450, 474].map(at => (at, at + 1))
  expect update.area == Rect { x: 9, y: 8, width: 10, height: 12 }
}

test "along a sliver, a pixel's one span goes back to the far dot that draws on it" {
  dots: List<Dot> = [
    Dot { color: :red, x: 3, y: 6, width: 3, height: 10 },
    Dot { color: :green, x: 9, y: 6, width: 3, height: 10 },
    Dot { color: :blue, x: 6, y: 18, width: 3, height: 10 },
  ]

  cell = Cell.new(1, 2, dots, [Wire { dots: [0, 1, 2] }])
  corners = Corners { bottom_right: :steps([99]) }
  var screen = Screen.new(Mapper.new(Panel { cell, width: 100, height: 2, corners }))
  expect screen.patch(pixel(50, 0), [255; 3]) == Update {
    spans: [Span { line: 0, start: 2, end: 154 }],
    area: Rect { x: 0, y: 0, width: 52, height: 2 },
  }
}

test "a line that's wholly cut off keeps its number, and a patch on it changes nothing" {
  corners = Corners { top_left: :steps([0, 2]) }
  mapper = Mapper.new(Panel { ..stripes(2, 3), corners, cut_dots: :left_out })
  expect mapper.lines().map(line => line.end - line.start) == [6, 0, 6]

  var screen = Screen.new(mapper)
  expect screen.patch(Rect { x: 1, y: 0, width: 1, height: 3 }, [255; 9]) == Update {
    spans: [Span { line: 0, start: 2, end: 6 }, Span { line: 2, start: 8, end: 12 }],
    area: Rect { x: 0, y: 0, width: 2, height: 3 },
  }

  expected: List<u8> = [0, 0, 64, 191, 255, 255, 0, 0, 64, 191, 255, 255]
  expect screen.data == expected
  expect screen.patch(Rect { x: 0, y: 1, width: 2, height: 1 }, [255; 6]) == nothing
  expect screen.data == expected
}

test "a patch with curves follows a wire that runs from right to left" {
  mapper = Mapper.new(backward_stripes(4), :bgra, 20, each(Vectors.all), Curves.srgb())
  var screen = Screen.new(mapper)
  expect screen.patch(pixel(1, 0), [50, 100, 200, 9]) == Update {
    spans: [Span { line: 0, start: 5, end: 10 }],
    area: Rect { x: 0, y: 0, width: 3, height: 1 },
  }

  expect screen.data == [0, 0, 0, 0, 0, 122, 40, 100, 166, 22, 0, 0]
}

fn expect_overlapping_patches(edit screen: Screen) {
  _ = screen.patch(Rect { x: 1, y: 0, width: 2, height: 2 }, counting(1, 12))
  later = Rect { x: 0, y: 1, width: 2, height: 1 }
  expect screen.patch(later, counting(21, 26))
    == Update { spans: [Span { line: 1, start: 9, end: 15 }], area: later }
  expect screen.data == [0, 0, 0, 1, 2, 3, 4, 5, 6, 21, 22, 23, 24, 25, 26, 10, 11, 12]
}

test "where two patches overlap, the later one shows" {
  var screen = Screen.new(Mapper.new(plain(3, 2)))
  expect_overlapping_patches(edit screen)
}

test "only a patch's pixels that are on the panel count" {
  var screen = Screen.new(Mapper.new(plain(3, 2)))
  expect screen.patch(Rect { x: -1, y: 1, width: 2, height: 2 }, counting(1, 12)) == Update {
    spans: [Span { line: 1, start: 9, end: 12 }],
    area: Rect { x: 0, y: 1, width: 1, height: 1 },
  }

  expected = zeros(9) + [4, 5, 6] + zeros(6)
  expect screen.data == expected
  expect screen.patch(Rect { x: 3, y: 0, width: 1, height: 1 }, [255, 255, 255]) == nothing
  expect screen.data == expected
  expect screen.patch(Rect { x: 1, y: 1, width: 0, height: 5 }, []) == nothing
  expect screen.data == expected
}

test "a patch's rows aren't padded, even if the mapper's are" {
  var screen = Screen.new(Mapper.new(plain(2, 2), :bgra, 16))
  _ = screen.patch(Rect { x: 1, y: 0, width: 1, height: 2 }, counting(1, 8))
  expect screen.data == [0, 0, 0, 3, 2, 1, 0, 0, 0, 7, 6, 5]
}

test "a patch of the wrong size changes nothing, and the next one works" {
  var screen = Screen.new(Mapper.new(plain(3, 2)))
  square = Rect { x: 0, y: 0, width: 2, height: 2 }
  for size in [11, 13] {
    expect screen.patch(square, List.filled(size, u8(255))) fails WrongPatchSize {
      expected: 12,
      ..,
    }
  }

  vast = Rect { x: 0, y: 0, width: 4_294_967_296, height: 4_294_967_296 }
  expect screen.patch(vast, []) fails WrongPatchSize { size: 0, .. }
  expect screen.data == zeros(18)
  expect_overlapping_patches(edit screen)
}

fn refusal(rect: Rect, pixels: [u8]) -> Text {
  var screen = Screen.new(Mapper.new(plain(3, 2), :rgba))
  _ = screen.patch(rect, pixels) catch e { return "{e}" }
  "accepted"
}

test refusal {
  Rect { x: 9, y: 9, width: 1, height: 1 }, [1, 2, 3]      => "the patch has the wrong size: it has 3 bytes, but should have 4"
  Rect { x: 0, y: 0, width: 0, height: 1 }, [1, 2]         => "the patch has the wrong size: it has 2 bytes, but should have 0"
  Rect { x: 0, y: 0, width: 1 << 56, height: 1 << 56 }, [] => "the patch has the wrong size: it has 0 bytes, but should have 20769187434139310514121985316880384"
}

test "a patch may be as far off, or as long and empty, as a rectangle can be" {
  var screen = Screen.new(Mapper.new(plain(3, 2)))
  (x, y) = (each(Int.min_value(), 0, Int.max_value()), each(Int.min_value(), 0, Int.max_value()))
  expect screen.patch(Rect { x, y, width: 0, height: 1 << 56 }, []) == nothing
  expect screen.patch(Rect { x, y, width: 1 << 56, height: 0 }, []) == nothing
  if (x, y) != (0, 0) {
    expect screen.patch(Rect { x, y, width: 2, height: 2 }, counting(1, 12)) == nothing
  }

  expect screen.data == zeros(18)
}

test "the widest rectangle is refused for its size, and affects the rest of its line" {
  mapper = Mapper.new(stripes(7, 2))
  var screen = Screen.new(mapper)
  widest = Rect { x: 2, y: 0, width: 1 << 56, height: 1 }
  expect screen.patch(widest, []) fails WrongPatchSize { size: 0, .. }
  expect mapper.affected_by(widest) == Update {
    spans: [Span { line: 0, start: 5, end: 21 }],
    area: Rect { x: 1, y: 0, width: 6, height: 1 },
  }

  _ = screen.patch(Rect { x: 2, y: 0, width: 3, height: 1 }, black_white_black)
  expect screen.data == zeros(8) + [86, 169, 255, 169, 86] + zeros(29)
}

test "a new screen's data isn't zeros if the picture's black gives light" {
  glowing = Curve.new(List.filled_by(256, level => 40_000 + level))
  curves = Curves.new(glowing, Curve.even(2), Curve.even(4), Curve.even(256))
  expect Screen.new(Mapper.new(plain(2, 1), curves: curves)).data == [1, 2, 156, 1, 2, 156]
}

test "patches give the same bytes as a plain full conversion, and the same spans as updates" (
  seed: u64,
) {
  var rng = random.new(seed)
  curves: Curves? = if each(false, true) { any_curves(edit rng) } else { none }
  setup = any_setup(edit rng, 40, 12, curves)
  var screen = Screen.new(setup.mapper), picture = setup.black_picture()
  expect screen.data == setup.plain_convert(picture)

  var updated = copy screen.data
  for _ in 0..6 {
    rect = any_rect(edit rng, setup.panel)
    var pixels = setup.any_patch(rect, edit rng)
    if rng.below(4) == 0 {
      if pixels.is_empty() or rng.below(2) == 0 { pixels.push(255) } else { _ = pixels.pop() }
      expect screen.patch(rect, pixels) fails WrongPatchSize { .. }
    } else {
      setup.draw(rect, pixels, edit picture)
      expect screen.patch(rect, pixels) == setup.mapper.update(picture, rect, edit updated)
    }

    expect screen.data == updated
  }

  expect screen.data == setup.plain_convert(picture)
}
