// A driver for a small round watch screen. It draws a dial, sends the whole frame, lights a
// notification mark, sends just what that changed, and saves a preview as watch.ppm.

import io
import math { tau }
import subpixel { Cell, Corners, Curves, Dot, Mapper, Panel, Rect, Wire }

const side = 64

// Red and blue alternate like the squares of a checkerboard, with a small green dot where every
// four of them meet. The glass's second line is wired green first.
//
//     R   B
//       g   g
//     B   R
//       g   g
fn diamond_cell() -> Cell {
  dots: List<Dot> = [
    Dot { color: :red, x: 3, y: 3, width: 8, height: 8 },
    Dot { color: :green, x: 9, y: 9, width: 6, height: 6 },
    Dot { color: :blue, x: 15, y: 3, width: 8, height: 8 },
    Dot { color: :green, x: 21, y: 9, width: 6, height: 6 },
    Dot { color: :blue, x: 3, y: 15, width: 8, height: 8 },
    Dot { color: :green, x: 9, y: 21, width: 6, height: 6 },
    Dot { color: :red, x: 15, y: 15, width: 8, height: 8 },
    Dot { color: :green, x: 21, y: 21, width: 6, height: 6 },
  ]

  Cell.new(2, 2, dots, [Wire { dots: [0, 1, 2, 3] }, Wire { dots: [5, 4, 7, 6] }])
}

// A rainbow ring around two white hands, at ten past ten. `x` and `y` are from the dial's center.
fn dial_color(x: F64, y: F64) -> [u8; 3] {
  if (x * x + y * y).sqrt() > 26.0 {
    turn = y.atan2(x) / tau
    return [wave(turn), wave(turn + 1.0 / 3.0), wave(turn + 2.0 / 3.0)]
  }

  if is_on_hand(x, y, 10.2 / 12.0, 15.0) or is_on_hand(x, y, 10.0 / 60.0, 23.0) { return [255; 3] }
  [20, 30, 70]
}

fn wave(turn: F64) -> u8 {
  u8((128.0 + 170.0 * (tau * turn).cos()).to_int_clamped(0, 255))
}

fn is_on_hand(x: F64, y: F64, turn: F64, length: F64) -> Bool {
  (sin, cos) = ((tau * turn).sin(), (tau * turn).cos())
  -1.0 <= x * sin - y * cos <= length and (x * cos + y * sin).abs() <= 1.2
}

fn main() {
  corners = Corners.all(:round(side / 2))
  panel = Panel { cell: diamond_cell(), width: side, height: side, corners }
  mapper = Mapper.new(panel, curves: Curves.srgb())

  var picture = List<u8>()
  middle = F64(side - 1) / 2.0
  for y in 0..side {
    for x in 0..side { picture.extend(dial_color(F64(x) - middle, F64(y) - middle)) }
  }

  var data = mapper.convert(picture)
  Console.print("full frame: {data.size} bytes in {mapper.lines().size} lines")

  mark = Rect { x: 30, y: 44, width: 4, height: 3 }
  for y in mark.y..mark.y + mark.height {
    for x in mark.x..mark.x + mark.width {
      picture[3 * (y * side + x)..][..3].copy_from([255, 160, 0])
    }
  }

  update = mapper.update(picture, mark, edit data)
  if update.area is some(area) {
    Console.print("the mark affects {area.width} by {area.height} pixels at {area.x}, {area.y}")
  }

  for span in update.spans {
    Console.print("line {span.line}: send bytes {span.start}..{span.end}")
  }

  io.save("watch.ppm", mapper.preview(data).ppm())
  Console.print("saved watch.ppm")
}
