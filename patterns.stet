// Cells for some common panels. They also show how to describe one of your own.

pub module

import ./subpixel { Cell, Dot, Wire }

// The ordinary layout, with three upright bars in each pixel.
//
//     R G B
pub fn stripe() -> Cell {
  dots: List<Dot> = [
    Dot { color: :red, x: 2, y: 6, width: 3, height: 10 },
    Dot { color: :green, x: 6, y: 6, width: 3, height: 10 },
    Dot { color: :blue, x: 10, y: 6, width: 3, height: 10 },
  ]

  Cell.new(1, 1, dots, [Wire { dots: [0, 1, 2] }]) catch e { panic("{e}") }
}

// Each pixel has a green dot, and shares a red or a blue one with its neighbors.
//
//     R g B g
//     B g R g
pub fn pentile() -> Cell {
  dots: List<Dot> = [
    Dot { color: :red, x: 3, y: 6, width: 6, height: 10 },
    Dot { color: :green, x: 9, y: 6, width: 3, height: 10 },
    Dot { color: :blue, x: 15, y: 6, width: 6, height: 10 },
    Dot { color: :green, x: 21, y: 6, width: 3, height: 10 },
    Dot { color: :blue, x: 3, y: 18, width: 6, height: 10 },
    Dot { color: :green, x: 9, y: 18, width: 3, height: 10 },
    Dot { color: :red, x: 15, y: 18, width: 6, height: 10 },
    Dot { color: :green, x: 21, y: 18, width: 3, height: 10 },
  ]

  wires: List<Wire> = [Wire { dots: [0, 1, 2, 3] }, Wire { dots: [4, 5, 6, 7] }]
  Cell.new(2, 2, dots, wires) catch e { panic("{e}") }
}

// One dot for each pixel, with every other row moved by half a dot, as in camera viewfinders.
//
//     R   G   B
//       B   R   G
pub fn delta() -> Cell {
  dots: List<Dot> = [
    Dot { color: :red, x: 3, y: 6, width: 10, height: 10 },
    Dot { color: :green, x: 15, y: 6, width: 10, height: 10 },
    Dot { color: :blue, x: 27, y: 6, width: 10, height: 10 },
    Dot { color: :blue, x: 9, y: 18, width: 10, height: 10 },
    Dot { color: :red, x: 21, y: 18, width: 10, height: 10 },
    Dot { color: :green, x: 33, y: 18, width: 10, height: 10 },
  ]

  wires: List<Wire> = [Wire { dots: [0, 1, 2] }, Wire { dots: [3, 4, 5] }]
  Cell.new(3, 2, dots, wires) catch e { panic("{e}") }
}
