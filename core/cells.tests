fn dot_of(color: Color) -> Dot { Dot { color, x: 6, y: 6, width: 4, height: 4 } }

fn cell_of(colors: [Color], wires: [List<Int>]) -> Cell {
  Cell.new(1, 1, colors.map(dot_of), wires.map(dots => Wire { dots }))
}

const rgb: List<Color> = [:red, :green, :blue]

test "a sound cell is accepted" { expect cell_of(rgb, [[2, 0], [1]]).wires.size == 2 }

test "a cell that omits a color is refused" {
  missing = each(Color.all)
  others = rgb.filter(color => color != missing)
  expect cell_of(others, [[0, 1]]) fails :missing_color(named) and named == missing
}

test "a dot that's wired twice is refused, on one wire or on two" {
  expect cell_of(rgb, [[0, 1, 2, 1]]) fails :wired_twice(1)
  expect cell_of(rgb, [[0, 1], [2, 0]]) fails :wired_twice(0)
  expect cell_of(rgb, [[0, 1, 1]]) fails :wired_twice(1)
}

test "other mistakes in the wiring are refused" {
  expect cell_of(rgb, [[0, 2]]) fails :unwired_dot(1)
  expect cell_of(rgb, []) fails :unwired_dot(0)
  expect cell_of(rgb, [[0, 1, 2, 3]]) fails :unknown_dot(3)
  expect cell_of(rgb, [[0, 1, 2, -1]]) fails :unknown_dot(-1)
  expect cell_of(rgb, [[0, 1, 2], []]) fails :empty_wire(1)
}

test "sizes and places are checked" {
  wires: List<Wire> = [Wire { dots: [0, 1, 2] }]
  var dots = rgb.map(dot_of)
  expect Cell.new(16, 16, dots, wires) succeeds
  expect Cell.new(each(0, 17), 1, dots, wires) fails :bad_size

  dots[2].x = 12
  expect Cell.new(1, 2, dots, wires) fails :dot_outside_cell(2)
  expect Cell.new(2, 1, dots, wires) succeeds

  dots[1].height = 0
  expect Cell.new(2, 1, dots, wires) fails :bad_dot_size(1)
}

fn refusal(width: Int, dots: List<Dot>, wires: [List<Int>]) -> Text {
  _ = Cell.new(width, 1, dots, wires.map(wired => Wire { dots: wired })) catch e { return "{e}" }
  "accepted"
}

test "a cell with many faults is refused for each in turn, as they're mended" {
  red = Dot { color: :red, x: 6, y: 6, width: 12, height: 12 }
  var dots: List<Dot> = [red, Dot { color: :green, x: 12, y: 6, width: 193, height: 12 }]
  wires: List<List<Int>> = [[0, 0, 5], []]
  expect refusal(17, dots, wires) == "a cell's sides must be from 1 to 16 pixels"
  expect refusal(1, dots, wires) == "the center of dot 1 is outside the cell"

  dots[1].x = 6
  expect refusal(1, dots, wires) == "the sides of dot 1 must be from 1 to 192 twelfths"

  dots[1].width = 12
  expect refusal(1, dots, wires) == "the cell has no blue dot"

  dots.push(Dot { ..red, color: :blue })
  expect refusal(1, dots, wires) == "wire 1 has no dots"
  expect refusal(1, dots, [[0, 0, 5]]) == "dot 0 is wired twice"
  expect refusal(1, dots, [[0, 5]]) == "dot 5 is wired, but the cell has no such dot"
  expect refusal(1, dots, [[0]]) == "dot 1 isn't wired"
}

expect "{CellError.missing_color(:blue)}" == "the cell has no blue dot"
