// What the ready-made cells look like. At scale 12, a pixel of a preview is a twelfth of one of the
// panel's.

import subpixel { Cell, Color, Corners, Mapper, Panel, Rect }
import ../patterns

// A lit rectangle of a preview, by its first and last columns and rows.
data Face { color: Color, columns: (Int, Int), rows: (Int, Int) }

// The dots get the levels 10, 20, 30 and so on. `faces` is in the order of their bytes, and every
// other byte of the preview has to be 0.
fn expect_faces(cell: Cell, width: Int, height: Int, faces: [Face]) {
  data = List.filled_by(faces.size, at => u8(10 * (at + 1)))
  var rgb = List.filled(3 * 12 * width * 12 * height, u8(0))
  for at, face in faces {
    for y in face.rows.0..=face.rows.1 {
      for x in face.columns.0..=face.columns.1 {
        rgb[3 * (y * 12 * width + x) + Int(face.color)] = data[at]
      }
    }
  }

  expect Mapper.new(Panel { cell, width, height }).preview(data, 12).rgb == rgb
}

test "the stripe has three upright bars" {
  faces = [
    Face { color: :red, columns: (1, 3), rows: (1, 10) },
    Face { color: :green, columns: (5, 7), rows: (1, 10) },
    Face { color: :blue, columns: (9, 11), rows: (1, 10) },
  ]

  expect_faces(patterns.stripe(), 1, 1, faces)
}

test "the stripe's bars stay inside their own pixel" {
  // Only the middle pixel is left, so no neighbor's dot widens the area.
  corners = Corners.all(:steps([2, 1]))
  mapper = Mapper.new(Panel { cell: patterns.stripe(), width: 3, height: 3, corners })
  middle = Rect { x: 1, y: 1, width: 1, height: 1 }
  expect mapper.affected_by(middle).area == middle
}

test "PenTile has wide red and blue dots, with narrow green ones between them" {
  faces = [
    Face { color: :red, columns: (0, 5), rows: (1, 10) },
    Face { color: :green, columns: (8, 10), rows: (1, 10) },
    Face { color: :blue, columns: (12, 17), rows: (1, 10) },
    Face { color: :green, columns: (20, 22), rows: (1, 10) },
    Face { color: :blue, columns: (0, 5), rows: (13, 22) },
    Face { color: :green, columns: (8, 10), rows: (13, 22) },
    Face { color: :red, columns: (12, 17), rows: (13, 22) },
    Face { color: :green, columns: (20, 22), rows: (13, 22) },
  ]

  expect_faces(patterns.pentile(), 2, 2, faces)
}

// Two dots stick out of the cell. With a fourth column, each shows whole somewhere.
test "delta has square dots, with every other row moved by half a dot" {
  faces = [
    Face { color: :red, columns: (0, 7), rows: (1, 10) },
    Face { color: :green, columns: (10, 19), rows: (1, 10) },
    Face { color: :blue, columns: (22, 31), rows: (1, 10) },
    Face { color: :red, columns: (34, 43), rows: (1, 10) },
    Face { color: :blue, columns: (4, 13), rows: (13, 22) },
    Face { color: :red, columns: (16, 25), rows: (13, 22) },
    Face { color: :green, columns: (28, 37), rows: (13, 22) },
    Face { color: :blue, columns: (40, 47), rows: (13, 22) },
  ]

  expect_faces(patterns.delta(), 4, 2, faces)
}
