fn drawn(outline: Outline) -> List<Text> {
  List.filled_by(outline.height, y => {
    List.filled_by(outline.width, x => if outline.has(x, y) { "#" } else { "." }).join("")
  })
}

test "each corner has its own cut" {
  corners = Corners {
    top_left: :diagonal(2),
    top_right: :steps([3, 0, 1]),
    bottom_right: :round(4),
  }

  expect drawn(Outline.new(8, 6, corners)) == [
    "..###...",
    ".#######",
    "#######.",
    "########",
    "#######.",
    "######..",
  ]
}

test "cuts that meet can remove whole rows" {
  expect drawn(Outline.new(3, 3, Corners { top_left: :diagonal(2), top_right: :diagonal(2) }))
    == ["...", ".#.", "###"]
}

test "nothing beyond the edges is on the panel" {
  outline = Outline.new(2, 2, Corners {})
  expect not outline.has(each(-1, 2), 0)
  expect not outline.has(0, each(-1, 2))
}

test "a round panel keeps the pixels whose centers are in its circle" {
  radius = each(1..40)
  outline = Outline.new(2 * radius, 2 * radius, Corners.all(:round(u16(radius))))
  for y in 0..2 * radius {
    for x in 0..2 * radius {
      (across, down) = (F64(x - radius) + 0.5, F64(y - radius) + 0.5)
      expect outline.has(x, y) == (across * across + down * down <= F64(radius * radius))
    }
  }
}
