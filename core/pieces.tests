const spacing = Spacing { size: lanes, step: lanes }

pub fn is_narrow(piece: Piece) -> Bool { piece.window is :quarters }

fn terms_at(offsets: [Int]) -> List<Term> {
  offsets.map(offset => Term { offset, weight: 128 / offsets.size })
}

test "two sources for each dot, close together, take one pass" {
  pairs = List.filled_by(lanes, lane => terms_at([lane, lane + 3]))
  expect Piece.new(pairs, spacing, each(Window.all)).passes.size == 1
}

test "dots that draw on three rows get the loop for that, if a window holds each row" {
  offsets = [-1003, -1000, -3, 0, 3, 6, 997, 1000]
  terms = List.filled_by(lanes, lane => terms_at(offsets.map(offset => offset + 3 * lane)))
  expect Piece.new(terms, spacing, :double).is_three_rows()
  expect Piece.new(terms[..16], spacing, :single).is_three_rows()
  expect not Piece.new(terms, spacing, :single).is_three_rows()
}
