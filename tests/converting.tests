import random
import subpixel { Corner, Corners, Curves, Mapper, Panel, Rect, Screen, Span, WrongSize }
import ./helpers { any_curves, any_setup, stacked_cell, stripes }
import ../patterns

test "a white pixel lights the nearest dots of its neighbors too" {
  picture: List<u8> = [0, 0, 0, 0, 0, 0, 255, 255, 255, 0, 0, 0, 0, 0, 0]
  expect Mapper.new(stripes(5, 1)).convert(picture)
    == [0, 0, 0, 0, 0, 86, 169, 255, 169, 86, 0, 0, 0, 0, 0]
}

test "every flat level stays flat, up to the edges and corners" {
  cell = each(patterns.stripe(), patterns.pentile(), patterns.delta())
  corners = Corners.all(each(Corner.square, :round(7), :diagonal(3)))
  mapper = Mapper.new(Panel { cell, width: 31, height: 15, corners, cut_dots: :left_out })
  for level in 0..256 {
    expect mapper.convert(List.filled(31 * 15 * 3, u8(level))).all(byte => byte == level)
  }
}

test "a dot that's cut off is sent as zero" {
  mapper = Mapper.new(Panel { ..stripes(2, 1), corners: Corners { top_left: :diagonal(1) } })
  expect mapper.convert([9, 9, 9, 1, 2, 3]) == [0, 0, 0, 1, 2, 3]
}

test "a pixel that's less than 1/128 of each dot that it falls to may light nothing" {
  var screen = Screen.new(Mapper.new(Panel { cell: stacked_cell(10, 10), width: 40, height: 40 }))
  update = screen.patch(Rect { x: 15, y: 10, width: 1, height: 1 }, [255; 3])
  expect update.spans == [Span { line: 1, start: 15, end: 21 }]
  expect screen.data == List.filled(48, u8(0))
}

test "pictures can have other formats and padded rows" {
  mapper = Mapper.new(stripes(1, 2), :bgra, row_size: 6)
  expect mapper.convert([3, 2, 1, 99, 77, 77, 3, 2, 1, 99, 77, 77]) == [1, 2, 3, 1, 2, 3]
  expect mapper.convert([3, 2, 1, 99, 77, 77, 6, 5, 4, 99]) == [1, 2, 3, 4, 5, 6]
}

test "each way of converting gives a plain conversion's bytes, with curves or without" (seed: u64) {
  set_time_limit(120s)
  var rng = random.new(seed)
  curves: Curves? = if each(false, true) { any_curves(edit rng) } else { none }
  setup = any_setup(edit rng, 120, 8, curves)
  picture = setup.any_picture(edit rng)
  plain = setup.plain_convert(picture)
  expect setup.mapper.convert(picture) == plain

  // These have to write every byte, including the zeros.
  var data = plain.map(byte => ~byte), shared = copy data
  setup.mapper.convert_into(picture, edit data)
  setup.mapper.convert_in_parallel(picture, edit shared)
  expect data == plain and shared == plain
}

test "a panel that can't show a picture is refused" {
  expect Mapper.new(stripes(each(0, -1, 65_536), 1)) fails :bad_size
  expect Mapper.new(stripes(1, each(0, 65_536))) fails :bad_size
  expect Mapper.new(stripes(2, 2), row_size: 5) fails :short_rows
  expect Mapper.new(Panel { cell: patterns.pentile(), width: 1, height: 1 }) fails :missing_color(
    :blue
  )
  expect Mapper.new(Panel {
    ..stripes(4, 4),
    corners: Corners.all(:diagonal(9)),
  }) fails :missing_color(:red)
}

fn pentile_refusal(width: Int, height: Int, row_size: u32) -> Text {
  panel = Panel { cell: patterns.pentile(), width, height }
  _ = Mapper.new(panel, row_size: row_size) catch e { return "{e}" }
  "accepted"
}

// The sides are checked first, then the row size, and then the colors.
test pentile_refusal {
  1, 0, 2 => "a panel's sides must be from 1 to 65535 pixels"
  1, 1, 2 => "the picture's row size is too small for the panel's width"
  1, 1, 3 => "no blue dot is left on the panel"
  1, 2, 3 => "accepted"
}

fn buffer_refusal(picture_size: Size, data_size: Size) -> Text {
  mapper = Mapper.new(stripes(1, 2), :bgra, row_size: 6)
  var data = List.filled(data_size, u8(0))
  mapper.convert_into(List.filled(picture_size, u8(0)), edit data) catch e { return "{e}" }
  "accepted"
}

// A picture may stop partway through its last padding, and it's checked before the data.
test buffer_refusal {
  11, 6 => "accepted"
  13, 6 => "the picture has 13 bytes, but should have 12"
  9, 5  => "the picture has 9 bytes, but should have 12"
}

test "buffers of the wrong size are refused, and nothing is written" {
  mapper = Mapper.new(stripes(2, 1))
  var data = List.filled(6, u8(7))
  size = each(0, 5, 7)
  expect mapper.convert_into(List.filled(size, u8(1)), edit data) fails WrongSize {
    buffer: :picture,
    expected: 6,
    ..,
  }

  expect mapper.convert_into([1, 1, 1, 1, 1, 1], edit data[1..]) fails WrongSize {
    buffer: :panel_data,
    size: 5,
    expected: 6,
  }

  expect mapper.convert_in_parallel(List.filled(size, u8(1)), edit data) fails WrongSize {
    buffer: :picture,
    ..,
  }

  expect mapper.convert_in_parallel([1, 1, 1, 1, 1, 1], edit data[1..]) fails WrongSize {
    buffer: :panel_data,
    ..,
  }

  expect data.all(byte => byte == 7)
}

expect "{WrongSize { buffer: :panel_data, size: 5, expected: 6 }}"
  == "the panel data has 5 bytes, but should have 6"
