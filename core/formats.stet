// How a picture's pixels lie in memory.

import ./cells { Color }

// The names give the order of the bytes. The last three columns are each color's place in a pixel.
// Alpha is ignored.
pub table Format | pixel_size: Int | red: Int | green: Int | blue: Int {
  rgb            | 3               | 0        | 1          | 2
  bgr            | 3               | 2        | 1          | 0
  rgba           | 4               | 0        | 1          | 2
  bgra           | 4               | 2        | 1          | 0
}

// The claims about pictures use `pixel_size` too, so it needs one of its own.
claim every format: Format {
  format.pixel_size == if format is :rgb | :bgr { 3 } else { 4 }
}

pub fn Format.channel(self, color: Color) -> Int {
  match color {
    :red => @red
    :green => @green
    :blue => @blue
  }
}

// `row_size` is the number of bytes from the start of one row to the start of the next.
pub data Raster { format: Format, row_size: u32 }

// Returns where a pixel starts. It also turns a distance in pixels into one in bytes.
pub fn Raster.offset(self, x: Int, y: Int) -> Int { y * @row_size + x * @format.pixel_size }

// Where one color of a pixel is. A format's name gives the order of its bytes.
pub spec fn Raster.place(self, x: Int, y: Int, color: Color) -> Int {
  is_reversed = @format is :bgr | :bgra
  y * @row_size + x * @format.pixel_size + match color {
    :red => if is_reversed { 2 } else { 0 }
    :green => 1
    :blue => if is_reversed { 0 } else { 2 }
  }
}
