// Draws panel data as it would look under a magnifying glass.

import ./cells { Dot, steps_per_pixel }
import ./formats { Format }
import ./layouts { Layout, Site }
import ./regions { Interval }

// How many of a preview's pixels there are across one of the panel's.
pub type Scale = Int where it >= 1

// `rgb` has three bytes for each pixel, row by row, with no padding.
pub data Preview { width: Int, height: Int, rgb: List<u8> }

// Returns the preview as a binary PPM file, which most image viewers can open.
pub fn Preview.ppm(self) -> List<u8> { concat(["P6\n{@width} {@height}\n255\n", @rgb]) }

// `data` has a byte for each of the layout's sites.
pub fn draw(layout: Layout, data: [u8], scale: Scale) -> Preview {
  (width, height) = (layout.outline.width * scale, layout.outline.height * scale)
  var preview = Preview { width, height, rgb: List.filled(3 * width * height, u8(0)) }
  var start = 0
  layout.each_line((_, sites) => {
    for at, site in sites {
      if not layout.is_cut(site) { preview.light(layout, site, data[start + at], scale) }
    }

    start += sites.size
  })

  preview
}

// A dot lights only its own channel. Where two of one color overlap, the brighter one shows.
fn Preview.light(edit self, layout: Layout, site: Site, level: u8, scale: Scale) {
  Dot { color, width, height, .. } = layout.cell.dots[site.dot]
  (x, y) = layout.center(site)
  columns = covered(x, width, scale).intersection(Interval { end: @width })
  rows = covered(y, height, scale).intersection(Interval { end: @height })
  channel = Format.rgb.channel(color)
  for row in rows.start..rows.end {
    for column in columns.start..columns.end {
      at = 3 * (row * @width + column) + channel
      @rgb[at] = max(@rgb[at], level)
    }
  }
}

// Returns the preview's pixels that a dot covers in one direction. Its edges are rounded to the
// nearest pixel, but it always keeps the one under its center, so no dot vanishes at a small scale.
fn covered(center: Int, size: Int, scale: Scale) -> Interval {
  middle = center * scale / steps_per_pixel
  Interval {
    start: min(nearest_edge(2 * center - size, scale), middle),
    end: max(nearest_edge(2 * center + size, scale), middle + 1),
  }
}

fn nearest_edge(half_steps: Int, scale: Scale) -> Int {
  (half_steps * scale + steps_per_pixel).floor_div(2 * steps_per_pixel)
}
