// Keeps a panel's data up to date from patches, which have just the pixels that were redrawn.

part of subpixel

// A patch doesn't have exactly its rectangle's pixels. Nothing has changed. A vast rectangle would
// need more bytes than an Int can count.
pub data WrongPatchSize { size: Int, expected: i128 }

WrongPatchSize is Shown {
  fn text(self) -> Text {
    "the patch has the wrong size: it has {@size} bytes, but should have {@expected}"
  }
}

// What a panel shows, and the panel data for that. It keeps the whole picture, since the dots at a
// patch's edge also draw on the pixels around it. The picture's rows aren't padded, so that its
// memory doesn't depend on the caller's row size.
pub type Screen { mapper: Mapper, picture: List<u8>, pub readonly data: List<u8> }
  claim @mapper.is_packed(@picture) and @mapper.is_conversion(@picture, @data)

// Returns a screen that shows a black picture. With curves, its data needn't be all zeros.
pub fn Screen.new(take mapper: Mapper) -> Screen {
  claim result.is_for(mapper) and result.is_black()

  converter = (take mapper.converter).without_padding()
  picture = List.filled(converter.plan.pixels_end, u8(0))
  var data = List.filled(converter.plan.data_size, u8(0))
  converter.convert(picture, edit data)
  Screen { mapper: Mapper { converter }, picture, data }
}

// Draws a patch, brings `data` up to date, and returns what `Mapper.update` would for `rect`.
// `pixels` has all of the rectangle, even if it sticks out past the panel. They're in the mapper's
// format, row by row from the top, with no padding.
pub fn Screen.patch(edit self, rect: Rect, pixels: [u8]) -> Update fails WrongPatchSize {
  claim succeeds == (pixels.size == rect.width * rect.height * @format().pixel_size)
  claim if fails { identical(self, old self) }
  claim identical(@mapper, old @mapper)

  // The patch shows wherever it's on the panel, and the other pixels stay as they were.
  claim if succeeds { @shows_patch(old self, rect, pixels) }

  // Each dot that draws on the patch is reported, and no byte outside the spans changes.
  claim if succeeds {
    @mapper.reports_all(result, rect)
      and every at, byte in @data { any_span_has(result.spans, at) or byte == (old @data)[at] }
  }

  raster = @mapper.plan().raster
  expected = i128(rect.width) * rect.height * raster.format.pixel_size
  if pixels.size != expected { fail WrongPatchSize { size: pixels.size, expected } }

  region = @mapper.on_panel(rect)
  spec earlier = @picture
  paste(rect, pixels, region, raster, edit @picture)
  proof patch_is_pasted(@mapper, rect, pixels, region, earlier, @picture)
  @mapper.update(@picture, rect, edit @data) catch e { panic("a screen's buffers fit: {e}") }
}

// Copies the part of a patch that's in `region` to its place in a picture.
fn paste(rect: Rect, pixels: [u8], region: Region, raster: Raster, edit picture: [u8]) {
  proved require not region.has_pixels() or is_in_row(region.columns, raster)
  claim is_pasted(rect, pixels, region, raster, region.rows.end, old picture, picture)

  Region { columns, rows } = region
  pixel_size = raster.format.pixel_size
  length = (columns.end - columns.start) * pixel_size
  for y in rows.start..rows.end {
    invariant is_pasted(rect, pixels, region, raster, y, old picture, picture)

    source = ((y - rect.y) * rect.width + (columns.start - rect.x)) * pixel_size
    picture[raster.offset(columns.start, y)..][..length].copy_from(pixels[source..][..length])
  }
}
