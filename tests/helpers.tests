// The checks that tests share. They can't be in helpers.stet, which built programs import too.

import subpixel { Update }

// Updates data whose every byte is wrong, so that a byte that's missed or written in error shows.
pub fn expect_only_spans_written(setup: Setup, picture: [u8], changed: Rect) -> Update {
  full = setup.plain_convert(picture)
  var data = full.map(byte => ~byte), expected = copy data
  update = setup.mapper.update(picture, changed, edit data)
  for span in update.spans {
    expected[span.start..span.end].copy_from(full[span.start..span.end])
  }

  expect data == expected
  update
}
