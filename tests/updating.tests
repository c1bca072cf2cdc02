import random { Rng }
import subpixel { Corner, Corners, Curves, Mapper, Panel, PanelDot, Rect, Span, Update, WrongSize }
import ./helpers {
  Setup, any_cell, any_curves, any_rect, any_setup, any_slanted_panel, comb,
  expect_only_spans_written,
}
import ../patterns

test "partial updates give the same bytes as a plain full conversion" (seed: u64) {
  var rng = random.new(seed)
  setup = any_setup(edit rng, 90, 10)
  var picture = setup.any_picture(edit rng)
  var data = setup.mapper.convert(picture), sent = copy data
  for _ in 0..4 {
    changed = any_rect(edit rng, setup.panel)
    setup.scribble(changed, edit picture, edit rng)

    // The panel gets only the spans.
    for span in setup.mapper.update(picture, changed, edit data).spans {
      sent[span.start..span.end].copy_from(data[span.start..span.end])
    }

    expect data == setup.plain_convert(picture)
    expect sent == data
  }
}

test "an update writes its spans, and nothing else" (seed: u64) {
  var rng = random.new(seed)
  setup = any_setup(edit rng, 90, 10)
  picture = setup.any_picture(edit rng)
  _ = expect_only_spans_written(setup, picture, any_rect(edit rng, setup.panel))
}

test "nothing looks different outside the area that an update reports" (seed: u64) {
  var rng = random.new(seed)
  curves: Curves? = if each(false, true) { any_curves(edit rng) } else { none }
  setup = any_setup(edit rng, 20, 10, curves)
  var picture = setup.any_picture(edit rng)
  scale = 1 + rng.below(7)
  before = setup.mapper.preview(setup.mapper.convert(picture), scale)
  changed = any_rect(edit rng, setup.panel)
  setup.scribble(changed, edit picture, edit rng)
  after = setup.mapper.preview(setup.mapper.convert(picture), scale)

  reported = setup.mapper.affected_by(changed).area
  for at, byte in after.rgb {
    if byte == before.rgb[at] { continue }
    (x, y) = (at / 3 % after.width / scale, at / 3 / after.width / scale)
    expect reported is some(area)
      and area.x <= x < area.x + area.width
      and area.y <= y < area.y + area.height
  }
}

fn is_affected(dot: PanelDot, changed: Rect) -> Bool {
  changed.width > 0
    and changed.height > 0
    and dot.sources.any(source => source.x >= changed.x)
    and dot.sources.any(source => source.x < changed.x + changed.width)
    and dot.sources.any(source => source.y >= changed.y)
    and dot.sources.any(source => source.y < changed.y + changed.height)
}

fn expect_smallest_cover(panel: Panel, mapper: Mapper, changed: Rect) {
  var spans = List<Span>(), left = panel.width, top = panel.height, right = 0, bottom = 0
  for line in mapper.lines() {
    var affected = List<Int>()
    for at in line.start..line.end {
      dot = mapper.dot_at(at) else panic("each byte has a dot")
      if not is_affected(dot, changed) { continue }
      affected.push(at)

      // These are in 24ths of a pixel.
      shape = panel.cell.dots[dot.dot]
      (x, y) = (24 * dot.x + 2 * (shape.x % 12), 24 * dot.y + 2 * (shape.y % 12))
      left = min(left, max(x - shape.width, 0) / 24)
      top = min(top, max(y - shape.height, 0) / 24)
      right = max(right, min((x + shape.width + 23) / 24, panel.width))
      bottom = max(bottom, min((y + shape.height + 23) / 24, panel.height))
    }

    if affected.last() is some(last) {
      spans.push(Span { line: line.line, start: affected[0], end: last + 1 })
    }
  }

  update = mapper.affected_by(changed)
  expect update.spans == spans
  if spans.is_empty() {
    expect update.area is none
  } else {
    expect update.area == Rect { x: left, y: top, width: right - left, height: bottom - top }
  }
}

test "the spans and the area are the smallest that cover the affected dots" (seed: u64) {
  var rng = random.new(seed)
  Setup { panel, mapper, .. } = any_setup(edit rng, 60, 10)
  expect_smallest_cover(panel, mapper, any_rect(edit rng, panel))
}

test "on a tall panel, whose lines are updated many at a time, each still gets its own span" (
  seed: u64,
) {
  var rng = random.new(seed)
  setup = any_setup(edit rng, 30, 40)
  changed = any_rect(edit rng, setup.panel)
  expect_smallest_cover(setup.panel, setup.mapper, changed)

  picture = setup.any_picture(edit rng)
  update = expect_only_spans_written(setup, picture, changed)
  expect update == setup.mapper.affected_by(changed)
}

fn expect_right_updates(panel: Panel, edit rng: Rng) {
  mapper = Mapper.new(panel) catch :missing_color(_) { return }
  setup = Setup { panel: copy panel, format: :rgb, row_size: 3 * panel.width, curves: none, mapper }
  var picture = setup.any_picture(edit rng)
  var data = setup.mapper.convert(picture)
  for _ in 0..4 {
    changed = any_rect(edit rng, panel)
    expect_smallest_cover(panel, setup.mapper, changed)
    setup.scribble(changed, edit picture, edit rng)
    _ = setup.mapper.update(picture, changed, edit data)
  }

  expect data == setup.plain_convert(picture)
}

test "an update finds the dots that draw on a sliver from far away" (seed: u64) {
  var rng = random.new(seed)
  (cell, width, height) = (any_cell(edit rng), 2 + rng.below(6), 240 + rng.below(60))
  cuts = List.filled_by(2, _ => Corner.steps(List.filled(70 + rng.below(50), u16(width - 1))))
  corners = Corners { top_left: cuts[0], bottom_right: cuts[1] }
  expect_right_updates(Panel { cell, width, height, corners }, edit rng)
}

test "an update finds its dots in a line whose cells are all different" (seed: u64) {
  var rng = random.new(seed)
  expect_right_updates(comb(40 + rng.below(20)), edit rng)
}

test "an update finds the dots that draw on it from across a slanting cut" (seed: u64) {
  set_time_limit(120s)
  var rng = random.new(seed)
  expect_right_updates(any_slanted_panel(edit rng, 140), edit rng)
}

fn round_stripes() -> Mapper {
  Mapper.new(Panel {
    cell: patterns.stripe(),
    width: 10,
    height: 10,
    corners: Corners.all(:round(5)),
  })
}

test "one pixel affects the dots on both sides of it" {
  expect round_stripes().affected_by(Rect { x: 4, y: 5, width: 1, height: 1 }) == Update {
    spans: [Span { line: 5, start: 161, end: 166 }],
    area: Rect { x: 3, y: 5, width: 3, height: 1 },
  }
}

test "a change that can't be seen affects nothing" {
  changed = each(
    Rect { x: 0, y: 0, width: 1, height: 1 },
    Rect { x: 4, y: 4, width: 0, height: 3 },
    Rect { x: Int.max_value(), y: 0, width: 9, height: 9 },
    Rect { x: 0, y: Int.min_value(), width: 9, height: 9 },
  )

  expect round_stripes().affected_by(changed) == Update { spans: [], area: none }
}

test "README.md's check of a rectangle's side passes just those from 0 to 2^56" {
  expect [-1, 0, 1 << 56, (1 << 56) + 1].filter(side => Size.of(side) is not none) == [0, 1 << 56]
}

test "an update checks its buffers" {
  var data = List.filled(300, u8(0))
  changed = Rect { x: 4, y: 4, width: 1, height: 1 }
  expect round_stripes().update([1, 2, 3], changed, edit data) fails WrongSize {
    buffer: :picture,
    ..,
  }

  expect round_stripes().update(List.filled(300, u8(1)), changed, edit data[1..]) fails WrongSize {
    buffer: :panel_data,
    ..,
  }
}
