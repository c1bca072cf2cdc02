// The steps from a plan's dots to what the package's callers see.

part of subpixel

spec fn are_sources_of(sources: [Source], dot: PlacedDot) -> Bool {
  sources.size == dot.taps.size and every at, source in sources {
    tap = dot.taps[at]
    source.x == dot.x + tap.dx and source.y == dot.y + tap.dy and source.weight == tap.weight
  }
}

proof fn sources_are_taps(sources: [Source], dot: PlacedDot, raster: Raster, given: Curves?) {
  require are_sources_of(sources, dot)
  claim sources.sum(source => source.weight) == dot.taps.sum(tap => tap.weight)
  claim every picture: List<u8> {
    sources.sum(
      source => source.weight * byte_at(picture, raster.place(source.x, source.y, dot.color))
    ) == dot.weighted_sum(raster, picture)
  }

  claim if given is some(found) {
    every picture: List<u8> {
      sources.sum(source => {
        source.weight
          * found.picture.lights[byte_at(picture, raster.place(source.x, source.y, dot.color))]
      }) == dot.weighted_light(raster, found, picture)
    }
  }

  decreases sources.size

  if sources.size > 0 {
    sources_are_taps(sources[1..], PlacedDot { ..dot, taps: dot.taps[1..] }, raster, given)
  }
}

spec fn Mapper.is_part_on_panel(self, region: Region, rect: Rect) -> Bool {
  outline = @converter.plan.layout.outline
  (left, right) = (max(rect.x, 0), min(rect.x + rect.width, outline.width))
  (top, bottom) = (max(rect.y, 0), min(rect.y + rect.height, outline.height))
  if left < right and top < bottom {
    region.columns.start == left
      and region.columns.end == right
      and region.rows.start == top
      and region.rows.end == bottom
  } else {
    not region.has_pixels()
  }
}

spec fn Mapper.is_report_of(self, update: Update, damage: Damage) -> Bool {
  update.spans == damage.spans
    and (damage.spans.size == 0
      or (update.area is some(area) and @is_part_of_faces(area, damage.faces)))
}

spec fn Mapper.is_part_of_faces(self, area: Rect, faces: Region) -> Bool {
  every x: Int {
    every y: Int { not (faces.has(x, y) and @is_within(x, y)) or area.has(x, y) }
  }
}

proof fn damage_is_reported(
  mapper: Mapper,
  changed: Rect,
  region: Region,
  damage: Damage,
  update: Update,
) {
  spec plan = mapper.converter.plan

  require mapper.is_part_on_panel(region, changed), mapper.is_report_of(update, damage)
  require damage.covers(plan, region)

  claim mapper.reports_all(update, changed)

  prove every at in 0..plan.data_size {
    not mapper.draws_on(at, changed) or mapper.reports(update, at)
  } by {
    prove plan.dot_at(at).draws_on(region)
  }
}

proof fn flat_sum(dot: PlacedDot, raster: Raster, given: Curves?, picture: [u8], level: u8) {
  require every tap in dot.taps {
    byte_at(picture, raster.place(dot.x + tap.dx, dot.y + tap.dy, dot.color)) == level
  }

  claim dot.weighted_sum(raster, picture) == dot.taps.sum(tap => tap.weight) * level
  claim if given is some(found) {
    dot.weighted_light(raster, found, picture)
      == dot.taps.sum(tap => tap.weight) * found.picture.lights[level]
  }

  decreases dot.taps.size

  if dot.taps.size > 0 {
    flat_sum(PlacedDot { ..dot, taps: dot.taps[1..] }, raster, given, picture, level)
  }
}

proof fn flat_byte(mapper: Mapper, picture: [u8], level: u8, at: Int) {
  require 0 <= at < mapper.data_size(), mapper.is_flat(picture, mapper.color_of(at), level)
  claim mapper.byte(picture, at)
    == if mapper.is_cut(at) { 0 } else { mapper.flat_level(mapper.color_of(at), level) }

  spec dot = mapper.converter.plan.dot_at(at)
  plans.dot_keeps_to_outline(mapper.converter.plan, at)

  flat_sum(dot, mapper.converter.plan.raster, mapper.curves(), picture, level)
}

proof fn same_sources_same_sums(
  dot: PlacedDot,
  given: Curves?,
  raster: Raster,
  one: [u8],
  other_raster: Raster,
  other: [u8],
) {
  require every tap in dot.taps {
    (x, y) = (dot.x + tap.dx, dot.y + tap.dy)
    byte_at(one, raster.place(x, y, dot.color))
      == byte_at(other, other_raster.place(x, y, dot.color))
  }

  claim dot.weighted_sum(raster, one) == dot.weighted_sum(other_raster, other)
  claim if given is some(found) {
    dot.weighted_light(raster, found, one) == dot.weighted_light(other_raster, found, other)
  }

  decreases dot.taps.size

  if dot.taps.size > 0 {
    rest = PlacedDot { ..dot, taps: dot.taps[1..] }
    same_sources_same_sums(rest, given, raster, one, other_raster, other)
  }
}

proof fn change_is_unseen(mapper: Mapper, changed: Rect, one: [u8], other: [u8], at: Int) {
  require 0 <= at < mapper.data_size(),
    mapper.differ_only_in(changed, one, other),
    not mapper.draws_on(at, changed)
  claim mapper.byte(one, at) == mapper.byte(other, at)

  spec dot = mapper.converter.plan.dot_at(at)
  plans.dot_keeps_to_outline(mapper.converter.plan, at)
  prove every tap in dot.taps {
    (x, y) = (dot.x + tap.dx, dot.y + tap.dy)
    mapper.level(one, x, y, dot.color) == mapper.level(other, x, y, dot.color)
  }

  spec raster = mapper.converter.plan.raster
  same_sources_same_sums(dot, mapper.curves(), raster, one, raster, other)
}
