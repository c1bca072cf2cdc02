// The steps from a plan's dots to what the package's callers see.

part of subpixel

spec fn are_sources_of(sources: [Source], dot: PlacedDot) -> Bool {
  sources.size == dot.taps.size and every at, source in sources {
    tap = dot.taps[at]
    source.x == dot.x + tap.dx and source.y == dot.y + tap.dy and source.weight == tap.weight
  }
}

proof fn sources_are_taps(sources: [Source], dot: PlacedDot, raster: Raster) {
  require are_sources_of(sources, dot)
  claim sources.sum(source => source.weight) == dot.taps.sum(tap => tap.weight)
  claim every picture: List<u8> {
    sources.sum(
      source => source.weight * byte_at(picture, raster.place(source.x, source.y, dot.color))
    ) == dot.weighted_sum(raster, picture)
  }

  decreases sources.size

  if sources.size > 0 {
    sources_are_taps(sources[1..], PlacedDot { ..dot, taps: dot.taps[1..] }, raster)
  }
}
