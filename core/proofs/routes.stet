// Why each byte of a line has one place in its runs, and why no affected dot is missed.

part of routes

pub proof fn run_has_byte(route: Route, index: Int) {
  require are_in_order(route.runs, route.size), 0 <= index < route.size

  spec run = route.run_at(index)
  claim 0 <= run < route.runs.size and route.runs[run].at <= index < route.runs[run].end

  unfold route.run_at(index)
}

pub proof fn byte_is_in_run(route: Route, blocks: [Block], raster: Raster, run: Int, index: Int) {
  require route.fits(blocks, raster), 0 <= run < route.runs.size
  require route.runs[run].at <= index < route.runs[run].end
  claim route.run_at(index) == run
  claim route.spot(blocks, index) == route.runs[run].spot(blocks, index)

  run_has_byte(route, index)
}
