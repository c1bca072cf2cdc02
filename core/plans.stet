// Everything that's worked out ahead of time for one panel.
//
// Each line is cut into blocks of up to 16 bytes, and each different block is compiled once. Away
// from the outline one block repeats along the line, so a line is just a few runs of blocks. Blocks
// at the outline have other weights, but run through the same code.

import ./cells { Wire }
import ./formats { Raster }
import ./kernels { Kernel, Tap }
import ./layouts { Layout, Site }
import ./regions { Interval, Region }
import ./shuffles { Repeats, Shuffle, Term }
import ./territories { Territories }

// One byte of a block. Its site is measured from the block's first pixel. `kernel` is an index into
// the plan's kernels, and a dot that's cut off has none.
pub data Lane { site: Site, kernel: Int? }

// Some of a block's lanes, with the pixels that their dots draw on and those that they cover. The
// pixels are measured from the block's first.
pub data Footprint {
  lanes: Interval = Interval {},
  sources: Region = Region {},
  faces: Region = Region {},
}

pub fn Footprint.hull(self, other: Footprint) -> Footprint {
  Footprint {
    lanes: @lanes.hull(other.lanes),
    sources: @sources.hull(other.sources),
    faces: @faces.hull(other.faces),
  }
}

// `footprints` has one for each lane that isn't cut off, and `whole` covers them all.
pub data Block {
  lanes: List<Lane>,
  shuffle: Shuffle,
  footprints: List<Footprint>,
  whole: Footprint,
}

// `count` repeats of a block, from byte `at` of the panel data. The first repeat's first pixel is
// at `x` and `y`, and each later one is `step` pixels to the right, or left if that's negative.
pub data Run { block: Int, at: Size, count: Size, x: Int, y: Int, step: Int }

// `source_rows` covers the rows of the picture that the line draws on.
pub data Line { bytes: Interval, source_rows: Interval, runs: List<Run> }

pub type Plan {
  pub readonly raster: Raster,
  pub readonly kernels: List<Kernel>,
  pub readonly blocks: List<Block> = [],
  pub readonly lines: List<Line> = [],
  pub readonly data_size: Size = 0,
}

type Planner {
  plan: Plan,
  layout: read Layout,
  territories: Territories,
  kernel_ids: Map<List<Tap>, Int> = Map(),
  block_ids: Map<List<Lane>, Int> = Map(),
}

// The panel must have a dot of each color.
pub fn Plan.new(layout: Layout, raster: Raster) -> Plan {
  territories = Territories.new(layout)

  // The regular kernels come first, so that each has the same index as its dot.
  plan = Plan { raster, kernels: territories.regular.map(patches => Kernel.new(patches)) }
  var planner = Planner { plan, layout, territories }
  layout.each_line((wire, sites) => planner.add_line(wire, sites))
  take planner.plan
}

fn Planner.add_line(edit self, wire: Wire, sites: [Site]) {
  // A block that holds a whole number of cells is the same as the one after it.
  per_cell = wire.dots.size
  block_size = if per_cell <= shuffles.lanes {
    shuffles.lanes / per_cell * per_cell
  } else {
    shuffles.lanes
  }

  start = @plan.data_size
  var runs = List<Run>(), lanes = List<Lane>()
  for chunk in sites.chunks(block_size) {
    Site { x, y, .. } = chunk[0]
    lanes.clear()
    for site in chunk {
      lanes.push(Lane {
        site: Site { dot: site.dot, x: site.x - x, y: site.y - y },
        kernel: @kernel_id(site),
      })
    }

    if edit runs.last() is some(run)
        and @plan.blocks[run.block].lanes == lanes
        and x == run.x + run.count * run.step {
      run.count += 1
    } else {
      stride = block_size.ceil_div(per_cell) * @layout.cell.width
      step = if wire.direction is :left_to_right { stride } else { -stride }
      runs.push(Run { block: @block_id(lanes), at: @plan.data_size, count: 1, x, y, step })
    }

    @plan.data_size += chunk.size
  }

  var source_rows = Interval {}
  for run in runs {
    source_rows = source_rows.hull(@plan.blocks[run.block].whole.sources.rows.moved(run.y))
  }

  @plan.lines.push(Line { bytes: Interval { start, end: @plan.data_size }, source_rows, runs })
}

fn Planner.kernel_id(edit self, site: Site) -> Int? {
  if @territories.is_regular(site) { return site.dot }
  if @layout.is_cut(site) { return none }

  kernel = Kernel.new(@territories.of_site(site))
  id = @kernel_ids.get_or_insert(kernel.taps, @plan.kernels.size)
  if id == @plan.kernels.size { @plan.kernels.push(kernel) }
  id
}

fn Planner.block_id(edit self, lanes: [Lane]) -> Int {
  id = @block_ids.get_or_insert(lanes, @plan.blocks.size)
  if id == @plan.blocks.size { @plan.blocks.push(@compile(lanes)) }
  id
}

fn Planner.compile(self, lanes: [Lane]) -> Block {
  var footprints = List<Footprint>(), whole = Footprint {}
  for index, lane in lanes {
    kernel = lane.kernel else continue
    var sources = Region {}
    for tap in @plan.kernels[kernel].taps {
      sources = sources.hull(Region.of_pixel(lane.site.x + tap.dx, lane.site.y + tap.dy))
    }

    footprint = Footprint {
      lanes: Interval { start: index, end: index + 1 },
      sources,
      faces: @layout.face(lane.site),
    }

    footprints.push(footprint)
    whole = whole.hull(footprint)
  }

  shuffle = Shuffle.new(lanes.map(lane => @terms(lane)))
  Block { lanes: copy lanes, shuffle, footprints, whole }
}

fn Planner.terms(self, lane: Lane) -> List<Term> {
  kernel = lane.kernel else return []
  channel = @plan.raster.format.channel(@layout.cell.dots[lane.site.dot].color)
  @plan.kernels[kernel].taps.map(tap => Term {
    offset: @plan.raster.offset(lane.site.x + tap.dx, lane.site.y + tap.dy) + channel,
    weight: tap.weight,
  })
}

// Returns the site and the kernel of one byte of the panel data.
pub fn Plan.lane_at(self, at: Size) -> Lane {
  require at < @data_size

  runs = @lines[@lines.partition_point(line => line.bytes.end <= at)].runs
  run = runs[runs.partition_point(other => other.at <= at) - 1]
  lanes = @blocks[run.block].lanes
  Lane { site, kernel } = lanes[(at - run.at) % lanes.size]
  left = run.x + (at - run.at) / lanes.size * run.step
  Lane { site: Site { dot: site.dot, x: left + site.x, y: run.y + site.y }, kernel }
}

// Converts some or all of one line's bytes, and leaves the rest of `data` as it is.
pub fn Plan.convert(self, picture: [u8], line: Line, bytes: Interval, edit data: [u8]) {
  edit out = data[bytes.start..bytes.end]
  for run in line.runs {
    shuffle = @blocks[run.block].shuffle
    end = run.at + run.count * shuffle.size
    if end <= bytes.start or bytes.end <= run.at { continue }

    first = if bytes.start > run.at { (bytes.start - run.at) / shuffle.size } else { 0 }
    stop = if bytes.end < end { (bytes.end - run.at).ceil_div(shuffle.size) } else { run.count }
    repeats = Repeats {
      source: @raster.offset(run.x + first * run.step, run.y),
      step: @raster.offset(run.step, 0),
      target: run.at + first * shuffle.size - bytes.start,
      count: stop - first,
    }

    shuffle.apply(picture, repeats, edit out)
  }
}
