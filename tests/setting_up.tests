// How long `Mapper.new` takes. A test counts CPU time in steps, so these don't depend on the
// machine's speed.

import random { Rng }
import sim
import subpixel { Corner, Corners, Mapper, Panel }
import tasks
import ./helpers { any_cell, banded_cell }
import ../patterns

fn set_up_within(time: Duration, panel: Panel) {
  tasks.isolated(limits: tasks.Limits { cpu: :total(time) }, () => { _ = Mapper.new(panel) })
}

test "a long sliver that lacks a color is quick to set up" {
  set_time_limit(120s)
  cut = Corner.steps(List.filled(65_532, u16(1)))
  corners = each(Corners { top_right: cut }, Corners { bottom_right: cut })
  set_up_within(2s, Panel { cell: patterns.delta(), width: 2, height: 65_535, corners })
}

test "a sliver that sticks out of a large panel is quick to set up" {
  set_time_limit(120s)
  upward = Corners { top_right: :steps(List.filled(2000, u16(1999))) }
  sideways = Corners { bottom_right: :steps(List.filled(1999, u16(2000))) }
  set_up_within(
    1s,
    each(
      Panel { cell: patterns.delta(), width: 2000, height: 4000, corners: upward },
      Panel { cell: banded_cell(), width: 4000, height: 2000, corners: sideways },
    ),
  )
}

test "a long panel that ends partway through a row of cells is quick to set up" {
  set_time_limit(120s)
  set_up_within(2s, Panel { cell: patterns.pentile(), width: 65_535, height: 5 })
}

// Returns a few pixels, or about some quarters of `size`. The same seed gives a length that ends at
// the same place in a cell, whatever the size.
fn any_length(edit rng: Rng, size: Int, cell_side: Int) -> Int {
  long = size * (1 + rng.below(4)) / 4 / cell_side * cell_side
  rng.below(2) * long + rng.below([2, 3 * cell_side][rng.below(2)])
}

// Returns a panel whose shape depends on the seed, and whose outline is in proportion to `size`.
fn stretched_panel(seed: u64, size: Int) -> Panel {
  var rng = random.new(seed)
  cell = any_cell(edit rng)
  width = 1 + any_length(edit rng, size, cell.width)
  height = 1 + any_length(edit rng, size, cell.height)
  cuts = List.filled_by(4, _ => match rng.below(8) {
    0 => Corner.round(u16(any_length(edit rng, size, cell.width)))
    1 => :diagonal(u16(any_length(edit rng, size, cell.width)))
    2 | 3 => {
      // These are measured by what they leave.
      rows = max(height - 1 - any_length(edit rng, size, cell.height), 0)
      :steps(List.filled(rows, u16(max(width - 1 - any_length(edit rng, size, cell.width), 0))))
    }
    else => :square
  })

  corners = Corners {
    top_left: cuts[0],
    top_right: cuts[1],
    bottom_left: cuts[2],
    bottom_right: cuts[3],
  }

  Panel { cell, width, height, corners }
}

// Returns a time that's at most a quarter more than the panel needs.
fn setup_time(panel: Panel) -> Duration {
  var time = 1ms
  loop {
    set_up_within(time, panel) catch tasks.StopReport(_) {
      time += time / 4
      continue
    }

    return time
  }
}

// Work that grew with the square of the size would take 256 times as long.
test "a panel that's 16 times as large takes less than 80 times as long to set up" (seed: u64) {
  set_time_limit(120s)
  sim.allow_panics(100)
  (small, large) = (stretched_panel(seed, 4000), stretched_panel(seed, 64_000))

  // The cuts may leave no dot of some color.
  { set_up_within(80 * setup_time(small), large) } catch :missing_color(_) {}
}
