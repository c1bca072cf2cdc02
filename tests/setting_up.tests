// How long `Mapper.new` takes. A test counts CPU time in steps, so these don't depend on the
// machine's speed.

import subpixel { Cell, Color, Corner, Corners, Dot, Mapper, Panel, Wire }
import tasks
import ../patterns

fn set_up_within(time: Duration, panel: Panel) {
  tasks.isolated(limits: tasks.Limits { cpu: :total(time) }, () => { _ = Mapper.new(panel) })
}

// Each color has a row of its own, so one row of pixels lacks two of them.
fn banded_cell() -> Cell {
  dots = Color.all.map(color => Dot { color, x: 6, y: 12 * Int(color) + 6, width: 8, height: 8 })
  Cell.new(1, 3, dots, [Wire { dots: [0, 1, 2] }])
}

test "a long sliver that lacks a color is quick to set up" {
  set_time_limit(120s)
  cut = Corner.steps(List.filled(65_532, u16(1)))
  corners = each(Corners { top_right: cut }, Corners { bottom_right: cut })
  set_up_within(2s, Panel { cell: patterns.delta(), width: 2, height: 65_535, corners })
}

test "a sliver that sticks out of a large panel is quick to set up" {
  set_time_limit(120s)
  upward = Corners { top_right: :steps(List.filled(2000, u16(1999))) }
  sideways = Corners { bottom_right: :steps(List.filled(1999, u16(2000))) }
  set_up_within(
    1s,
    each(
      Panel { cell: patterns.delta(), width: 2000, height: 4000, corners: upward },
      Panel { cell: banded_cell(), width: 4000, height: 2000, corners: sideways },
    ),
  )
}

test "a long panel that ends partway through a row of cells is quick to set up" {
  set_time_limit(120s)
  set_up_within(2s, Panel { cell: patterns.pentile(), width: 65_535, height: 5 })
}
