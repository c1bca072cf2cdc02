// What a patch costs. A test counts CPU time in steps, so these don't depend on the machine's
// speed.

import subpixel { Corner, Corners, Mapper, Panel, Rect, Screen }
import tasks
import ../patterns

// Sends patches of 2 by 2 to a new screen, down its left edge and its diagonal in turn. On a panel
// of 8 by 8, 20,000 take half a second. Making a screen here takes up to as much again.
fn expect_cheap_patches(panel: Panel, count: Int) {
  mapper = Mapper.new(panel)
  tasks.isolated(limits: tasks.Limits { cpu: :total(2s) }, () => {
    var screen = Screen.new(mapper)
    for done in 0..count {
      (x, y) = (done % 2 * done * panel.width / count, done * panel.height / count)
      _ = screen.patch(Rect { x, y, width: 2, height: 2 }, [255; 12])
    }

    expect screen.data.has(255)
  })
}

test "a small patch is cheap on a large panel" {
  set_time_limit(120s)
  panel = each(
    Panel { cell: patterns.pentile(), width: 400, height: 400, corners: Corners.all(:round(200)) },
    Panel { cell: patterns.pentile(), width: 65_535, height: 4 },
    Panel { cell: patterns.delta(), width: 3, height: 65_535 },
  )

  expect_cheap_patches(panel, 20_000)
}

// Such a dot has 128 sources, far apart, and costs six times as much whatever the sliver's length.
test "a small patch is cheap where some dot draws on all of a long sliver" {
  set_time_limit(120s)
  cut = Corner.steps(List.filled(65_532, u16(1)))
  corners = each(Corners { top_right: cut }, Corners { bottom_right: cut })
  expect_cheap_patches(Panel { cell: patterns.delta(), width: 2, height: 65_535, corners }, 4000)
}
