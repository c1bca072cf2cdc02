// What a patch costs. A test counts CPU time in steps, so these don't depend on the machine's
// speed.

import random
import subpixel { Corner, Corners, Mapper, Panel, Rect, Screen }
import tasks
import ./helpers { any_slanted_panel, comb }
import ../patterns

// Sends patches of 2 by 2 to a new screen. On a panel of 8 by 8, 20,000 take half a second. Making
// a screen here takes up to as much again.
fn expect_cheap_patches(panel: Panel, places: [(Int, Int)]) {
  mapper = Mapper.new(panel)
  tasks.isolated(limits: tasks.Limits { cpu: :total(2s) }, () => {
    var screen = Screen.new(mapper)
    for (x, y) in places {
      _ = screen.patch(Rect { x, y, width: 2, height: 2 }, [255; 12])
    }

    expect screen.data.has(255)
  })
}

// Returns places down a panel's left edge and its diagonal in turn.
fn spread(panel: Panel, count: Size) -> List<(Int, Int)> {
  List.filled_by(count, at => (at % 2 * at * panel.width / count, at * panel.height / count))
}

test "a small patch is cheap on a large panel" {
  set_time_limit(120s)
  panel = each(
    Panel { cell: patterns.pentile(), width: 400, height: 400, corners: Corners.all(:round(200)) },
    Panel { cell: patterns.pentile(), width: 65_535, height: 4 },
    Panel { cell: patterns.delta(), width: 3, height: 65_535 },
  )

  expect_cheap_patches(panel, spread(panel, 20_000))
}

// Such a dot has 128 sources, far apart, and costs six times as much whatever the sliver's length.
test "a small patch is cheap where some dot draws on all of a long sliver" {
  set_time_limit(120s)
  cut = Corner.steps(List.filled(65_532, u16(1)))
  corners = each(Corners { top_right: cut }, Corners { bottom_right: cut })
  panel = Panel { cell: patterns.delta(), width: 2, height: 65_535, corners }
  expect_cheap_patches(panel, spread(panel, 4000))
}

test "a small patch is cheap where no two cells of a long line are alike" {
  set_time_limit(120s)
  expect_cheap_patches(comb(1500), List.filled(60_000, (0, 0)))
}

// The rest of a patch's work is to copy its pixels, and to convert its spans.
test "finding a small patch's spans costs in proportion to them, however the cuts slant" (
  seed: u64,
) {
  set_time_limit(120s)
  var rng = random.new(seed)
  side = 600
  mapper = Mapper.new(any_slanted_panel(edit rng, side))
  for _ in 0..40 {
    (x, y) = (rng.below(side), rng.below(side))
    rect = Rect { x, y, width: 1 + rng.below(3), height: 1 + rng.below(3) }
    allowed = 2us * (mapper.affected_by(rect).spans.size + 3)
    tasks.isolated(limits: tasks.Limits { cpu: :total(allowed * 200) }, () => {
      for _ in 0..200 { _ = mapper.affected_by(rect) }
    })
  }
}
