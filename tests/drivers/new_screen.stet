// The least that a program can do with a screen. test/releases.sh releases it from its own project.

import subpixel { Mapper, Panel, Screen }
import ../../patterns

fn main() {
  mapper = Mapper.new(Panel { cell: patterns.stripe(), width: 7, height: 1 })
  Console.print("{Screen.new(mapper).data.size}")
}
