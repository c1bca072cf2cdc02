# subpixel
Maps ordinary pictures onto screens whose red, green and blue dots follow an unusual repeating pattern, such as PenTile, delta or diamond. You describe the cell, its wiring and any cut-off corners. The package works out each dot's weights and the SIMD shuffles that apply them, and gives you panel data, partial updates and an enlarged preview.

## Start here
Add the package with `stet add DIR local/subpixel`, where DIR is this folder. This example saves a file, so it also needs `may edit preview.ppm` among the limits in your package.stet.

```stet
import codec
import io
import local/subpixel { Cell, Corners, Dot, Mapper, Panel, Rect, Wire }

fn main() {
  // Two pixels, each with a green dot, share one red dot and one blue. Places and sizes are in
  // twelfths of a pixel, and the wire lists the dots in the order that they're sent.
  dots: List<Dot> = [
    Dot { color: :red, x: 3, y: 6, width: 6, height: 10 },
    Dot { color: :green, x: 9, y: 6, width: 3, height: 10 },
    Dot { color: :blue, x: 15, y: 6, width: 6, height: 10 },
    Dot { color: :green, x: 21, y: 6, width: 3, height: 10 },
  ]

  cell = Cell.new(2, 1, dots, [Wire { dots: [1, 0, 3, 2] }])
  mapper = Mapper.new(Panel { cell, width: 64, height: 48, corners: Corners.all(:round(10)) })

  var picture = List.filled(mapper.picture_size(), u8(90))  // Gray, as R, G, B, row by row.
  var data = mapper.convert(picture)

  // Turn one pixel white, and send only what that affects.
  picture[3 * (20 * 64 + 30)..][..3].fill(255)
  update = mapper.update(picture, Rect { x: 30, y: 20, width: 1, height: 1 }, edit data)
  for span in update.spans {
    Console.print("line {span.line}: {codec.hex(data[span.start..span.end])}")
  }

  io.save("preview.ppm", mapper.preview(data).ppm())
}
```

demo/main.stet drives a round watch screen. Build it with `stet build demo/main.stet -o tmp/demo`, run `tmp/demo`, and look at the watch.ppm that it saves. `import local/subpixel/patterns` has ready-made cells: `stripe()`, `pentile()` and `delta()`.

## Describing a panel
- **A cell** covers up to 16 by 16 pixels, and repeats from the top left corner. A dot's `x` and `y` are its center, and it belongs to the pixel that its center lies in.
- **A wire** is one of the panel's lines, as it passes through the cell. It visits the cells from left to right, unless it has `direction: :right_to_left`.
- **Panel data** has one byte for each dot. For each row of cells from the top, it has one line for each wire, in the order that you listed them. Dots beyond the right or bottom edge have no bytes.
- **A corner** is `:square`, `:diagonal(size)`, `:round(radius)` or `:steps([pixels cut from each row])`. It cuts off whole pixels, with their dots. Those dots are sent as zeros, or skipped if the panel has `cut_dots: :left_out`.
- **A picture** has the panel's width and height, each up to 65,535. Its format is `:rgb`, `:bgr`, `:rgba` or `:bgra`, and its rows may be padded.

| Call | What it does |
|-|-|
| `Cell.new(width, height, dots, wires)` | Checks a cell, and says what's wrong if it refuses it. |
| `Mapper.new(panel, format, row_size)` | Derives the weights and shuffles. Do this once. The last two arguments are optional. |
| `convert(picture)`, `convert_into(picture, edit data)` | Converts a whole picture. |
| `update(picture, changed, edit data)` | Converts what a changed rectangle affects. It returns the `spans` of bytes to send, and the `area` of the panel in which they show. |
| `affected_by(changed)` | Returns the same, without converting. |
| `preview(data, scale)` | Draws the dots, 12 times enlarged unless you give a scale. |
| `lines()`, `dot_at(at)` | Say where each line is in the data, and which dot and weights a byte has. |

## How brightness is shared
Each point of the panel gives its red to the nearest red dot that exists, and likewise its green and blue. Dots that tie split it equally. A dot shows the average of the points that it gets, which are measured 12 by 12 to a pixel and rounded to weights out of 128. So at an edge or a corner, the remaining dots take over from the missing ones. Bytes are blended as they are, with no gamma correction.

## Speed
bench/main.stet measured these on one core of a Xeon with AVX2, for the three ready-made cells. A wire with more than 16 dots in one cell converts about ten times slower.

| Panel | Setup | Full frame | 32 by 32 update |
|-|-|-|-|
| 480 by 480, round | 20 to 40 ms | about 0.1 ms | about 0.01 ms |
| 1080 by 2400 | 0.1 to 0.3 s | 1 to 2 ms | about 0.01 ms |

## What's proved, and what's tested
Proved:
- A cell is accepted exactly when it has all three colors, wires each dot once and nothing else, has no empty wire, and has its sizes and places in range.
- Every set of weights that's derived is positive and adds up to exactly one. Rounding moves no weight by as much as 1/128. Measuring the areas, matching each weight to its pixel and applying the weights are only tested.
- `convert_into` doesn't allocate, and writes nothing if it fails.

Tested, on random cells, wirings, corners and formats unless it says otherwise:
- The order of the bytes, and every dot's weights, agree with a slow model of the rules above.
- The shuffles give the same bytes as a plain conversion, dot by dot. test/real_sizes.stet checks the built vector code too, on six large panels.
- Partial updates give the same bytes as a plain full conversion, and write only their spans. The preview changes only inside the reported area.
- Each of the 256 grays stays flat on the ready-made cells, with square, round and diagonal corners.

Buffer sizes are checked on every call. Indexes and sums that aren't proved safe are checked at run time.
