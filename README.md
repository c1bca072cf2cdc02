# subpixel
Maps ordinary pictures onto screens whose red, green and blue dots follow an unusual repeating pattern, such as PenTile, delta or diamond. You describe the cell, its wiring and any cut-off corners. The package works out each dot's weights and the SIMD shuffles that apply them, and gives you panel data, partial updates and an enlarged preview.

## Start here
Add the package with `stet add DIR local/subpixel`, where DIR is this folder. This example saves a file, so it also needs `may edit preview.ppm` among the limits in your package.stet.

```stet
import codec
import io
import local/subpixel { Cell, Corners, Dot, Mapper, Panel, Rect, Wire }

fn main() {
  // Two pixels, each with a green dot, share one red dot and one blue. Places and sizes are in
  // twelfths of a pixel, and the wire lists the dots in the order that they're sent.
  dots: List<Dot> = [
    Dot { color: :red, x: 3, y: 6, width: 6, height: 10 },
    Dot { color: :green, x: 9, y: 6, width: 3, height: 10 },
    Dot { color: :blue, x: 15, y: 6, width: 6, height: 10 },
    Dot { color: :green, x: 21, y: 6, width: 3, height: 10 },
  ]

  cell = Cell.new(2, 1, dots, [Wire { dots: [1, 0, 3, 2] }])
  mapper = Mapper.new(Panel { cell, width: 64, height: 48, corners: Corners.all(:round(10)) })

  var picture = List.filled(mapper.picture_size(), u8(90))  // Gray, as R, G, B, row by row.
  var data = mapper.convert(picture)

  // Turn one pixel white, and send only what that affects.
  picture[3 * (20 * 64 + 30)..][..3].fill(255)
  update = mapper.update(picture, Rect { x: 30, y: 20, width: 1, height: 1 }, edit data)
  for span in update.spans {
    Console.print("line {span.line}: {codec.hex(data[span.start..span.end])}")
  }

  io.save("preview.ppm", mapper.preview(data).ppm())
}
```

demo/main.stet drives a round watch screen. Build it with `stet build demo/main.stet -o tmp/demo`, run `tmp/demo`, and look at the watch.ppm that it saves. `import local/subpixel/patterns` has ready-made cells: `stripe()`, `pentile()` and `delta()`.

## Describing a panel
- **A cell** covers up to 16 by 16 pixels, and repeats from the top left corner. A dot's `x` and `y` are its center, and it belongs to the pixel that its center lies in.
- **A wire** is one of the panel's lines, as it passes through the cell. It visits the cells from left to right, unless it has `direction: :right_to_left`.
- **Panel data** has one byte for each dot. For each row of cells from the top, it has one line for each wire, in the order that you listed them. Dots beyond the right or bottom edge have no bytes.
- **A corner** is `:square`, `:diagonal(size)`, `:round(radius)` or `:steps([pixels cut from each row])`. It cuts off whole pixels, with their dots. Those dots are sent as zeros, or skipped if the panel has `cut_dots: :left_out`.
- **A picture** has the panel's width and height, each up to 65,535. Its format is `:rgb`, `:bgr`, `:rgba` or `:bgra`, and its rows may be padded.

| Call | What it does |
|-|-|
| `Cell.new(width, height, dots, wires)` | Checks a cell, and says what's wrong if it refuses it. |
| `Mapper.new(panel, format, row_size, vectors)` | Derives the weights and shuffles. Do this once. The last three arguments are optional. |
| `convert(picture)`, `convert_into(picture, edit data)` | Converts a whole picture. |
| `convert_in_parallel(picture, edit data)` | Does the same on the idle cores. It starts threads, and allocates a little. |
| `update(picture, changed, edit data)` | Converts what a changed rectangle affects. It returns the `spans` of bytes to send, and the `area` of the panel in which they show. |
| `affected_by(changed)` | Returns the same, without converting. |
| `preview(data, scale)` | Draws the dots, 12 times enlarged unless you give a scale. |
| `lines()`, `dot_at(at)` | Say where each line is in the data, and which dot and weights a byte has. |

## How brightness is shared
Each point of the panel gives its red to the nearest red dot that exists, and likewise its green and blue. Dots that tie split it equally. A dot shows the average of the points that it gets, which are measured 12 by 12 to a pixel and rounded to weights out of 128. So at an edge or a corner, the remaining dots take over from the missing ones. Bytes are blended as they are, with no gamma correction.

## Speed
bench/driver.stet measured these on one core of an AMD EPYC with AVX-512, for RGB pictures. Its updates are mostly glyphs and icons, with one in fifty a band across the panel. BGRA takes about as long, apart from the phone's frames, which wait for memory and take 0.4 ms. bench/main.stet times single calls on the ready-made cells.

| Panel | Setup | Full frame | Update | Preview at scale 3 |
|-|-|-|-|-|
| 466 by 466 PenTile, round | 2 ms | 0.04 ms | 2.2 µs | 1 ms |
| 800 by 480, with 18 dots on one wire | 4 ms | 0.06 ms | 1.7 µs | 3 ms |
| 1280 by 960 delta | 2 ms | 0.11 ms | 1.3 µs | 4 ms |
| 1080 by 2400 PenTile | 3 ms | 0.3 ms | 1.5 µs | 10 to 35 ms |

On four cores, `convert_in_parallel` is 1.5 to 3.5 times as fast as `convert_into`. A program that uses it keeps more of the memory that it frees, which raised this benchmark's peak from 74 to 110 MB.

**On an x86 processor without AVX-512, pass `vectors: :narrow` to `Mapper.new`.** The bytes are the same either way. With only AVX2, frames take 2.5 to 5 times as long as the table says with `:narrow`, and 4 to 9 times as long without it. No other processor has been timed.

## What's proved, and what's tested
Proved:
- A cell is accepted exactly when it has all three colors, wires each dot once and nothing else, has no empty wire, and has its sizes and places in range.
- Every set of weights that's derived is positive and adds up to exactly one. Rounding moves no weight by as much as 1/128. Measuring the areas, matching each weight to its pixel and applying the weights are only tested.
- `convert_into` doesn't allocate, and writes nothing if it fails. `convert_in_parallel` writes nothing if it fails either.

Tested, on random cells, wirings, corners and formats unless it says otherwise:
- The order of the bytes, and every dot's weights, agree exactly with a slow model of the rules above.
- The shuffles give the same bytes as a plain conversion, dot by dot, with either kind of `vectors`. test/real_sizes.sh checks the built vector code too, on eight large panels, and on real threads.
- Partial updates give the same bytes as a plain full conversion, and write only their spans. The preview changes only inside the reported area.
- A preview is the same as drawing one dot at a time.
- Each of the 256 grays stays flat on the ready-made cells, with square, round and diagonal corners.

Buffer sizes are checked on every call. Indexes and sums that aren't proved safe are checked at run time.
