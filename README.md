# subpixel
This Stet package is for the authors of display drivers. It maps ordinary pictures onto screens whose red, green and blue dots follow an unusual repeating pattern, such as PenTile, delta or diamond.

You describe the cell of dots that repeats, its wiring and any cut-off corners. The package works out how the dots share each pixel, and the SIMD shuffles that do it. It then turns a picture into the bytes that the panel takes, says which of them to send after a small change, and draws an enlarged preview.

Its main rules are proved: flat colors stay flat, a partial update gives the same bytes as a full conversion, and a cell that omits a color or wires a dot twice is refused. That each byte goes to the right dot, with the right share of each pixel, is only tested. [What's proved, and what's only tested](#whats-proved-and-whats-only-tested) has the rest.

## Start here
Make a project and add the package to it, where DIR is this folder's full path.

```sh
stet new driver tool empty
cd driver
stet add DIR local/subpixel
```

Replace src/main.stet with this program. It converts a gray picture for a small panel, changes one pixel, and prints the bytes that have to be sent again.

```stet
import codec
import io
import local/subpixel { Cell, Corners, Dot, Mapper, Panel, Rect, Wire }

fn main() {
  // Two pixels, each with a green dot, share one red dot and one blue. Places and sizes are in
  // twelfths of a pixel, and the wire lists the dots in the order that they're sent.
  dots: List<Dot> = [
    Dot { color: :red, x: 3, y: 6, width: 6, height: 10 },
    Dot { color: :green, x: 9, y: 6, width: 3, height: 10 },
    Dot { color: :blue, x: 15, y: 6, width: 6, height: 10 },
    Dot { color: :green, x: 21, y: 6, width: 3, height: 10 },
  ]

  cell = Cell.new(2, 1, dots, [Wire { dots: [1, 0, 3, 2] }])
  mapper = Mapper.new(Panel { cell, width: 64, height: 48, corners: Corners.all(:round(10)) })

  var picture = List.filled(mapper.picture_size(), u8(90))  // Gray, as R, G, B, row by row.
  var data = mapper.convert(picture)

  // Turn one pixel white, and send only what that affects.
  picture[3 * (20 * 64 + 30)..][..3].fill(255)
  update = mapper.update(picture, Rect { x: 30, y: 20, width: 1, height: 1 }, edit data)
  for span in update.spans {
    Console.print("line {span.line}: {codec.hex(data[span.start..span.end])}")
  }

  io.save("preview.ppm", mapper.preview(data).ppm())
}
```

The program saves a file, so let it do that before you run it. The first command adds `may edit preview.ppm` to the limits in your package.stet.

```sh
stet needs --fix
stet run
```

It prints the six bytes of the one line that's affected.

```text
line 20: 836fd6ad5a98
```

It also saves preview.ppm, a picture of the panel's dots that's 768 by 576 pixels. When you ship your program, its first `stet release` proves the package's claims that it rests on, which takes about half a minute.

For a larger example, demo/main.stet drives a round watch screen, in sRGB. In this folder, build it with `stet build demo/main.stet -o tmp/demo`, run `tmp/demo`, and look at the watch.ppm that it saves.

## Describing a panel
You can describe your own cell, or `import local/subpixel/patterns`, which has the ready-made cells `stripe()`, `pentile()` and `delta()`.

- **A cell** covers up to 16 by 16 pixels, and repeats from the top left corner. A dot's `x` and `y` are its center, and it belongs to the pixel that its center lies in.
- **A wire** is one of the panel's lines, as it passes through the cell. It visits the cells from left to right, unless it has `direction: :right_to_left`.
- **Panel data** has one byte for each dot. For each row of cells from the top, it has one line for each wire, in the order that you listed them. Dots beyond the right or bottom edge have no bytes.
- **A corner** is `:square` by default, or else `:diagonal(size)`, `:round(radius)` or `:steps([pixels cut from each row])`. It cuts off whole pixels, with their dots. Those dots are sent as zeros, or skipped if the panel has `cut_dots: :left_out`. A panel that's left with no dot of some color is refused.
- **A picture** has the panel's width and height, each up to 65,535. Its format is `:rgb`, `:bgr`, `:rgba` or `:bgra`, and its rows may be padded.

`Cell.new(width, height, dots, wires)` checks a cell, and says what's wrong if it refuses it.

## Converting pictures
`Mapper.new(panel, format, row_size, vectors, curves)` derives the weights and shuffles, so call it once and keep the mapper. Only the panel is required.

| Argument | Default | What it says |
|-|-|-|
| `format` | `:rgb` | This is the order of each pixel's bytes in your pictures. |
| `row_size` | `none`, for rows with no padding | This is the number of bytes from one row of a picture to the next. |
| `vectors` | `:wide` | This changes only the speed. Pass `:narrow` on an x86 processor without AVX-512. |
| `curves` | `none`, which blends bytes as they come | With [curves](#curves), dots share light instead. |

A mapper has these calls.

| Call | What it does |
|-|-|
| `convert(picture)`, `convert_into(picture, edit data)` | Converts a whole picture, on one core. |
| `convert_in_parallel(picture, edit data)` | Does the same on the idle cores. It starts threads, and allocates a little. |
| `update(picture, changed, edit data)` | Converts what a changed rectangle affects. It returns the `spans` of bytes to send, and the `area` of the panel in which they show. |
| `affected_by(changed)` | Returns the same, without converting. |
| `preview(data, scale)` | Draws the dots, enlarged. The scale is optional, and has the limits below. |
| `lines()`, `dot_at(at)` | Say where each line is in the data, and which dot and weights a byte has. |

**You must keep to two limits: a `Rect`'s width and height are from 0 to 2^56, and a preview's scale is at least 1.** Any other number stops your program at the line that passes it, and isn't a failure that you can catch. A rectangle's `x` and `y` may be any Int. It may be empty or stick out past the panel, and only the part that's on the panel counts.

## Patches
Toolkits for small screens draw into a little buffer, and hand over one rectangle at a time, with only its pixels. Pass each of these patches to a `Screen`, which keeps the panel data up to date.

```stet
import codec
import local/subpixel { Mapper, Panel, Rect, Screen }
import local/subpixel/patterns

fn send(line: Int, bytes: [u8]) { Console.print("line {line}: {codec.hex(bytes)}") }

// The toolkit calls this with each rectangle that it has redrawn, and then reuses its buffer.
fn flush(edit screen: Screen, x: Int, y: Int, across: Int, down: Int, pixels: [u8]) {
  // A side that's out of range would stop the program, so skip an inverted rectangle.
  width = Size.of(across) else return
  height = Size.of(down) else return

  update = screen.patch(Rect { x, y, width, height }, pixels) catch e {
    Log.line("{e}")  // Nothing has changed, so carry on with the next patch.
    return
  }

  for span in update.spans { send(span.line, screen.data[span.start..span.end]) }
}

fn main() {
  mapper = Mapper.new(Panel { cell: patterns.stripe(), width: 7, height: 2 })
  var screen = Screen.new(mapper)

  // The screen starts black. Send all of that once.
  for line in mapper.lines() { send(line.line, screen.data[line.start..line.end]) }

  buffer: List<u8> = [0, 0, 0, 255, 255, 255, 0, 0, 0]
  flush(edit screen, 4, 0, -1, 1, [])  // This one is skipped.
  flush(edit screen, 2, 0, 3, 1, buffer)
  flush(edit screen, 6, 1, 2, 1, buffer[3..])
}
```

- **`Screen.new(mapper)`** shows a black picture, with every byte 0. Its `data` is the panel data, which suits that mapper's `lines` and `preview`. With curves it needn't start as zeros.
- **`patch(rect, pixels)`** takes the rectangle's pixels in the mapper's format, row by row from the top. Its rows are never padded, whatever the mapper's row size. It returns the same `spans` and `area` as `update`. Where patches overlap, the later one shows.
- **A rectangle may be empty, or stick out past the panel.** The patch still has the pixels of all of it, and only those on the panel count.
- **A patch of any other size is refused** with `WrongPatchSize`, and changes nothing.
- **You must keep a rectangle's sides from 0 to 2^56.** Check a toolkit's with `Size.of`, as `flush` does, which returns none for any other number.

A screen keeps its own mapper, the panel data and one whole picture without padding, since the dots at a patch's edge also draw on the pixels around it.

## Curves
Half the byte is far less than half the light, so blending bytes makes small text dim and tinted. Give the mapper curves, and its dots share light instead. Curves also drive a panel whose dots have fewer levels, or whose colors respond differently.

```stet
import local/subpixel { Curve, Curves, Mapper, Panel }
import local/subpixel/patterns

fn show(data: [u8]) { Console.print("{data.map(byte => Int(byte))}") }

fn main() {
  panel = Panel { cell: patterns.stripe(), width: 3, height: 1 }
  picture: List<u8> = [0, 0, 0, 255, 255, 255, 0, 0, 0]

  // sRGB with 256 levels, for the picture and all three colors.
  plain = Mapper.new(panel, curves: Curves.srgb())
  show(plain.convert(picture))  // [0, 0, 137, 213, 255, 213, 137, 0, 0]

  // The picture's curve, and then the panel's red, green and blue.
  measured = Curve.new([120, 9000, 30_000, 64_000])
  curves = Curves.new(Curve.srgb(256), Curve.srgb(32), Curve.even(64), measured)
  mixed = Mapper.new(panel, curves: curves)
  show(mixed.convert(picture))  // [0, 0, 1, 26, 63, 2, 17, 0, 0]
}
```

- **A curve** lists the light that each level gives, from level 0 up, as whole numbers from 0 to 65,535. It has 2 to 256 levels, and the picture's has exactly 256. Its light never falls, and ends higher than it starts. Neighbors may be equal.
- **Any other is refused** with a `CurveError`: `:bad_length(count)`, `:bad_picture_length(count)`, `:out_of_range(level)`, `:falls(level)` or `:never_rises`. The level is the first at fault.
- **`Curve.even(levels)` and `Curve.srgb(levels)`** are ready-made, and rounded to the nearest.
- **A dot wants** the exact weighted average of its sources' light. Its byte is the level of its color's curve whose light is nearest to that. Of two lights equally near it takes the brighter, and of levels with the same light, the lowest. A dot that's cut off is still sent as zero, or left out.
- **A preview** draws each dot at the picture's level whose light is nearest to the dot's, with ties settled the same way. A byte above its color's top level is drawn as the top level. Cut dots and gaps stay at zero.

The weights, lines, spans and areas are the same as without curves. A mapper with curves keeps about 400 KB of tables.

## The size of a preview
A preview has the panel's width times its height times the square of the scale in pixels, whatever the corners cut off. Each takes 3 bytes, and `ppm()` makes a second copy.
- **A scale must be at least 1,** or your program stops. `Scale.of(number)` returns none for one that isn't.
- **More than 500,000,000 pixels are refused,** with `TooManyPixels`. Its `largest_scale` is the largest that the panel allows, or none if even 1 is too large, and its text says the same. If the data has the wrong size too, the failure is `WrongSize`.
- **With no scale,** you get the largest from 1 to 12 that makes at most 100,000,000 pixels, or 1 if none does. A scale that you give is never changed.

**A preview's time grows with how much the dots overlap,** since each is drawn in full. With a 1 by 1 cell on a panel of 1080 by 2400, the default preview takes 0.2 s with dots one pixel across, and 6 to 12 s with dots 16 pixels across.

## How brightness is shared
Each point of the panel gives its red to the nearest red dot that exists, and likewise its green and blue. Dots that tie split it equally. A dot shows the average of the points that it gets, which are measured 12 by 12 to a pixel and rounded to weights out of 128. So at an edge or a corner, the remaining dots take over from the missing ones. Without curves, bytes are blended as they are.

**A pixel may light nothing if it's less than 1/128 of each dot that it falls to,** since such a share may be rounded to no weight. Such cells are accepted. It can happen even where no dot draws on 128 pixels, since a dot may have only part of those at its edge: with one dot of each color at 6, 6 in a 10 by 10 cell, a white pixel at 15, 10 lights nothing. A thin line may vanish too. With one dot of a color in a 16 by 16 cell, an upright line one pixel wide is either dark or twice as bright as it should be.

## What's proved, and what's only tested
What's proved holds for any panel, format and picture, with any curves or none. What's only tested is tried on random cells, wirings, corners and formats, unless it says otherwise. This table is a summary, and each subject is set out below it.

| Subject | Proved | Only tested |
|-|-|-|
| Flat colors | A flat color stays flat. | |
| Updates and patches | They match a full conversion, and report all that they change. | They report no more than they need to, and small patches are cheap. |
| Full conversions | Each byte is its dot's weighted average. | The real vector instructions and threads agree. |
| Dots and weights | Each dot's weights add up to exactly one. | Each byte has the right dot, and each pixel goes to the nearest dots. |
| Refusals | Just the bad cells, panels, curves and buffers are refused. | The right reason is given for a cell, a panel or a buffer. |
| Previews | A preview has the right size, and keeps to its limit. | It's drawn correctly. |

The proofs have these limits.
- They take each byte's dot and weights as `dot_at` gives them. That it's the right dot, and that the weights follow "How brightness is shared", is only tested.
- Except where they say so, they're about calls that return, and don't rule out a panic. Indexes and sums that aren't proved safe are checked at run time.
- They don't rule out running out of memory, and the largest preview takes 1.5 GB.
- They stop at the source code, so the instructions that it's built into are only tested.

### Flat colors
It's proved that a flat color stays flat in the bytes, at the edges and corners too, and that a dot that's cut off gets zero. With curves, the remaining dots of a color all get one level, which is the picture's own if the two have the same curve with no equal neighbors.

### Updates and patches
These rules are proved.
- If the data was right for the earlier picture, and the picture has changed only in the given rectangle, `update` leaves the same bytes as a full conversion. In any case, it gives its spans a full conversion's bytes, and writes nothing else.
- Every dot that such a change alters is in the spans that `update` or `affected_by` reports, and all of its face that's on the panel is in the area. The spans are in order, and each is inside its own line, as `lines` gives it.
- A screen starts with a black picture, and a patch replaces just the pixels in its rectangle. The screen's data is always the full conversion of that picture, whatever the mapper's row size.
- Every dot that draws on a patch is in its spans and its area, and no byte outside the spans changes.

These are only tested.
- The spans and the area are no larger than they need be. `affected_by` and a patch return exactly what `update` does.
- A small patch is cheap on a large panel, on six shapes, and finding its spans costs in proportion to them, on random slanting cuts. test/patch_times.sh times one beside such a cut, at two sizes.
- A screen takes no memory for padding, and keeps its mapper's `vectors`, by examples.

### Full conversions
These rules are proved.
- Without curves, `convert`, `convert_into` and `convert_in_parallel` give each byte the weighted average that `dot_at` describes, of that dot's own color, rounded to the nearest.
- With curves, they give each dot that exists the level whose light is nearest to the weighted average of its sources' light. Ties are settled as "Curves" says.
- The bytes don't depend on the number of cores, or on `vectors`.
- `convert_into` doesn't allocate.

These are only tested.
- The real vector instructions and threads give the right bytes. Two scripts in test/ build tests/real_sizes.stet, with and without AVX-512, and compare its weights, frames, updates and patches with a slow model. It tries eight large panels and three of odd shapes, in all four formats, with and without padding, with both kinds of `vectors` and `cut_dots`, and with random curves and none. It also tries 1,000 random ones, half of them with curves. This has only been run on x86-64.
- The ready-made curves have the right lights, at every level of every length, against exact arithmetic.
- Curves don't change the weights, lines, spans or areas, and even curves of 256 levels give the same bytes as none.

### Dots and weights
These rules are proved.
- Each dot's weights are positive and add up to exactly one, unless it's cut off, and then it has none.
- The step that rounds a dot's shares to weights changes each by less than 1/128.
- A mapper has exactly the pixels that the panel's corners don't cut off. A pixel that's cut off lights nothing, and nor does alpha or padding.

These are only tested.
- Each byte belongs to the dot that the wiring puts there, every dot has one, and the lines are in the right places. These agree with the slow model of this page's rules, in tests/model.stet.
- The weights are those of the nearest dots. The proofs would allow any weights that add up to one on pixels that aren't cut off. They agree exactly with the model, beside deep cuts and ragged sides too.
- Setup doesn't grow with the square of a panel's sides, on round, diagonal and single-step cuts.

### Refusals
These rules are proved.
- A cell is accepted exactly when it has all three colors, wires each dot once and nothing else, has no empty wire, and has its sizes and places in range.
- A panel is accepted exactly when its sides are in range, the picture's rows are long enough and a dot of each color is left.
- A list of lights is accepted as a curve exactly when it keeps the rules under "Curves", and is kept as it is. A refusal's reason is true, and its level is the first at fault. Four curves are accepted exactly when the picture's has 256 levels.
- `convert`, `convert_into`, `convert_in_parallel` and `update` fail exactly when a buffer has the wrong size, and then they write nothing.
- A patch is refused exactly when it doesn't have its width times its height times the size of a pixel in bytes, and then the screen is unchanged.

These are only tested, mostly by examples.
- The right reason is given when a cell, a panel or a buffer is refused, and the failures have the right texts.
- A refused `preview` or `convert` doesn't first take its answer's memory.

### Previews
These rules are proved.
- A preview has at most 500,000,000 pixels. It's refused exactly when it would have more or the data has the wrong size, and then drawing never starts. The wrong size is reported first, and `largest_scale` is right.
- A preview's size is the panel's times the scale that you give, or else the default described above. Choosing and checking the scale can't panic, however large it is.

These are only tested.
- A preview is the same as drawing one dot at a time, and changes only inside the reported area, with curves or without. test/large_previews.sh draws the largest ones, and checks their sizes.
- The ready-made cells have the right faces, and a saved preview has the right header, by examples.

### Releases
It's only tested that a program that adds the package can be released. test/releases.sh releases the example under "Patches", one that only makes a screen and one that uses every call, each from a new project. It also runs the example under "Start here".

## Speed
bench/driver.stet measured these on one core of an AMD EPYC with AVX-512, for RGB pictures without curves, and the setup on an Intel Xeon. Its updates are mostly glyphs and icons, with one in fifty a band across the panel. BGRA takes about as long, apart from the phone's frames, which wait for memory and take 0.4 ms. bench/main.stet times single calls on the ready-made cells.

| Panel | Setup | Full frame | Update | Preview at scale 3 |
|-|-|-|-|-|
| 466 by 466 PenTile, round | 3 ms | 0.04 ms | 2.2 µs | 1 ms |
| 800 by 480, with 18 dots on one wire | 5 ms | 0.06 ms | 1.7 µs | 3 ms |
| 1280 by 960 delta | 3 ms | 0.11 ms | 1.3 µs | 4 ms |
| 1080 by 2400 PenTile | 4 ms | 0.3 ms | 1.5 µs | 10 to 35 ms |

Setup grows with the length of the outline, and with the number of pixels that lose a dot to it. A round PenTile panel of 65,535 by 65,535 takes under a second, but with 768 scattered dots in a 16 by 16 cell it takes about 10 s and 1.6 GB. The slowest shape known has all of a color's rows cut to stubs, at the left and the right in turn. That grows with the cube of its side, and takes 2 s at 1,000 by 1,000. The slanting cut that's described below takes 20 to 30 s at 4,000 by 4,000.

On four cores, `convert_in_parallel` is 1.5 to 3.5 times as fast as `convert_into`. A program that uses it keeps more of the memory that it frees, which raised this benchmark's peak from 74 to 110 MB.

**On an x86 processor without AVX-512, pass `vectors: :narrow` to `Mapper.new`.** The bytes are the same either way. With only AVX2, frames take 2.5 to 5 times as long as the table says with `:narrow`, and 4 to 9 times as long without it. No other processor has been timed.

### With patches
A patch's cost follows its own size and that of its spans, and not the panel's. `bench/driver.stet`, run with the argument `patches`, times them. On the four panels above, a patch takes up to about 10% longer than an update, with curves or without, and `Screen.new` takes 0.1 to 8 ms. If the mapper's rows are padded, `Screen.new` also lays out the shuffles again.

**The spans grow with the panel where a cut leaves a large part of it with no dot of some color,** as when it shortens just the blue rows. That part's light goes to the distant dots at its edge, so a patch in it affects them too.
- **Beside a slanting cut, there are more spans.** If row y loses y pixels only where it's a blue row, one pixel in that corner has 23 spans on a panel of 250 by 250, and 333 on one of 4,000 by 4,000, which take 0.2 ms. A pixel at the opposite side has three spans, and takes 0.3 µs at either size.
- **Along a sliver, a span is longer,** since it's one run of bytes from the distant dot to the patch. On a panel of 65,535 by 2 with one blue dot at the end, one pixel can cost as much as a frame.

No shape is known to cost more than that rule allows. But a distant dot draws on up to 128 pixels, so its byte can take ten times as long as another's.

### With curves
`bench/driver.stet`, run with the argument `srgb`, measured these on one core of an Intel Xeon with AVX-512, for RGB pictures of noise. Curves of 32, 64 and 32 levels take as long, and BGRA up to 15% longer for a frame. Setup takes about as long as without curves.

| Panel | Full frame | Update | The same without curves | With only AVX2, and `:narrow` |
|-|-|-|-|-|
| 466 by 466 PenTile, round | 0.35 ms | 8 µs | 0.05 ms, 2.6 µs | 1.3 ms, 19 µs |
| 800 by 480, with 18 dots on one wire | 0.9 ms | 11 µs | 0.11 ms, 2.6 µs | 3.8 ms, 36 µs |
| 1280 by 960 delta | 1.2 ms | 8 µs | 0.21 ms, 3.0 µs | 7.7 ms, 32 µs |
| 1080 by 2400 PenTile | 4.3 ms | 11 µs | 0.5 ms, 3.7 µs | 17 ms, 33 µs |

So the phone gets about 230 frames a second with AVX-512. With only AVX2 it gets about 60, with nothing to spare, and half that without `:narrow`. With curves, `:narrow` is that slow even where there's AVX-512, so pass it only where there isn't.

## Working on the package
Run the checks from this folder. Use the first command as you work, and the other two before a change lands, which take about seven minutes together.

```sh
stet test
stet prove --thorough
stet test --thorough --scripts
```

NOTES.md has the rules that every change has to keep. The public calls and their claims are in subpixel.stet and screens.stet, and the claims that compare pictures or calls are in laws.stet. Their lemmas are in proofs/ and core/proofs/, which you can skip at first. `stet doc FILE --code` prints a file without its proofs.

In core/, start with plans.stet, which holds all that's worked out for a panel, and converters.stet, which runs a plan on pictures. Each file begins by saying what it's for, and they fall into these groups.

| Job | Files, in the order to read them |
|-|-|
| Describing a panel and its pictures | cells, outlines, layouts, formats, curves |
| Sharing pixels among dots, at setup | territories, finders, kernels |
| Laying out lines, at setup | plans, routes, planners |
| Laying out vector code, at setup | shuffles, pieces, passes, lookups |
| Converting, on each frame or update | converters, sweeps, shaders, and blends for what they must compute |
| Finding what a change affects | updates, routes, far_dots, region_indexes, regions |
| Drawing a preview | previews |

Tests of the public calls are in tests/, and those of one module are beside it. The slow model in tests/model.stet, the tests' plain conversion and preview, and the spec functions stay apart from the code that they check, however alike they look.
