# Reviews
Both reviews' bugs have since been fixed. README.md now gives the limits and the costs that they asked about.

## 2027-01-09, a second look after patches were added
I found one bug: a program that uses `Screen` can't be released. I found no wrong byte, span, area or preview. The code hasn't changed since the review below, so its bug is still open too.

### Bug: a program that adds the package and uses `Screen` can't be released
SPEC.md asks for a package that other programs import, and the ticket for a README that shows a driver sending patches. So that driver should get through `stet release`, which is how a Stet program is shipped. With stet 20270105-b000e3838, where DIR is this folder:

1. Run `stet new app tool`, and in app/ remove src/rules.stet, src/main.tests and test/run.sh.
2. Run `stet add DIR local/subpixel`.
3. Replace src/main.stet with the example under "Patches" in README.md, unchanged.
4. Run `stet release`.

It exits with 1 after about 70 s, and builds nothing:

```
release: FAILED: 3 claims aren't proved (deps/local.subpixel/core/proofs/shaders.stet:27, deps/local.subpixel/core/proofs/shaders.stet:51, deps/local.subpixel/screens.stet:62).
```

Each says that the search reached its limit. The driver has no claims of its own, and all three lines are in the package.
- It fails in the same way with an empty cache, which you get by setting `STET_CACHE` to a new folder. The driver's `stet prove` reports the same three claims.
- `Screen.new` is enough. A program that only prints `Screen.new(mapper).data.size`, for a stripe of 7 by 1, fails at screens.stet:19.
- README.md's other two examples are released. So is a program that calls `convert`, `convert_in_parallel`, `update`, `affected_by`, `lines`, `dot_at` and `preview`, with no `Screen`.
- `stet run` and `stet build` work on the driver. `stet prove deps` passes in its project, but the release still fails afterward.
- Nothing in this repository shows it. The package's own `stet release` passes, and so does a release of the same example from demo/, with its imports changed to suit.

### For the owner to decide
- **Should a rectangle or a scale that's out of range be refused?** A `Rect` with a side of -1, or of more than 2^56, stops the program at the caller's own line, and so does a preview's scale of 0. The types rule these out, but README.md gives neither limit, and rule 12 of NOTES.md says that a patch is refused "however large" its rectangle is. A driver that passes on a toolkit's inverted rectangle, or says "everything" with a width of `Int.max_value()`, gets no failure to catch.

### What I tried
All of this was from another project that added the package, apart from the demo and the benchmark.
- **Crowded cells.** 300 random panels with 201 to 3,100 dots to a cell, many of them stacked, had the right order of bytes. Their weights were within 1.02/128 of shares that I worked out by brute force. Patching each pixel in a random order gave the full conversion.
- **Lost pixels.** On 32,289 small panels of the ready-made cells, with round and diagonal corners, each pixel that's kept lights all three colors. On 11,183 coarse cells whose dots draw on at most 128 pixels, no upright or level line vanished in the middle of the panel.
- **Buffers past 4 GiB.** On a stripe of 65,535 by 23,000, a million sampled bytes were right after each of `convert`, `convert_in_parallel` and `update`. So was a real picture with a row size of 4,294,967,295, and `ppm()` of the largest preview of a 4 by 4 panel.
- **Other builds.** Frames, patches, spans and previews for 48 mappers, and each sRGB curve, had one checksum with and without AVX-512, in a development build, and in JavaScript and WebAssembly. This kit can't build for ARM.
- **Threads.** 2,000 jobs shared one mapper, each with a `convert_in_parallel` and a screen of its own, on four cores and on one.
- **Odd arguments.** 2,025 rectangles, with places at the ends of Int and sides up to 2^56, were clipped or refused rightly. A copy of a screen keeps its own data. A caller can't forge a `Cell` or a `Curve`, or edit a screen's data.
- **Times.** I timed setup, frames, patches and previews for eight sizes of cell and four wirings, on a phone and on a round panel. No call took a second, and the slowest patch of one pixel that I sampled took 131 µs. I also ran bench/driver.stet, and looked at the demo's picture.

## 2027-01-09, after patches were added
I found no wrong byte, span, area or preview, and no panic. I found one bug, in what a patch costs on oddly cut panels.

### Bug: on some cuts, a patch's cost follows the panel's size
TICKET.md, README.md and rule 13 of NOTES.md say that a patch's cost follows its size, and not the panel's, and the ticket says that patches work for any panel. So each patch below should take about as long whatever the panel's size. Each is one RGB pixel, sent to a new screen, and timed over 200 calls or more in a `stet build`, with AVX-512. Both shapes are unusual, since much of the panel has no blue dot near it.

**A slanting cut.** The cell is 1 by 3, with red at 6, 6, green at 6, 18 and blue at 6, 30, each 3 by 10 and on a wire of its own. The panel is S by S. Its top right corner is `:steps`, cutting y pixels from row y if `y % 3 == 2`, and none from the other rows. The patch is at 3S/4, 3S/4.

| S | The patch | With sRGB | Its spans, of one byte each | The same patch at 1, 1 |
|-|-|-|-|-|
| 250 | 4.9 µs | 8.6 µs | 23 | 0.2 µs |
| 1,000 | 34 µs | 57 µs | 84 | 0.2 µs |
| 2,000 | 208 µs | 272 µs | 168 | 0.2 µs |
| 4,000 | 440 µs | 600 µs | 333 | 0.2 µs |

At 4,000, that one pixel takes 500 times as long as a patch of 32 by 32 at 0, 0. Without the cut it takes 0.2 µs.

**A sliver along a line.** The cell is 1 by 2, with red at 3, 6, green at 9, 6 and blue at 6, 18, each 3 by 10, on one wire in that order. The panel is W by 2, with `bottom_right: :steps([W - 1])`. The patch is at W/2, 0.

| W | The patch | With sRGB | Bytes in its one span |
|-|-|-|-|
| 100 | 0.2 µs | 0.5 µs | 152 |
| 10,000 | 1.6 µs | 6.7 µs | 15,002 |
| 65,535 | 10 µs | 41 µs | 98,303 |

At 65,535 that's about as long as a full frame, which takes 11 µs, or 69 with sRGB. A white pixel there changes just four bytes.

In both shapes the spans are the ones that NOTES.md asks for, and the data is right.

### For the owner to decide
These are gaps that README.md or NOTES.md names, or that no rule covers.
- **Should spans grow with the panel?** In the two shapes above, a driver is told to send 333 spans, or 98 KB, for one pixel. Sending those follows the panel's size however quick the patch is, but shorter spans would change `update`'s answers.
- **Thin lines vanish on coarse cells.** Take a 16 by 16 cell with its three dots at 96, 96, on a panel of 64 by 64. An upright line in any odd column from 17 to 31 lights nothing in rows 16 to 31. A single pixel can vanish where its dots draw on fewer than 128: with a 10 by 10 cell whose dots are at 6, 6, on a panel of 40 by 40, pixel 15, 10 lights nothing.
- **Setup can take most of a minute.** With the blue rows cut to one pixel, at the left and the right in turn, it takes 1.8 s at 1,000 by 1,000, 13 s at 2,000 and 43 s at 3,000. The slanting cut takes 19 s at 4,000. A round panel of 65,535 by 65,535, with 768 scattered dots in a 16 by 16 cell, takes 9 s and 1.6 GB.
- **Very large faces slow a preview.** For a 1 by 1 cell on a panel of 1080 by 2400, the default preview takes 7 s with dots 16 pixels across, and 0.3 s with dots of one pixel.

### What I tried
- I added the package to another project, and compared it with a brute-force model of my own on 7,200 random panels, built with and without AVX-512. That covered lines, wiring, weights, frames, the data, spans and area of ten patches each, refused patches, and previews unless their faces were huge. Another 3,200 panels were rightly refused for lacking a color.
- Those had cells of up to 16 by 16 and 200 dots, many ties, slivers, combs, ragged and overlapping cuts, all four formats, padding, both kinds of `vectors` and `cut_dots`, and curves with equal neighbors or a black that gives light.
- I timed setup, frames and patches on round, lens-shaped and diagonal panels of 4,000 by 4,000, with six cells.
- These ran without a panic: a screen of 65,535 by 11,000 in BGRA, a row size of 4,294,967,295, and previews of nearly 500,000,000 pixels that were square, tall and wide.
- README.md's three examples run, and the one with curves prints what it says.
