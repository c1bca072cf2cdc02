# Reviews

## 2027-01-09, after patches were added
I found no wrong byte, span, area or preview, and no panic. I found one bug, in what a patch costs on oddly cut panels.

### Bug: on some cuts, a patch's cost follows the panel's size
TICKET.md, README.md and rule 13 of NOTES.md say that a patch's cost follows its size, and not the panel's, and the ticket says that patches work for any panel. So each patch below should take about as long whatever the panel's size. Each is one RGB pixel, sent to a new screen, and timed over 200 calls or more in a `stet build`, with AVX-512. Both shapes are unusual, since much of the panel has no blue dot near it.

**A slanting cut.** The cell is 1 by 3, with red at 6, 6, green at 6, 18 and blue at 6, 30, each 3 by 10 and on a wire of its own. The panel is S by S. Its top right corner is `:steps`, cutting y pixels from row y if `y % 3 == 2`, and none from the other rows. The patch is at 3S/4, 3S/4.

| S | The patch | With sRGB | Its spans, of one byte each | The same patch at 1, 1 |
|-|-|-|-|-|
| 250 | 4.9 µs | 8.6 µs | 23 | 0.2 µs |
| 1,000 | 34 µs | 57 µs | 84 | 0.2 µs |
| 2,000 | 208 µs | 272 µs | 168 | 0.2 µs |
| 4,000 | 440 µs | 600 µs | 333 | 0.2 µs |

At 4,000, that one pixel takes 500 times as long as a patch of 32 by 32 at 0, 0. Without the cut it takes 0.2 µs.

**A sliver along a line.** The cell is 1 by 2, with red at 3, 6, green at 9, 6 and blue at 6, 18, each 3 by 10, on one wire in that order. The panel is W by 2, with `bottom_right: :steps([W - 1])`. The patch is at W/2, 0.

| W | The patch | With sRGB | Bytes in its one span |
|-|-|-|-|
| 100 | 0.2 µs | 0.5 µs | 152 |
| 10,000 | 1.6 µs | 6.7 µs | 15,002 |
| 65,535 | 10 µs | 41 µs | 98,303 |

At 65,535 that's about as long as a full frame, which takes 11 µs, or 69 with sRGB. A white pixel there changes just four bytes.

In both shapes the spans are the ones that NOTES.md asks for, and the data is right.

### For the owner to decide
These are gaps that README.md or NOTES.md names, or that no rule covers.
- **Should spans grow with the panel?** In the two shapes above, a driver is told to send 333 spans, or 98 KB, for one pixel. Sending those follows the panel's size however quick the patch is, but shorter spans would change `update`'s answers.
- **Thin lines vanish on coarse cells.** Take a 16 by 16 cell with its three dots at 96, 96, on a panel of 64 by 64. An upright line in any odd column from 17 to 31 lights nothing in rows 16 to 31. A single pixel can vanish where its dots draw on fewer than 128: with a 10 by 10 cell whose dots are at 6, 6, on a panel of 40 by 40, pixel 15, 10 lights nothing.
- **Setup can take most of a minute.** With the blue rows cut to one pixel, at the left and the right in turn, it takes 1.8 s at 1,000 by 1,000, 13 s at 2,000 and 43 s at 3,000. The slanting cut takes 19 s at 4,000. A round panel of 65,535 by 65,535, with 768 scattered dots in a 16 by 16 cell, takes 9 s and 1.6 GB.
- **Very large faces slow a preview.** For a 1 by 1 cell on a panel of 1080 by 2400, the default preview takes 7 s with dots 16 pixels across, and 0.3 s with dots of one pixel.

### What I tried
- I added the package to another project, and compared it with a brute-force model of my own on 7,200 random panels, built with and without AVX-512. That covered lines, wiring, weights, frames, the data, spans and area of ten patches each, refused patches, and previews unless their faces were huge. Another 3,200 panels were rightly refused for lacking a color.
- Those had cells of up to 16 by 16 and 200 dots, many ties, slivers, combs, ragged and overlapping cuts, all four formats, padding, both kinds of `vectors` and `cut_dots`, and curves with equal neighbors or a black that gives light.
- I timed setup, frames and patches on round, lens-shaped and diagonal panels of 4,000 by 4,000, with six cells.
- These ran without a panic: a screen of 65,535 by 11,000 in BGRA, a row size of 4,294,967,295, and previews of nearly 500,000,000 pixels that were square, tall and wide.
- README.md's three examples run, and the one with curves prints what it says.
