# Notes

## Open questions
- **Should brightness be shared in linear light?** SPEC.md asks for small integer weights and doesn't
  mention gamma, so the bytes are blended as they come. With sRGB bytes, thin bright lines look a little
  dimmer than they should.
- **Do panels need other depths than one byte for each dot?** SPEC.md doesn't say, so packing into
  RGB565 or the like is left to the driver.
- **May a thin line vanish on a very sparse panel?** Weights are out of 128, so a dot that draws on more
  pixels than that gives some of them nothing. With one dot of a color in a 16 by 16 cell, that's every
  other column: an upright line one pixel wide is either twice as bright as it should be, or dark.
  SPEC.md asks for small weights, so that's allowed. Finer ones would need wider lanes and be slower, or
  such cells could be refused.
- **Are any panels wired in columns, or from the bottom up?** A line always runs along a row of cells,
  and the rows go from the top. A driver for such a panel has to turn its picture first.
- **Do most drivers have AVX-512?** The shuffles are laid out for it unless a driver passes
  `vectors: :narrow`, since the machine that they were tuned on has it. With only AVX2, that default
  takes about twice as long over a frame as `:narrow`. The package can't choose by itself: Stet lets it
  ask about the processor only in code whose answers are proved to be the same either way.
- **May `convert_into` use threads?** It promises not to allocate, which a parallel loop does. So it stays
  on one core, and a driver has to call `convert_in_parallel` to use more.

## What must always hold
1. A flat color stays flat, at the edges and corners too: each dot's weights add up to exactly one.
2. A partial update leaves the same bytes as a plain full conversion.
3. Nothing changes outside the area that a partial update reports.
4. A cell that omits a color or wires a dot twice is refused, and a sound cell is accepted.
5. Each byte of the panel data belongs to the dot that the wiring puts there, and shows only its color.
6. Brightness goes to the dots that exist. A pixel that's cut off lights nothing.
7. The bytes are the same whatever the processor, the `vectors` or the number of cores.
8. Asking for a preview gives a picture of at most 500,000,000 pixels or a refusal. It's refused only for
   too many pixels or for data of the wrong size, and without first taking its memory.

## Other rules
- A panel is refused if its size or its cuts leave it with no dot of some color.
- Dots may overlap. In a preview each lights only its own channel, and the brighter of two of one color shows.
- A line that lies wholly beyond the bottom or right edge isn't counted. One that's wholly cut off by
  corners keeps its number, even if it has no bytes.
- A share of less than 1/128 of a dot may be rounded to nothing. A dot's byte is rounded to the nearest, with halves going up.
- A dot counts as affected if the change overlaps the smallest rectangle around its sources. A span runs
  from a line's first affected dot to its last, so it may include bytes that haven't changed.
- An update's area covers the whole face of each affected dot, in whole pixels, up to the panel's edges.
- A changed rectangle may be empty, or stick out past the panel. Only the part on the panel counts.
- A picture that's too long is refused, like one that's too short. The padding after its last row is optional.
