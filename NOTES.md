# Notes

## What must always hold
1. A flat color stays flat, at the edges and corners too: each dot's weights add up to exactly one.
   With curves, all the remaining dots of a color get one level. Where the picture and that color have the
   same curve, with no equal neighbors, it's the picture's own level.
2. A partial update leaves the same bytes as a plain full conversion, with any curves or none.
3. Nothing changes outside the area that a partial update reports.
4. A cell that omits a color or wires a dot twice is refused, and a sound cell is accepted.
5. Each byte of the panel data belongs to the dot that the wiring puts there, and shows only its color.
6. Brightness goes to the dots that exist. A pixel that's cut off lights nothing.
7. The bytes are the same whatever the processor, the `vectors` or the number of cores.
8. Asking for a preview gives a picture of at most 500,000,000 pixels or a refusal. It's refused only for
   too many pixels or for data of the wrong size, and without first taking its memory. The caller must keep
   the scale at least 1, or its program stops.
9. With curves, each dot that exists gets a level that its color has, and no other level's light is nearer
   to what it wants. A dot that's cut off is sent as zero or left out, even if level 0 gives some light.
10. A curve has 2 to 256 levels, whose lights are from 0 to 65,535, never fall, and end higher than they
    start. The picture's has 256. Any other curve is refused.
11. A screen's data is a plain full conversion of a black picture with its patches drawn on it in order. A
    patch returns the same spans and area as an update of its rectangle.
12. A patch is refused unless it has exactly its rectangle's pixels. A refused patch changes nothing, and
    the driver can go on with the next. The caller must keep any rectangle's sides from 0 to 2^56, or its
    program stops.
13. A patch's cost follows its own size and that of its spans, and not the panel's.
14. A program that adds the package can be released, whichever of its calls it uses.

## Other rules
- A pixel may light nothing if it's less than 1/128 of each dot that it falls to. Such cells are accepted,
  and their weights are out of 128 like any other's.
- `vectors` is `:wide` by default, and `convert_into` stays on one core.
- Bytes are blended as they come unless the mapper has curves. It has all four of them, or none.
- A curve with several faults is refused for its length, or else for its first bad level, or else for never
  rising. A light that's both out of range and falling is reported as out of range.
- A ready-made curve is refused for its length like any other.
- For now, each dot has one byte, and lines run along rows from the top.
- A panel is refused if its size or its cuts leave it with no dot of some color.
- Dots may overlap. In a preview each lights only its own channel, and the brighter of two of one color shows.
- A line that lies wholly beyond the bottom or right edge isn't counted. One that's wholly cut off by
  corners keeps its number, even if it has no bytes.
- Without curves, a dot's byte is rounded to the nearest, with halves going up.
- A dot counts as affected if the change overlaps the smallest rectangle around its sources. A span runs
  from a line's first affected dot to its last, so it may include bytes that haven't changed.
- An update's area covers the whole face of each affected dot, in whole pixels, up to the panel's edges.
- A changed rectangle may be empty, or stick out past the panel. Only the part on the panel counts.
- A picture that's too long is refused, like one that's too short. The padding after its last row is optional.
- With curves, a new screen's data needn't be zeros, since a picture's level 0 may give some light.
- A patch's size is checked even if its rectangle is empty or wholly off the panel.
