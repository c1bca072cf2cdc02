# Notes

## What must always hold
1. A flat color stays flat, at the edges and corners too: each dot's weights add up to exactly one.
   With curves, all the remaining dots of a color get one level. Where the picture and that color have the
   same curve, with no equal neighbors, it's the picture's own level.
2. Updates and patches leave the same bytes as a plain full conversion, with any curves or none. A screen's
   picture is black, with its patches drawn on it in order. A patch returns the same spans and area as an
   update of its rectangle, and nothing changes outside them.
3. A cell that omits a color or wires a dot twice is refused, and a sound cell is accepted.
4. Each byte of the panel data belongs to the dot that the wiring puts there, and shows only its color.
5. Brightness goes to the dots that exist. A pixel that's cut off lights nothing, and a dot that's cut off
   is sent as zero or left out, even if level 0 gives some light.
6. The bytes are the same whatever the processor, the `vectors` or the number of cores.
7. A curve has 2 to 256 levels, whose lights are from 0 to 65,535, never fall, and end higher than they
   start. The picture's has 256. Any other curve is refused, ready-made or not.
8. With curves, each dot that exists gets a level that its color has, and no other level's light is nearer
   to what it wants.
9. A patch is refused unless it has exactly its rectangle's pixels, even if that's empty or wholly off the
   panel. A refused patch changes nothing, and the driver can go on with the next. The caller must keep
   any rectangle's sides from 0 to 2^56, or its program stops.
10. A patch's cost follows its own size and that of its spans, and not the panel's.
11. Asking for a preview gives a picture of at most 500,000,000 pixels or a refusal. It's refused only for
    too many pixels or for data of the wrong size, and without first taking its memory. The caller must
    keep the scale at least 1, or its program stops.
12. A program that adds the package can be released, whichever of its calls it uses.

## Other rules
- A cell with several faults is refused for its sides, or else its dots' places and sizes, its colors, an
  empty wire or its wiring, in that order. A panel's sides come before its row size, and then its colors.
  A picture's size is checked before the data's.
- A curve with several faults is refused for its length, or else for its first bad level, or else for never
  rising. A light that's both out of range and falling is reported as out of range.
- Dots may overlap. In a preview each lights only its own channel, and the brighter of two of one color shows.
- A line that lies wholly beyond the bottom or right edge isn't counted. One that's wholly cut off by
  corners keeps its number, even if it has no bytes.
- Without curves, a dot's byte that's halfway between two levels is rounded up.
- A dot counts as affected if the change overlaps the smallest rectangle around its sources. A span runs
  from a line's first affected dot to its last, so it may include bytes that haven't changed. An update's
  area covers the whole face of each affected dot, in whole pixels, up to the panel's edges.
- A picture that's too long is refused, like one that's too short. The padding after its last row is optional.
