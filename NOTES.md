# Notes

## Open questions
- **Should brightness be shared in linear light?** SPEC.md asks for small integer weights and doesn't
  mention gamma, so the bytes are blended as they come. With sRGB bytes, thin bright lines look a little
  dimmer than they should.
- **Do panels need other depths than one byte for each dot?** SPEC.md doesn't say, so packing into
  RGB565 or the like is left to the driver.

## What must always hold
1. A flat color stays flat, at the edges and corners too: each dot's weights add up to exactly one.
2. A partial update leaves the same bytes as a plain full conversion.
3. Nothing changes outside the area that a partial update reports.
4. A cell that omits a color or wires a dot twice is refused, and a sound cell is accepted.
5. Each byte of the panel data belongs to the dot that the wiring puts there, and shows only its color.
6. Brightness goes to the dots that exist. A pixel that's cut off lights nothing.
