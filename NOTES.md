# Notes

## Open questions
- The spec names no picture format. I chose PNG, since it's lossless and records a physical scale.
  Should TIFF, or scans with 16 bits a sample, be read too? Today they're refused.
- The spec doesn't say how error is measured. I took the largest difference in any channel of any
  pixel, in levels from 0 to 255, with a default of 4.

## Rules that must always hold
1. No pixel that my customer sees is further from my scan than the limit I chose, flaws included.
2. The restored swatch has my scan's width, height and physical scale, exactly.
3. Using the repeat never makes my file larger than direct block coding would.
4. A damaged file is refused. It never shows my customer the wrong cloth.
5. A length of cloth has no seams, and its pattern is true to size.
6. A command never overwrites its input, or leaves half a file behind.

## Other rules
- A picture or a length can be up to 1,048,576 pixels on a side. A scan has to fit in memory.
- A palette is restored as RGB, grays of under 8 bits as 8, and a transparent color as an alpha
  channel. Alpha meets the limit like any other channel.
- Of a PNG's other chunks, only the scale and the color chunks (gAMA, cHRM, sRGB, iCCP and cICP) are
  kept. Comments, dates and Exif data are dropped.
- If the repeat and direct blocks tie, direct blocks are used.
- A repeat can only be found if the scan shows about two of it in each direction.
- A length has the cloth's whole pattern, even if the file stores only the weave as its repeat, or is
  coded directly. It's found again from the restored swatch.
- If the cloth has no repeat, a length mirrors the whole swatch, flaws and all, and says so.
- A length is turned straight if the repeat is within about 5 degrees of the scan's edges.
- A length has no seams inside it, but its own opposite edges don't match.
- If a scan records no physical scale, its restored swatch has none, and a length's sizes have to be
  in px.
- An output replaces any file of that name, unless that's the input.
- Later versions have to restore today's files to the same pixels.
