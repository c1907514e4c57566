# Notes

## Open questions
- The spec names no picture format. I chose PNG, since it's lossless and records a physical scale.
  Should TIFF, or scans with 16 bits a sample, be read too? Today they're refused.
- The spec doesn't say how error is measured. I took the largest difference in any channel of any
  pixel, in levels from 0 to 255, with a default of 4.

## Rules that must always hold
1. No pixel that my customer sees is further from my scan than the limit I chose, flaws included.
2. The restored swatch has my scan's width, height and physical scale, exactly.
3. Using the repeat never makes my file larger than direct block coding would.
4. A damaged file is refused. It never shows my customer the wrong cloth.
5. A length of cloth has no seams, and its pattern is true to size.
6. A command never overwrites its input, or leaves half a file behind.
