# Notes

## Open questions
- **Should an output that's a link be judged by its target's name?** For now only the name that I typed
  counts, so `encode` to a link called `out.swatch` replaces the `navy.png` that it leads to.

## Rules that must always hold
1. No pixel that my customer sees is further from my scan than the limit that the summary gives for
   it, flaws included, whatever page it's shown on, because transparency is exact. That limit is
   never worse than I said I'd accept, in a close-up or outside one.
2. The restored swatch has my scan's width, height and physical scale, exactly.
3. Using the repeat never makes my file larger than direct block coding would, close-ups included.
4. A damaged file is refused. It never shows my customer the wrong cloth.
5. A length shows the whole pattern of my cloth, straight, seamless and true to size, or tells me that
   it found no repeat. That's within the limits in README.md, under "What a length can find", and
   unless I ask to have it mirrored. It never takes a close-up for a flaw or a label. Within the rule
   there for telling cloth from lid, it never shows the lid or a label in place of my cloth.
6. A command never overwrites its input, or leaves half a file behind. `encode` never writes to a name
   that ends in `.png`, nor `restore` or `length` to one that ends in `.swatch`.
7. Files that I've already made restore to the same pixels, and give the right lengths. One of over
   150 megapixels needs `--max-megapixels`.
8. A length that I ask to have mirrored shows only my cloth and its mirror images, except that a
   border which may be the cloth's own ground stays. Cloth isn't trimmed on a doubt, and every colored
   band of it is kept.
9. My file, name included, is never larger than the size that I gave, by even a byte.
10. A file with no name has the bytes that it had before there were names. If it has no close-ups
    either, it has those from before there were any. Releases from before then refuse a file that
    has one.
11. The name that my customer reads is exactly the one that I gave. A file that I didn't name shows
    none.
12. Naming a swatch doesn't change its limit, close-ups, pixels or lengths, except where rule 9 leaves
    no room for the name at that limit. The name is never put in a PNG.

## Other rules
- TIFF, and PNG with 16 bits a sample, are refused.
- A picture or a length can be up to 1,048,576 pixels on a side. A scan has to fit in memory.
- `--max-megapixels` is 150 by default, for `length` as for `restore`. It counts the swatch's pixels
  and its largest stored tile's together, which may be a close-up's. It's the same for
  `restore --close-up`. `encode` and `info` have no such limit.
- A palette is restored as RGB, grays of under 8 bits as 8, and a transparent color as an alpha
  channel.
- A length of a wholly opaque scan is wholly opaque.
- A file from before alpha was kept exactly restores as it always did, alpha and all. So it and its
  lengths may be faintly see-through, until the scan is encoded again.
- Releases from before then refuse a new file that has alpha, as malformed. They open any other
  that has no close-ups and no name.
- Of a PNG's other chunks, only the scale and the color chunks (gAMA, cHRM, sRGB, iCCP and cICP) are
  kept. Comments, dates and Exif data are dropped.
- The scale is read from pHYs alone, and never from sCAL or Exif data.
- If the repeat and direct blocks tie, direct blocks are used.
- `encode` can only use a repeat if the scan shows about two of it in each direction.
- With three whole repeats each way, a length's spacing is within 2% of the cloth's, and it has even
  an overcheck of two threads.
- Cloth that lies more than 10 degrees askew keeps its lean in a length, with no message.
- Cloth with two long flaws is mirrored, with the message.
- The restored swatch keeps any lid. A mirrored length leaves it out, unless it's like the cloth's
  own ground.
- A piece's 50 mm is measured to the nearest millimeter, and takes in its teeth.
- A label, a loose thread or dust on the lid beside the piece is left out with the lid. Something that
  runs along most of the piece's side is kept, since it may be a band.
- A mirrored length uses only the first 524,288 pixels of a side.
- A length's default width is the whole swatch's, with any lid.
- A length has no seams inside it, but needn't tile with itself. Its size matters more.
- If a scan records no physical scale, its restored swatch has none, and a length's sizes have to be
  in px.
- Ctrl-C, SIGTERM and SIGHUP remove an unfinished output. SIGKILL or a power cut may leave it as a
  hidden file, until that output is next saved.
- An output that rule 6 allows replaces any file of that name. It can't be a pipe or a device, apart
  from /dev/null.
- A size has only digits and perhaps a point before its unit, so `+2MB`, `2e6B`, `2 MB` and `2mb` are
  malformed.
- A size can be refused although a limit below my worst would have fitted, since not all are tried.
- A close-up in any unit but px needs the scan's scale, even for a distance of zero.
- Close-ups that overlap each cost their own bytes. One that's no sharper than the whole swatch costs
  only the few that say where it is.
- The summary's `coding:` and `bytes:` lines leave out the close-ups and the name, and `file:` counts
  them.
- Where a name tips a file over `--max-size`, the limit rises, never past my worst.
- Whatever follows `--name` is the name, even if it starts with a dash. One that isn't UTF-8 is refused.
- A name may be all spaces, or have invisible characters such as marks of direction. They're printed
  as they are.
- A file whose name `encode` would have refused is malformed.
