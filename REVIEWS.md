# Reviews

## 2027-01-09, of 97cde68

I found two bugs, both in lengths of cloth that was scanned with lid showing. I found none in
`encode`, `restore` or `info`. All my scans were made up.

This makes the scans that are named below. Run it with `PYTHONPATH=test`. Each is A4 at 200 dpi, and
in all but the last, the cloth is a piece of 76 by 102 mm in the top left corner.

```python
import plain_png, weave
from checks import NAVY, TAN, Scan

def save(name, rows):
    plain_png.write(f"tmp/{name}.png", list(rows), 3, (7874, 7874))

check, corner = [NAVY] * 12 + [TAN] * 12, (0, 0, 1054, 1539)
save("navy", Scan("navy", [NAVY], [NAVY], (600, 800), lid=corner).rows())
save("black", (row.ljust(3 * 1654, b"\x0f") for row in weave.tartan(600, 800) + [b""] * 1539))
save("gray", (bytes(v - 58 if v > 242 else v for v in row)
              for row in Scan("gray", check, check, (600, 800), lid=corner).rows()))
save("askew", Scan("askew", check, check, (1250, 1900), skew=8, is_cut_askew=True,
                   lid=(200, 200, 204, 239)).rows())
```

### Bug 1: a small piece of cloth gives a length of the scanner's lid, with no message

**Input.** Encode a scan as below, and run `length x.swatch x.png --length 80cm --width 60cm`.

**Right answer.** A length of the cloth, or at worst a mirrored one with the message. That's rule 5
in NOTES.md. README.md says that lid is left out "if it's plain and the cloth is one piece", and
doesn't ask for a white lid or a large piece.

**What it did.** Each of these exits with 0 and prints nothing.

| Scan | Options of `encode` | The length |
|-|-|-|
| navy.png, plain navy on a white lid | `--limit 0` | White. Every sample is 244 to 246. |
| navy.png | `--max-size 10kB`, which gives limit 8 | White. It is at `--limit 16` too, but it's navy at 4 and 5. |
| black.png, a tartan of over eight repeats each way on a black lid | none | Black. Every sample is 15. |
| gray.png, a navy and tan check on a gray lid | none | The check, but it fades toward gray across the length. Its darkest red is about 2 at the left and 94 at 46 cm, and the cloth's is about 30. |

The same tartan on a white lid gives the right length. A tartan and a gingham of this size each gave
nothing but lid on gray (185), on black, and on a clear ground, where the length is transparent. So
did the last ticket's rough tartan in the corner of a black A4 at 300 dpi. A pinstripe that covered
41% of the page was right on all four grounds.

### Bug 2: a mirrored length of cloth that lay askew has white patches of lid in it

**Input.** Encode askew.png, a navy and tan check that lies 8 degrees askew on a white lid. Run
`length x.swatch x.png --length 80cm --width 60cm --mirror`.

**Right answer.** Only the cloth and its mirror images, by rule 8. Its exception doesn't apply, since
this lid is nothing like the cloth's ground, and the rest of it is left out. The cloth is within the
10 degrees that README.md allows.

**What it did.** It exits with 0, and the length has white diamonds where the images' corners meet,
which look like holes. One is 2 by 14 mm, at pixels 1027 to 1042 across and 1707 to 1820 down. In all,
11,943 pixels are white. With another cloth at 3, 5 and 6 degrees, they were only specks.

### For the owner to decide

- **Should `--mirror` leave out a dark lid around a small piece?** With black.png, the length is
  seven eighths black, with islands of tartan, and there's no message. Rule 8 allows that if the black
  "may be the cloth's own ground", but a customer wouldn't take it for the cloth.
- **Should a name be allowed to reorder its own text?** `--name` accepts U+202E, and the summary prints
  it as it is. A terminal that obeys it would show "Navy ", U+202E, "1744" as "Navy 4471". NOTES.md
  allows this, and the bytes are the ones that were typed.
- **Should a size be refused when a sharper file would fit?** A 240 by 200 `weave.tartan` at 300 dpi is
  refused at `--limit 13 --max-size 2020B`, but is 2,015 bytes at limit 12. NOTES.md allows this too.

### What else I tried, and found right

- 1,500 random pictures, with sides of 1 to 5,000 pixels, every kind of channel, limits up to 255 and
  up to eight close-ups. A separate reader found every pixel within its limit, and no command crashed.
- 30 odd names, such as `--help`, `--`, backslashes and 200 emoji, and sizes within a few bytes of a
  file's, with and without a name. The limit rose when a name tipped the file over, as NOTES.md says.
- Files that were cut short, doubled, or changed in the name. Outputs that were links to the input,
  pipes or devices, four commands writing one output at once, and signals during a save.
- About 150 lengths: herringbones, dots, argyle, faint and soft stripes, a lean of 9 degrees, and high
  limits. All 60 small scans of irregular stripes were mirrored, with the message.
- A4 at 600 dpi, and strips of 1,048,576 pixels. `length` was slower than README.md's 6 s and 40 s:
  25 s for a pinstripe, and 66 s for bug 1 on a black lid.

## 2027-01-09, of ea2035a

This looked where the review above didn't. I found five more bugs, all in `length`, and none in
`encode`, `restore` or `info`. All my scans were made up.

This makes the scans that are named below, at 200 dpi. Run it with `PYTHONPATH=test`.

```python
import plain_png
from checks import GREEN, NAVY, RED, TAN, Scan

def save(name, rows, channels=3):
    plain_png.write(f"tmp/{name}.png", rows, channels, (7874, 7874))

def cloth(warp, weft=None):
    return list(Scan("cloth", warp, weft or warp, (1200, 1200), unevenness=0.01).rows())

def patched(ground, patch, is_patch):
    return [b"".join((patch if is_patch(x, y) else ground)[y][3 * x:3 * x + 3] for x in range(1200))
            for y in range(1200)]

save("label", patched(cloth([(220, 30, 40)]), cloth([NAVY], [(60, 80, 150)]),
                      lambda x, y: 160 <= x < 480 and 800 <= y < 1000))
save("rugby", patched(cloth([RED]), cloth([NAVY]), lambda x, y: 380 <= y < 820))
save("border", patched(cloth([NAVY]), cloth([RED] * 8 + [TAN] * 8), lambda x, y: y >= 850))
save("stripes", [b"".join(bytes(NAVY if x % 57 < 30 else TAN) for x in range(434))] * 351)
save("net", [b"".join(bytes([255 if x % 24 < 4 or y % 24 < 4 else 0] * 4) for x in range(600))
             for y in range(600)], 4)
save("pinked", patched(cloth([NAVY] * 12 + [GREEN] * 12), [b"\xf5" * 3600] * 1200, lambda x, y:
                       max(abs(x - 600) + abs(y % 64 - 32), abs(y - 600) + abs(x % 64 - 32)) > 440))
```

For each bug, encode the scan with no options, and run
`length x.swatch x.png --length 20cm --width 20cm`. Every run exits with 0 and prints nothing.

### Bug 1: smooth cloth with a woven label gives a length of the label

**Input.** label.png is plain red cloth that fills the scan, with no lid. It has a blue woven label of
41 by 25 mm, which is 27% by 17% of the cloth.

**Right answer.** A red length. README.md says that a label of up to 40% by 40% is left out.

**What it did.** The length is all blue. Its highest red is 74, and the cloth's is about 220. It's the
same at `--limit 0` and with `--mirror`. White, pink and yellow cloth did this too. Pink cloth with a
green crest came out all green, and with a barcode it came out as mirrored barcodes, with the
message. The red is right with rougher yarn, at `unevenness=0.03`.

### Bug 2: a broad stripe or a plain ground is cut out of the cloth

**Input.** rugby.png is red, navy and red, in bands of 48, 56 and 48 mm. border.png is navy, with a red
and tan check along its last 44 mm. Neither shows any lid.

**Right answer.** The whole cloth, mirrored, with the message. README.md says that a scan with under
two repeats is mirrored, and only excepts a line that could be a flaw, which is at most 5% wide. With
`--mirror`, rule 8 says that "cloth isn't trimmed on a doubt".

**What it did.** The first length is plain navy, though 63% of the cloth is red. The second is all
check, though 71% of the cloth is navy. Both are the same at `--limit 0`, with rougher yarn, and with
`--mirror`, so no option gets the cloth back. Green and yellow bands came out all yellow, and navy
and white ones all white.

### Bug 3: stripes that lie exactly straight get lines that the cloth doesn't have

**Input.** stripes.png has over seven repeats of a solid navy stripe of 30 pixels and a tan one of 27,
as a design program would draw them.

**Right answer.** Those stripes, all alike, by rule 5.

**What it did.** Each navy stripe is split into narrow ones that shade toward tan, and they fade
across the length. In the first row, pixels 0 to 9 have reds of 30, 30, 64, 81, 98, 114, 131, 148, 165
and 30, and all should be 30. The length's mean red is 148, and the cloth's is about 105. `restore` is
right, and so is the length at `--limit 0`.

Of 600 random stripes of two to four colors, with three to eight repeats, 22 had false colors well
beyond their edges. With noise of 2 levels added, 13 of 300 did.

### Bug 4: a lower `--dpi` turns white net gray

**Input.** net.png is white net with clear holes, whose hidden color is black, as is usual in a PNG.
Add `--dpi 100` or `--dpi 50`.

**Right answer.** White net. The scan has no visible color but white, so on a white page every pixel
should be within the limit of 255.

**What it did.** The hidden black shows. On a white page, the threads are gray, down to 191. At 50 dpi
the mean is 223, and on a black page it's 46, against the scan's 78. It's the same with `--mirror`.
Without `--dpi` it's right.

### Bug 5: a mirrored length of a pinked swatch has rows of white lid in it

**Input.** pinked.png is a navy and green check that lies straight on a white lid. It was cut with
pinking shears, whose teeth are 4 mm deep. Add `--mirror`.

**Right answer.** Only the cloth and its mirror images, by rule 8.

**What it did.** 2,408 pixels are white, where the images meet. This is like bug 2 of the review above,
but the cloth isn't askew. Teeth of 3 mm did it in one scan of two. Without `--mirror` it's right.

### For the owner to decide

- **Should small, sparse dots be left out as specks?** An A4 of navy at 300 dpi, with a regular white
  dot of 1.5 mm every 60 mm, gave a plain navy length with no message, though `encode` found that
  repeat. Dots of 2 mm were kept. About ten scattered dots of 2.4 mm on a 150 mm square were lost too.
  README.md allows for "specks", but doesn't say how large they may be.
- **Should `encode` refuse to replace a PNG?** In a folder with two scans, `swatch encode *.png`
  overwrites the second with the first one's swatch file, and exits with 0. NOTES.md allows this, but
  the scan is lost.
- **Should a scale in sCAL, or a turn in Exif data, be kept or warned of?** Both are dropped, as
  NOTES.md says, and the summary only says `scale:   not recorded`. A viewer that obeys Exif would
  show the restored swatch turned from the scan, so stripes would run the other way.

### What else I tried, and found right

- 1,500 random designs on whole pixels, with three to six repeats. Nothing crashed, ten were mirrored
  with the message, and only one had the wrong mix of colors, which was bug 3.
- About 90 lengths that I judged by eye: chevrons, waves, bricks, hexagons, bias checks, ombré, dots of
  two colors, Donegal flecks, gray scans, a crease, a round piece, paper labels with margins, and a
  scan of 150 by 600 dpi.
- Outputs with names of 253 bytes or that aren't UTF-8, dangling and looping links, folders,
  /dev/stdout, and a save that passes the limit on a file's size. None harmed the input or left part
  of a file. A replaced file kept its mode, and a scan could be piped in.
- Options given twice, `--dpi` at both ends of its range, and lengths that are far too long.

I didn't try forged files, or the largest scans.
