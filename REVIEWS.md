# Reviews

## 2027-01-09, of 97cde68

I found two bugs, both in lengths of cloth that was scanned with lid showing. I found none in
`encode`, `restore` or `info`. All my scans were made up.

This makes the scans that are named below. Run it with `PYTHONPATH=test`. Each is A4 at 200 dpi, and
in all but the last, the cloth is a piece of 76 by 102 mm in the top left corner.

```python
import plain_png, weave
from checks import NAVY, TAN, Scan

def save(name, rows):
    plain_png.write(f"tmp/{name}.png", list(rows), 3, (7874, 7874))

check, corner = [NAVY] * 12 + [TAN] * 12, (0, 0, 1054, 1539)
save("navy", Scan("navy", [NAVY], [NAVY], (600, 800), lid=corner).rows())
save("black", (row.ljust(3 * 1654, b"\x0f") for row in weave.tartan(600, 800) + [b""] * 1539))
save("gray", (bytes(v - 58 if v > 242 else v for v in row)
              for row in Scan("gray", check, check, (600, 800), lid=corner).rows()))
save("askew", Scan("askew", check, check, (1250, 1900), skew=8, is_cut_askew=True,
                   lid=(200, 200, 204, 239)).rows())
```

### Bug 1: a small piece of cloth gives a length of the scanner's lid, with no message

**Input.** Encode a scan as below, and run `length x.swatch x.png --length 80cm --width 60cm`.

**Right answer.** A length of the cloth, or at worst a mirrored one with the message. That's rule 5
in NOTES.md. README.md says that lid is left out "if it's plain and the cloth is one piece", and
doesn't ask for a white lid or a large piece.

**What it did.** Each of these exits with 0 and prints nothing.

| Scan | Options of `encode` | The length |
|-|-|-|
| navy.png, plain navy on a white lid | `--limit 0` | White. Every sample is 244 to 246. |
| navy.png | `--max-size 10kB`, which gives limit 8 | White. It is at `--limit 16` too, but it's navy at 4 and 5. |
| black.png, a tartan of over eight repeats each way on a black lid | none | Black. Every sample is 15. |
| gray.png, a navy and tan check on a gray lid | none | The check, but it fades toward gray across the length. Its darkest red is about 2 at the left and 94 at 46 cm, and the cloth's is about 30. |

The same tartan on a white lid gives the right length. A tartan and a gingham of this size each gave
nothing but lid on gray (185), on black, and on a clear ground, where the length is transparent. So
did the last ticket's rough tartan in the corner of a black A4 at 300 dpi. A pinstripe that covered
41% of the page was right on all four grounds.

### Bug 2: a mirrored length of cloth that lay askew has white patches of lid in it

**Input.** Encode askew.png, a navy and tan check that lies 8 degrees askew on a white lid. Run
`length x.swatch x.png --length 80cm --width 60cm --mirror`.

**Right answer.** Only the cloth and its mirror images, by rule 8. Its exception doesn't apply, since
this lid is nothing like the cloth's ground, and the rest of it is left out. The cloth is within the
10 degrees that README.md allows.

**What it did.** It exits with 0, and the length has white diamonds where the images' corners meet,
which look like holes. One is 2 by 14 mm, at pixels 1027 to 1042 across and 1707 to 1820 down. In all,
11,943 pixels are white. With another cloth at 3, 5 and 6 degrees, they were only specks.

### For the owner to decide

- **Should `--mirror` leave out a dark lid around a small piece?** With black.png, the length is
  seven eighths black, with islands of tartan, and there's no message. Rule 8 allows that if the black
  "may be the cloth's own ground", but a customer wouldn't take it for the cloth.
- **Should a name be allowed to reorder its own text?** `--name` accepts U+202E, and the summary prints
  it as it is. A terminal that obeys it would show "Navy ", U+202E, "1744" as "Navy 4471". NOTES.md
  allows this, and the bytes are the ones that were typed.
- **Should a size be refused when a sharper file would fit?** A 240 by 200 `weave.tartan` at 300 dpi is
  refused at `--limit 13 --max-size 2020B`, but is 2,015 bytes at limit 12. NOTES.md allows this too.

### What else I tried, and found right

- 1,500 random pictures, with sides of 1 to 5,000 pixels, every kind of channel, limits up to 255 and
  up to eight close-ups. A separate reader found every pixel within its limit, and no command crashed.
- 30 odd names, such as `--help`, `--`, backslashes and 200 emoji, and sizes within a few bytes of a
  file's, with and without a name. The limit rose when a name tipped the file over, as NOTES.md says.
- Files that were cut short, doubled, or changed in the name. Outputs that were links to the input,
  pipes or devices, four commands writing one output at once, and signals during a save.
- About 150 lengths: herringbones, dots, argyle, faint and soft stripes, a lean of 9 degrees, and high
  limits. All 60 small scans of irregular stripes were mirrored, with the message.
- A4 at 600 dpi, and strips of 1,048,576 pixels. `length` was slower than README.md's 6 s and 40 s:
  25 s for a pinstripe, and 66 s for bug 1 on a black lid.
