# Reviews

## 2027-01-06

**Tried**
- About 2,000 generated PNGs of every color type, with odd but valid Huffman codes, on 1 to 32
  cores and at many limits. Each was unpacked and compared with its source, tile by tile. About
  24,000 damaged copies of them and of their packed files gave no crash.
- The PngSuite files that come with Go, and tall, narrow pictures at the edge of each stretch.
- Real text drawn by Cairo: 11 to 28 pixels, smoothed, scaled, faint and on a gradient. One tile of
  17,500 was taken for a photograph.
- Links, descriptors, pipes, slow pipes, the program piped into itself, a full disk and odd limits.

**Bugs, both fixed**
1. A valid white PNG of 32 by 1281 pixels was refused as damaged, and so were other narrow ones of
   certain heights. They should pack exactly.
2. `pack <(cat in.png) out map.png` and `unpack <(cat out) back.png` said that access was denied.
   They should read the pipe, as they do /dev/stdin.

**For the owner to decide**
- Text over a photograph is smeared. With 13-pixel captions and 3,000 bytes for the photographs,
  over half of the words couldn't be read, and the summary only gave the quality, 14.
- If the limit leaves no room for photographs, they come back gray, with any text on them. The
  command says so, but exits with 0, so a script wouldn't notice.
- A valid PNG of 130 KB, 2^20 by 1024 pixels, takes 2.3 GB to pack. A lower limit on a picture's
  size would be safer if strangers supply the files.
- If the map can't be written, the exit code is 3, but the packed file has already been replaced.
- A named pipe or `>(command)` is refused as an output, and so is /dev/null for both outputs.

**Gaps in the claims**
- The claims about reading a PNG and about overwriting permit any refusal. Both bugs were there.
  Tests now draw cases of both kinds, and README.md says that this is only tested.
- The claims about the limit permit quality 0 every time. Only tests show that the room is used.

## 2027-01-07

**Tried**
- 2,100 generated pictures with repeated tiles, ragged edges, alpha, and `--keep` and `--photo`
  rectangles on and beside tile edges, in 16,800 runs on 1 to 9 cores. Each was unpacked, read with
  libpng and compared tile by tile with its source, its map, its summary and a model of the rules.
- Text drawn by Cairo beside, over and in front of photographs. One picture at 539 limits, where the
  file, map and summary were those of the build before `--photo`.
- 8,000 damaged files of both versions with their checksums mended. None crashed `unpack` or
  replaced its output with part of a picture.
- 1,200 narrow PNGs at the edge of a stretch, the largest and widest pictures, 3,000 rectangles,
  odd numbers, links and pipes.

**Bugs, both small.** No flat, text or kept tile lost a pixel in any run.
1. A `--photo` can spoil a tile outside it that comes back exactly without it. Rule 11 and the
   ticket's first "must hold" rule that out, though the owner may have meant only flat and text tiles.
   - The picture is 32 by 16 and opaque. Where x is 16 or more, it's gray at level x - 16 + y. The
     rest is white, except where x is a multiple of 4 and y is even: there it's red 16x, green 16y
     and blue 0.
   - With `--limit 250`, the right tile is photographic at quality 100, and comes back exactly. It
     should still do so with `--photo 0,0,16,16`. Instead the quality is 86, and 47 of its pixels
     are off by 1.
   - At real size, a `--photo` over 800 by 720 of plain text at 100K took the quality from 100 to
     39, and 56 tiles of a gray gradient beside it stopped being exact, some by 8 levels.
2. Trying to raise edged tiles can take nearly four times as long to pack. NOTES.md says that it at
   most doubles the time, and README.md says half as long again.
   - The picture is `photo_rows(2048, 2732)` from test/screens.py. In every fourth row, from x = 128
     on, every fourth pixel is black and white by turns.
   - With `--limit 20K`, it took 0.22 s, against 0.057 s for the build before raising (1b3899a).
     Those are the best of 15 runs, and nothing was raised. At a width of 2064, they're 0.073 s and
     0.061 s.
   - A grainy wallpaper of that size, covered in 14-pixel words except for a left margin, took 3.5
     times as long at 20K, and 2.3 times at 50K.

**For the owner to decide**
- **A `--photo` over ordinary text makes everything worse, and nothing warns of it.** Smoothed text
  on a plain background costs far less exact than rough. A 1280 by 720 page with one photograph
  packs to 67K at quality 100. With a `--photo` over its text, it's 453K at a limit of 1M. At 100K
  the photograph outside the rectangle falls to quality 37, and at 60K from 93 to 27. The option did
  help on a translucent panel, whose exact tiles went from 159K to 22K.
- A `--photo` can't save a picture whose costly tiles have 16 colors or fewer (the first question in
  NOTES.md). That isn't only unsmoothed text. A dithered gradient wallpaper of 1920 by 1080 is
  refused at 250K, since it needs 797K, and a `--photo` over all of it changes nothing. The message
  doesn't say why.
- A `--photo` can get you refused, as NOTES.md says, and on real text too. On that page, 66 of 150
  small rectangles made the exact tiles larger, though by no more than 98 bytes.

**Gaps in the claims**
- No claim compares a run with `--photo` to one without, or speaks of time. Both bugs are there.
- `text_outside_comes_back` starts from how a tile was judged. The claims would allow judging any
  tile of more than 16 colors to be a photograph, or to be text, and never making a copy.

## 2027-01-07, a second look

This one looked where the last didn't, and didn't try that one's two bugs again.

**Tried**
- About 240 pages of text drawn by Cairo, with gray and colored smoothing, in six color schemes,
  enlarged and after JPEG. One page was also cropped to 150 heights and 16 widths.
- About 8,000 runs at rising limits on grainy wallpapers, looking for more room giving a worse file.
- Erased pixels, words on a clear background, a window's shadow, and every frequency at full contrast.
- 24 pictures passed both ways between this build and two earlier ones (d08f367 and 1b3899a), and run
  without AVX-512, under Valgrind. The pixels were the same, and old builds refused raised files.
- 900 packs and unpacks onto the same outputs, 12 at a time, and 600 runs that were sent a signal.
  Every output was whole, old or new, and nothing was left behind.
- Pipes that stall for 130 s, closed and full streams, and odd names. PNGs from libdeflate, with
  chunks of one byte, or with another PNG inside. Noise at 7680 by 4320 took 5 s at most.

**Bugs**
1. The map shows what was erased from the screenshot. Some editors erase by setting alpha to 0, and
   leave the colors. README.md calls the map a faint copy of the screenshot, so it shouldn't show
   what no viewer of the screenshot does.
   - The picture is 16 by 16 and RGBA, with alpha 0 everywhere. It's black where x equals y, and
     white elsewhere. At a limit of 1M, the map should be one shade. Instead it has a dark blue
     diagonal on light blue.
   - At real size, an erased line that said `password: hunter2-correct-horse` couldn't be seen in
     the screenshot or the unpacked picture, but was easy to read on the map.
   - The reverse happens too: black words on a clear black background can't be seen on the map.
2. Photographs can come back gray for "no room" when there's twice the room that they need. SPEC.md
   says that the quality is lowered until the file fits. NOTES.md allows gray if the coarsest
   photographs don't fit, but here finer ones do. I only saw it with under 500 bytes of room.
   - The picture is 640 by 480 and opaque. With Python's `r = random.Random(1)`, each pixel's red,
     green and blue in turn are `28 + r.randrange(9)`, in reading order.
   - `--limit 470` gives quality 49 in a file of 192 bytes, so `--limit 400` has room for that.
     Instead it says `there's no room for the photographs`, and the dark picture comes back as level
     128. So does every limit from 192 to 452.
3. An output that can't be written may exit with 2, where README.md says 3. With no map.png yet,
   `pack in.png in.png/out map.png --limit 1M` exits with 2. If map.png exists, it exits with 3.

**For the owner to decide**
- **Enlarged text on a plain background is partly taken for photographs.** README.md only warns of
  text over a photograph. These pages were 1280 by 720, of 13-pixel DejaVu Sans, enlarged smoothly
  as a desktop does for an old program. At their own size, no tile was mistaken.
  - Doubled, 39 to 91 of the 3,600 tiles were mistaken for black on white, and 275 to 360 for a dim
    gray on dark blue. With no room left, those are gray squares over the words.
  - At 1.5 times, level 200 on 240 had 1,059 mistaken. Its steps are too soft to be edged, so with a
    photograph below it, at 80K, it got quality 39 and many words couldn't be read.
  - A crop that leaves 2 to 4 rows of letters in the last tiles does the same to up to 53 of them.
- Erased colors are also kept in the packed file, as the rules ask. Nothing warns of that.
- `pack shot*.png --limit 1M`, in a folder of three screenshots, replaces the second and the third
  with the packed file and the map, and exits with 0. NOTES.md says that outputs are replaced, but
  `pack` could refuse to save a packed file over a PNG.

**Gaps in the claims**
- The map's claim is about tints, and permits any shade. The fitter's permit any quality that fits.
  The first two bugs are there.
