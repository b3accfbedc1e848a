# Notes

## Open questions about the spec
- **How few colors are "few enough"?** We chose 16, in a tile of 16 by 16 pixels. Smoothed text
  often has more, so a tile whose edges look drawn is kept exact too, with a longer palette.
- **Should text over a photograph stay sharp?** Its tiles have many colors and no level background,
  so most count as photographs, and a tight limit makes the words unreadable. Keeping every tile
  with sharp edges would save them, but more screenshots would then be refused.
- **What if the exact tiles fit, but even the coarsest photographs don't?** The spec only refuses
  when the exact tiles alone are too large. So we write the file at quality 0, where photographs
  take no bytes and come back gray, and the command says so.
- **How large may a picture be?** The spec sets no limit, but without one a forged file of 100 KB
  can take gigabytes before it's found to be damaged, and a larger one all the memory there is. So
  both commands refuse more than 2^22 tiles (32,768 by 32,768 pixels), or a width of more than 2^20
  pixels, as a bad input. Rules 1 and 5 are about the pictures that can be read.
- **Which picture format?** The spec names none. Screenshots are PNGs, so we read and write PNG.
- **How is a file viewed?** The spec says that tiles come back, so there's a second command, `unpack`.

## Rules that must always hold
1. A tile with 16 colors or fewer comes back pixel for pixel, whatever the limit.
2. Only photographs lose anything: flat tiles, text tiles and copies of them come back exactly.
3. A copied tile refers only to one that's already decoded, and that had the same pixels.
4. The file is never larger than my limit.
5. I'm refused only if the exact tiles alone exceed the limit. Then I'm told, and nothing is written.
6. The map shows the choices that are really in the file.
7. A damaged file is reported. It doesn't crash the command, and my screenshot is never overwritten.

## Other rules
- A color includes its alpha, which is exact in exact tiles. An opaque photographic tile stays opaque.
- A PNG with 16 bits a sample is refused, since its few-color tiles couldn't come back exactly.
- Only pixels are kept. Color profiles, comments and any further frames of a PNG are dropped.
- The limit covers the packed file, and not the map.
- A tile of one color is always flat, and never a copy.
- Quality 100 isn't exact: a photograph's color is always kept at half the resolution.
- Existing outputs are replaced, each all at once. The packed file is saved first, so it stays if
  the map then can't be written.
- An output that is the input, or the other output, is refused before anything is written. That
  includes a link to it, even if the file doesn't exist yet.
- An input may be a pipe. An output may be /dev/stdout, but not a named pipe or `>(command)`.
