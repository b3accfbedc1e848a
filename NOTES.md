# Notes

The *room* is the limit less the bytes that the exact tiles take. *Q* is the one quality that all the
photographs could have in that room.

## Rules that must always hold
1. Only photographs and their copies lose anything. At any limit that's accepted, these come back
   pixel for pixel:
   - a tile with 16 colors or fewer
   - every pixel inside a `--keep`
   - flat tiles, text tiles and copies of them
   - a tile that isn't inside a `--photo`, and would be one of those without that option. A photograph
     that only happened to come back exactly may not.
2. A copied tile refers only to one that's already decoded, and that had the same pixels.
3. The file is never larger than my limit. A picture that can be read is refused only if its exact
   tiles alone exceed the limit. Then I'm told, and nothing is written.
4. Photographs come back gray only if no one quality fits them all. Raising edged tiles never turns a
   photograph gray, and never leaves an edged tile below Q.
5. The map shows the choices that are really in the file. The color under a fully transparent pixel
   never changes a shade on it.
6. A damaged file is reported, and doesn't crash the command.
7. My screenshot is never overwritten. A packed file never replaces a readable PNG, and an unpacked
   picture never replaces a readable packed file.

## Other rules

### Pictures and tiles
- Both commands refuse more than 2^22 tiles (32,768 by 32,768 pixels), or a width of more than 2^20
  pixels, as a bad input.
- A PNG with 16 bits a sample is refused, since its few-color tiles couldn't come back exactly.
- Only pixels are kept. Color profiles, comments and any further frames of a PNG are dropped.
- A color includes its alpha, which is exact in exact tiles. An opaque photographic tile stays opaque.
- A tile of one color is always flat, and never a copy.
- The map has four shades of each tint. A pixel's is by its green, as that would look over white,
  to the nearest level.

### Quality
- Quality 100 isn't exact: a photograph's color is always kept at half the resolution.
- A lower quality can take more bytes, so a higher limit can give a lower Q, though never 0.
- The two pixels that make a tile edged are both inside the tile and the picture, and may differ in
  any channel.
- Edged tiles share the room with the rest like this:
  - If Q is 1 to 59, edged tiles get the highest quality, up to 60, at which they take at most half
    of the room and the rest still fit at quality 1. The rest get the highest that fits, up to Q.
  - If Q is 0, the rest stay gray, and edged tiles get the highest quality, up to 60, that fits.
  - If Q is 60 or more, no tile is edged, or they wouldn't get above Q, all photographs stay at Q.
  - "Highest" may mean that the next one up doesn't fit. But edged tiles only stay gray if no
    quality up to 60 fits them.
- The edged tiles' bytes include saying which they are, and their quality. Their count leaves out
  copies.
- A file whose edged tiles were raised has version 2 of the format, and any other has version 1.
  `unpack` reads both. A build that only knows version 1 refuses the other, and says so.

### Rectangles
- Each number in a `--keep` or a `--photo` has one to nine decimal digits, and the width and height
  are at least 1. Any other form is refused before the screenshot is read.
- The part of a rectangle that's outside the picture is ignored. One that's wholly outside is a bad
  argument, and the message gives the picture's size.
- A kept tile may be a copy of an exact tile, but never of a photograph. Nor may a tile that looks
  like text and isn't inside a `--photo`. The first such tile is stored as text, and later tiles with
  its pixels copy it, so they come back exactly too, whatever rectangles they're in.
- A `--photo` can make the exact tiles larger, and so get me refused, since text that it covers may
  have to be stored where it repeats, and no longer helps to predict the text beside it.

### Files
- Each output is replaced all at once. The packed file is saved first, so it stays if the map then
  can't be written.
- An output that is the input, or the other output, is refused before anything is written. That
  includes a link to it, even if the file doesn't exist yet.
- After that, and before the input is read, `pack` refuses if the packed file's path leads to an
  ordinary file that begins with a PNG's signature. `unpack` refuses if its output leads to one that
  begins with `SHOT` and a byte of 1 or 2. Any other file, or one that can't be read, is replaced,
  and the map replaces any file.
- A refusal to overwrite, a bad input or exact tiles over the limit is reported before an output that
  can't be written. An empty name or `-` is a bad argument.
- An input may be a pipe. An output may be /dev/stdout, but not a named pipe or `>(command)`.

### Time
- A picture's width doesn't decide how long it takes to pack. One that's 2048 wide takes at most
  twice as long as the same drawing 16 pixels wider, at any limit.
- Without `--keep`, raising edged tiles at most doubles the time to pack, and takes none if Q is 60
  or more.
- A run that leaves photographs gray may be slower than others, but takes under half a second at 4K.
