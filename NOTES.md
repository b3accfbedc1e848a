# Notes

## Open questions about the spec
None.

## Rules that must always hold
1. A tile with 16 colors or fewer comes back pixel for pixel, whatever the limit.
2. Only photographs lose anything: flat tiles, text tiles and copies of them come back exactly.
3. A copied tile refers only to one that's already decoded, and that had the same pixels.
4. The file is never larger than my limit.
5. I'm refused only if the exact tiles alone exceed the limit. Then I'm told, and nothing is written.
6. The map shows the choices that are really in the file.
7. A damaged file is reported. It doesn't crash the command, and my screenshot is never overwritten.
8. Every pixel inside a kept rectangle comes back exactly, at any limit that's accepted.
9. Raising edged tiles never gets me refused, and never turns a photograph gray.
10. An edged tile's quality is never lower than Q, the one quality that all photographs could have.
11. A tile that isn't inside a `--photo`, and is flat, text, kept or a copy of one of those without
    that option, still comes back exactly. A photograph that only happened to may not.
12. The color under a fully transparent pixel never changes a shade on the map.
13. A packed file never replaces a readable PNG, and an unpacked picture never replaces a readable
    packed file.
14. Photographs come back gray only if no one quality fits them all.

## Other rules
- "Few enough" colors are 16, in a tile of 16 by 16 pixels. Smoothed text often has more, so a tile
  whose edges look drawn is kept exact too, with a longer palette.
- If the exact tiles fit but the photographs don't at any quality from 1 to 100, Q is 0. Photographs
  then take no bytes and come back gray, unless they're edged and were raised. The command says so,
  and exits with 0. Such a run may be slower than others, but takes under half a second at 4K.
- A lower quality can take more bytes, so a higher limit can give a lower Q, though never 0.
- A picture's width doesn't decide how long it takes to pack. One that's 2048 wide takes at most
  twice as long as the same drawing 16 pixels wider, at any limit.
- Both commands refuse more than 2^22 tiles (32,768 by 32,768 pixels), or a width of more than 2^20
  pixels, as a bad input. Rules 1, 5 and 8 are about the pictures that can be read.
- A photographic tile is edged if two neighboring pixels, both inside the tile and the picture,
  differ by 64 or more in some channel. The room is the limit less the exact tiles' bytes.
  - If Q is 1 to 59, edged tiles get the highest quality, up to 60, at which they take at most half
    of the room and the rest still fit at quality 1. The rest get the highest that fits, up to Q.
  - If Q is 0, the rest stay gray, and edged tiles get the highest quality, up to 60, that fits.
  - If Q is 60 or more, no tile is edged, or they wouldn't get above Q, all photographs stay at Q.
  - "Highest" may mean that the next one up doesn't fit. But edged tiles only stay gray if no
    quality up to 60 fits them.
  - So just above the limit where Q becomes 1, edged tiles can get less than they do below it.
- The edged tiles' bytes include saying which they are, and their quality. Their count leaves out
  copies. The summary's third line has the same words whether it's about all photographs or the rest.
- Each number in a `--keep` or a `--photo` has one to nine decimal digits, and the width and height
  are at least 1. Any other form is refused before the screenshot is read.
- The part of a rectangle that's outside the picture is ignored. One that's wholly outside is a bad
  argument, and the message gives the picture's size.
- A tile is inside a `--photo` if that one rectangle covers every pixel that the tile has in the
  picture. Two that cover it between them don't count.
- A tile inside that would have been text is a photograph like any other, unless rule 1 or 8 covers
  it. So `--keep` wins where the two meet, in either order, and `--photo` saves nothing on text that
  isn't smoothed. A flat tile inside stays flat, and a repeated one that isn't kept is still a copy.
- A kept tile may be a copy of an exact tile, but never of a photograph. Nor may a tile that looks
  like text and isn't inside. The first such tile is stored as text, and later tiles with its pixels
  copy it, so they come back exactly too, kept or not and inside or not.
- A `--photo` can make the exact tiles larger, and so get me refused, since text that it covers may
  have to be stored where it repeats, and no longer helps to predict the text beside it.
- Files that earlier versions packed unpack to the same pixels. Those versions can't unpack a file
  whose edged tiles were raised, and say so.
- Without `--keep`, raising edged tiles at most doubles the time to pack, and takes none if Q is 60
  or more.
- A color includes its alpha, which is exact in exact tiles. An opaque photographic tile stays opaque.
- The map has four shades of each tint. A pixel's is by its green, as that would look over white,
  to the nearest level.
- A PNG with 16 bits a sample is refused, since its few-color tiles couldn't come back exactly.
- Only pixels are kept. Color profiles, comments and any further frames of a PNG are dropped.
- The limit covers the packed file, and not the map.
- A tile of one color is always flat, and never a copy.
- Quality 100 isn't exact: a photograph's color is always kept at half the resolution.
- Existing outputs are replaced, each all at once. The packed file is saved first, so it stays if
  the map then can't be written.
- An output that is the input, or the other output, is refused before anything is written. That
  includes a link to it, even if the file doesn't exist yet.
- After that, and before the input is read, `pack` refuses if the packed file's path leads to an
  ordinary file that begins with a PNG's signature. `unpack` refuses if its output leads to one that
  begins with `SHOT` and a byte of 1 or 2. Any other file, or one that can't be read, is replaced,
  and the map replaces any file.
- An output that can't be written, for any reason, gives 3. A refusal to overwrite, a bad input or
  exact tiles over the limit is reported first. An empty name or `-` is a bad argument, and gives 2.
- An input may be a pipe. An output may be /dev/stdout, but not a named pipe or `>(command)`.
