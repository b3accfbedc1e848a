# Reviews

## 2027-01-06

**Tried**
- About 2,000 generated PNGs of every color type, with odd but valid Huffman codes, on 1 to 32
  cores and at many limits. Each was unpacked and compared with its source, tile by tile. About
  24,000 damaged copies of them and of their packed files gave no crash.
- The PngSuite files that come with Go, and tall, narrow pictures at the edge of each stretch.
- Real text drawn by Cairo: 11 to 28 pixels, smoothed, scaled, faint and on a gradient. One tile of
  17,500 was taken for a photograph.
- Links, descriptors, pipes, slow pipes, the program piped into itself, a full disk and odd limits.

**Bugs, both fixed**
1. A valid white PNG of 32 by 1281 pixels was refused as damaged, and so were other narrow ones of
   certain heights. They should pack exactly.
2. `pack <(cat in.png) out map.png` and `unpack <(cat out) back.png` said that access was denied.
   They should read the pipe, as they do /dev/stdin.

**For the owner to decide**
- Text over a photograph is smeared. With 13-pixel captions and 3,000 bytes for the photographs,
  over half of the words couldn't be read, and the summary only gave the quality, 14.
- If the limit leaves no room for photographs, they come back gray, with any text on them. The
  command says so, but exits with 0, so a script wouldn't notice.
- A valid PNG of 130 KB, 2^20 by 1024 pixels, takes 2.3 GB to pack. A lower limit on a picture's
  size would be safer if strangers supply the files.
- If the map can't be written, the exit code is 3, but the packed file has already been replaced.
- A named pipe or `>(command)` is refused as an output, and so is /dev/null for both outputs.

**Gaps in the claims**
- The claims about reading a PNG and about overwriting permit any refusal. Both bugs were there.
  Tests now draw cases of both kinds, and README.md says that this is only tested.
- The claims about the limit permit quality 0 every time. Only tests show that the room is used.
