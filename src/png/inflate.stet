// Decompresses a zlib stream whose size is known beforehand, as a PNG's is. The stream is followed
// by `scanner.padding` bytes.
import ./expander { Expander }
import ./huffman { Corrupt }
import ./scanner { Scanner, Task }
import ./zlib

// At best, two bits stand for a match of 258 bytes.
const max_expansion = 1032

// Checks the stream's header, and returns a scanner that's at its first block.
pub fn start(stream: [u8], size: Size) -> Scanner fails Corrupt {
  if stream.size < 2 + scanner.padding { fail Corrupt {} }
  header = stream.load_be16(0)
  has_dictionary = (header & 0x20) != 0
  if (header & 0x8f00) != 0x0800 or header % 31 != 0 or has_dictionary { fail Corrupt {} }
  if size > (stream.size - scanner.padding) * max_expansion { fail Corrupt {} }
  Scanner.at_block(16)
}

// The checksum that follows the last block.
pub fn checksum_after(stream: [u8], finished: Scanner) -> u32 fails Corrupt {
  stream[..stream.size - scanner.padding].be32(finished.position.ceil_div(8)) else fail Corrupt {}
}

const bits_at_once = 1 << 20

// Fails unless the stream is whole and holds exactly `size` bytes. They're returned after
// `expander.lead` others.
pub fn inflate(stream: [u8], size: Size) -> List<u8> fails Corrupt {
  var input = start(stream, size), output = Expander.new(), stretch: List<u8>? = none
  while not input.is_at_end() {
    stop = input.position + bits_at_once
    scanned = scanner.scan(stream, Task { from: input, goal: stop, limit: stop })
      else fail Corrupt {}
    input = scanned.after
    output.add(scanned.batches)
    if stretch is none { stretch = output.next_stretch(size) }
    if stretch is not none and not output.is_drained() { fail Corrupt {} }
  }

  bytes = stretch else fail Corrupt {}
  checksum = zlib.adler32(bytes[expander.lead..expander.lead + size])
  if checksum != checksum_after(stream, input) { fail Corrupt {} }
  bytes
}
