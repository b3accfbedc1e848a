// The chunks that a PNG file is made of.
import crc
import cursor

pub const signature: [u8; 8] = [0x89, 'P', 'N', 'G', '\r', '\n', 0x1a, '\n']

pub data Chunk { name: [u8], body: [u8] }

// Returns the chunks before IEND, or none if one is cut short or has the wrong checksum.
pub fn split(after_signature: [u8]) -> List<Chunk>? {
  var input = cursor.new(after_signature), chunks = List<Chunk>()
  loop {
    size = input.be32() catch _ { return none }
    named = input.bytes(4 + Int(size)) catch _ { return none }
    checksum = input.be32() catch _ { return none }
    if checksum != crc.crc32(0, named) { return none }
    if named.starts_with("IEND") { return chunks }
    chunks.push(Chunk { name: named[..4], body: named[4..] })
  }
}

pub fn append(edit file: List<u8>, name: Str, body: [u8]) {
  file.put_be32(u32(body.size))
  file.extend(name)
  file.extend(body)
  file.put_be32(crc.crc32(crc.crc32(0, name), body))
}
