import codec
import ../plain/png/inflate as plain
import ../samples { desktop_stream }

// CPython's zlib made these streams.
const stored = "7801010500faff7368617270065b021f"
const fixed = "78014b4c4a1c8544c26400a34172a6"

const dynamic =
  "78da6d4d090ac030087b6b58d5e4ff1f98473b361804d19803e6a00a22244414727940166450be5418de8895"
    + "afb48ffefae46c9797ab783b69bf1a363f39b6352b2b4e57b07bdfaee8b36738e20630cf4f72"

fn bytes_of(hex: Str) -> List<u8> { codec.from_hex(hex) else panic("it's hex") }

fn inflated(stream: [u8], size: Size) -> List<u8> {
  inflate(stream + [u8(0xaa); scanner.padding], size)[expander.lead..][..size].list()
}

test "each kind of block" {
  expect inflated(bytes_of(stored), 5) == "sharp".bytes
  expect inflated(bytes_of(fixed), 301) == ("ab".repeat(150) + "c").bytes
  expect inflated(bytes_of(dynamic), 200) == List.filled_by(200, i => {
    u8(97 + if i % 3 == 0 { 0 } else { u64((i * i * 7 + i) % 251).bit_width() })
  })
}

test "a stream that's cut short, or holds another size, is refused" {
  (hex, size) = each((stored, 5), (fixed, 301), (dynamic, 200))
  stream = bytes_of(hex)
  for end in 0..stream.size { expect inflated(stream[..end], size) fails Corrupt {} }
  for wrong in [0, size - 1, size + 1, 1 << 50] { expect inflated(stream, wrong) fails Corrupt {} }
}

test "a flipped bit is refused, or changes nothing" {
  (hex, size) = each((stored, 5), (fixed, 301), (dynamic, 200))
  original = inflated(bytes_of(hex), size)
  for bit in 0..hex.size * 4 {
    var stream = bytes_of(hex)
    stream[bit / 8] ^= u8(1) << (bit % 8)
    bytes = inflated(stream, size) catch _ { continue }
    expect bytes == original
  }
}

const desktop_size = (1 + 251 * 3) * 150

test "a real stream gives what the plain version gives" {
  expect inflated(desktop_stream(), desktop_size) == plain.inflate(desktop_stream(), desktop_size)
}

test "a changed stream is refused just when the plain version refuses it" (
  position: u16,
  byte: u8,
) {
  (hex, size) = each((stored, 5), (fixed, 301), (dynamic, 200))
  var stream = bytes_of(hex)
  stream[position % stream.size] = byte
  expected = plain.inflate(stream, size) catch _ {
    expect inflated(stream, size) fails Corrupt {}
    return
  }

  expect inflated(stream, size) == expected
}

test "the search finds each landmark, and two scans together give what each gives alone" {
  stream = desktop_stream() + [u8(0); scanner.padding]
  var at = start(stream, desktop_size), tasks = List<Task>()
  while not at.is_at_end() {
    task = Task { from: at, goal: at.position + 1, limit: 1 << 30 }
    at = (scanner.scan(stream, task) else panic("it's valid")).after
    found = scanner.find_landmark(stream, task.goal, 1 << 30)
    expect found == if at.is_at_end() { none } else { at.position }
    tasks.push(task)
  }

  expect tasks.size > 10
  for i in 1..tasks.size {
    pair = [tasks[i - 1], tasks[i]]
    expect scanner.scan_both(stream, pair)
      == [scanner.scan(stream, pair[0]), scanner.scan(stream, pair[1])]
  }
}

test "a scan from anywhere can't crash" (position: u16, noise: List<u8>) {
  stream = noise + desktop_stream()[..2000] + [u8(0xff); scanner.padding]
  from = Scanner.at_block(position % scanner.end_of(stream))
  scanned = scanner.scan(stream, Task { from, goal: 1 << 30, limit: 1 << 30 }) else return
  expect scanned.after.is_at_end()
}
