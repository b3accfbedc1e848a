// Checks that saving an output won't destroy a file that matters, and later saves it.
part of main

// An output that has been compared with the files that it mustn't overwrite. If the file system
// couldn't say, it's never written, and its save fails with the reason.
type Output = apart(Path) | unknown(io.Error)

// The file system has said that two paths don't lead to the same file.
spec fn are_apart(a: Path, b: Path) -> Bool { io.is_same_file(a, b) returned false }

fn check_pack_outputs(screenshot: cli.File, packed: cli.File, map: cli.File) -> (Output, Output) {
  outputs = (Output.apart_from(packed, [screenshot]), Output.apart_from(map, [screenshot, packed]))
  if holds_png(packed.path()) {
    fail bad_input("{packed.text()} is a PNG, and the packed file would overwrite it")
  }

  outputs
}

fn check_unpack_output(packed: cli.File, picture: cli.File) -> Output {
  output = Output.apart_from(picture, [packed])
  if holds_packed(picture.path()) {
    fail bad_input("{picture.text()} is a packed file, and the picture would overwrite it")
  }

  output
}

// Refuses a file that's one of the others.
fn Output.apart_from(file: cli.File, others: [cli.File]) -> Output {
  var output = Output.apart(file.path())
  for other in others {
    is_same = is_same_place(other.path(), file.path()) catch error {
      if output is :apart(_) { output = :unknown(error) }
      continue
    }

    if is_same {
      fail bad_input("{file.text()} would overwrite {other.text()}")
    }
  }

  output
}

// Names are only compared if neither file exists yet, since a pipe has no name to resolve.
fn is_same_place(a: Path, b: Path) -> Bool {
  if io.is_same_file(a, b) { return true }
  if io.stat(a) is not none or io.stat(b) is not none { return false }

  // A save follows a link even if it leads to nothing yet, and `is_within` doesn't.
  (first, second) = (file_details.resolve_link(a), file_details.resolve_link(b))
  io.is_within(first, second) and io.is_within(second, first)
}

fn holds_png(path: Path) -> Bool {
  first_bytes(path, chunks.signature.size) is some(start) and start == chunks.signature
}

fn holds_packed(path: Path) -> Bool {
  first_bytes(path, packing.signature_size) is some(start) and packing.version_of(start) is not none
}

// It's none for a file that's too short or can't be read. Only an ordinary one is opened, since
// reading a pipe or a terminal would wait, and take its bytes.
fn first_bytes(path: Path, count: Size) -> List<u8>? {
  {
    if io.stat(path)?.kind is some(:file) { io.open(path).read_exact(0, count) } else { none }
  } catch _ {
    none
  }
}

fn Output.path(self) -> Path {
  match self {
    :apart(path) => path
    :unknown(error) => fail error
  }
}

fn Output.save(self, bytes: [u8]) {
  io.save(@path(), bytes) catch e { fail write_failed(e) }
}

// Saves the picture as the other cores unpack it.
fn Output.save_picture(self, contents: Contents) {
  path = @path()
  if save_in_pieces(path, contents) is :not_opened { save_whole(path, contents) }
}

// Syncing as it goes leaves little for the last sync to wait for.
const bytes_between_syncs = 1 << 20

type Attempt = saved | not_opened

// If the path can't be opened for this, none of the picture has been taken.
fn save_in_pieces(path: Path, contents: Contents) -> Attempt {
  var is_opened = false
  file_changes.save_by_writer(path, (edit out) => {
    is_opened = true
    var synced = 0
    unpacking.pass_on(contents, piece => {
      out.add(piece)
      if out.position() - synced >= bytes_between_syncs {
        out.sync()
        synced = out.position()
      }
    })
  }) catch io.Error(error) {
    if is_opened { fail error }
    return :not_opened
  }

  :saved
}

// A device such as /dev/stdout only takes a whole file. Any other path fails here with its reason.
fn save_whole(path: Path, contents: Contents) {
  var whole = List<u8>()
  unpacking.pass_on(contents, piece => whole.extend(piece))
  io.save(path, whole)
}
