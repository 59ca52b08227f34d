// Keeps his memory in a file, for one run at a time.
import bytes
import io
import system
import ./cart_format { Fault, Header, header_size }
import ./memory { Extent, Memory }
import ./night { Night }

// The file stays locked until this is dropped. `header` and `kept` say what's in it.
pub unique type CartFile { path: Path, file: io.File, header: Header, kept: Extent }

// Returns the file and all that it remembers. Only a missing or empty file is written to.
pub fn open(path: Path) -> (CartFile, Memory) {
  var file = lock(path)
  if file.size() == 0 {
    // A header that was written in place could be left as zeros by a power cut.
    io.save_private(path, Header {}.encode())
    file = lock(path)
  }

  header = read_header(file)
  body = file.read_exact(header_size, header.body_size) else fail Fault.damaged
  past = cart_format.read_body(header, body)
  (CartFile { path, file, header, kept: past.extent() }, past)
}

fn lock(path: Path) -> io.File {
  system.private_file_modes()
  file = io.open_to_write(path)
  if file.stat().kind != :file { fail Fault.not_a_cart }

  file.lock(wait: 0s) catch io.Error { reason: :busy, .. } { fail Fault.in_use }

  // Another run may have put a new cart in this file's place, just before it was locked.
  if not is_at(path, file) { fail Fault.in_use }

  file
}

fn is_at(path: Path, file: io.File) -> Bool {
  io.stat(path) is some(named) and named.is_same_file(file.stat())
}

fn read_header(file: io.File) -> Header {
  size = file.size()
  start = file.read_exact(0, min(size, header_size)) else fail Fault.damaged
  cart_format.read_header(start, size)
}

// Saves whatever is new, and returns once it's on the disk. After a failure, the file holds either
// all of that or none, and mustn't be saved to again in this run.
pub fn CartFile.keep(edit self, night: Night) {
  if night.extent() == @kept { return }
  if not is_at(@path, @file) or read_header(@file) != @header { fail Fault.replaced }

  update = bytes.encode(night.memory_since(@kept))
  end = header_size + @header.body_size

  // Each step is synced before the next, so the header is true wherever they're interrupted.
  @write_header(Header { ..@header, is_saving: true })
  @file.resize(end)
  @file.write_at(end, update)
  @file.sync()
  @write_header(@header.adding(update))
  @kept = night.extent()
}

// This relies on the disk to write a few bytes of one sector either whole or not at all.
fn CartFile.write_header(edit self, header: Header) {
  @file.write_at(0, header.encode())
  @file.sync()
  @header = header
}
