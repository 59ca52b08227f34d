// The bytes of a cart's file: a header, and then a body that has one update to his memory for each
// save.
//
// The header gives the body's size and checksum. Without those, a file that had lost its end would
// look like a shorter cart, and he'd repeat the lines that were lost.
import bytes
import crc
import ./memory { Memory }

const signature = "The night sweeper's cart, format 1\n"

// After the signature come the header's three fields, and then a checksum of its own.
const size_at = signature.size
const checksum_at = size_at + 8
const is_saving_at = checksum_at + 4
pub const header_size = is_saving_at + 1 + 4

pub data Header {
  body_size: Size = 0,
  body_checksum: u32 = 0,
  is_saving: Bool = false,  // Some or all of another update may follow the body. It doesn't count.
}

pub table Fault | message: LogLine {
  not_a_cart    | "it isn't a cart"
  damaged       | "the cart is damaged"
  breaks_rules  | "it holds lines that break his rules"
  in_use        | "it's open in another run"
  replaced      | "it has been moved, removed or replaced"
}

pub fn Header.encode(self) -> List<u8> {
  var encoded = copy signature.bytes
  encoded.put_le64(u64(@body_size))
  encoded.put_le32(@body_checksum)
  encoded.push(if @is_saving { 1 } else { 0 })
  encoded.put_le32(crc.crc32c(0, encoded))
  encoded
}

// Returns the header for the body with this update added.
pub fn Header.adding(self, update: [u8]) -> Header {
  Header { body_size: @body_size + update.size, body_checksum: crc.crc32c(@body_checksum, update) }
}

// `start` is the first `header_size` bytes of the file, or all of a shorter one.
pub fn read_header(start: [u8], file_size: Size) -> Header {
  if not start.starts_with(signature) { fail Fault.not_a_cart }

  header = fields_of(start) else fail Fault.damaged
  extra = file_size - header_size - header.body_size
  if header.encode() != start or extra < 0 or (extra > 0 and not header.is_saving) {
    fail Fault.damaged
  }

  header
}

fn fields_of(start: [u8]) -> Header? {
  Header {
    body_size: try Size.of(try start.le64(size_at)),
    body_checksum: try start.le32(checksum_at),
    is_saving: (try start.get(is_saving_at)) == 1,
  }
}

pub fn read_body(header: Header, body: [u8]) -> Memory {
  if crc.crc32c(0, body) != header.body_checksum { fail Fault.damaged }

  var past = Memory {}, at = 0
  while at < body.size {
    update = bytes.try_decode_at<Memory>(body, edit at) else fail Fault.damaged
    if not past.add(update) { fail Fault.damaged }
  }

  past
}
