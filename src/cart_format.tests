import ./helpers { first_night }
import ./night { Paper }

fn read(file: [u8]) -> Memory {
  header = read_header(file.first_items(header_size), file.size)
  read_body(header, file[header_size..header_size + header.body_size])
}

// Returns the file of a night that's saved after each line, and all that he remembers by its end.
fn record(tipped: [Text], typed: [Text], litter: Size = 0) -> (List<u8>, Memory) {
  var night = first_night(litter), kept = memory.Extent {}, header = Header {}, body = List<u8>()
  night.tip([Paper { file_name: "notes.txt", lines: tipped }])
  for line in typed + ["/done"] {
    _ = night.hear(line)
    update = bytes.encode(night.memory_since(kept))
    (header, kept) = (header.adding(update), night.extent())
    body.extend(update)
  }

  (header.encode() + body, night.memory_since(memory.Extent {}))
}

fn example() -> (List<u8>, Memory) {
  record(["in the rain"], ["/paste Rain at noon", "Rain. Oh!"])
}

test "whatever he's given reads back as it was" (tipped: List<Text>, typed: List<Text>) {
  (file, remembered) = record(tipped, ["Rain!"] + typed, litter: 30)
  expect read(file) == remembered
}

test "a header alone is a cart that has had no nights" {
  expect read(Header {}.encode()) == Memory {}
}

test "a change to any bit is noticed" {
  var file = example().0
  for at in 0..file.size {
    fault: Fault = if at < signature.size { :not_a_cart } else { :damaged }
    for bit in 0..8 {
      file[at] ^= u8(1) << bit
      expect refusal(file) == fault
      file[at] ^= u8(1) << bit
    }
  }
}

fn refusal(file: [u8]) -> Fault? {
  _ = read(file) catch fault { return fault }
  none
}

test "a file that's cut off anywhere is refused, even between two saves" {
  file = example().0
  for size in 0..file.size { expect refusal(file[..size]) is not none }
}

test "bytes after the body are damage, unless a save was interrupted" (first: u8, rest: List<u8>) {
  (file, remembered) = example()
  expect refusal(file + [first] + rest) == :damaged

  header = Header { ..read_header(file[..header_size], file.size), is_saving: true }
  expect read(header.encode() + file[header_size..] + [first] + rest) == remembered
}

test "a body that isn't a memory is refused, though its checksum is right" {
  expect refusal(Header {}.adding("rain").encode() + "rain".bytes) == :damaged
}

test "a revision of a scrap that isn't there is refused, though its checksum is right" {
  remembered = example().1
  revision = memory.Revision {
    scrap: remembered.scraps.size,
    passage: remembered.scraps[0].passage,
  }

  body = bytes.encode(remembered) + bytes.encode(Memory { nights: 1, revisions: [revision] })
  expect refusal(Header {}.adding(body).encode() + body) == :damaged
}

test "a word's key comes from its spelling, whatever key it was saved with" {
  (_, remembered) = example()
  var forged = copy remembered
  forged.scraps[0].passage.words[0].key = "rain"
  body = bytes.encode(forged)
  expect read(Header {}.adding(body).encode() + body) == remembered
}
