// The envelope of a saved index, and the pieces that its parts are made of.
//
//   4 bytes   "NPIX"
//   1 byte    the format's version
//   the body  as Index.to_bytes describes it
//   4 bytes   the CRC-32C of all that comes before it
//
// Numbers are little-endian, and a count takes 8 bytes.

import crc
import cursor { Cursor }

const magic = "NPIX"
const version = 2
const header_size = magic.size + 1
const checksum_size = 4

// :malformed means that the checksum is right, but this package can't have written the contents.
pub type BadIndex = not_an_index | unknown_version(u8) | corrupted | malformed

pub BadIndex is Shown {
  fn text(self) -> Text {
    match self {
      :not_an_index => "this isn't a pharmacy index"
      :unknown_version(found) => "the index has format {found}, and only 1 to {version} can be read"
      :corrupted => "the index is damaged or incomplete"
      :malformed => "the index's parts don't fit together"
    }
  }
}

// Returns a whole index, whose body is what `write_body` adds.
pub fn seal(write_body: fn(edit List<u8>)) -> List<u8> {
  var bytes = copy magic.bytes
  bytes.push(version)
  write_body(edit bytes)
  bytes.put_le32(crc.crc32c(0, bytes))
  bytes
}

// Returns the version and the body, if the envelope is intact.
pub fn unseal(bytes: [u8]) -> (u8, [u8]) fails BadIndex {
  if not bytes.starts_with(magic) { fail :not_an_index }
  if bytes.size < header_size + checksum_size { fail :corrupted }
  found = bytes[magic.size]
  if not 1 <= found <= version { fail :unknown_version(found) }
  end = bytes.size - checksum_size
  if crc.crc32c(0, bytes[..end]) != bytes.load_le32(end) { fail :corrupted }
  (found, bytes[header_size..end])
}

pub fn write_count(edit output: List<u8>, count: Size) { output.put_le64(u64(count)) }

pub fn read_count(edit input: Cursor) -> Size { Size.of(input.le64()) else fail BadIndex.malformed }

// Writes a count, and then that many 64-bit words.
pub fn write_words(edit output: List<u8>, words: [u64]) {
  write_count(edit output, words.size)
  output.put_le64s(words, word => word)
}

pub fn read_words(edit input: Cursor) -> List<u64> {
  count = read_count(edit input)
  input.bytes(count * 8).load_le64s(word => word)
}
