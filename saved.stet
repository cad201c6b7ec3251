// The envelope of a saved index, and the pieces that its parts are made of.
//
//   4 bytes   "NPIX"
//   1 byte    the format's version
//   the body  as Index.to_bytes describes it
//   4 bytes   the CRC-32C of all that comes before it
//
// Numbers are little-endian, and a count takes 8 bytes.

pub module

import crc
import cursor { Cursor }

internal const magic = "NPIX"
const header_size = magic.size + 1
const checksum_size = 4

// Version 3 is skipped, so that no flipped bit turns one version into another.
internal type Version = u8
  where it == first_version or it == plain_version or it == version_with_distances

internal const first_version = 1
internal const plain_version = 2
internal const version_with_distances = 4

// :malformed means that the checksum is right, but this package can't have written the contents.
pub type BadIndex = not_an_index | unknown_version(u8) | corrupted | malformed

pub BadIndex is Shown {
  fn text(self) -> Text {
    match self {
      :not_an_index => "this isn't a pharmacy index"
      :unknown_version(found) => "the index has format {found}, and only 1, 2 and 4 can be read"
      :corrupted => "the index is damaged or incomplete"
      :malformed => "the index's parts don't fit together"
    }
  }
}

// Returns the beginning of an index.
internal fn begin(version: Version) -> List<u8> {
  claim result == magic.bytes + [version]

  var bytes = copy magic.bytes
  bytes.push(version)
  bytes
}

// Ends an index, once its body has been added.
internal fn seal(edit bytes: List<u8>, version: ProofOnly<Version>) {
  proved require bytes.starts_with(magic.bytes + [version])
  claim is_sealed(bytes, version, (old bytes)[header_size..])

  bytes.put_le32(crc.crc32c(0, bytes))
}

internal spec fn is_sealed(bytes: [u8], version: Version, body: [u8]) -> Bool {
  end = header_size + body.size
  bytes.size == end + checksum_size
    and bytes[..end] == magic.bytes + [version] + body
    and bytes.load_le32(end) == crc.crc32c_of(0, bytes[..end])
}

// Whether bytes begin as an index of a known version does, and end with their checksum.
internal spec fn is_intact(bytes: [u8]) -> Bool {
  end = bytes.size - checksum_size
  end >= header_size
    and bytes.starts_with(magic.bytes)
    and Version.of(bytes[magic.size]) is not none
    and bytes.load_le32(end) == crc.crc32c_of(0, bytes[..end])
}

// Returns the version and the body, if the envelope is intact.
internal fn unseal(bytes: [u8]) -> (Version, [u8]) fails BadIndex {
  claim every version: Version {
    every body: List<u8> {
      if is_sealed(bytes, version, body) { succeeds and result.0 == version and result.1 == body }
    }
  }

  claim if succeeds { is_intact(bytes) }

  if not bytes.starts_with(magic) { fail :not_an_index }
  if bytes.size < header_size + checksum_size { fail :corrupted }
  found = Version.of(bytes[magic.size]) else fail :unknown_version(bytes[magic.size])
  end = bytes.size - checksum_size
  if crc.crc32c(0, bytes[..end]) != bytes.load_le32(end) { fail :corrupted }
  (found, bytes[header_size..end])
}

// Each part of the body has a spec function that gives its bytes. Its writer claims to add those,
// and its reader claims that if they come next, it returns the same value and moves past them.

internal spec fn word_bytes(word: u64) -> [u8] {
  claim result.size == 8 and has_le64(result, 0, word)

  range_list(0, 8).map(at => u8.wrap(word >> (8 * at)))
}

internal spec fn count_bytes(count: Int) -> [u8] { word_bytes(u64.of(count) else 0) }

internal fn write_count(edit output: List<u8>, count: Size) {
  claim output == old output + count_bytes(count)

  output.put_le64(u64(count))
}

internal fn read_count(edit input: Cursor) -> Size {
  claim every count: Size {
    if (old input.rest).starts_with(count_bytes(count)) {
      succeeds and result == count and old input.rest == count_bytes(count) + input.rest
    }
  }

  Size.of(input.le64()) else fail BadIndex.malformed
}

internal spec fn words_bytes(words: [u64]) -> [u8] { count_bytes(words.size) + all_bytes(words) }

spec fn all_bytes(words: [u64]) -> [u8] {
  claim result.size == 8 * words.size
  claim every at, byte in result { byte == word_bytes(words[at / 8])[at % 8] }

  range_list(0, 8 * words.size).map(at => word_bytes(words[at / 8])[at % 8])
}

// Writes a count, and then that many 64-bit words.
internal fn write_words(edit output: List<u8>, words: [u64]) {
  claim output == old output + words_bytes(words)

  write_count(edit output, words.size)
  output.put_le64s(words, word => word)
}

internal fn read_words(edit input: Cursor) -> List<u64> {
  claim every words: List<u64> {
    if (old input.rest).starts_with(words_bytes(words)) {
      succeeds and result == words and old input.rest == words_bytes(words) + input.rest
    }
  }

  count = read_count(edit input)

  bytes = input.bytes(count * 8)
  prove every words: List<u64> {
    if bytes == all_bytes(words) {
      every at, word in words { bytes.load_le64(8 * at) == word }
    }
  } by {
    loads_words(words)
  }

  bytes.load_le64s(word => word)
}

proof fn loads_words(words: [u64]) {
  claim every at, word in words { all_bytes(words).load_le64(8 * at) == word } by {
    prove has_le64(all_bytes(words), 8 * at, word)
  }
}
