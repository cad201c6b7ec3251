// Pharmacy 5 is at corner 0, from 00:02 to 00:03 on Monday. Pharmacy -1 is at corner 1, always.
fn sample() -> Index {
  Index.build(
    3,
    [Road { from: 0, to: 1, length: 9 }],
    [
      Pharmacy { number: 5, corner: 0, hours: [Opening { opens: 2, minutes: 1 }] },
      Pharmacy { number: -1, corner: 1, hours: [Opening.always()] },
    ],
  )
}

// The body of the sample, with its parts laid open so that a test can spoil one.
data Parts {
  numbers: List<u64> = [u64.max_value(), 5],
  schedules: List<u32> = [0, 1],
  slot_starts: List<u32> = [0, 2, 3],
  rows: List<u64> = [0b111, 0b010],
  corners: List<u32> = [2, 4, 0],
  cells: List<u32> = [1, 0, 2, 0],
}

fn Parts.body(self) -> List<u8> {
  var body = List<u8>()
  saved.write_words(edit body, @numbers)
  Column.of(@schedules).write(edit body)
  Column.of(@slot_starts).write(edit body)
  saved.write_words(edit body, @rows)
  Column.of(@corners).write(edit body)
  Column.of(@cells).write(edit body)
  body
}

fn counted(count: u8, bytes: [u8]) -> List<u8> { concat([[count, 0, 0, 0, 0, 0, 0, 0], bytes]) }

// Apps keep saved indexes, so a change to these bytes needs a new version number.
test "the format, worked by hand" {
  var expected = concat(["NPIX", [1]])
  expected += counted(2, [255, 255, 255, 255, 255, 255, 255, 255, 5, 0, 0, 0, 0, 0, 0, 0])  // -1, 5
  expected += counted(2, [1, 0b1_0])  // The pharmacies' schedules
  expected += counted(3, [2, 0b11_10_00])  // The slots' first minutes
  expected += counted(2, [0b111, 0, 0, 0, 0, 0, 0, 0, 0b010, 0, 0, 0, 0, 0, 0, 0])  // The schedules
  expected += counted(3, [3, 0b00_100_010, 0])  // The corners' places
  expected += counted(4, [2, 0b00_10_00_01])  // The cells
  expected.put_le32(0x9950fdd9)

  expect sample().to_bytes() == expected and saved.seal(Parts {}.body()) == expected
  expect Index.from_bytes(expected) == sample()
}

test "an index of nothing is read back" {
  empty = Index.build(0, [], [])
  expect Index.from_bytes(empty.to_bytes()) == empty
}

test "a flipped bit is refused, and so is an index that's cut short" {
  bytes = sample().to_bytes()
  for at in 0..bytes.size {
    expect Index.from_bytes(bytes[..at]) fails :not_an_index | :corrupted
    for bit in 0..8 {
      var flipped = copy bytes
      flipped[at] ^= u8(1) << bit
      match at {
        0..=3 => expect Index.from_bytes(flipped) fails :not_an_index
        4 => expect Index.from_bytes(flipped) fails :unknown_version(_)
        else => expect Index.from_bytes(flipped) fails :corrupted
      }
    }
  }
}

test "parts that don't fit together are refused, even with the right checksum" {
  parts = each(
    Parts { corners: [2, 5, 0] },
    Parts { cells: [1, 0, 5, 0] },  // A link to itself
    Parts { cells: [1, 0, 6, 0] },  // A link forward
    Parts { cells: [1, 0, 2] },
    Parts { slot_starts: [] },
    Parts { slot_starts: [1, 2, 3] },
    Parts { slot_starts: [0, 2, 2] },
    Parts { slot_starts: [0, 2, 10_080] },
    Parts { slot_starts: List.filled_by(65, minute => u32(minute)), rows: [1, 1, 1, 1, 1] },
    Parts { schedules: [0] },
    Parts { schedules: [0, 2] },
  )

  expect Index.from_bytes(saved.seal(parts.body())) fails :malformed
}

test "a body that's too short or too long is refused" {
  body = Parts {}.body()
  for size in 0..body.size {
    expect Index.from_bytes(saved.seal(body[..size])) fails :malformed
  }

  expect Index.from_bytes(saved.seal(body + [0])) fails :malformed
}

test "whatever a byte of the body is changed to, it's refused or its lookups return" {
  var body = Parts {}.body()
  at = each(0..body.size)
  for byte in 0..256 {
    body[at] = u8(byte)
    index = Index.from_bytes(saved.seal(body)) catch :malformed { continue }
    for corner in 0..index.corner_count() {
      short_list = index.short_list(u32(corner))
      for minute in [0, 2, 3, 10_079] {
        open = index.nearest_open(u32(corner), minute) else continue
        expect short_list.has(open.number)
      }
    }
  }
}
