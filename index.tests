import crc
import random
import ./common/column { Column }

// Pharmacy 5 is at corner 0, from 00:02 to 00:03 on Monday. Pharmacy -1 is at corner 1, always.
fn sample(with_distances: Bool = false) -> Index {
  Index.build(
    3,
    [Road { from: 0, to: 1, length: 9 }],
    [
      Pharmacy { number: 5, corner: 0, hours: [Opening { opens: 2, minutes: 1 }] },
      Pharmacy { number: -1, corner: 1, hours: [Opening.always()] },
    ],
    with_distances,
  )
}

// The body of the sample, with its parts laid open so that a test can spoil one.
data Parts {
  version: u8 = 2,
  numbers: List<u64> = [u64.max_value(), 5],
  schedules: List<u32> = [0, 1],
  slot_starts: List<u32> = [0, 2, 3],
  rows: List<u64> = [0b111, 0b010],
  // The distances in version 4, which are [0, 9], [0] and [].
  row_sizes: List<u32> = [1, 0, 0],
  gaps: List<u8> = [0x90],
  // The tree in version 1.
  corners: List<u32> = [2, 4, 0],
  cells: List<u32> = [1, 0, 2, 0],
  // The tree in version 2, where the first zone has the empty list, [-1] and [5, -1].
  table: List<u32> = [0, 1],
  records: List<u8> = [0, 0, 0, 0, 4, 0, 0, 1, 0, 9, 0, 0, 2, 1, 0],
  second_zone: List<u8>? = none,
  places: List<u8> = [9, 0, 0, 4, 0, 0, 0, 0, 0],
}

fn Parts.body(self) -> List<u8> {
  var body = List<u8>()
  saved.write_words(edit body, @numbers)
  Column.of(@schedules).write(edit body)
  Column.of(@slot_starts).write(edit body)
  saved.write_words(edit body, @rows)
  if @version == 1 {
    Column.of(@corners).write(edit body)
    Column.of(@cells).write(edit body)
    return body
  }

  if @version == 4 {
    Column.of(@row_sizes).write(edit body)
    body.extend(@gaps)
  }

  var zones: List<List<u8>> = [@records]
  if @second_zone is some(records) { zones.push(records) }
  saved.write_count(edit body, zones.size)
  for records in zones {
    Column.of(@table).write(edit body)
    saved.write_count(edit body, records.size)
    body.extend(records)
  }

  saved.write_count(edit body, @places.size / 3)
  body + @places
}

fn sealed(version: u8, body: [u8]) -> List<u8> {
  var bytes = concat(["NPIX", [version], body])
  bytes.put_le32(crc.crc32c(0, bytes))
  bytes
}

fn Parts.sealed(self) -> List<u8> { sealed(@version, @body()) }

// The sample with a second zone, whose one record has a far link, and adds pharmacy -1.
fn with_far_link(offset: u8, zones_back: u8, kept: u8) -> Parts {
  Parts { second_zone: [0, 0, 255, 1, 0, offset, 0, zones_back, 0, 0, 0, kept, 0, 0, 0] }
}

fn with_record(record: [u8]) -> Parts { Parts { records: Parts {}.records + record } }

fn counted(count: u8, bytes: [u8]) -> List<u8> { concat([[count, 0, 0, 0, 0, 0, 0, 0], bytes]) }

// What every version begins with.
fn sample_beginning(version: u8) -> List<u8> {
  var bytes = concat(["NPIX", [version]])
  bytes += counted(2, [255, 255, 255, 255, 255, 255, 255, 255, 5, 0, 0, 0, 0, 0, 0, 0])  // -1, 5
  bytes += counted(2, [1, 0b1_0])  // The pharmacies' schedules
  bytes += counted(3, [2, 0b11_10_00])  // The slots' first minutes
  bytes += counted(2, [0b111, 0, 0, 0, 0, 0, 0, 0, 0b010, 0, 0, 0, 0, 0, 0, 0])  // The schedules
  bytes
}

// Apps keep saved indexes, so a change to these bytes needs a new version number.
test "the format, worked by hand" {
  var expected = sample_beginning(2)
  expected += counted(1, [])                                              // The zones
  expected += counted(2, [1, 0b1_0])                                      // Its table
  expected += counted(15, [0, 0, 0, 0, 4, 0, 0, 1, 0, 9, 0, 0, 2, 1, 0])  // Its records
  expected += counted(3, [9, 0, 0, 4, 0, 0, 0, 0, 0])                     // The corners' places
  expected.put_le32(0xe75adc39)

  expect sample().to_bytes() == expected and Parts {}.sealed() == expected
  expect Index.from_bytes(expected) == sample()
}

test "the format with distances, worked by hand" {
  var expected = sample_beginning(4)
  expected += counted(3, [1, 0b0_0_1])                                    // The rows' sizes
  expected += [0x90]                                                      // The rows of gaps
  expected += counted(1, [])                                              // The zones
  expected += counted(2, [1, 0b1_0])                                      // Its table
  expected += counted(15, [0, 0, 0, 0, 4, 0, 0, 1, 0, 9, 0, 0, 2, 1, 0])  // Its records
  expected += counted(3, [9, 0, 0, 4, 0, 0, 0, 0, 0])                     // The corners' places
  expected.put_le32(crc.crc32c(0, expected))

  index = sample(with_distances: true)
  expect index.to_bytes() == expected and Parts { version: 4 }.sealed() == expected
  expect Index.from_bytes(expected) == index
  expect index.has_distances() and not sample().has_distances()
}

test "the first version of the format, worked by hand, is still read" {
  var bytes = sample_beginning(1)
  bytes += counted(3, [3, 0b00_100_010, 0])  // The corners' places
  bytes += counted(4, [2, 0b00_10_00_01])    // The cells
  bytes.put_le32(0x9950fdd9)

  expect Parts { version: 1 }.sealed() == bytes
  expect Index.from_bytes(bytes) == sample()
}

test "a far link leads to another zone" {
  parts = Parts { ..with_far_link(9, 1, 1), places: [0, 0, 1] }
  expect Index.from_bytes(parts.sealed()).short_list(0) == [5, -1]
}

// Returns how often the shortcut found a pharmacy, in a lookup every so many minutes at each
// corner.
fn expect_plain_answers(index: Index, step: Int) -> Int {
  shortcut = index.shortcut else panic("it has a shortcut")
  var answered = 0
  for corner in 0..u32(index.corner_count()) {
    for minute in Int(corner) % step..10_080 by step {
      match shortcut.first_open(index.tree, index.directory, corner, minute) {
        :open(number, closes) => {
          expect index.first_open(corner, minute) == OpenPharmacy { number, closes }
          answered += 1
        }
        :nothing_open => expect index.first_open(corner, minute) is none
        :unknown => {}
      }
    }
  }

  answered
}

test "the shortcut has a pharmacy's closing time, if that's one of its first twelve" {
  count = each(1, 11, 12, 13)
  opens = each(0, 5, 10_070)
  hours = List.filled_by(count, at => Opening { opens: (opens + 100 * at) % 10_080, minutes: 20 })
  index = Index.build(1, [], [Pharmacy { number: 1, corner: 0, hours }])
  before_the_end = if opens == 10_070 and count >= 12 { 10 } else { 0 }
  expect expect_plain_answers(index, 1) == 20 * min(count, 12) - before_the_end
}

test "the shortcut gives the plain lookup's answers, over many zones and long lists" {
  set_time_limit(120s)
  var rng = random.new(each(0..2))
  roads = List.filled_by(900, at => Road {
    from: u32(at % 600),
    to: u32((at + 1 + rng.below(9)) % 600),
    length: u32(rng.below(100)),
  })

  pharmacies = List.filled_by(500, number => Pharmacy {
    number,
    corner: u32(rng.below(600)),
    hours: List.filled_by(rng.below(4), _ => {
      Opening { opens: 360 * rng.below(28), minutes: 360 * (1 + rng.below(4)) }
    }),
  })

  index = Index.build(600, roads, pharmacies)
  expect index.tree.packed.tables.size > 1 and expect_plain_answers(index, 360) > 600 * 28 / 2
}

test "an index of nothing is read back" {
  empty = Index.build(0, [], [], with_distances: each(false, true))
  expect Index.from_bytes(empty.to_bytes()) == empty
}

test "a flipped bit is refused, and so is an index that's cut short" {
  bytes = Parts { version: each(1, 2, 4) }.sealed()
  for at in 0..bytes.size {
    expect Index.from_bytes(bytes[..at]) fails :not_an_index | :corrupted
    for bit in 0..8 {
      var flipped = copy bytes
      flipped[at] ^= u8(1) << bit
      match at {
        0..=3 => expect Index.from_bytes(flipped) fails :not_an_index
        4 => expect Index.from_bytes(flipped) fails :unknown_version(_)
        else => expect Index.from_bytes(flipped) fails :corrupted
      }
    }
  }
}

test "parts that don't fit together are refused, even with the right checksum" {
  parts = each(
    Parts { slot_starts: [] },
    Parts { slot_starts: [1, 2, 3] },
    Parts { slot_starts: [0, 2, 2] },
    Parts { slot_starts: [0, 2, 10_080] },
    Parts { slot_starts: List.filled_by(65, minute => u32(minute)), rows: [1, 1, 1, 1, 1] },
    Parts { schedules: [0] },
    Parts { schedules: [0, 2] },
  )

  expect Index.from_bytes(Parts { ..parts, version: each(1, 2, 4) }.sealed()) fails :malformed
}

test "a tree that doesn't fit together is refused, even with the right checksum" {
  parts = each(
    Parts { version: 1, corners: [2, 5, 0] },
    Parts { version: 1, cells: [1, 0, 5, 0] },  // A link to itself
    Parts { version: 1, cells: [1, 0, 6, 0] },  // A link forward
    Parts { version: 1, cells: [1, 0, 2] },
    Parts { places: [10, 0, 0] },  // Inside a record
    Parts { places: [15, 0, 0] },
    Parts { places: [0, 0, 1] },
    Parts { table: [0] },
    Parts { table: [0, 2] },
    Parts { table: List.filled(257, 0) },
    with_record(List.filled_by(1 << 16, at => [u8(9), 0, 1, 0][at % 4])),  // Too many bytes
    with_record([15, 0, 0]),
    with_record([15, 0, 0, 1]),
    with_record([15, 0, 1, 0]),                  // A link to itself
    with_record([19, 0, 1, 0, 19, 0, 0, 1, 0]),  // A link forward
    with_record([10, 0, 1, 0]),                  // A link into a record
    with_record([9, 0, 0, 0]),                   // It keeps too few
    with_record([9, 0, 3, 0]),                   // It keeps too many
    with_far_link(0, 0, 1),
    with_far_link(9, 2, 1),
    with_far_link(10, 1, 1),
    with_far_link(15, 1, 1),
    with_far_link(9, 1, 3),
  )

  expect Index.from_bytes(parts.sealed()) fails :malformed
}

test "distances that don't fit the tree are refused, even with the right checksum" {
  parts = each(
    Parts { row_sizes: [1, 0] },
    Parts { row_sizes: [1, 0, 0, 0] },
    Parts { row_sizes: [0, 0, 0] },
    Parts { row_sizes: [1, 0, 1] },
    Parts { row_sizes: [1, u32.max_value(), u32.max_value()] },
  )

  expect Index.from_bytes(Parts { ..parts, version: 4 }.sealed()) fails :malformed
}

type FewCells = u32 where it < 12

test "any tree of the first version is refused, or keeps its lists" (drawn: List<FewCells>) {
  cells = drawn.map(cell => u32(cell))
  parts = Parts { version: 1, cells, corners: List.filled_by(cells.size + 1, place => u32(place)) }
  var lists: List<List<Int>> = [[]]
  for cell in cells {
    list = if cell < 2 {
      lists[lists.size - 1] + [[-1, 5][cell]]
    } else {
      lists.get(cell - 2) else {
        expect Index.from_bytes(parts.sealed()) fails :malformed
        return
      }
    }

    lists.push(list)
  }

  index = Index.from_bytes(parts.sealed())
  for corner, list in lists { expect index.short_list(u32(corner)) == list }
  expect Index.from_bytes(index.to_bytes()) == index
}

test "a body that's too short or too long is refused" {
  version = u8(each(1, 2, 4))
  body = Parts { version }.body()
  for size in 0..body.size {
    expect Index.from_bytes(sealed(version, body[..size])) fails :malformed
  }

  expect Index.from_bytes(sealed(version, body + [0])) fails :malformed
}

test "whatever a byte of the body is changed to, it's refused or its lookups return" {
  set_time_limit(120s)
  parts = each(
    Parts { version: 1 },
    Parts { ..with_far_link(9, 1, 1), places: [9, 0, 0, 0, 0, 1] },
    Parts { version: 4 },
    Parts { version: 4, row_sizes: [17, 8, 1], gaps: List.filled(26, 255) },
  )

  var body = parts.body()
  at = each(0..body.size)
  for byte in 0..256 {
    body[at] = u8(byte)
    index = Index.from_bytes(sealed(parts.version, body)) catch :malformed { continue }
    for corner in 0..index.corner_count() {
      short_list = index.short_list(u32(corner))
      for minute in [0, 2, 3, 10_079] {
        if index.has_distances() {
          choices = index.trip_choices(u32(corner), minute, 1)
          expect choices.all(trip => short_list.has(trip.number))
          expect index.soonest_trip(u32(corner), minute, 1) == choices.first()
          expect index.trip_choices_with_limit(u32(corner), minute, 1, 0).first() == choices.first()
        }

        open = index.nearest_open(u32(corner), minute) else continue
        expect short_list.has(open.number)
      }
    }
  }
}
