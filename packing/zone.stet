// A part of the packed tree that's small enough to name a pharmacy in one byte, and a list in two.
//
// A zone has a table of up to 256 pharmacies, whose positions are their codes, and a run of
// records. Each record is a list. It begins with some of its parent's pharmacies, and adds its own:
//
//   2 bytes   the offset of its parent, which is an earlier record
//   1 byte    how many pharmacies it keeps from the beginning of its parent's list
//   1 byte    how many it adds
//   the codes of those that it adds
//
// So the lists [A B C], [A B D] and [E] are stored as:
//
//   offset   0              7          12
//   record   0 0 3 A B C    0 2 1 D    12 0 1 E
//
// A record with no parent has its own offset, and keeps nothing. So has a far record, whose parent
// is in another zone or which keeps more than 255, but it has a 255 for what it keeps. Its codes
// are followed by its parent's offset in 2 bytes, how many zones back that is in 4, and what it
// keeps in 4.

part proofs/zone

import ../common/numbering { Rank }

pub const max_pharmacies = 256
pub const max_bytes = 1 << 16
pub const max_zones = 1 << 32
pub const max_added = 255
pub const header_size = 4
const far_link_size = 10
const far_mark = 255

// Where a record is: its zone's number times `max_bytes`, plus its offset.
pub type Place = Size

pub data Zone { ranks: List<Rank>, records: List<u8>, listings: ProofOnly<Listings> }

// The beginning that a list shares with an earlier one.
pub data Link { parent: Place, kept: u32 }

pub data Record { link: Link?, codes: [u8], size: Size }

// Reads the record at a place from its zone's bytes, or returns none if it can't be one.
pub inline fn Record.at(records: [u8], place: Place) -> Record? {
  offset = place % max_bytes
  header = try records.slice(offset, offset + header_size)
  parent = Int(header.load_le16(0))
  kept = header[2]
  size = header_size + Int(header[3])
  codes = try records.slice(offset + header_size, offset + size)
  if parent < offset {
    return Record { link: Link { parent: place - offset + parent, kept }, codes, size }
  }

  if parent > offset { return none }
  if kept == 0 { return Record { link: none, codes, size } }
  if kept != far_mark { return none }

  far = try records.slice(offset + size, offset + size + far_link_size)
  far_parent = place - offset - Int(far.load_le32(2)) * max_bytes + far.load_le16(0)
  if not 0 <= far_parent < place { return none }
  Record {
    link: Link { parent: far_parent, kept: far.load_le32(6) },
    codes,
    size: size + far_link_size,
  }
}

// How many of its list's pharmacies come before the record's own.
pub fn Record.kept(self) -> Size { @link?.kept else 0 }

// Whether there's room for a record of any kind that adds this many pharmacies.
pub fn has_room(records: [u8], added: Size) -> Bool {
  records.size + header_size + added + far_link_size <= max_bytes
}

// Adds a record to the zone that has this number, and returns its place.
pub fn add_record(edit records: List<u8>, number: Size, link: Link?, codes: [u8]) -> Place {
  require codes.size <= max_added, has_room(records, codes.size), number < max_zones
  proved require if link is some(given) {
    given.kept > 0 and given.parent < number * max_bytes + records.size
  }

  claim result == number * max_bytes + old records.size and (old records).is_prefix_of(records)
  claim records.size == old records.size + Shape.of(result, link, codes.size).size()
  claim has_shape(records, 0, old records.size, Shape.of(result, link, codes.size))
  claim every at, code in codes { records[old records.size + header_size + at] == code }

  offset = records.size
  parent = link?.parent else (number * max_bytes + offset)
  kept = link?.kept else 0
  zones_back = number - parent / max_bytes
  is_far = zones_back > 0 or kept > 255
  records.put_le16(u16(if is_far { offset } else { parent % max_bytes }))
  records.push(if is_far { far_mark } else { u8(kept) })
  records.push(u8(codes.size))
  records.extend(codes)
  if is_far {
    records.put_le16(u16(parent % max_bytes))
    records.put_le32(u32(zones_back))
    records.put_le32(kept)
  }

  number * max_bytes + offset
}

// Copies a zone's records to an offset in another zone, where code n becomes `new_codes[n]`.
pub fn Zone.move_to(
  self,
  edit moved: [u8],
  shift: Size,
  new_codes: [u8; max_pharmacies],
  table: ProofOnly<[Rank]>,
) {
  proved require @is_valid() and moved.size == @records.size and shift + moved.size <= max_bytes
  proved require shift == 0 or is_closed(@listings)
  proved require every code, rank in @ranks { table.get(new_codes[code]) == rank }
  claim never panics
  claim terminates
  claim has_records(moved, shift, table, @listings, moved.size)

  moved.copy_from(@records)
  var offset = 0
  while offset < moved.size {
    invariant offset == moved.size or (0 <= offset < moved.size and @listings[offset] is not none)
    invariant every at in offset..moved.size { moved[at] == @records[at] }
    invariant has_records(moved, shift, table, @listings, offset)

    decreases moved.size - offset

    spec before = moved
    spec listing = @listings[offset] else nothing()
    next = move_record(edit moved, offset, shift, new_codes, proof_only(listing.shape))
    prove every at in 0..offset {
      if @listings[at] is some(earlier) { has_record(moved, shift, at, table, earlier) }
    } by {
      if @listings[at] is some(earlier) { keeps_record(before, moved, shift, at, table, earlier) }
    }

    offset = next
  }
}

// Mends the record at an offset, in records that will be `shift` bytes into their zone. Returns its
// end.
inline fn move_record(
  edit moved: [u8],
  offset: Size,
  shift: Size,
  new_codes: [u8; max_pharmacies],
  shape: ProofOnly<Shape>,
) -> Size {
  proved require has_shape(moved, 0, offset, shape) and shift + moved.size <= max_bytes
  proved require shift == 0 or shape.back <= offset
  claim result == offset + shape.size() and has_shape(moved, shift, offset, shape)
  claim every at in 0..moved.size { offset <= at < result or moved[at] == (old moved)[at] }
  claim every at in offset + header_size..offset + header_size + shape.added {
    moved[at] == new_codes[(old moved)[at]]
  }

  parent = moved.load_le16(offset)
  end = offset + header_size + moved[offset + 3]
  is_far = parent == offset and moved[offset + 2] == far_mark
  for edit code in moved[offset + header_size..end] { code = new_codes[code] }
  moved.store_le16(offset, u16(parent + shift))
  if not is_far { return end }
  moved.store_le16(end, u16(moved.load_le16(end) + shift))
  end + far_link_size
}
