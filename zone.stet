// A part of the packed tree that's small enough to name a pharmacy in one byte, and a list in two.
//
// A zone has a table of up to 256 pharmacies, whose positions are their codes, and a run of
// records. Each record is a list. It begins with some of its parent's pharmacies, and adds its own:
//
//   2 bytes   the offset of its parent, which is an earlier record
//   1 byte    how many pharmacies it keeps from the beginning of its parent's list
//   1 byte    how many it adds
//   the codes of those that it adds
//
// So the lists [A B C], [A B D] and [E] are stored as:
//
//   offset   0              7          12
//   record   0 0 3 A B C    0 2 1 D    12 0 1 E
//
// A record with no parent has its own offset, and keeps nothing. So has a far record, whose parent
// is in another zone or which keeps more than 255, but it has a 255 for what it keeps. Its codes
// are followed by its parent's offset in 2 bytes, how many zones back that is in 4, and what it
// keeps in 4.

import ./growing_tree { Rank }

pub const max_pharmacies = 256
pub const max_bytes = 1 << 16
pub const max_zones = 1 << 32
pub const max_added = 255
pub const header_size = 4
const far_link_size = 10
const far_mark = 255

// Where a record is: its zone's number times `max_bytes`, plus its offset.
pub type Place = Size

pub data Zone { ranks: List<Rank> = [], records: List<u8> = [] }

// The beginning that a list shares with an earlier one.
pub data Link { parent: Place, kept: u32 }

pub data Record { link: Link?, codes: [u8], size: Size }

// Reads the record at a place from its zone's bytes, or returns none if it can't be one.
pub inline fn Record.at(records: [u8], place: Place) -> Record? {
  offset = place % max_bytes
  header = try records.slice(offset, offset + header_size)
  parent = Int(header.load_le16(0))
  kept = header[2]
  size = header_size + Int(header[3])
  codes = try records.slice(offset + header_size, offset + size)
  if parent < offset {
    return Record { link: Link { parent: place - offset + parent, kept }, codes, size }
  }

  if parent > offset { return none }
  if kept == 0 { return Record { link: none, codes, size } }
  if kept != far_mark { return none }

  far = try records.slice(offset + size, offset + size + far_link_size)
  far_parent = place - offset - Int(far.load_le32(2)) * max_bytes + far.load_le16(0)
  if not 0 <= far_parent < place { return none }
  Record {
    link: Link { parent: far_parent, kept: far.load_le32(6) },
    codes,
    size: size + far_link_size,
  }
}

// How many of its list's pharmacies come before the record's own.
pub fn Record.kept(self) -> Size { @link?.kept else 0 }

// Whether there's room for a record of any kind that adds this many pharmacies.
pub fn Zone.has_room(self, added: Size) -> Bool {
  @records.size + header_size + added + far_link_size <= max_bytes
}

// Adds a record to the zone that has this number, and returns its place.
pub fn Zone.add(edit self, number: Size, link: Link?, codes: [u8]) -> Place {
  require codes.size <= max_added, @has_room(codes.size)

  offset = @records.size
  parent = link?.parent else (number * max_bytes + offset)
  kept = link?.kept else 0
  zones_back = number - parent / max_bytes
  is_far = zones_back > 0 or kept > 255
  @records.put_le16(u16(if is_far { offset } else { parent % max_bytes }))
  @records.push(if is_far { far_mark } else { u8(kept) })
  @records.push(u8(codes.size))
  @records.extend(codes)
  if is_far {
    @records.put_le16(u16(parent % max_bytes))
    @records.put_le32(u32(zones_back))
    @records.put_le32(kept)
  }

  number * max_bytes + offset
}

// Copies a zone's records to an offset in another zone, where code n becomes `new_codes[n]`.
pub fn Zone.move_to(self, edit target: [u8], shift: Size, new_codes: [u8; max_pharmacies]) {
  edit moved = target[shift..shift + @records.size]
  moved.copy_from(@records)
  var offset = 0
  while moved.le16(offset) is some(parent) {
    added = Int(moved[offset + 3])
    end = offset + header_size + added
    moved.store_le16(offset, u16(parent + shift))
    for edit code in moved[offset + header_size..end] { code = new_codes[code] }

    if parent == offset and moved[offset + 2] == far_mark {
      moved.store_le16(end, u16(moved.load_le16(end) + shift))
      offset = end + far_link_size
    } else {
      offset = end
    }
  }
}

// The codes of the pharmacies in the zone that's being filled.
pub type Codes {
  // By rank, each code plus one, or 0 for a pharmacy that has none.
  by_rank: List<u16>,
  ranks: List<Rank>,
}

pub fn Codes.new(pharmacy_count: Size) -> Codes {
  Codes { by_rank: List.filled(pharmacy_count, 0), ranks: [] }
}

// The pharmacies that have codes, in their order.
pub fn Codes.ranks(self) -> [Rank] { @ranks }

pub fn Codes.has_room(self, ranks: [Rank]) -> Bool {
  spare = max_pharmacies - @ranks.size
  ranks.size <= spare or ranks.count(rank => @by_rank[rank] == 0) <= spare
}

// Returns a pharmacy's code, and gives it the next one if it has none.
pub inline fn Codes.code(edit self, rank: Rank) -> u8 {
  if @by_rank[rank] == 0 {
    @ranks.push(rank)
    @by_rank[rank] = u16(@ranks.size)
  }

  u8(@by_rank[rank] - 1)
}

// Returns the zone's table, and starts on an empty one.
pub fn Codes.finish(edit self) -> List<Rank> {
  for rank in @ranks { @by_rank[rank] = 0 }
  ranks = copy @ranks
  @ranks.clear()
  ranks
}
