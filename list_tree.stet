// A list of pharmacies for each corner, packed as one tree in which lists share their beginnings.
//
// The tree is cut into zones, whose records are described in zone.stet. Each corner has the place
// of its list's record.

import cursor { Cursor }
import parallel
import ./bit_row
import ./branch { Branches }
import ./column { Column }
import ./growing_tree { Rank }
import ./saved { BadIndex }
import ./zone { Place, Record, header_size, max_bytes, max_pharmacies }
import ./zoning { Zoning }

// How many bytes a place takes: two for the offset, and the rest for the zone.
type PlaceSize = Int where 3 <= it <= 7

// Spare bytes at the end let even the last place be read with one 64-bit load.
const padding = 8

// How many of a list's first pharmacies `front` returns, and how many links it follows.
pub const front_size = 16
const front_links = 4

// Spare bytes before and after the records let `front` read a zone at any offset.
const margin = 255
const window_size = margin + max_bytes + header_size + front_size

// From `255 - n` on, the first n bytes are 255.
const first_lanes: [u8] = List.filled(255, u8(255)) + List.filled(front_size, u8(0))

// The first codes of a list, of which those from `size` on mean nothing.
pub data Front { zone: Size, codes: [u8; front_size], size: Size }

pub type ListTree {
  pub readonly pharmacy_count: Size,
  pub readonly corner_count: Size,
  place_size: PlaceSize,
  places: List<u8>,
  // Each zone's pharmacies.
  pub readonly tables: List<List<Rank>>,
  // Zone n's records run from starts[n] up to starts[n + 1], after the margin.
  starts: List<Size>,
  records: List<u8>,
} where places.size == corner_count * place_size + padding, starts.size == tables.size + 1

fn place_size_for(zone_count: Size) -> PlaceSize {
  2 + (max(zone_count - 1, 1).bit_width() + 7) / 8
}

pub fn ListTree.pack(laid_out: Branches) -> ListTree {
  branches = laid_out.all
  corner_count = laid_out.corners.size
  Zoning { plans, shifts } = Zoning.of(branches)
  var starts: List<Size> = [0]
  for number, plan in plans { starts.push(starts[number] + plan.size) }

  var records = List.filled(starts[plans.size] + window_size, u8(0))
  parallel.parts(
    edit records[margin..],
    starts,
    (number, edit part) => plans[number].fill(edit part, branches),
  )

  place_size = place_size_for(plans.size)
  var places = List.filled(corner_count * place_size + padding, u8(0))
  var corners = laid_out.corners[..]
  for rank, branch in branches {
    for at, corner in corners[..branch.offsets.size] {
      place = shifts[rank] + branch.place(at)
      edit bytes = places.chunk(corner, place_size)
      bytes.store_le16(0, u16(place % max_bytes))
      for byte in 2..place_size { bytes[byte] = u8.wrap(place >> (8 * byte)) }
    }

    corners = corners[branch.offsets.size..]
  }

  tables = plans.map(plan => plan.ranks)
  ListTree {
    pharmacy_count: branches.size,
    corner_count,
    place_size,
    places,
    tables,
    starts,
    records,
  }
}

inline fn ListTree.place_of(self, corner: Size) -> Place {
  require corner < @corner_count

  Place(@places.load_le64(corner * @place_size) & ((u64(1) << (8 * @place_size)) - 1))
}

inline fn ListTree.zone_records(self, zone: Size) -> [u8] {
  @records[margin..][@starts[zone]..@starts[zone + 1]]
}

inline fn ListTree.record(self, place: Place) -> Record {
  Record.at(@zone_records(place / max_bytes), place) else panic("the tree was checked")
}

pub fn ListTree.size_in_bytes(self) -> Size { @places.size + @records.size }

// Returns the front of a corner's list, or none if it has a far link or too many.
//
// Each record is loaded so that its codes fall in their own lanes, and covers the lanes that its
// child keeps. A record with no parent links to itself and keeps none, so going on does no harm.
pub inline fn ListTree.front(self, corner: Size) -> Front? {
  require corner < @corner_count

  place = @place_of(corner)
  zone = place / max_bytes
  window = @records[@starts[zone]..@starts[zone] + window_size]
  headers = window[margin..]

  // A list's lanes begin `skip` bytes after where they would if its record kept 255.
  var offset = place % max_bytes, skip = Int(headers[offset + 2]) ^ 255
  size = Int(headers[offset + 2]) + headers[offset + 3]

  // The parents are often just before it.
  for line in 1..=3 { headers.prefetch(offset - 64 * line) }

  var codes = [u8(0); front_size]
  for k in 0..front_size { codes[k] = window[offset + skip + header_size + k] }
  for _ in 0..front_links {
    lanes = first_lanes[skip..]
    offset = headers.load_le16(offset)
    skip = Int(headers[offset + 2]) ^ 255
    for k in 0..front_size {
      codes[k] = (window[offset + skip + header_size + k] & lanes[k]) | (codes[k] & ~lanes[k])
    }
  }

  if skip == 255 { Front { zone, codes, size } } else { none }
}

// Returns the first pharmacy on a corner's list that passes a test.
pub inline fn ListTree.first_where(self, corner: Size, test: pure fn(Rank) -> Bool) -> Rank? {
  require corner < @corner_count
  claim if result is some(rank) { test(rank) }
  tested claim result == @list(corner).first_where(test)

  var first: Rank? = none
  @each_run(corner, (table, codes) => {
    invariant if first is some(rank) { test(rank) }

    if codes.find_where(code => test(table[code])) is some(at) { first = table[codes[at]] }
  })

  first
}

pub fn ListTree.list(self, corner: Size) -> List<Rank> {
  require corner < @corner_count

  var backward = List<Rank>()
  @each_run(corner, (table, codes) => {
    for code in reverse codes { backward.push(table[code]) }
  })

  backward.reverse()
  backward
}

// Visits the part of a corner's list that each record has, from the last part to the first.
inline fn ListTree.each_run(self, corner: Size, visit: fn([Rank], [u8])) {
  require corner < @corner_count

  var place = @place_of(corner), record = @record(place)
  visit(@tables[place / max_bytes], record.codes)
  while record.link is some(link) {
    decreases place

    place = link.parent
    kept = link.kept
    record = @record(place)
    visit(@tables[place / max_bytes], record.codes[..kept - record.kept()])
  }
}

// Writes a count of zones, each one's table and records, and then the corners' places.
pub fn ListTree.write(self, edit output: List<u8>) {
  saved.write_count(edit output, @tables.size)
  for zone, table in @tables {
    Column.of(table).write(edit output)
    saved.write_count(edit output, @zone_records(zone).size)
    output.extend(@zone_records(zone))
  }

  saved.write_count(edit output, @corner_count)
  output.extend(@places[..@places.size - padding])
}

pub fn ListTree.read(edit input: Cursor, pharmacy_count: Size) -> ListTree {
  claim terminates

  var tables = List<List<Rank>>(), starts: List<Size> = [0], zones = List<[u8]>()
  for zone in 0..saved.read_count(edit input) {
    table = Column.read(edit input)
    size = saved.read_count(edit input)
    if table.size > max_pharmacies or not table.is_below(pharmacy_count) or size > max_bytes {
      fail BadIndex.malformed
    }

    tables.push(table.list())
    zones.push(input.bytes(size))
    starts.push(starts[zone] + size)
  }

  var records = List.filled(starts[zones.size] + window_size, u8(0))
  for zone, bytes in zones {
    records[margin..][starts[zone]..starts[zone + 1]].copy_from(bytes)
  }

  corner_count = saved.read_count(edit input)
  place_size = place_size_for(tables.size)
  saved_places = input.bytes(corner_count * place_size)
  var places = List<u8>()
  places.reserve_exact(saved_places.size + padding)
  places.extend(saved_places)
  places.grow_by(padding, 0)

  tree = ListTree { pharmacy_count, corner_count, place_size, places, tables, starts, records }
  if not tree.is_sound() { fail BadIndex.malformed }
  tree
}

// Whether each zone is a run of records, and each corner and each link leads to one. A link leads
// backward, so reading has to end, and keeps at least one of its parent's own pharmacies.
fn ListTree.is_sound(self) -> Bool {
  var is_record = List.filled(bit_row.words_needed(@records.size), u64(0))
  for zone, table in @tables {
    records = @zone_records(zone)
    var offset = 0
    while offset < records.size {
      record = Record.at(records, zone * max_bytes + offset) else return false
      if record.codes.any(code => code >= table.size) { return false }
      if record.link is some(link) {
        if not @is_marked(is_record, link.parent) { return false }
        parent = @record(link.parent)
        if not 0 < link.kept - parent.kept() <= parent.codes.size { return false }
      }

      bit_row.add(edit is_record, @starts[zone] + offset)
      offset += record.size
    }
  }

  every corner in 0..@corner_count { @is_marked(is_record, @place_of(corner)) }
}

inline fn ListTree.is_marked(self, marks: [u64], place: Place) -> Bool {
  zone = place / max_bytes
  if zone >= @tables.size { return false }
  at = @starts[zone] + place % max_bytes
  at < @starts[zone + 1] and bit_row.has(marks, at)
}
