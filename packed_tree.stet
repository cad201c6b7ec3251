// The bytes of the tree of lists, which may not have been checked yet.
//
// The tree is cut into zones, whose records are described in zone.stet. Each corner has the place
// of its list's record.

part proofs/packed_tree

import cursor { Cursor }
import parallel
import ./bit_row
import ./branch { Branches }
import ./column
import ./growing_tree { Rank }
import ./saved { BadIndex }
import ./zone { Place, Record, header_size, max_bytes, max_pharmacies, max_zones }
import ./zoning { Zoning }

// How many bytes a place takes: two for the offset, and the rest for the zone.
type PlaceSize = Int where 3 <= it <= 7

// Spare bytes at the end let even the last place be read with one 64-bit load.
const padding = 8

// Spare bytes before and after the records let a lookup read this many codes at any offset.
pub const front_size = 16
pub const margin = 255
pub const window_size = margin + max_bytes + header_size + front_size

pub type PackedTree {
  pub readonly pharmacy_count: Size,
  pub readonly corner_count: Size,
  pub readonly place_size: PlaceSize,
  places: List<u8>,
  // Each zone's pharmacies.
  pub readonly tables: List<List<Rank>>,
  // Zone n's records run from starts[n] up to starts[n + 1], after the margin.
  pub readonly starts: List<Size>,
  pub readonly records: List<u8>,
}
  where places.size == corner_count * place_size + padding,
    starts.size == tables.size + 1,
    tables.size <= max_zones
  claim @starts[0] == 0 and @records.size == @starts[@tables.size] + window_size
  claim is_rising(@starts)
  claim has_margins(@records)
    and has_padding(@places)
    and @place_size == place_size_for(@tables.size)

spec fn is_rising(starts: [Size]) -> Bool {
  every b in 0..starts.size {
    every a in 0..b { starts[a] <= starts[b] }
  }
}

fn place_size_for(zone_count: Size) -> PlaceSize {
  require zone_count <= max_zones

  2 + (max(zone_count - 1, 1).bit_width() + 7) / 8
}

pub fn PackedTree.pack(laid_out: Branches) -> PackedTree {
  branches = laid_out.all
  corner_count = laid_out.corners.size
  Zoning { plans, shifts } = Zoning.of(branches)
  var starts: List<Size> = [0]
  for number, plan in plans { starts.push(starts[number] + plan.size) }

  var records = List.filled(starts[plans.size] + window_size, u8(0))
  parallel.parts(
    edit records[margin..],
    starts,
    (number, edit part) => plans[number].fill(edit part, branches),
  )

  place_size = place_size_for(plans.size)
  var places = List.filled(corner_count * place_size + padding, u8(0))
  var corners = laid_out.corners[..]
  for rank, branch in branches {
    invariant places.size == corner_count * place_size + padding and has_padding(places)

    for at, corner in corners[..branch.offsets.size] {
      invariant places.size == corner_count * place_size + padding and has_padding(places)

      store_place(edit places, place_size, corner, shifts[rank] + branch.place(at))
    }

    corners = corners[branch.offsets.size..]
  }

  tables = plans.map(plan => plan.ranks)
  PackedTree {
    pharmacy_count: branches.size,
    corner_count,
    place_size,
    places,
    tables,
    starts,
    records,
  }
}

inline fn store_place(edit places: [u8], place_size: PlaceSize, corner: Size, place: Place) {
  require (corner + 1) * place_size + padding <= places.size
  claim if has_padding(old places) { has_padding(places) }

  edit bytes = places.chunk(corner, place_size)
  bytes.store_le16(0, u16(place % max_bytes))
  for byte in 2..place_size { bytes[byte] = u8.wrap(place >> (8 * byte)) }
}

pub inline fn PackedTree.place_of(self, corner: Size) -> Place {
  require corner < @corner_count

  Place(@places.load_le64(corner * @place_size) & ((u64(1) << (8 * @place_size)) - 1))
}

pub inline fn PackedTree.zone_records(self, zone: Size) -> [u8] {
  require zone < @tables.size

  @records[margin..][@starts[zone]..@starts[zone + 1]]
}

pub inline fn PackedTree.record(self, place: Place) -> Record {
  proved require @has_list(place)
  claim result.kept() == @kept(place) and result.codes.size == @added(place)
  claim (result.link is none) == (@kept(place) == 0)
  claim if result.link is some(link) { link.parent == @parent(place) }
  claim every at, code in result.codes { code == @code(place, at) }

  Record.at(@zone_records(place / max_bytes), place) else panic("the tree was checked")
}

pub fn PackedTree.size_in_bytes(self) -> Size { @places.size + @records.size }

// Writes a count of zones, each one's table and records, and then the corners' places.
pub fn PackedTree.write(self, edit output: List<u8>) {
  proved require @has_tables()
  claim output == old output + @saved_bytes()

  saved.write_count(edit output, @tables.size)
  for zone, table in @tables {
    invariant output == old output + saved.count_bytes(@tables.size) + @zones_bytes(0, zone)

    column.write_list(edit output, table)
    saved.write_count(edit output, @zone_records(zone).size)
    output.extend(@zone_records(zone))
    proof @zones_grow(0, zone)
  }

  saved.write_count(edit output, @corner_count)
  output.extend(@places[..@places.size - padding])
}

pub fn PackedTree.read(edit input: Cursor, pharmacy_count: Size) -> PackedTree {
  claim never panics
  claim terminates
  claim if succeeds { result.pharmacy_count == pharmacy_count }
  claim every tree: PackedTree {
    if tree.is_saved_as(old input.rest, pharmacy_count) {
      succeeds and result == tree and input.rest.is_empty()
    }
  }

  zone_count = saved.read_count(edit input)
  if zone_count > max_zones { fail BadIndex.malformed }
  var tables = List<List<Rank>>(), starts: List<Size> = [0], zones = List<[u8]>()
  for zone in 0..zone_count {
    invariant tables.size == zone and zones.size == zone and starts.size == zone + 1
    invariant starts[0] == 0 and is_rising(starts) and starts[zone] <= zone * max_bytes
    invariant every at, bytes in zones { starts[at + 1] == starts[at] + bytes.size }
    invariant every tree: PackedTree {
      if tree.is_saved_as(old input.rest, pharmacy_count) {
        zone_count == tree.tables.size
          and tables == tree.tables[..zone]
          and starts == tree.starts[..zone + 1]
          and (every at, bytes in zones { bytes == tree.zone_bytes(at) })
          and input.rest == tree.zones_bytes(zone, zone_count) + tree.places_bytes()
      }
    }

    (table, bytes) = read_zone(edit input, proof_only(zone))
    if bytes.size > max_bytes { fail BadIndex.malformed }
    tables.push(table)
    zones.push(bytes)
    starts.push(starts[zone] + bytes.size)
  }

  records = join_zones(zones, starts)
  place_size = place_size_for(tables.size)
  (corner_count, places) = read_places(edit input, place_size)
  loaded = PackedTree { pharmacy_count, corner_count, place_size, places, tables, starts, records }
  prove every tree: PackedTree {
    if tree.is_saved_as(old input.rest, pharmacy_count) { loaded.records == tree.records }
  } by {
    loaded.has_records_of(tree, zone_count)
  }

  loaded
}

fn read_zone(edit input: Cursor, zone: ProofOnly<Int>) -> (List<Rank>, [u8]) {
  claim every tree: PackedTree {
    if tree.has_tables()
        and 0 <= zone < tree.tables.size
        and old input.rest == tree.zones_bytes(zone, tree.tables.size) + tree.places_bytes() {
      succeeds
        and result.0 == tree.tables[zone]
        and result.1 == tree.zone_bytes(zone)
        and input.rest == tree.zones_bytes(zone + 1, tree.tables.size) + tree.places_bytes()
    }
  }

  table = column.read_list(edit input)
  prove every tree: PackedTree {
    if tree.has_tables()
        and 0 <= zone < tree.tables.size
        and old input.rest == tree.zones_bytes(zone, tree.tables.size) + tree.places_bytes() {
      table == tree.tables[zone]
        and input.rest
          == saved.count_bytes(tree.zone_bytes(zone).size)
            + tree.zone_bytes(zone)
            + tree.zones_bytes(zone + 1, tree.tables.size)
            + tree.places_bytes()
    }
  }

  size = saved.read_count(edit input)
  (table, input.bytes(size))
}

// Returns the zones' records, one after another, between the margins.
fn join_zones(zones: [[u8]], starts: [Size]) -> List<u8> {
  proved require starts.size == zones.size + 1
    and is_rising(starts)
    and starts[zones.size] <= max_zones * max_bytes
  proved require every at, bytes in zones { starts[at + 1] == starts[at] + bytes.size }
  claim result.size == starts[zones.size] + window_size and has_margins(result)
  claim every at, bytes in zones {
    result[margin + starts[at]..margin + starts[at + 1]] == bytes
  }

  var records = List.filled(starts[zones.size] + window_size, u8(0))
  for zone, bytes in zones {
    invariant records.size == starts[zones.size] + window_size and has_margins(records)
    invariant every at in 0..zone {
      records[margin + starts[at]..margin + starts[at + 1]] == zones[at]
    }

    records[margin + starts[zone]..margin + starts[zone + 1]].copy_from(bytes)
  }

  records
}

// Returns the count of corners, and their places.
fn read_places(edit input: Cursor, place_size: PlaceSize) -> (Size, List<u8>) {
  claim if succeeds {
    result.1.size == result.0 * place_size + padding and has_padding(result.1)
  }

  claim every tree: PackedTree {
    if tree.place_size == place_size and old input.rest == tree.places_bytes() {
      succeeds
        and result.0 == tree.corner_count
        and result.1 == tree.places
        and input.rest.is_empty()
    }
  }

  corner_count = saved.read_count(edit input)
  saved_places = input.bytes(corner_count * place_size)
  var places = List<u8>()
  places.reserve_exact(saved_places.size + padding)
  places.extend(saved_places)
  places.grow_by(padding, 0)
  (corner_count, places)
}

// Whether each zone is a run of records, and each corner and each link leads to one.
pub fn PackedTree.is_sound(self) -> Bool {
  claim never panics
  claim terminates
  claim if result { @has_tables() and @has_lists() }

  var is_record = List.filled(bit_row.words_needed(@records.size), u64(0))
  for zone, table in @tables {
    invariant @marks_lists(is_record)

    records = @zone_records(zone)
    if table.size > max_pharmacies or records.size > max_bytes { return false }
    if table.any(rank => rank >= @pharmacy_count) { return false }
    var offset = 0
    while offset < records.size {
      invariant @marks_lists(is_record)
      decreases records.size - offset

      place = zone * max_bytes + offset
      record = Record.at(records, place) else return false
      if record.codes.any(code => code >= table.size) { return false }
      if record.link is some(link) {
        if not @is_marked(is_record, link.parent) { return false }
        parent = @record(link.parent)
        if not 0 < link.kept - parent.kept() <= parent.codes.size { return false }
      }

      prove @has_list(place)
      bit_row.add(edit is_record, @starts[zone] + offset)
      offset += record.size
    }
  }

  every corner in 0..@corner_count { @is_marked(is_record, @place_of(corner)) }
}

inline fn PackedTree.is_marked(self, marks: [u64], place: Place) -> Bool {
  zone = place / max_bytes
  if zone >= @tables.size { return false }
  at = @starts[zone] + place % max_bytes
  at < @starts[zone + 1] and bit_row.has(marks, at)
}
