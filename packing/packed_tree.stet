// The bytes of the tree of lists, which may not have been checked yet.
//
// The tree is cut into zones, whose records are described in zone.stet. Each corner has the place
// of its list's record.

part proofs/packed_tree

import cursor { Cursor }
import parallel
import ../common/bit_row
import ../common/buckets
import ../common/column { is_padded, padding }
import ../common/numbering { Rank, TooLarge }
import ../saved { BadIndex }
import ./branch { Branch, Branches, Groups }
import ./zone { Atlas, Place, Record, header_size, max_bytes, max_pharmacies, max_zones }
import ./zoning { Zoning }

// How many bytes a place takes: two for the offset, and the rest for the zone.
type PlaceSize = Int where 3 <= it <= 7

// Spare bytes before and after the records let a lookup read this many codes at any offset.
pub const front_size = 16
pub const margin = 255
pub const window_size = margin + max_bytes + header_size + front_size

pub type PackedTree {
  pub readonly pharmacy_count: Size,
  pub readonly corner_count: Size,
  pub readonly place_size: PlaceSize,
  places: List<u8>,
  // Each zone's pharmacies.
  pub readonly tables: List<List<Rank>>,
  // Zone n's records run from starts[n] up to starts[n + 1], after the margin.
  pub readonly starts: List<Size>,
  pub readonly records: List<u8>,
}
  where places.size == corner_count * place_size + padding,
    starts.size == tables.size + 1,
    tables.size <= max_zones
  claim @starts[0] == 0 and @records.size == @starts[@tables.size] + window_size
  claim is_rising(@starts)
  claim has_margins(@records) and is_padded(@places) and @place_size == place_size_for(@tables.size)

spec fn is_rising(starts: [Size]) -> Bool {
  every b in 0..starts.size {
    every a in 0..b { starts[a] <= starts[b] }
  }
}

fn place_size_for(zone_count: Size) -> PlaceSize {
  require zone_count <= max_zones
  claim zone_count <= 1 << (8 * result - 16)

  2 + (max(zone_count - 1, 1).bit_width() + 7) / 8
}

pub fn PackedTree.pack(laid_out: Branches) -> PackedTree fails TooLarge {
  proved require laid_out.are_valid()
  claim never panics
  claim terminates
  claim if succeeds {
    result.pharmacy_count == laid_out.all.size and result.has(laid_out.lists)
  }

  claim if succeeds { result.is_sound() }

  branches = laid_out.all
  planned = Zoning.of(branches)
  (starts, records) = fill_zones(planned, branches)
  place_size = place_size_for(planned.plans.size)
  tree = PackedTree {
    pharmacy_count: branches.size,
    corner_count: laid_out.groups.corners.size,
    place_size,
    places: place_corners(laid_out, planned, place_size),
    tables: planned.plans.map(plan => plan.ranks),
    starts,
    records,
  }

  prove tree.follows(planned.atlas)
  prove every corner, list in laid_out.lists {
    tree.has_list(tree.place_of(corner)) and tree.list_at(tree.place_of(corner)) == list
  } by {
    tree.reads_list(planned.atlas, tree.place_of(corner), list)
  }

  tree
}

// Returns where each zone starts, and the records of them all.
fn fill_zones(planned: Zoning, branches: [Branch]) -> (List<Size>, List<u8>) {
  proved require planned.is_finished(branches)
  claim result.0.size == planned.plans.size + 1 and result.0[0] == 0 and is_rising(result.0)
  claim result.1.size == result.0[planned.plans.size] + window_size and has_margins(result.1)
  claim every number, plan in planned.plans {
    zone.is_zone(
      result.1[margin + result.0[number]..margin + result.0[number + 1]],
      plan.ranks,
      planned.atlas[number],
    )
  }

  plans = planned.plans
  var starts: List<Size> = [0]
  for number, plan in plans {
    invariant starts.size == number + 1
      and starts[0] == 0
      and is_rising(starts)
      and starts[number] <= number * max_bytes
    invariant every done in 0..number { starts[done + 1] == starts[done] + plans[done].size }

    starts.push(starts[number] + plan.size)
  }

  var records = List.filled(starts[plans.size] + window_size, u8(0))
  edit zones = records[margin..]
  parallel.parts(edit zones, starts, (number, edit part) => {
    invariant every done in 0..number {
      zone.is_zone(zones[starts[done]..starts[done + 1]], plans[done].ranks, planned.atlas[done])
    }

    plans[number].fill(edit part, branches, planned.listings(number))
  })

  (starts, records)
}

fn place_corners(laid_out: Branches, planned: Zoning, place_size: PlaceSize) -> List<u8> {
  proved require laid_out.are_valid()
    and planned.is_finished(laid_out.all)
    and planned.plans.size <= 1 << (8 * place_size - 16)
  proved require every rank in 0..laid_out.all.size { planned.has_branch(laid_out.all, rank) }
  claim result.size == laid_out.lists.size * place_size + padding and is_padded(result)
  claim every corner, list in laid_out.lists {
    zone.has_list(planned.atlas, place_in(result, place_size, corner), list)
  }

  Groups { corners, starts } = laid_out.groups
  spec (lists, firsts) = (laid_out.lists, laid_out.firsts)
  var places = List.filled(corners.size * place_size + padding, u8(0))
  for rank, branch in laid_out.all {
    invariant every corner, list in lists {
      place = place_in(places, place_size, corner)
      if firsts[corner] < rank {
        zone.has_list(planned.atlas, place, list)
      } else {
        firsts[corner] < laid_out.all.size or place == 0
      }
    }

    prove branch.has_group(laid_out.groups, rank, lists) and planned.has_branch(laid_out.all, rank)
    for at in 0..branch.offsets.size {
      invariant every corner, list in lists {
        place = place_in(places, place_size, corner)
        if firsts[corner] < rank
            or (firsts[corner] == rank and buckets.position(firsts, corner) < starts[rank] + at) {
          zone.has_list(planned.atlas, place, list)
        } else {
          firsts[corner] < laid_out.all.size or place == 0
        }
      }

      corner = corners[starts[rank] + at]
      prove firsts.get(corner) == rank and branch.has(at, lists[corner])
      store_place(edit places, place_size, corner, planned.shifts[rank] + branch.place(at))
    }
  }

  places
}

inline fn store_place(edit places: [u8], place_size: PlaceSize, corner: Size, place: Place) {
  require (corner + 1) * place_size + padding <= places.size
  proved require place < 1 << (8 * place_size)
  claim if is_padded(old places) { is_padded(places) }
  claim every each: Size {
    place_in(places, place_size, each)
      == if each == corner { place } else { place_in(old places, place_size, each) }
  } by {
    cases place_size
  }

  edit bytes = places.chunk(corner, place_size)
  bytes.store_le16(0, u16(place % max_bytes))
  for byte in 2..place_size {
    invariant bytes.load_le16(0) == place % max_bytes
      and every done in 2..byte { bytes[done] == u8.wrap(place >> (8 * done)) }

    bytes[byte] = u8.wrap(place >> (8 * byte))
  }
}

pub inline fn PackedTree.place_of(self, corner: Size) -> Place {
  require corner < @corner_count
  claim result == place_in(@places, @place_size, corner) by { cases @place_size }

  Place(@places.load_le64(corner * @place_size) & ((u64(1) << (8 * @place_size)) - 1))
}

pub inline fn PackedTree.zone_records(self, zone: Size) -> [u8] {
  require zone < @tables.size

  @records[margin..][@starts[zone]..@starts[zone + 1]]
}

pub inline fn PackedTree.record(self, place: Place) -> Record {
  proved require @has_list(place)
  claim result.kept() == @kept(place) and result.codes.size == @added(place)
  claim (result.link is none) == (@kept(place) == 0)
  claim if result.link is some(link) { link.parent == @parent(place) }
  claim every at, code in result.codes { code == @code(place, at) }

  Record.at(@zone_records(place / max_bytes), place) else panic("the tree was checked")
}

pub fn PackedTree.size_in_bytes(self) -> Size { @places.size + @records.size }

// Writes a count of zones, each one's table and records, and then the corners' places.
pub fn PackedTree.write(self, edit output: List<u8>) {
  proved require @has_tables()
  claim output == old output + @saved_bytes()

  saved.write_count(edit output, @tables.size)
  for zone, table in @tables {
    invariant output == old output + saved.count_bytes(@tables.size) + @zones_bytes(0, zone)

    column.write_list(edit output, table)
    saved.write_count(edit output, @zone_records(zone).size)
    output.extend(@zone_records(zone))
    proof @zones_grow(0, zone)
  }

  saved.write_count(edit output, @corner_count)
  output.extend(@places[..@places.size - padding])
}

pub fn PackedTree.read(edit input: Cursor, pharmacy_count: Size) -> PackedTree {
  claim never panics
  claim terminates
  claim if succeeds { result.pharmacy_count == pharmacy_count }
  claim every tree: PackedTree {
    if tree.is_saved_as(old input.rest, pharmacy_count) {
      succeeds and result == tree and input.rest.is_empty()
    }
  }

  zone_count = saved.read_count(edit input)
  if zone_count > max_zones { fail BadIndex.malformed }
  var tables = List<List<Rank>>(), starts: List<Size> = [0], zones = List<[u8]>()
  for zone in 0..zone_count {
    invariant tables.size == zone and zones.size == zone and starts.size == zone + 1
    invariant starts[0] == 0 and is_rising(starts) and starts[zone] <= zone * max_bytes
    invariant every at, bytes in zones { starts[at + 1] == starts[at] + bytes.size }
    invariant every tree: PackedTree {
      if tree.is_saved_as(old input.rest, pharmacy_count) {
        zone_count == tree.tables.size
          and tables == tree.tables[..zone]
          and starts == tree.starts[..zone + 1]
          and (every at, bytes in zones { bytes == tree.zone_bytes(at) })
          and input.rest == tree.zones_bytes(zone, zone_count) + tree.places_bytes()
      }
    }

    (table, bytes) = read_zone(edit input, proof_only(zone))
    if bytes.size > max_bytes { fail BadIndex.malformed }
    tables.push(table)
    zones.push(bytes)
    starts.push(starts[zone] + bytes.size)
  }

  records = join_zones(zones, starts)
  place_size = place_size_for(tables.size)
  (corner_count, places) = read_places(edit input, place_size)
  loaded = PackedTree { pharmacy_count, corner_count, place_size, places, tables, starts, records }
  prove every tree: PackedTree {
    if tree.is_saved_as(old input.rest, pharmacy_count) { loaded.records == tree.records }
  } by {
    loaded.has_records_of(tree, zone_count)
  }

  loaded
}

fn read_zone(edit input: Cursor, zone: ProofOnly<Int>) -> (List<Rank>, [u8]) {
  claim every tree: PackedTree {
    if tree.has_tables()
        and 0 <= zone < tree.tables.size
        and old input.rest == tree.zones_bytes(zone, tree.tables.size) + tree.places_bytes() {
      succeeds
        and result.0 == tree.tables[zone]
        and result.1 == tree.zone_bytes(zone)
        and input.rest == tree.zones_bytes(zone + 1, tree.tables.size) + tree.places_bytes()
    }
  }

  table = column.read_list(edit input)
  prove every tree: PackedTree {
    if tree.has_tables()
        and 0 <= zone < tree.tables.size
        and old input.rest == tree.zones_bytes(zone, tree.tables.size) + tree.places_bytes() {
      table == tree.tables[zone]
        and input.rest
          == saved.count_bytes(tree.zone_bytes(zone).size)
            + tree.zone_bytes(zone)
            + tree.zones_bytes(zone + 1, tree.tables.size)
            + tree.places_bytes()
    }
  }

  size = saved.read_count(edit input)
  (table, input.bytes(size))
}

// Returns the zones' records, one after another, between the margins.
fn join_zones(zones: [[u8]], starts: [Size]) -> List<u8> {
  proved require starts.size == zones.size + 1
    and is_rising(starts)
    and starts[zones.size] <= max_zones * max_bytes
  proved require every at, bytes in zones { starts[at + 1] == starts[at] + bytes.size }
  claim result.size == starts[zones.size] + window_size and has_margins(result)
  claim every at, bytes in zones {
    result[margin + starts[at]..margin + starts[at + 1]] == bytes
  }

  var records = List.filled(starts[zones.size] + window_size, u8(0))
  for zone, bytes in zones {
    records[margin + starts[zone]..margin + starts[zone + 1]].copy_from(bytes)
  }

  records
}

// Returns the count of corners, and their places.
fn read_places(edit input: Cursor, place_size: PlaceSize) -> (Size, List<u8>) {
  claim if succeeds {
    result.1.size == result.0 * place_size + padding and is_padded(result.1)
  }

  claim every tree: PackedTree {
    if tree.place_size == place_size and old input.rest == tree.places_bytes() {
      succeeds
        and result.0 == tree.corner_count
        and result.1 == tree.places
        and input.rest.is_empty()
    }
  }

  corner_count = saved.read_count(edit input)
  saved_places = input.bytes(corner_count * place_size)
  var places = List<u8>()
  places.reserve_exact(saved_places.size + padding)
  places.extend(saved_places)
  places.grow_by(padding, 0)
  (corner_count, places)
}

// Whether each zone is a run of records, and each corner and each link leads to one.
pub fn PackedTree.is_sound(self) -> Bool {
  claim never panics
  claim terminates
  claim if result { @has_tables() and @has_lists() }
  claim every atlas: Atlas {
    if @is_made_from(atlas) { result }
  }

  var is_record = List.filled(bit_row.words_needed(@records.size), u64(0))
  for zone, table in @tables {
    invariant @marks_lists(is_record)
    invariant every atlas: Atlas {
      if @is_made_from(atlas) { @marks_all(is_record, atlas, zone * max_bytes) }
    }

    records = @zone_records(zone)
    if table.size > max_pharmacies or records.size > max_bytes { return false }
    if table.any(rank => rank >= @pharmacy_count) { return false }
    var offset = 0
    while offset < records.size {
      invariant @marks_lists(is_record)
      invariant every atlas: Atlas {
        if @is_made_from(atlas) {
          @marks_all(is_record, atlas, zone * max_bytes + offset)
            and (offset == records.size
              or (offset < records.size and atlas[zone][offset] is not none))
        }
      }

      decreases records.size - offset

      place = zone * max_bytes + offset
      prove every atlas: Atlas {
        if @is_made_from(atlas) { @passes_check(atlas, place) }
      } by {
        if @is_made_from(atlas) { @is_checked(atlas, place) }
      }

      record = Record.at(records, place) else return false
      if record.codes.any(code => code >= table.size) { return false }
      if record.link is some(link) {
        if not @is_marked(is_record, link.parent) { return false }
        parent = @record(link.parent)
        if not 0 < link.kept - parent.kept() <= parent.codes.size { return false }
      }

      prove @has_list(place)
      bit_row.add(edit is_record, @starts[zone] + offset)
      offset += record.size
    }
  }

  every corner in 0..@corner_count { @is_marked(is_record, @place_of(corner)) }
}

inline fn PackedTree.is_marked(self, marks: [u64], place: Place) -> Bool {
  zone = place / max_bytes
  if zone >= @tables.size { return false }
  at = @starts[zone] + place % max_bytes
  at < @starts[zone + 1] and bit_row.has(marks, at)
}
