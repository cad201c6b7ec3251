// What a packed tree's bytes mean, and when they're sound.

part of packed_tree

// No zone is too large, or has a pharmacy that doesn't exist.
pub spec fn PackedTree.has_tables(self) -> Bool {
  every zone, table in @tables {
    table.size <= max_pharmacies
      and @starts[zone + 1] - @starts[zone] <= max_bytes
      and every rank in table { rank < @pharmacy_count }
  }
}

pub spec fn PackedTree.has_lists(self) -> Bool {
  every corner in 0..@corner_count { @has_list(@place_of(corner)) }
}

// Whether a list can be read from a place. Its link has to lead backward, so that reading ends, and
// to keep at least one of its parent's own pharmacies.
pub spec fn PackedTree.has_list(self, place: Int) -> Bool {
  decreases place

  if not @has_record(place) { return false }
  parent = @parent(place)
  if parent == place { return true }
  0 <= parent < place and @has_list(parent) and @kept(parent) < @kept(place) <= @length(parent)
}

pub spec fn PackedTree.has_record(self, place: Int) -> Bool {
  @record_at(place) is not none
    and every at in 0..@added(place) { @code(place, at) < @tables[place / max_bytes].size }
}

// The byte that's `at` after a place.
pub spec fn PackedTree.byte(self, place: Int, at: Int) -> u8 {
  @records.get(margin + (@starts.get(place / max_bytes) else 0) + place % max_bytes + at) else 0
}

pub spec fn PackedTree.added(self, place: Int) -> Int { @byte(place, 3) }

pub spec fn PackedTree.code(self, place: Int, at: Int) -> u8 { @byte(place, header_size + at) }

spec fn PackedTree.record_at(self, place: Int) -> Record? {
  if not 0 <= place < @tables.size * max_bytes { return none }
  start = margin + @starts[place / max_bytes]
  end = margin + @starts[place / max_bytes + 1]
  if start <= end <= @records.size <= 1 << 48 {
    Record.at(@records[start..end], place)
  } else {
    none
  }
}

// A record with no parent counts as its own.
pub spec fn PackedTree.parent(self, place: Int) -> Int {
  @record_at(place)?.link?.parent else place
}

pub spec fn PackedTree.kept(self, place: Int) -> Int { @record_at(place)?.link?.kept else 0 }

pub spec fn PackedTree.length(self, place: Int) -> Int { @kept(place) + @added(place) }

// The pharmacy at a position in the list.
pub spec fn PackedTree.rank_at(self, place: Int, at: Int) -> Rank {
  decreases place
  claim if @has_tables() and @has_list(place) and 0 <= at < @length(place) {
    result < @pharmacy_count
  }

  if at < @kept(place) and 0 <= @parent(place) < place { return @rank_at(@parent(place), at) }
  table = @tables.get(place / max_bytes) else return 0
  table.get(@code(place, at - @kept(place))) else 0
}

pub spec fn PackedTree.list_at(self, place: Int) -> [Rank] {
  claim result.size == @length(place)
  claim every at, rank in result { rank == @rank_at(place, at) }

  range_list(0, @length(place)).map(at => @rank_at(place, at))
}

spec fn PackedTree.marks_lists(self, marks: [u64]) -> Bool {
  marks.size * 64 >= @records.size and every place: Place {
    if @is_marked(marks, place) { @has_list(place) }
  }
}

// The offset that a record's header has for its parent.
pub spec fn PackedTree.parent_offset(self, place: Int) -> Int {
  @byte(place, 0) + 256 * @byte(place, 1)
}

pub spec fn PackedTree.is_far(self, place: Int) -> Bool {
  @parent_offset(place) == place % max_bytes and @byte(place, 2) == 255
}

// Unless a record is far, its header has all of its link.
pub proof fn PackedTree.header_is(self, place: Int) {
  require @has_list(place)
  claim 0 <= place / max_bytes < @tables.size and place >= 0
  claim if not @is_far(place) {
    @kept(place) == @byte(place, 2)
      and @parent(place) == place - place % max_bytes + @parent_offset(place)
  }
}

// What a lane holds if a record is loaded so that its codes fall at their positions in its list.
pub spec fn PackedTree.lane(self, place: Int, k: Int) -> u8 { @code(place, k - @byte(place, 2)) }

// Whether `codes` begins as the list at `place` does, apart from what the record at `reached` keeps
// of it. Nothing is known once a far record is reached.
pub spec fn PackedTree.has_lanes(self, place: Int, reached: Int, codes: [u8; front_size]) -> Bool {
  table = @tables.get(place / max_bytes) else return false
  if not @has_list(reached) or reached / max_bytes != place / max_bytes { return false }
  if @is_far(reached) { return true }
  not @is_far(place) and every k in 0..min(front_size, @length(place)) {
    if k < @kept(reached) {
      @rank_at(reached, k) == @rank_at(place, k)
    } else {
      codes[k] < table.size and table[codes[k]] == @rank_at(place, k)
    }
  }
}

pub proof fn PackedTree.first_lanes_are(self, place: Int, codes: [u8; front_size]) {
  require @has_list(place), every k in 0..front_size { codes[k] == @lane(place, k) }
  claim @has_lanes(place, place, codes)
}

pub proof fn PackedTree.next_lanes_are(
  self,
  place: Int,
  child: Int,
  earlier: [u8; front_size],
  codes: [u8; front_size],
) {
  spec parent = child - child % max_bytes + @parent_offset(child)

  require @has_lanes(place, child, earlier)
  require every k in 0..front_size {
    codes[k] == if k < @byte(child, 2) { @lane(parent, k) } else { earlier[k] }
  }

  claim @has_lanes(place, parent, codes)

  @header_is(child)
  @header_is(parent)
}

spec fn has_margins(records: [u8]) -> Bool {
  every at, byte in records {
    byte == 0 or margin <= at < margin + records.size - window_size
  }
}

pub spec fn PackedTree.saved_bytes(self) -> [u8] {
  saved.count_bytes(@tables.size) + @zones_bytes(0, @tables.size) + @places_bytes()
}

pub spec fn PackedTree.is_saved_as(self, bytes: [u8], pharmacy_count: Size) -> Bool {
  @has_tables() and @pharmacy_count == pharmacy_count and bytes == @saved_bytes()
}

spec fn PackedTree.zone_bytes(self, zone: Int) -> [u8] {
  if not 0 <= zone < @tables.size { return [] }
  @records[margin + @starts[zone]..margin + @starts[zone + 1]]
}

spec fn PackedTree.zones_bytes(self, first: Int, end: Int) -> [u8] {
  decreases end - first

  if not 0 <= first < end <= @tables.size { return [] }
  @saved_zone(first) + @zones_bytes(first + 1, end)
}

spec fn PackedTree.saved_zone(self, zone: Int) -> [u8] {
  column.list_bytes(@tables.get(zone) else [])
    + saved.count_bytes(@zone_bytes(zone).size)
    + @zone_bytes(zone)
}

spec fn PackedTree.places_bytes(self) -> [u8] {
  saved.count_bytes(@corner_count) + @places[..@places.size - padding]
}

proof fn PackedTree.zones_grow(self, first: Int, end: Int) {
  require 0 <= first <= end < @tables.size
  claim @zones_bytes(first, end + 1) == @zones_bytes(first, end) + @saved_zone(end)
  decreases end - first

  if first < end { @zones_grow(first + 1, end) }
}

proof fn PackedTree.has_records_of(self, other: PackedTree, zone_count: Int) {
  require @starts == other.starts, 0 <= zone_count <= @tables.size
  require every zone in 0..zone_count { @zone_bytes(zone) == other.zone_bytes(zone) }
  claim every at in 0..margin + @starts[zone_count] { @records[at] == other.records[at] }
  decreases zone_count

  if zone_count > 0 { @has_records_of(other, zone_count - 1) }
}

// The number that a corner's bytes hold, lowest first.
spec fn place_in(places: [u8], place_size: PlaceSize, corner: Int) -> Int {
  at = corner * place_size
  if not 0 <= at <= places.size - padding - place_size { return 0 }
  places[at]
    + (places[at + 1] << 8)
    + (places[at + 2] << 16)
    + (if place_size > 3 { places[at + 3] << 24 } else { 0 })
    + (if place_size > 4 { places[at + 4] << 32 } else { 0 })
    + (if place_size > 5 { places[at + 5] << 40 } else { 0 })
    + if place_size > 6 { places[at + 6] << 48 } else { 0 }
}

// Whether each corner has this list.
pub spec fn PackedTree.has(self, lists: [List<Rank>]) -> Bool {
  @corner_count == lists.size
    and every corner, list in lists { @list_at(@place_of(corner)) == list }
}

// Whether the zones have just the records of an atlas.
spec fn PackedTree.follows(self, atlas: Atlas) -> Bool {
  @has_tables()
    and atlas.size == @tables.size
    and zone.is_linked(atlas)
    and every number, table in @tables { zone.is_zone(@zone_bytes(number), table, atlas[number]) }
}

proof fn PackedTree.reads_record(self, atlas: Atlas, place: Int, listing: zone.Listing) {
  require @follows(atlas), zone.listing_at(atlas, place) == listing
  claim @has_record(place) and @parent(place) == place - listing.shape.back
  claim @record_at(place)?.size == listing.shape.size()
  claim @kept(place) == listing.shape.kept and @length(place) == listing.list.size
  claim (listing.shape.kept == 0) == (listing.shape.back == 0)
  claim every at in listing.shape.kept..listing.list.size {
    @rank_at(place, at) == listing.list[at]
  }

  (number, offset) = (place / max_bytes, place % max_bytes)
  records = @zone_bytes(number)
  prove zone.has_record(records, 0, offset, @tables[number], listing)
    and zone.has_parent(atlas, place, listing)
  zone.reads_shape(records, place, listing.shape)
  prove every at in 0..listing.shape.size() { @byte(place, at) == records[offset + at] }
}

proof fn PackedTree.reads_list(self, atlas: Atlas, place: Int, list: [Rank]) {
  require @follows(atlas), zone.has_list(atlas, place, list)
  claim @has_list(place) and @list_at(place) == list
  decreases place

  if zone.listing_at(atlas, place) is some(listing) {
    @reads_record(atlas, place, listing)
    prove zone.has_parent(atlas, place, listing)
    parent = place - listing.shape.back
    if listing.shape.kept > 0 and zone.listing_at(atlas, parent) is some(earlier) {
      @reads_record(atlas, parent, earlier)
      @reads_list(atlas, parent, earlier.list)
    }
  }
}

spec fn PackedTree.is_made_from(self, atlas: Atlas) -> Bool {
  @follows(atlas)
    and every corner in 0..@corner_count { zone.listing_at(atlas, @place_of(corner)) is not none }
}

// Whether all of an atlas's records before the place `end` are marked.
spec fn PackedTree.marks_all(self, marks: [u64], atlas: Atlas, end: Int) -> Bool {
  marks.size * 64 >= @records.size and every place: Place {
    if place < end and zone.listing_at(atlas, place) is not none { @is_marked(marks, place) }
  }
}

// What `is_sound` needs to know of one record.
spec fn PackedTree.passes_check(self, atlas: Atlas, place: Int) -> Bool {
  zone.listing_at(atlas, place) is some(listing)
    and @has_list(place)
    and @record_at(place)?.size == listing.shape.size()
    and zone.listing_at(atlas, @parent(place)) is not none
}

proof fn PackedTree.is_checked(self, atlas: Atlas, place: Int) {
  require @follows(atlas), zone.listing_at(atlas, place) is not none
  claim @passes_check(atlas, place)

  if zone.listing_at(atlas, place) is some(listing) {
    @reads_record(atlas, place, listing)
    @reads_list(atlas, place, listing.list)
  }
}
