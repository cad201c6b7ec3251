// What the records of a zone stand for, while a tree is being packed.

part of zone

// All that a record says but its codes. Its parent is `back` places before it.
pub spec data Shape { back: Int, kept: Int, added: Int, is_far: Bool }

pub spec fn Shape.of(place: Int, link: Link?, added: Int) -> Shape {
  back = place - (link?.parent else place)
  kept = link?.kept else 0
  Shape { back, kept, added, is_far: back > place % max_bytes or kept > 255 }
}

pub spec fn Shape.size(self) -> Int {
  header_size + @added + if @is_far { far_link_size } else { 0 }
}

// A record, and the whole list that it stands for.
pub spec data Listing { shape: Shape, list: List<Rank> }

// The record of the empty list.
pub spec fn nothing() -> Listing {
  Listing { shape: Shape { back: 0, kept: 0, added: 0, is_far: false }, list: [] }
}

// For each byte of a zone, the record that begins there.
pub type Listings = List<Listing?>

// Whether the record at an offset has this shape, if these bytes are `shift` into their zone.
pub spec fn has_shape(bytes: [u8], shift: Int, offset: Int, shape: Shape) -> Bool {
  far = offset + header_size + shape.added
  parent = shift + offset - shape.back
  0 <= offset <= bytes.size - shape.size()
    and 0 <= shape.added
    and bytes[offset + 3] == shape.added
    and (shape.kept == 0) == (shape.back == 0)
    and shape.back >= 0
    and if shape.is_far {
      shape.kept > 0
        and bytes.load_le16(offset) == shift + offset
        and bytes[offset + 2] == far_mark
        and bytes.load_le16(far) - bytes.load_le32(far + 2) * max_bytes == parent
        and bytes.load_le32(far + 6) == shape.kept
    } else {
      bytes.load_le16(offset) == parent and bytes[offset + 2] == shape.kept
    }
}

pub spec fn has_record(
  bytes: [u8],
  shift: Int,
  offset: Int,
  table: [Rank],
  listing: Listing,
) -> Bool {
  shape = listing.shape
  has_shape(bytes, shift, offset, shape)
    and listing.list.size == shape.kept + shape.added
    and every at in 0..shape.added {
      table.get(bytes[offset + header_size + at]) == listing.list[shape.kept + at]
    }
}

// Whether the bytes have all of the records that begin before `end`.
pub spec fn has_records(
  bytes: [u8],
  shift: Int,
  table: [Rank],
  listings: Listings,
  end: Int,
) -> Bool {
  every at, listed in listings {
    if at < end and listed is some(listing) { has_record(bytes, shift, at, table, listing) }
  }
}

// Whether each record begins where the one before it ends, and they fill the zone.
pub spec fn is_run(listings: Listings) -> Bool {
  (listings.size == 0 or listings[0] is not none) and every at, listed in listings {
    if listed is some(listing) {
      end = at + listing.shape.size()
      at < end <= listings.size
        and (end == listings.size or listings[end] is not none)
        and every inside in at + 1..end { listings[inside] is none }
    }
  }
}

pub spec fn is_zone(records: [u8], table: [Rank], listings: Listings) -> Bool {
  records.size == listings.size <= max_bytes
    and table.size <= max_pharmacies
    and is_run(listings)
    and has_records(records, 0, table, listings, listings.size)
}

pub spec fn Zone.is_valid(self) -> Bool { is_zone(@records, @ranks, @listings) }

// Whether no link leads out of the zone.
pub spec fn is_closed(listings: Listings) -> Bool {
  every at, listed in listings {
    if listed is some(listing) { listing.shape.back <= at }
  }
}

// The bytes that one record takes.
pub spec fn listings_of(listing: Listing) -> Listings {
  claim result.size == max(listing.shape.size(), 0)
  claim every at, listed in result {
    listed == if at == 0 { some(listing) } else { none }
  }

  range_list(0, listing.shape.size()).map(at => if at == 0 { some(listing) } else { none })
}

// The listings of each zone.
pub type Atlas = List<Listings>

pub spec fn listing_at(atlas: Atlas, place: Int) -> Listing? {
  if place < 0 { return none }
  listings = atlas.get(place / max_bytes) else return none
  listings.get(place % max_bytes) else none
}

pub spec fn has_list(atlas: Atlas, place: Int, list: [Rank]) -> Bool {
  listing_at(atlas, place) is some(listing) and listing.list == list
}

// Whether the list at a place begins like this, and the beginning ends in that record's own codes.
pub spec fn has_beginning(atlas: Atlas, place: Int, beginning: [Rank]) -> Bool {
  listing_at(atlas, place) is some(listing)
    and listing.shape.kept < beginning.size
    and beginning.is_prefix_of(listing.list)
}

pub spec fn has_parent(atlas: Atlas, place: Int, listing: Listing) -> Bool {
  shape = listing.shape
  0 <= shape.kept <= listing.list.size
    and 0 <= shape.back <= place
    and (shape.kept == 0 or has_beginning(atlas, place - shape.back, listing.list[..shape.kept]))
}

pub spec fn is_linked(atlas: Atlas) -> Bool {
  every place in 0..atlas.size * max_bytes {
    if listing_at(atlas, place) is some(listing) { has_parent(atlas, place, listing) }
  }
}

// Whether an atlas has all the records of a smaller one, `shift` places further on.
pub spec fn has_all(atlas: Atlas, smaller: Atlas, shift: Int) -> Bool {
  every place in 0..smaller.size * max_bytes {
    if listing_at(smaller, place) is some(listing) { listing_at(atlas, place + shift) == listing }
  }
}

pub proof fn keeps_record(
  before: [u8],
  after: [u8],
  shift: Int,
  offset: Int,
  table: [Rank],
  listing: Listing,
) {
  require has_record(before, shift, offset, table, listing),
    offset + listing.shape.size() <= after.size
  require every at in offset..offset + listing.shape.size() { after[at] == before[at] }
  claim has_record(after, shift, offset, table, listing)
}

// Records that have been mended for their offset can follow a zone's.
pub proof fn zones_join(
  records: [u8],
  listings: Listings,
  more: [u8],
  added: Listings,
  table: [Rank],
) {
  require is_zone(records, table, listings), is_run(added), more.size == added.size
  require has_records(more, records.size, table, added, added.size),
    records.size + more.size <= max_bytes
  claim is_zone(records + more, table, listings + added)
}

pub proof fn zone_grows(
  records: [u8],
  listings: Listings,
  table: [Rank],
  longer: [u8],
  wider: [Rank],
  listing: Listing,
) {
  require is_zone(records, table, listings), table.is_prefix_of(wider), wider.size <= max_pharmacies
  require records.is_prefix_of(longer),
    longer.size == records.size + listing.shape.size() <= max_bytes
  require has_record(longer, 0, records.size, wider, listing)
  claim is_zone(longer, wider, listings + listings_of(listing))
}

// Reading a record gives its shape.
pub proof fn reads_shape(records: [u8], place: Place, shape: Shape) {
  require records.size <= max_bytes,
    has_shape(records, 0, place % max_bytes, shape),
    shape.back <= place
  claim Record.at(records, place) is some(record)
    and record.size == shape.size()
    and record.codes == records[place % max_bytes + header_size..][..shape.added]
    and record.kept() == shape.kept
    and (record.link?.parent else place) == place - shape.back
    and (record.link is none) == (shape.kept == 0)
}
