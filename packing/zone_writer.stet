// Writes one branch's records, and begins a new zone whenever the last is full.

import ../common/numbering { Rank, TooLarge }
import ./codes { Codes }
import ./zone { Atlas, Link, Listing, Listings, Place, Shape, Zone }
import ./zone { has_all, has_beginning, is_linked, listing_at, max_added, max_bytes, max_zones }

pub type ZoneWriter {
  codes: Codes,
  full_zones: List<Zone> = [],
  // The last zone's records, and scratch space for the codes of one.
  records: List<u8> = [],
  record: List<u8> = [],
  pub readonly atlas: ProofOnly<Atlas> = proof_only([[]]),
}
  claim @atlas.size == @full_zones.size + 1 <= max_zones and is_linked(@atlas)
  claim are_zones(@full_zones, @atlas[..@full_zones.size], @codes.pharmacy_count())
  claim zone.is_zone(@records, @codes.ranks, @atlas[@full_zones.size])

pub spec fn are_zones(zones: [Zone], atlas: Atlas, pharmacy_count: Size) -> Bool {
  zones.size == atlas.size and every number, each in zones {
    each.is_valid()
      and each.listings == atlas[number]
      and every rank in each.ranks { rank < pharmacy_count }
  }
}

pub fn ZoneWriter.new(pharmacy_count: Size) -> ZoneWriter {
  claim result.pharmacy_count() == pharmacy_count

  ZoneWriter { codes: Codes(pharmacy_count) }
}

pub spec fn ZoneWriter.pharmacy_count(self) -> Size { @codes.pharmacy_count() }

// Whether a record with this link has this beginning before its own pharmacies.
pub spec fn leads_to(atlas: Atlas, link: Link?, beginning: [Rank]) -> Bool {
  given = link else return beginning.is_empty()
  0 < given.kept == beginning.size and has_beginning(atlas, given.parent, beginning)
}

// Adds a record for the list that has these pharmacies after its beginning.
pub fn ZoneWriter.add(edit self, link: Link?, ranks: [Rank], beginning: ProofOnly<[Rank]>) -> Place
    fails TooLarge {
  require ranks.size <= max_added
  proved require leads_to(@atlas, link, beginning)
    and every rank in ranks { rank < @pharmacy_count() }
  claim never panics
  claim terminates
  claim @pharmacy_count() == old @pharmacy_count()
  claim if succeeds {
    has_all(@atlas, old @atlas, 0)
      and listing_at(@atlas, result) is some(listing)
      and listing.list == beginning + ranks
      and listing.shape.kept == beginning.size
  }

  spec var table = @codes.ranks
  if not zone.has_room(@records, ranks.size) or not @codes.add_all(ranks) {
    @end_zone()
    spec table = @codes.ranks
    if not @codes.add_all(ranks) { panic("a record fits in an empty zone") }
  }

  spec (earlier, atlas) = (@records, @atlas)
  @record.clear()
  for at, rank in ranks {
    invariant @record.size == at and every k, code in @record { @codes.ranks.get(code) == ranks[k] }

    @record.push(@codes.code(rank))
  }

  number = @full_zones.size
  place = zone.add_record(edit @records, number, link, @record)
  spec listing = Listing { shape: Shape.of(place, link, ranks.size), list: beginning + ranks }
  proof zone.zone_grows(earlier, atlas[number], table, @records, @codes.ranks, listing)
  @atlas = proof_only(atlas.with_item_at(number, atlas[number] + zone.listings_of(listing)))
  proof adds_listing(atlas, listing, place)
  place
}

proof fn adds_listing(atlas: Atlas, listing: Listing, place: Int) {
  spec last = atlas.size - 1

  require last >= 0, place == last * max_bytes + atlas[last].size
  require 0 < listing.shape.size() <= max_bytes - atlas[last].size
  require is_linked(atlas), zone.has_parent(atlas, place, listing)

  spec longer = atlas.with_item_at(last, atlas[last] + zone.listings_of(listing))
  claim is_linked(longer) and has_all(longer, atlas, 0) and listing_at(longer, place) == listing
}

fn ZoneWriter.end_zone(edit self) fails TooLarge {
  claim @pharmacy_count() == old @pharmacy_count()
  claim if succeeds {
    @atlas == old @atlas + [[]] and @records.is_empty() and @codes.ranks.is_empty()
  }

  if @full_zones.size + 1 == max_zones { fail TooLarge {} }
  spec listings = @atlas[@full_zones.size]
  @full_zones.push(Zone {
    ranks: @codes.finish(),
    records: @records,
    listings: proof_only(listings),
  })

  @records.clear()
  @atlas = proof_only(@atlas + [[]])
}

// Returns the branch's zones, and starts on the next branch.
pub fn ZoneWriter.finish(edit self) -> List<Zone> fails TooLarge {
  claim @pharmacy_count() == old @pharmacy_count()
  claim if succeeds { are_zones(result, old @atlas, @pharmacy_count()) }

  @end_zone()
  @atlas = proof_only([[]])
  @full_zones.take()
}
