// What holds of the zones that have been planned.

part of zoning

pub spec fn are_branches(branches: [Branch]) -> Bool {
  branches.size <= Rank.max_value() and every branch in branches { branch.is_valid(branches.size) }
}

// Whether a part's records are these listings up to `end`, and the table has its pharmacies.
spec fn Part.fits(self, branches: [Branch], table: [Rank], listings: Listings, end: Int) -> Bool {
  branch = branches.get(@branch) else return false
  moved = branch.zones.get(@number) else return false
  moved.is_valid()
    and @offset + moved.records.size == end <= listings.size
    and listings[@offset..end] == moved.listings
    and (@offset == 0 or zone.is_closed(moved.listings))
    and every rank in moved.ranks { table.has(rank) }
}

spec fn Plan.start(self, at: Int) -> Int { @parts.get(at)?.offset else @size }

// Whether filling a zone by this plan, with this table, gives these listings.
pub spec fn Plan.makes(self, branches: [Branch], table: [Rank], listings: Listings) -> Bool {
  @size == listings.size
    and @start(0) <= @size <= max_bytes
    and table.size <= max_pharmacies
    and (every rank in table { rank < branches.size })
    and (@start(0) == 0 or listings[..@start(0)] == zone.listings_of(zone.nothing()))
    and every at, part in @parts { part.fits(branches, table, listings, @start(at + 1)) }
}

spec fn Zoning.is_sound(self, branches: [Branch]) -> Bool {
  @plans.size == @atlas.size
    and 0 < @atlas.size <= max_zones
    and @shifts.size == branches.size
    and is_linked(@atlas)
    and zone.has_list(@atlas, 0, [])
}

pub spec fn Zoning.is_finished(self, branches: [Branch]) -> Bool {
  @is_sound(branches)
    and every number, plan in @plans { plan.makes(branches, plan.ranks, @atlas[number]) }
}

// The last zone's table is still in `codes`.
spec fn Zoning.is_under_way(self, branches: [Branch], codes: Codes) -> Bool {
  @is_sound(branches) and codes.pharmacy_count() == branches.size and every number, plan in @plans {
    plan.makes(
      branches,
      if number == @plans.size - 1 { codes.ranks } else { plan.ranks },
      @atlas[number],
    )
  }
}

pub spec fn Zoning.has_branch(self, branches: [Branch], rank: Int) -> Bool {
  0 <= rank < min(branches.size, @shifts.size)
    and has_all(@atlas, branches[rank].atlas, @shifts[rank])
}

spec fn Zoning.keeps(self, before: Zoning, branches: [Branch]) -> Bool {
  every rank in 0..branches.size {
    if before.has_branch(branches, rank) { @has_branch(branches, rank) }
  }
}

// Whether each branch that isn't waiting has been planned, unless it has several zones.
spec fn Zoning.has_the_rest(self, branches: [Branch], is_waiting: [Bool]) -> Bool {
  is_waiting.size == branches.size and every rank, branch in branches {
    if is_waiting[rank] {
      branch.zones.size == 1
    } else {
      branch.zones.size > 1 or @has_branch(branches, rank)
    }
  }
}

proof fn adds_part(
  before: Plan,
  after: Plan,
  part: Part,
  branches: [Branch],
  table: [Rank],
  wider: [Rank],
  listings: Listings,
) {
  require before.makes(branches, table, listings), part.offset == before.size
  require part.branch < branches.size, part.number < branches[part.branch].zones.size

  spec moved = branches[part.branch].zones[part.number]

  require moved.is_valid(),
    zone.is_closed(moved.listings),
    every rank in moved.ranks { wider.has(rank) }
  require after.parts == before.parts + [part],
    after.size == before.size + moved.records.size <= max_bytes
  require table.is_prefix_of(wider),
    wider.size <= max_pharmacies,
    every rank in wider { rank < branches.size }

  claim after.makes(branches, wider, listings + moved.listings)
}

// If each record comes from one of two atlases, and both have all of theirs here, the links hold.
proof fn links_join(joined: Atlas, first: Atlas, second: Atlas, shift: Int) {
  require is_linked(first),
    is_linked(second),
    has_all(joined, first, 0),
    has_all(joined, second, shift)
  require shift >= 0
  require every place in 0..joined.size * max_bytes {
    if listing_at(joined, place) is some(listing) {
      listing_at(first, place) == listing or listing_at(second, place - shift) == listing
    }
  }

  claim is_linked(joined)
}

proof fn adds_zones(atlas: Atlas, more: Atlas) {
  require is_linked(atlas), is_linked(more)
  claim is_linked(atlas + more)
    and has_all(atlas + more, atlas, 0)
    and has_all(atlas + more, more, atlas.size * max_bytes)

  links_join(atlas + more, atlas, more, atlas.size * max_bytes)
}

proof fn adds_to_last(atlas: Atlas, more: Atlas) {
  spec last = atlas.size - 1

  require last >= 0, more.size == 1, atlas[last].size + more[0].size <= max_bytes
  require is_linked(atlas), is_linked(more)

  spec joined = atlas.with_item_at(last, atlas[last] + more[0])
  spec shift = last * max_bytes + atlas[last].size
  claim is_linked(joined) and has_all(joined, atlas, 0) and has_all(joined, more, shift)
  claim zone.is_closed(more[0]) by {
    prove every at, listed in more[0] { listing_at(more, at) == listed }
  }
}
