// Decides which branches share a zone. Neighbors have mostly the same pharmacies on their lists, so
// a zone starts with one branch, and takes in those of the pharmacies that it has while they fit.

part proofs/zoning

import ../common/numbering { Rank, TooLarge }
import ./branch { Branch }
import ./codes { Codes }
import ./zone { Atlas, Listings, Place, has_all, is_linked, listing_at }
import ./zone { header_size, max_bytes, max_pharmacies, max_zones }

// One of a branch's zones, and its offset in the zone that it's moved to.
pub data Part { branch: Rank, number: Size, offset: Size }

// The bytes before the first part are left as zeros.
pub data Plan { ranks: List<Rank> = [], size: Size = 0, parts: List<Part> = [] }

pub data Zoning {
  // The first zone begins with a record of zeros, so place 0 is the empty list.
  plans: List<Plan> = [Plan { size: header_size }],
  // What to add to the places in each branch.
  shifts: List<Place>,
  atlas: ProofOnly<Atlas> = proof_only([zone.listings_of(zone.nothing())]),
}

// The branches are in order of their first pharmacies' ranks.
pub fn Zoning.of(branches: [Branch]) -> Zoning fails TooLarge {
  proved require are_branches(branches)
  claim never panics
  claim terminates
  claim if succeeds { result.is_finished(branches) }
  claim if succeeds {
    every rank in 0..branches.size { result.has_branch(branches, rank) }
  }

  var zoning = share_zones(branches)

  // A larger branch keeps its zones to itself, and in order, so its far links stay true.
  for rank, branch in branches {
    invariant every each in 0..branches.size {
      if each < rank or branches[each].zones.size <= 1 { zoning.has_branch(branches, each) }
    }

    if branch.zones.size > 1 { zoning.add_whole(branches, Rank(rank)) }
  }

  zoning
}

// Plans the zones of the branches that have only one.
fn share_zones(branches: [Branch]) -> Zoning fails TooLarge {
  proved require are_branches(branches)
  claim terminates
  claim if succeeds { result.is_finished(branches) }
  claim if succeeds {
    every rank, branch in branches {
      if branch.zones.size <= 1 { result.has_branch(branches, rank) }
    }
  }

  var zoning = Zoning { shifts: List.filled(branches.size, 0) }, codes = Codes(branches.size)
  var is_waiting = branches.map(branch => branch.zones.size == 1)
  for seed in 0..branches.size {
    invariant zoning.is_under_way(branches, codes) and zoning.has_the_rest(branches, is_waiting)
    invariant every rank in 0..seed { not is_waiting[rank] }

    if not is_waiting[seed] { continue }

    var next = codes.ranks.size
    if not zoning.admit(edit codes, branches, Rank(seed)) {
      zoning.begin_zone(edit codes, proof_only(branches))
      next = 0
      if not zoning.admit(edit codes, branches, Rank(seed)) { panic("a zone fits in a zone") }
    }

    is_waiting[seed] = false
    while codes.ranks.get(next) is some(rank) {
      decreases max_pharmacies - next

      neighbor = Rank(rank)
      if is_waiting[neighbor] and zoning.admit(edit codes, branches, neighbor) {
        is_waiting[neighbor] = false
      }

      next += 1
    }
  }

  zoning.end_zone(edit codes, proof_only(branches))
  zoning
}

// Adds a branch to the last zone, if it fits.
fn Zoning.admit(edit self, edit codes: Codes, branches: [Branch], rank: Rank) -> Bool {
  proved require are_branches(branches) and @is_under_way(branches, codes)
  proved require rank < branches.size and branches[rank].zones.size == 1
  claim @is_under_way(branches, codes) and @keeps(old self, branches)
  claim if result { @has_branch(branches, rank) }
  claim if (old @plans)[@plans.size - 1].size == 0 and (old codes.ranks).is_empty() { result }

  moved = branches[rank].zones[0]
  last = @plans.size - 1
  offset = @plans[last].size
  if offset + moved.records.size > max_bytes or not codes.add_all(moved.ranks) { return false }

  part = Part { branch: rank, number: 0, offset }
  proof adds_to_last(@atlas, branches[rank].atlas)
  @plans[last].parts.push(part)
  @plans[last].size += moved.records.size
  @shifts[rank] = last * max_bytes + offset
  @atlas = proof_only(@atlas.with_item_at(last, @atlas[last] + moved.listings))
  proof adds_part(
    (old @plans)[last],
    @plans[last],
    part,
    branches,
    old codes.ranks,
    codes.ranks,
    (old @atlas)[last],
  )

  true
}

fn Zoning.end_zone(edit self, edit codes: Codes, branches: ProofOnly<[Branch]>) {
  proved require @is_under_way(branches, codes)
  claim @is_finished(branches) and @atlas == old @atlas and @shifts == old @shifts
  claim codes.ranks.is_empty() and codes.pharmacy_count() == branches.size

  @plans[@plans.size - 1].ranks = codes.finish()
}

fn Zoning.begin_zone(edit self, edit codes: Codes, branches: ProofOnly<[Branch]>) fails TooLarge {
  proved require @is_under_way(branches, codes)
  claim if succeeds {
    @is_under_way(branches, codes) and @keeps(old self, branches)
  }

  claim if succeeds { @plans[@plans.size - 1].size == 0 and codes.ranks.is_empty() }

  if @plans.size == max_zones { fail TooLarge {} }
  @end_zone(edit codes, branches)
  @plans.push(Plan {})
  @atlas = proof_only(@atlas + [[]])
}

fn Zoning.add_whole(edit self, branches: [Branch], rank: Rank) fails TooLarge {
  proved require are_branches(branches) and @is_finished(branches) and rank < branches.size
  claim if succeeds {
    @is_finished(branches) and @keeps(old self, branches) and @has_branch(branches, rank)
  }

  zones = branches[rank].zones
  if @plans.size + zones.size > max_zones { fail TooLarge {} }
  @shifts[rank] = @plans.size * max_bytes
  spec first = @plans.size
  for number, moved in zones {
    invariant @plans.size == first + number and (old @plans).is_prefix_of(@plans)

    parts: List<Part> = [Part { branch: rank, number, offset: 0 }]
    plan = Plan { ranks: moved.ranks, size: moved.records.size, parts }
    @plans.push(plan)
  }

  proof adds_zones(@atlas, branches[rank].atlas)
  @atlas = proof_only(@atlas + branches[rank].atlas)
}

pub fn Zoning.listings(self, number: Size) -> ProofOnly<Listings> {
  proof_only(@atlas.get(number) else [])
}

// Writes the zone's records.
pub fn Plan.fill(self, edit records: [u8], branches: [Branch], listings: ProofOnly<Listings>) {
  proved require @makes(branches, @ranks, listings)
  proved require records.size == @size and every byte in records { byte == 0 }
  claim never panics
  claim terminates
  claim zone.is_zone(records, @ranks, listings)

  var codes = Map<Rank, u8>()
  for code, rank in @ranks {
    invariant every each in @ranks[..code] {
      codes.get(each) is some(found) and @ranks.get(found) == each
    }

    codes[rank] = u8(code)
  }

  var new_codes = [u8(0); max_pharmacies]
  prove zone.is_zone(records[..@start(0)], @ranks, listings[..@start(0)])
  for at, part in @parts {
    invariant zone.is_zone(records[..@start(at)], @ranks, listings[..@start(at)])

    prove part.fits(branches, @ranks, listings, @start(at + 1))
    moved = branches[part.branch].zones[part.number]
    for code, rank in moved.ranks {
      invariant every done in 0..code { @ranks.get(new_codes[done]) == moved.ranks[done] }

      new_codes[code] = codes[rank]
    }

    (start, end) = (part.offset, part.offset + moved.records.size)
    spec before = records[..start]
    moved.move_to(edit records[start..end], start, new_codes, proof_only(@ranks))
    proof zone.zones_join(before, listings[..start], records[start..end], moved.listings, @ranks)
  }
}
