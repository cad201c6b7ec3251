// Decides which branches share a zone. Neighbors have mostly the same pharmacies on their lists, so
// a zone starts with one branch, and takes in those of the pharmacies that it has while they fit.

import ./branch { Branch }
import ./codes { Codes }
import ./growing_tree { Rank }
import ./zone { Place, header_size, max_bytes, max_pharmacies }

// One of a branch's zones, and its offset in the zone that it's moved to.
pub data Part { branch: Rank, number: Size, offset: Size }

pub data Plan { ranks: List<Rank> = [], size: Size = 0, parts: List<Part> = [] }

pub data Zoning {
  // The first zone begins with a record of zeros, so place 0 is the empty list.
  plans: List<Plan> = [Plan { size: header_size }],
  // What to add to the places in each branch.
  shifts: List<Place>,
}

// The branches are in order of their first pharmacies' ranks.
pub fn Zoning.of(branches: [Branch]) -> Zoning {
  var zoning = Zoning { shifts: List.filled(branches.size, 0) }, codes = Codes(branches.size)
  var is_waiting = branches.map(branch => branch.zones.size == 1)
  for seed in 0..branches.size {
    if not is_waiting[seed] { continue }

    var next = codes.ranks.size
    if not zoning.admit(edit codes, branches, Rank(seed)) {
      zoning.end_zone(edit codes)
      zoning.plans.push(Plan {})
      next = 0
      if not zoning.admit(edit codes, branches, Rank(seed)) { panic("a zone fits in a zone") }
    }

    is_waiting[seed] = false
    while codes.ranks.get(next) is some(rank) {
      neighbor = Rank(rank)
      if is_waiting[neighbor] and zoning.admit(edit codes, branches, neighbor) {
        is_waiting[neighbor] = false
      }

      next += 1
    }
  }

  zoning.end_zone(edit codes)

  // A larger branch keeps its zones to itself, and in order, so its far links stay true.
  for rank, branch in branches {
    if branch.zones.size <= 1 { continue }
    zoning.shifts[rank] = zoning.plans.size * max_bytes
    for number, zone in branch.zones {
      parts: List<Part> = [Part { branch: Rank(rank), number, offset: 0 }]
      zoning.plans.push(Plan { ranks: zone.ranks, size: zone.records.size, parts })
    }
  }

  zoning
}

// Adds a branch to the last zone, if it fits.
fn Zoning.admit(edit self, edit codes: Codes, branches: [Branch], rank: Rank) -> Bool {
  zone = branches[rank].zones[0]
  last = @plans.size - 1
  edit plan = @plans[last]
  if plan.size + zone.records.size > max_bytes or not codes.add_all(zone.ranks) { return false }

  plan.parts.push(Part { branch: rank, number: 0, offset: plan.size })
  @shifts[rank] = last * max_bytes + plan.size
  plan.size += zone.records.size
  true
}

fn Zoning.end_zone(edit self, edit codes: Codes) { @plans[@plans.size - 1].ranks = codes.finish() }

// Writes the zone's records.
pub fn Plan.fill(self, edit records: [u8], branches: [Branch]) {
  var codes = Map<Rank, u8>()
  for code, rank in @ranks { codes[rank] = u8(code) }

  var new_codes = [u8(0); max_pharmacies]
  for part in @parts {
    zone = branches[part.branch].zones[part.number]
    for code, rank in zone.ranks { new_codes[code] = codes[rank] }
    zone.move_to(
      edit records[part.offset..part.offset + zone.records.size],
      part.offset,
      new_codes,
      proof_only(@ranks),
    )
  }
}
