// The codes of the pharmacies in the zone that's being filled.

import ../common/numbering { Rank }
import ./zone { max_pharmacies }

pub type Codes {
  // By rank, each code plus one, or 0 for a pharmacy that has none.
  by_rank: List<u16>,
  // The pharmacies that have codes, in their order.
  pub readonly ranks: List<Rank>,
}
  claim @ranks.size <= max_pharmacies
  claim every code, rank in @ranks { rank < @by_rank.size and @by_rank[rank] == code + 1 }
  claim every rank, entry in @by_rank {
    entry == 0 or (entry <= @ranks.size and @ranks[entry - 1] == rank)
  }

pub fn Codes.new(pharmacy_count: Size) -> Codes {
  claim result.pharmacy_count() == pharmacy_count and result.ranks.is_empty()

  Codes { by_rank: List.filled(pharmacy_count, 0), ranks: [] }
}

pub spec fn Codes.pharmacy_count(self) -> Size { @by_rank.size }

// Gives each of these pharmacies a code and returns true, unless there aren't enough codes left.
pub fn Codes.add_all(edit self, ranks: [Rank]) -> Bool {
  proved require every rank in ranks { rank < @pharmacy_count() }
  claim never panics
  claim terminates
  claim @pharmacy_count() == old @pharmacy_count() and (old @ranks).is_prefix_of(@ranks)
  claim if result {
    every rank in ranks { @ranks.has(rank) }
  } else {
    @ranks == old @ranks
  }

  claim if old @ranks.size + ranks.size <= max_pharmacies { result }

  spare = max_pharmacies - @ranks.size
  if ranks.size > spare and ranks.count(rank => @by_rank[rank] == 0) > spare { return false }

  spec entries = @by_rank
  prove ranks.count(rank => entries.get(rank) == 0) <= spare
  for at, rank in ranks {
    invariant every code, each in @ranks { each < @by_rank.size and @by_rank[each] == code + 1 }

    invariant @ranks.size + ranks[at..].count(each => entries.get(each) == 0) <= max_pharmacies

    if @by_rank[rank] == 0 {
      @ranks.push(rank)
      @by_rank[rank] = u16(@ranks.size)
    }
  }

  true
}

pub inline fn Codes.code(self, rank: Rank) -> u8 {
  proved require @ranks.has(rank)
  claim @ranks.get(result) == rank

  u8(@by_rank[rank] - 1)
}

// Returns the zone's table, and starts on an empty one.
pub fn Codes.finish(edit self) -> List<Rank> {
  claim result == old @ranks and @ranks.is_empty() and @pharmacy_count() == old @pharmacy_count()

  for rank in @ranks { @by_rank[rank] = 0 }
  ranks = copy @ranks
  @ranks.clear()
  ranks
}
