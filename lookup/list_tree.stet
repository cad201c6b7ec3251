// A list of pharmacies for each corner, packed as one tree in which lists share their beginnings.

import ../common/numbering { Rank, TooLarge }
import ../packing/branch { Branches }
import ../packing/packed_tree { PackedTree, front_size, margin, window_size }
import ../packing/zone { Link, Record, header_size, max_bytes }

// How many links `front` follows.
const front_links = 4

// From `255 - n` on, the first n bytes are 255.
const first_lanes: [u8] = List.filled(255, u8(255)) + List.filled(front_size, u8(0))

// The first codes of a list, of which those from `size` on mean nothing.
pub data Front { zone: Size, codes: [u8; front_size], size: Size }

pub type ListTree { pub readonly packed: PackedTree }
  claim @packed.is_sound()
  claim @packed.has_tables() and @packed.has_lists()

// Returns none if the tree isn't sound.
pub fn ListTree.of(take packed: PackedTree) -> ListTree? {
  claim (result is not none) == (old packed).is_sound()
  claim if result is some(tree) { tree.packed == old packed }

  if packed.is_sound() { ListTree { packed } } else { none }
}

pub fn ListTree.pack(laid_out: Branches) -> ListTree fails TooLarge {
  proved require laid_out.are_valid()
  claim if succeeds {
    result.packed.pharmacy_count == laid_out.all.size and result.has(laid_out.lists)
  }

  ListTree { packed: PackedTree.pack(laid_out) }
}

// Whether each corner has this list.
pub spec fn ListTree.has(self, lists: [List<Rank>]) -> Bool {
  @corner_count() == lists.size and every corner, list in lists { @ranks(corner) == list }
}

pub inline fn ListTree.corner_count(self) -> Size { @packed.corner_count }

// A corner's list, as claims see it.
pub spec fn ListTree.ranks(self, corner: Size) -> [Rank] {
  claim every rank in result { rank < @packed.pharmacy_count }

  if corner < @corner_count() { @packed.list_at(@packed.place_of(corner)) } else { [] }
}

// Returns the front of a corner's list, or none if it has a far link or too many.
//
// Each record is loaded so that its codes fall in their own lanes, and covers the lanes that its
// child keeps. A record with no parent links to itself and keeps none, so going on does no harm.
pub inline fn ListTree.front(self, corner: Size) -> Front? {
  require corner < @corner_count()
  claim if result is some(front) { @is_front(front, @ranks(corner)) }

  place = @packed.place_of(corner)
  zone = place / max_bytes
  window = @packed.records[@packed.starts[zone]..@packed.starts[zone] + window_size]
  headers = window[margin..]

  // A list's lanes begin `skip` bytes after where they would if its record kept 255.
  var offset = place % max_bytes, skip = Int(headers[offset + 2]) ^ 255
  size = Int(headers[offset + 2]) + headers[offset + 3]
  prove skip == 255 - @packed.byte(place, 2)

  // The parents are often just before it.
  for line in 1..=3 { headers.prefetch(offset - 64 * line) }

  var codes = [u8(0); front_size]
  for k in 0..front_size { codes[k] = window[offset + skip + header_size + k] }
  prove every k in 0..front_size { codes[k] == @packed.lane(place, k) }
  proof @packed.first_lanes_are(place, codes)
  spec var reached = place
  for _ in 0..front_links {
    invariant @packed.has_lanes(place, reached, codes) and reached == zone * max_bytes + offset
    invariant 0 <= offset < max_bytes and skip == 255 - @packed.byte(reached, 2)

    spec (child, earlier) = (reached, codes)
    lanes = first_lanes[skip..]
    prove every k in 0..front_size {
      lanes[k] == if k < @packed.byte(child, 2) { 255 } else { 0 }
    }

    offset = headers.load_le16(offset)
    prove offset == @packed.parent_offset(child)
    spec reached = zone * max_bytes + offset
    skip = Int(headers[offset + 2]) ^ 255
    prove skip == 255 - @packed.byte(reached, 2)
    prove every k in 0..front_size {
      window[offset + skip + header_size + k] == @packed.lane(reached, k)
    }

    for k in 0..front_size {
      invariant every lane in 0..front_size {
        codes[lane]
          == if lane < min(k, @packed.byte(child, 2)) {
            @packed.lane(reached, lane)
          } else {
            earlier[lane]
          }
      }

      codes[k] = (window[offset + skip + header_size + k] & lanes[k]) | (codes[k] & ~lanes[k])
    }

    proof @packed.next_lanes_are(place, child, earlier, codes)
  }

  proof @packed.header_is(place)
  proof @packed.header_is(reached)
  if skip == 255 { Front { zone, codes, size } } else { none }
}

pub spec fn ListTree.is_front(self, front: Front, ranks: [Rank]) -> Bool {
  table = @packed.tables.get(front.zone) else return false
  front.size == ranks.size and every k in 0..min(front_size, front.size) {
    front.codes[k] < table.size and table[front.codes[k]] == ranks[k]
  }
}

// Returns the first pharmacy on a corner's list that passes a test.
pub inline fn ListTree.first_where(self, corner: Size, test: pure fn(Rank) -> Bool) -> Rank? {
  require corner < @corner_count()
  claim result == @ranks(corner).first_where(test)

  spec ranks = @ranks(corner)
  var run = @last_run(corner), first: Rank? = none
  loop {
    invariant @has_run(ranks, run)
    invariant ranks.first_where(test) == (ranks[..run.end()].first_where(test) else first)
    decreases run.start()

    if run.codes.find_where(code => test(run.table[code])) is some(at) {
      first = run.table[run.codes[at]]
    }

    prove ranks.first_where(test) == (ranks[..run.start()].first_where(test) else first)
    run = @run_before(proof_only(ranks), run.link else return first)
  }
}

pub fn ListTree.list(self, corner: Size) -> List<Rank> {
  require corner < @corner_count()
  claim never panics
  claim terminates
  claim result == @ranks(corner)

  spec ranks = @ranks(corner)
  var run = @last_run(corner), list = List.filled(run.start() + run.codes.size, Rank(0))
  loop {
    invariant @has_run(ranks, run) and list.size == ranks.size
    invariant every at in run.end()..list.size { list[at] == ranks[at] }
    decreases run.start()

    for at, code in run.codes { list[run.start() + at] = run.table[code] }
    run = @run_before(proof_only(ranks), run.link else return list)
  }
}

// The part of a list that one record has. A list is read from its last run to its first.
data Run { table: [Rank], codes: [u8], link: Link? }

inline fn Run.start(self) -> Size { @link?.kept else 0 }

spec fn Run.end(self) -> Int { @start() + @codes.size }

inline fn ListTree.last_run(self, corner: Size) -> Run {
  require corner < @corner_count()
  claim @has_run(@ranks(corner), result) and result.end() == @ranks(corner).size

  place = @packed.place_of(corner)
  Record { link, codes, .. } = @packed.record(place)
  Run { table: @packed.tables[place / max_bytes], codes, link }
}

inline fn ListTree.run_before(self, ranks: ProofOnly<[Rank]>, link: Link) -> Run {
  proved require @leads_to(link, ranks)
  claim @has_run(ranks, result) and result.start() < result.end() == link.kept

  record = @packed.record(link.parent)
  codes = record.codes[..link.kept - record.kept()]
  Run { table: @packed.tables[link.parent / max_bytes], codes, link: record.link }
}

// Whether a run is a part of this list, and its link leads to all that comes before it.
spec fn ListTree.has_run(self, ranks: [Rank], run: Run) -> Bool {
  run.end() <= ranks.size
    and (every at, code in run.codes {
      code < run.table.size and run.table[code] == ranks[run.start() + at]
    })
    and if run.link is some(link) { @leads_to(link, ranks) }
}

spec fn ListTree.leads_to(self, link: Link, ranks: [Rank]) -> Bool {
  @packed.has_list(link.parent)
    and @packed.kept(link.parent) < link.kept <= min(@packed.length(link.parent), ranks.size)
    and every at in 0..link.kept { ranks[at] == @packed.rank_at(link.parent, at) }
}
