import random { Rng }
import ../common/bit_row
import ../hours/timetable { Timetable }
import ../lookup/stored_once { expect_stored_once }
import ../test/drawn { DrawnRoad, FewCorners }
import ../week { Opening }

// The plain search takes one arrival at a time from a heap, and keeps every slot for every corner.
fn plain_lists(corner_count: u32, roads: [Road], sites: [Site]) -> List<List<(Rank, u64)>> {
  (timetable, schedules) = Timetable.of(sites.map(site => site.hours[..]))
  var approaches = List.filled(corner_count, List<(Corner, u32)>())
  for road in roads {
    approaches[road.to].push((road.from, road.length))
    if not road.is_one_way { approaches[road.from].push((road.to, road.length)) }
  }

  var lists = List.filled(corner_count, List<(Rank, u64)>()), queue = Heap<(Int, Rank, Corner)>()
  var covered = List.filled(corner_count, List.filled(timetable.row_size, u64(0)))
  for rank, site in sites { queue.push((0, Rank(rank), site.corner), (a, b) => a < b) }
  while queue.pop((a, b) => a < b) is some((distance, rank, corner)) {
    hours = timetable.row(schedules[rank])
    if bit_row.has_all(covered[corner], hours) { continue }
    bit_row.add_all(edit covered[corner], hours)
    lists[corner].push((rank, u64(distance)))
    for (from, length) in approaches[corner] {
      queue.push((distance + length, rank, from), (a, b) => a < b)
    }
  }

  lists
}

data Site { corner: Corner, hours: List<Opening> }

// Tries both sizes of entry, with and without distances, and regions so small that there are as
// many as there can be.
fn expect_plain_lists(corner_count: u32, roads: [Road], sites: [Site]) {
  (timetable, schedules) = Timetable.of(sites.map(site => site.hours[..]))
  corners = sites.map(site => site.corner)
  sources = Sources { corners, coverage: Coverage.of(timetable, schedules) }
  region_bits = Int(corner_count).ceil_div(max_regions).bit_width()
  (tree, found) = find_lists_with<u16>(corner_count, roads, sources, region_bits, true)
  distances = found else panic("distances were asked for")
  for corner, list in plain_lists(corner_count, roads, sites) {
    expect tree.list(corner) == list.map(((rank, _)) => rank)
    expect gaps.unpack(distances.row(corner), list.size) == list.map(((_, distance)) => distance)
  }

  expect_stored_once(tree)
  expect find_lists_with<u16>(corner_count, roads, sources, region_bits, false) == (tree, none)
  expect find_lists_with<u32>(corner_count, roads, sources, 12, true) == (tree, found)
  expect find_lists_with<u32>(corner_count, roads, sources, 12, false) == (tree, none)
}

// Each kind takes the search down other paths.
type Lengths = even | tied | a_few_short | a_few_long | mostly_none | huge | any_size

fn Lengths.draw(self, edit rng: Rng) -> u32 {
  usual = 40 + rng.below(260)
  u32(match self {
    :even => usual
    :tied => 64 * (1 + rng.below(2))
    :a_few_short => if rng.chance(0.012) { rng.below(32) } else { usual }
    :a_few_long => if rng.chance(0.1) { 30_000 + rng.below(40_000) } else { usual }
    :mostly_none => rng.below(3) / 2
    :huge => (1 << 32) - usual * 1_000_000
    :any_size => rng.below(1 << rng.below(33))
  })
}

fn random_roads(edit rng: Rng, corner_count: Int, lengths: Lengths) -> List<Road> {
  List.filled_by(2 * corner_count, _ => {
    from = rng.below(corner_count)
    to = (from + rng.below(20)) % corner_count
    Road {
      from: u32(from),
      to: u32(to),
      length: lengths.draw(edit rng),
      is_one_way: rng.chance(0.2),
    }
  })
}

// Each has three stretches of up to `longest` minutes, which begin and end at multiples of `step`.
fn random_sites(
  edit rng: Rng,
  corner_count: Int,
  count: Int,
  step: Int,
  longest: Int,
) -> List<Site> {
  List.filled_by(count, _ => Site {
    corner: u32(rng.below(corner_count)),
    hours: List.filled_by(3, _ => Opening {
      opens: rng.below(10_080 / step) * step,
      minutes: (1 + rng.below(longest / step)) * step,
    }),
  })
}

test "the search finds the plain one's lists, whatever the roads' lengths" {
  set_time_limit(120s)
  var rng = random.new(each(0..3))
  roads = random_roads(edit rng, 400, each(Lengths.all))
  expect_plain_lists(400, roads, random_sites(edit rng, 400, 100, step: 60, longest: 2880))
}

test "the search finds the plain one's lists when they're long, and hours change at any minute" {
  set_time_limit(120s)
  var rng = random.new(each(0..2))
  roads = random_roads(edit rng, 60, each(:even, :mostly_none))
  expect_plain_lists(60, roads, random_sites(edit rng, 60, 300, step: 1, longest: 400))
}

data DrawnSite { corner: FewCorners<6>, hours: List<Opening> }

test "the search finds the plain one's lists on any map" (
  roads: List<DrawnRoad<6>>,
  sites: List<DrawnSite>,
) {
  set_time_limit(120s)
  expect_plain_lists(
    6,
    roads.map(road => road.road()),
    sites.map(site => Site { corner: site.corner, hours: site.hours }),
  )
}
