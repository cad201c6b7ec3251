// Builds an index from a map and its pharmacies, answers lookups, and saves and loads it.

pub module

part proofs/index, proofs/index_trips

import cursor { Cursor }
import ./claims/promises { Chance, Outing, Town }
import ./claims/routes { Route, has_route }
import ./common/numbering { Rank, TooLarge }
import ./hours/directory { Directory }
import ./hours/timetable { Timetable }
import ./lookup/list_tree { ListTree }
import ./lookup/shortcut { Shortcut }
import ./packing/distances { Distances }
import ./packing/gaps
import ./packing/packed_tree { PackedTree }
import ./packing/version_1
import ./roads { Corner, Road }
import ./saved { BadIndex, Version }
import ./search/coverage { Coverage }
import ./search/search { Sources }
import ./search/world { World }
import ./trips { Speed, Trip }
import ./week { Minute, Opening }

// The hours may be in any order, and may overlap.
pub data Pharmacy { number: Int, corner: Corner, hours: List<Opening> }

pub data OpenPharmacy {
  number: Int,
  // The next minute at which it's closed, or none if it never closes. A minute that's less than the
  // one in the lookup is in the next week.
  closes: Minute?,
}

// A road is named by its position in the list, and a pharmacy by its number.
pub type BadInput = road_off_map(Size) | pharmacy_off_map(Int) | repeated_number(Int)

pub BadInput is Shown {
  fn text(self) -> Text {
    match self {
      :road_off_map(at) => "road {at} ends at a corner that isn't on the map"
      :pharmacy_off_map(number) => "pharmacy {number} is at a corner that isn't on the map"
      :repeated_number(number) => "more than one pharmacy has the number {number}"
    }
  }
}

pub data UnknownCorner { corner: Corner }

pub UnknownCorner is Shown {
  fn text(self) -> Text { "corner {@corner} isn't on the map" }
}

pub data BadSpeed { speed: Int }

pub BadSpeed is Shown {
  fn text(self) -> Text { "the speed is {@speed}, and has to be at least 1" }
}

pub data NoDistances {}

pub NoDistances is Shown {
  fn text(self) -> Text {
    "this index has no distances: build it with `with_distances: true`"
  }
}

pub data BadWaitLimit { limit: Int }

pub BadWaitLimit is Shown {
  fn text(self) -> Text {
    "the limit on waiting is {@limit} minutes, and has to be at least 0"
  }
}

pub type Index { tree: ListTree, directory: Directory, shortcut: Shortcut?, distances: Distances? }
  where tree.packed.pharmacy_count == directory.numbers.size, fit(distances, tree)
  claim @shortcut == Shortcut.of(@tree, @directory)
  claim if @shortcut is some(shortcut) { shortcut.describes(@tree.packed.tables, @directory) }

// Whether the distances, if there are any, have a row for each corner.
fn fit(distances: Distances?, tree: ListTree) -> Bool {
  distances is none or distances?.corner_count() == tree.corner_count()
}

fn Index.of(take tree: ListTree, take directory: Directory, take distances: Distances?) -> Index {
  require tree.packed.pharmacy_count == directory.numbers.size, fit(distances, tree)
  claim result.tree == old tree and result.directory == old directory
  claim result.distances == old distances

  shortcut = Shortcut.of(tree, directory)
  Index { tree, directory, shortcut, distances }
}

// The map's corners are numbered from 0 to corner_count - 1. Distances make an index some three
// times as large, and only trips need them.
pub fn Index.build(
  corner_count: u32,
  roads: [Road],
  pharmacies: [Pharmacy],
  with_distances: Bool = false,
) -> Index fails BadInput {
  claim succeeds == is_valid_input(corner_count, roads, pharmacies)
  claim if succeeds { result.has_hours_of(pharmacies) }

  claim if succeeds {
    result.corner_count() == corner_count and result.serves(Town { roads, pharmacies })
  }

  claim if succeeds {
    result.has_distances() == with_distances and result.plans_trips(Town { roads, pharmacies })
  }

  claim never panics except [too_large]

  if roads.find_where(road => max(road.from, road.to) >= corner_count) is some(at) {
    fail :road_off_map(at)
  }

  ranked = pharmacies.sorted_by(pharmacy => pharmacy.number)
  for rank, Pharmacy { number, corner, .. } in ranked {
    if corner >= corner_count { fail :pharmacy_off_map(number) }
    if rank > 0 and ranked[rank - 1].number == number { fail :repeated_number(number) }
  }

  if ranked.size > Rank.max_value() { too_large() }
  Index.of_ranked(
    corner_count,
    roads,
    ranked,
    with_distances,
    proof_only(pharmacies),
  ) catch TooLarge(_) {
    too_large()
  }
}

internal spec fn is_valid_input(corner_count: u32, roads: [Road], pharmacies: [Pharmacy]) -> Bool {
  (every road in roads { road.from < corner_count and road.to < corner_count })
    and (every pharmacy in pharmacies { pharmacy.corner < corner_count })
    and every b in 0..pharmacies.size {
      every a in 0..b { pharmacies[a].number != pharmacies[b].number }
    }
}

fn too_large() -> never {
  panic("there are too many pharmacies, or lists of them, for an index")
}

// Builds the index of valid input, whose pharmacies have been put in order of their numbers.
fn Index.of_ranked(
  corner_count: u32,
  roads: [Road],
  ranked: [Pharmacy],
  with_distances: Bool,
  pharmacies: ProofOnly<[Pharmacy]>,
) -> Index fails TooLarge {
  proved require routes.are_on_map(roads, corner_count) and ranked.size <= Rank.max_value()
  proved require every pharmacy in pharmacies { ranked.has(pharmacy) }
  proved require every rank, pharmacy in ranked {
    pharmacies.has(pharmacy)
      and pharmacy.corner < corner_count
      and every earlier in 0..rank { ranked[earlier].number < pharmacy.number }
  }

  claim never panics
  claim if succeeds { result.has_hours_of(pharmacies) }
  claim if succeeds {
    result.corner_count() == corner_count and result.serves(Town { roads, pharmacies })
  }

  claim if succeeds {
    result.has_distances() == with_distances and result.plans_trips(Town { roads, pharmacies })
  }

  (timetable, schedules) = Timetable.of(ranked.map(pharmacy => pharmacy.hours[..]))
  corners = ranked.map(pharmacy => pharmacy.corner)
  sources = Sources { corners, coverage: Coverage.of(timetable, schedules) }
  directory = Directory { timetable, numbers: ranked.map(pharmacy => pharmacy.number), schedules }
  spec (town, world) = (Town { roads, pharmacies }, search.world_of(corner_count, roads, sources))
  (tree, distances) = search.find_lists(corner_count, roads, sources, with_distances)
  index = Index.of(tree, directory, distances)
  proof keeps_promises(ranked, town, index, world)
  proof keeps_trip_promises(ranked, town, index, world)
  index
}

// Whether every lookup gives the right answer for a town, and every list has just what it needs.
spec fn Index.serves(self, town: Town) -> Bool {
  every corner: Corner {
    if corner < @corner_count() {
      town.has_list(corner, @numbers_at(corner)) and every now: Minute {
        every answer: OpenPharmacy? {
          if @is_answer(corner, now, answer) { town.has_answer(corner, now, answer) }
        }
      }
    }
  }
}

// Whether every list of choices is right for a town.
spec fn Index.plans_trips(self, town: Town) -> Bool {
  every outing: Outing {
    every choices: List<Trip> {
      if @are_choices(outing, choices) { town.has_choices(outing, choices) }
    }
  }
}

spec fn Index.numbers_at(self, corner: Corner) -> [Int] {
  @tree.ranks(corner).map(rank => @directory.numbers.get(rank) else 0)
}

// Whether each pharmacy in the index is one of these, with the same hours.
pub spec fn Index.has_hours_of(self, pharmacies: [Pharmacy]) -> Bool {
  every rank, number in @directory.numbers {
    any pharmacy in pharmacies {
      pharmacy.number == number and every minute: Minute {
        @directory.is_open(rank, minute) == week.is_open(pharmacy.hours, minute)
      }
    }
  }
}

pub fn Index.corner_count(self) -> Size { @tree.corner_count() }

pub fn Index.has_distances(self) -> Bool { @distances is not none }

// Returns the closest pharmacy by road of those that are open at this minute, and the one with the
// lowest number if several are equally close. Returns none if nothing within reach is open.
pub simd fn Index.nearest_open(self, corner: Corner, minute: Minute) -> OpenPharmacy?
    fails UnknownCorner {
  claim never panics
  claim terminates
  claim never allocates
  claim fails == (corner >= @corner_count())
  claim if succeeds { @is_answer(corner, minute, result) }

  if corner >= @corner_count() { fail UnknownCorner { corner } }

  if @shortcut is some(shortcut) {
    match shortcut.first_open(@tree, @directory, corner, minute) {
      :open(number, closes) => return OpenPharmacy { number, closes }
      :nothing_open => return none
      :unknown => {}
    }
  }

  @first_open(corner, minute)
}

// The plain lookup, for what the shortcut leaves.
fn Index.first_open(self, corner: Corner, minute: Minute) -> OpenPharmacy? {
  require corner < @corner_count()
  claim never panics
  claim terminates
  claim @is_answer(corner, minute, result)

  rank = try @tree.first_where(corner, rank => @directory.is_open(rank, minute))
  closes = @directory.timetable.closing(@directory.schedules[rank], minute)
  OpenPharmacy { number: @directory.numbers[rank], closes }
}

// Whether this is the first open pharmacy on the corner's list, with its closing time, or is none
// because all of them are closed.
spec fn Index.is_answer(self, corner: Corner, minute: Minute, answer: OpenPharmacy?) -> Bool {
  ranks = @tree.ranks(corner)
  open = answer else return @directory.are_closed(ranks, minute)
  @directory.is_first_open(ranks, minute, open.number, open.closes)
}

// Returns the numbers of the pharmacies that are this corner's answer at some minute, nearest
// first.
pub fn Index.short_list(self, corner: Corner) -> List<Int> fails UnknownCorner {
  claim never panics
  claim terminates
  claim fails == (corner >= @corner_count())
  claim if succeeds { result == @numbers_at(corner) }

  if corner >= @corner_count() { fail UnknownCorner { corner } }
  @tree.list(corner).map(rank => @directory.numbers[rank])
}

// Returns the trip on which someone who sets out at this minute is served soonest, even if that
// means waiting for a door to open. A tie goes to the shorter distance, and then to the lower
// number. Returns none if no road leads to a pharmacy that's ever open. The speed is in the map's
// units of length per minute.
pub fn Index.soonest_trip(self, corner: Corner, start: Minute, speed: Int) -> Trip?
    fails UnknownCorner | BadSpeed | NoDistances {
  claim never panics
  claim terminates
  claim succeeds == (corner < @corner_count() and speed >= 1 and @has_distances())
  claim if succeeds {
    any choices: List<Trip> {
      @are_choices(Outing { corner, start, speed }, choices) and result == choices.first()
    }
  }

  @trip_choices(corner, start, speed).first()
}

// Returns the soonest trip, and then in turn the soonest to a pharmacy that's strictly closer than
// the one before.
pub fn Index.trip_choices(self, corner: Corner, start: Minute, speed: Int) -> List<Trip>
    fails UnknownCorner | BadSpeed | NoDistances {
  claim never panics
  claim terminates
  claim succeeds == (corner < @corner_count() and speed >= 1 and @has_distances())
  claim if succeeds { @are_choices(Outing { corner, start, speed }, result) }

  if corner >= @corner_count() { fail UnknownCorner { corner } }
  if speed < 1 { fail BadSpeed { speed } }
  distances = @distances else fail NoDistances {}

  // The row comes first, so that the wait for its bytes overlaps the wait for the list's.
  row = distances.row(corner)
  ranks = @tree.list(corner)
  trips.choices(@directory, ranks, gaps.unpack(row, ranks.size), start, speed)
}

// Returns the choices, without the later ones that wait for more than this many minutes. The
// soonest trip stays however long it waits, since an empty list says that there's nowhere to go.
//
// This is a call of its own so that the callers of `trip_choices` have no new failure to handle.
pub fn Index.trip_choices_with_limit(
  self,
  corner: Corner,
  start: Minute,
  speed: Int,
  longest_wait: Int,
) -> List<Trip> fails UnknownCorner | BadSpeed | NoDistances | BadWaitLimit {
  claim never panics
  claim terminates
  claim succeeds
    == (corner < @corner_count() and speed >= 1 and @has_distances() and longest_wait >= 0)

  claim if succeeds {
    promises.are_left_of(@trip_choices(corner, start, speed), longest_wait, result)
  }

  var choices = @trip_choices(corner, start, speed)
  if longest_wait < 0 { fail BadWaitLimit { limit: longest_wait } }

  soonest = choices.first() else return []
  choices.retain(trip => trip == soonest or trip.wait_minutes <= longest_wait)
  choices
}

// Whether these are the choices among the pharmacies on the corner's list. Forged bytes may have
// those out of order, and then this says nothing.
spec fn Index.are_choices(self, outing: Outing, choices: [Trip]) -> Bool {
  distances = @distances else return false
  speed = Speed.of(outing.speed) else return false
  ranks = @tree.ranks(outing.corner)
  outing.corner < @corner_count() and every list: List<u64> {
    offers = trips.offers_of(@directory, ranks, list, outing.start, speed)
    if list.size == ranks.size
        and distances.has(outing.corner, list)
        and trips.are_rising(list)
        and trips.are_in_order(offers) {
      trips.are_choices(offers, choices)
    }
  }
}

// Returns the index as bytes, to ship with an app. The same map and pharmacies give the same bytes.
// Their body has the directory, any distances, and then the tree.
pub fn Index.to_bytes(self) -> List<u8> {
  claim never panics
  claim terminates
  claim @is_saved_as(result)

  var bytes = saved.begin(@version())
  @directory.write(edit bytes)
  if @distances is some(distances) { distances.write(edit bytes) }
  @tree.packed.write(edit bytes)
  saved.seal(edit bytes, proof_only(@version()))
  bytes
}

fn Index.version(self) -> Version {
  if @has_distances() { saved.version_with_distances } else { saved.plain_version }
}

spec fn Index.body(self) -> [u8] {
  @directory.saved_bytes() + (@distances?.saved_bytes() else []) + @tree.packed.saved_bytes()
}

pub spec fn Index.is_saved_as(self, bytes: [u8]) -> Bool {
  saved.is_sealed(bytes, @version(), @body())
}

// Loads what `to_bytes` returned. All of it is checked here, so that a lookup doesn't have to.
pub fn Index.from_bytes(bytes: [u8]) -> Index fails BadIndex {
  claim never panics
  claim terminates
  claim if succeeds { saved.is_intact(bytes) }
  claim every index: Index {
    if index.is_saved_as(bytes) { succeeds and result == index }
  }

  (version, contents) = saved.unseal(bytes)
  var body = cursor.new(contents)
  read_body(edit body, version) catch cursor.Error(_) { fail BadIndex.malformed }
}

fn read_body(edit body: Cursor, version: Version) -> Index {
  claim every index: Index {
    if version == index.version() and old body.rest == index.body() { succeeds and result == index }
  }

  directory = Directory.read(edit body)
  distances = if version == saved.version_with_distances { Distances.read(edit body) } else { none }

  packed = if version == 1 {
    version_1.read_tree(edit body, Rank(directory.numbers.size))
  } else {
    PackedTree.read(edit body, directory.numbers.size)
  }

  if not body.is_at_end() { fail BadIndex.malformed }
  tree = ListTree.of(packed) else fail BadIndex.malformed
  if not fit(distances, tree) { fail BadIndex.malformed }
  Index.of(tree, directory, distances)
}
