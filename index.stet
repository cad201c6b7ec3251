// An index, and the types that its calls take, return and fail with. Each of its jobs is a part, in
// index/.

pub module

part index/building, index/lookups, index/planning, index/saving
part proofs/index, proofs/index_trips

import cursor { Cursor }
import ./claims/promises { Chance, Outing, Town }
import ./claims/routes { Route, has_route }
import ./common/numbering { Rank, TooLarge }
import ./hours/directory { Directory }
import ./hours/timetable { Timetable }
import ./lookup/list_tree { ListTree }
import ./lookup/shortcut { Shortcut }
import ./packing/distances { Distances }
import ./packing/gaps
import ./packing/packed_tree { PackedTree }
import ./packing/version_1
import ./roads { Corner, Road }
import ./saved { BadIndex, Version }
import ./search/coverage { Coverage }
import ./search/search { Sources }
import ./search/world { World }
import ./trips { Speed, Trip }
import ./week { Minute, Opening }

// The hours may be in any order, and may overlap.
pub data Pharmacy { number: Int, corner: Corner, hours: List<Opening> }

pub data OpenPharmacy {
  number: Int,
  // The next minute at which it's closed, or none if it never closes. A minute that's less than the
  // one in the lookup is in the next week.
  closes: Minute?,
}

// A road is named by its position in the list, and a pharmacy by its number.
pub type BadInput = road_off_map(Size) | pharmacy_off_map(Int) | repeated_number(Int)

pub BadInput is Shown {
  fn text(self) -> Text {
    match self {
      :road_off_map(at) => "road {at} ends at a corner that isn't on the map"
      :pharmacy_off_map(number) => "pharmacy {number} is at a corner that isn't on the map"
      :repeated_number(number) => "more than one pharmacy has the number {number}"
    }
  }
}

pub data UnknownCorner { corner: Corner }

pub UnknownCorner is Shown {
  fn text(self) -> Text { "corner {@corner} isn't on the map" }
}

pub data BadSpeed { speed: Int }

pub BadSpeed is Shown {
  fn text(self) -> Text { "the speed is {@speed}, and has to be at least 1" }
}

pub data NoDistances {}

pub NoDistances is Shown {
  fn text(self) -> Text {
    "this index has no distances: build it with `with_distances: true`"
  }
}

pub data BadWaitLimit { limit: Int }

pub BadWaitLimit is Shown {
  fn text(self) -> Text {
    "the limit on waiting is {@limit} minutes, and has to be at least 0"
  }
}

pub type Index { tree: ListTree, directory: Directory, shortcut: Shortcut?, distances: Distances? }
  where tree.packed.pharmacy_count == directory.numbers.size, fit(distances, tree)
  claim @shortcut == Shortcut.of(@tree, @directory)
  claim if @shortcut is some(shortcut) { shortcut.describes(@tree.packed.tables, @directory) }

// Whether the distances, if there are any, have a row for each corner.
fn fit(distances: Distances?, tree: ListTree) -> Bool {
  distances is none or distances?.corner_count() == tree.corner_count()
}

fn Index.of(take tree: ListTree, take directory: Directory, take distances: Distances?) -> Index {
  require tree.packed.pharmacy_count == directory.numbers.size, fit(distances, tree)
  claim result.tree == old tree and result.directory == old directory
  claim result.distances == old distances

  shortcut = Shortcut.of(tree, directory)
  Index { tree, directory, shortcut, distances }
}

pub fn Index.corner_count(self) -> Size { @tree.corner_count() }

pub fn Index.has_distances(self) -> Bool { @distances is not none }
