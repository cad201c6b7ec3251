// Checks that a tree stores each list, and each beginning of one, only once.

import ../common/numbering { Rank }
import ../packing/zone { Record, max_bytes }
import ./list_tree { ListTree }

pub fn all_records(tree: ListTree) -> List<Record> {
  var records = List<Record>()
  for zone in 0..tree.packed.tables.size {
    bytes = tree.packed.zone_records(zone)
    var offset = 0
    while offset < bytes.size {
      record = Record.at(bytes, zone * max_bytes + offset) else panic("the tree is sound")
      offset += record.size
      records.push(record)
    }
  }

  records
}

// The records have one code for each different beginning of a list, and corners with the same list
// have the same place.
pub fn expect_stored_once(tree: ListTree) {
  var beginnings = Map<(Int, Rank), Int>(), places = Map<Int, Size>()
  for corner in 0..tree.corner_count() {
    var beginning = 0
    for rank in tree.list(corner) {
      beginning = beginnings.get_or_insert((beginning, rank), beginnings.size + 1)
    }

    place = tree.packed.place_of(corner)
    expect places.get_or_insert(beginning, place) == place
  }

  expect all_records(tree).sum(record => record.codes.size) == beginnings.size
}
