// What an app sees of an index that was built with distances, saved and loaded, on odd maps and
// hours, and what it's told when a build or a load is refused.

import nearest_pharmacy { Day, Index, OpenPharmacy, Opening, Pharmacy, Road, Time }
import ./town { always_open, choices, from_eight, monday, star, trip }

fn shipped(corner_count: u32, roads: [Road], pharmacies: [Pharmacy]) -> Index {
  Index.from_bytes(Index.build(corner_count, roads, pharmacies, with_distances: true).to_bytes())
}

test "a trip takes the shorter of two roads, and neither a loop nor a one-way road back" {
  roads = [
    Road { from: 0, to: 1, length: 900 },
    Road { from: 0, to: 1, length: 400 },
    Road { from: 1, to: 0, length: 100, is_one_way: true },
    Road { from: 0, to: 0, length: 5 },
  ]

  index = shipped(2, roads, [always_open(1, 1)])
  expect choices(index, monday(0, 0)) == [trip(1, 400, 5, 0, monday(0, 5), none)]
}

test "a pharmacy that's open now may be at lunch by the time that I get there" {
  hours = [
    Opening.on(:monday, Time(8, 0), Time(12, 30)),
    Opening.on(:monday, Time(14, 0), Time(18, 0)),
  ]

  pharmacies = [Pharmacy { number: 1, corner: 1, hours }, always_open(2, 2)]
  index = shipped(3, star([400, 4000]), pharmacies)
  expect index.nearest_open(0, monday(12, 25)) == OpenPharmacy { number: 1, closes: monday(12, 30) }
  expect choices(index, monday(12, 25)) == [
    trip(2, 4000, 50, 0, monday(13, 15), none),
    trip(1, 400, 5, 90, monday(14, 0), monday(18, 0)),
  ]
}

test "a trip waits for hours that touch at the week's end, and has their last closing time" {
  hours = [
    Opening.on(:sunday, Time(20, 0), Time(24, 0)),
    Opening.on(:monday, Time(0, 0), Time(6, 0)),
  ]

  index = shipped(2, star([400]), [Pharmacy { number: 1, corner: 1, hours }])
  start = Day.sunday.at(Time(19, 0))
  expect index.nearest_open(0, start) is none
  expect index.soonest_trip(0, start, 80)
    == trip(1, 400, 5, 55, Day.sunday.at(Time(20, 0)), monday(6, 0))
}

test "a tie between the smallest and the largest number goes to the smallest" {
  (least, most) = (Int.min_value(), Int.max_value())
  index = shipped(1, [], [always_open(most, 0), from_eight(least, 0, [:monday], 18)])
  (opens, closes) = (monday(8, 0), monday(18, 0))
  expect index.short_list(0) == [least, most]
  expect index.nearest_open(0, opens) == OpenPharmacy { number: least, closes }
  expect choices(index, opens) == [trip(least, 0, 0, 0, opens, closes)]
  expect index.nearest_open(0, closes) == OpenPharmacy { number: most, closes: none }
  expect choices(index, closes) == [trip(most, 0, 0, 0, closes, none)]
}

fn build_failure(roads: [Road], pharmacies: [Pharmacy]) -> Text? {
  _ = Index.build(2, roads, pharmacies) catch e { return "{e}" }
  none
}

test "a refused build names the first bad road, or else the lowest bad number" {
  roads = [
    Road { from: 0, to: 1, length: 1 },
    Road { from: 0, to: 2, length: 1 },
    Road { from: 3, to: 0, length: 1 },
  ]

  pharmacies = [always_open(9, 2), always_open(5, 0), always_open(5, 1)]
  expect build_failure(roads, pharmacies) == "road 1 ends at a corner that isn't on the map"
  expect build_failure([], pharmacies) == "more than one pharmacy has the number 5"
  expect build_failure([], pharmacies + [always_open(4, 2)])
    == "pharmacy 4 is at a corner that isn't on the map"
}

fn load_failure(bytes: [u8]) -> Text? {
  _ = Index.from_bytes(bytes) catch e { return "{e}" }
  none
}

test "a refused load says what's wrong with the bytes" {
  expect load_failure([]) == "this isn't a pharmacy index"
  expect load_failure([78, 80, 73, 88, 3, 0, 0, 0, 0])
    == "the index has format 3, and only 1, 2 and 4 can be read"
  expect load_failure([78, 80, 73, 88, 2, 0, 0, 0, 0]) == "the index is damaged or incomplete"
}
