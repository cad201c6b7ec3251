import nearest_pharmacy { Corner, Day, Index, OpenPharmacy, Opening, Pharmacy, Road, Time }
import nearest_pharmacy { UnknownCorner }
import ./town { always_open }

// Joins each corner to the next, starting at corner 0.
fn street(lengths: [u32]) -> List<Road> {
  List.filled_by(lengths.size, at => Road { from: u32(at), to: u32(at + 1), length: lengths[at] })
}

fn daily(number: Int, corner: Corner, opens: Int, closes: Int) -> Pharmacy {
  hours = Day.all.map(day => Opening.on(day, Time(opens, 0), Time(closes, 0)))
  Pharmacy { number, corner, hours }
}

test "the answer moves further away as nearer pharmacies close" {
  pharmacies = [daily(30, 1, 9, 17), daily(20, 2, 8, 22), always_open(10, 3)]
  index = Index.build(4, street([100, 100, 100]), pharmacies)
  expect index.nearest_open(0, 17 * 60 - 1) == OpenPharmacy { number: 30, closes: 17 * 60 }
  expect index.nearest_open(0, 17 * 60) == OpenPharmacy { number: 20, closes: 22 * 60 }
  expect index.nearest_open(0, 22 * 60) == OpenPharmacy { number: 10, closes: none }
  expect index.short_list(0) == [30, 20, 10] and index.short_list(3) == [10]
}

test "a pharmacy is dropped if closer ones cover its hours between them" {
  pharmacies = [daily(1, 0, 8, 13), daily(2, 1, 13, 20), daily(3, 2, 9, 19), daily(4, 3, 9, 21)]
  index = Index.build(4, street([1, 1, 1]), pharmacies)
  expect index.short_list(0) == [1, 2, 4]
  expect index.short_list(2) == [3, 2, 4, 1]
}

test "one extra minute keeps a pharmacy on the list" {
  nearly_always = Pharmacy { number: 1, corner: 0, hours: [Opening { opens: 1, minutes: 10_079 }] }
  index = Index.build(2, street([5]), [nearly_always, always_open(2, 1)])
  expect index.nearest_open(0, 0)?.number == 2 and index.nearest_open(0, 1)?.number == 1
}

test "a tie goes to the lower number, even along roads with no length" {
  length = u32(each(0, 7))
  index = Index.build(4, street([length, 0, length]), [always_open(9, 0), always_open(4, 3)])
  expect index.short_list(1) == [4] and index.short_list(2) == [4]
  expect index.short_list(0) == if length == 0 { [4] } else { [9] }
}

test "a one-way road is only followed toward the pharmacy" {
  roads = [
    Road { from: 1, to: 0, length: 1, is_one_way: true },
    Road { from: 0, to: 2, length: 50, is_one_way: true },
  ]
  index = Index.build(3, roads, [always_open(1, 1), always_open(2, 2)])
  expect index.short_list(0) == [2]
}

test "Sunday night's hours run into Monday" {
  hours = [Opening.on(:sunday, Time(22, 0), Time(2, 0))]
  index = Index.build(1, [], [Pharmacy { number: 1, corner: 0, hours }])
  expect index.nearest_open(0, 10_079) == OpenPharmacy { number: 1, closes: 120 }
  expect index.nearest_open(0, 119) == OpenPharmacy { number: 1, closes: 120 }
  expect index.nearest_open(0, 120) is none
}

test "nothing is open if no road leads to it, it has no hours, or there are no pharmacies" {
  index = Index.build(2, [], [always_open(1, 0), Pharmacy { number: 2, corner: 1, hours: [] }])
  expect index.nearest_open(1, 600) is none and index.short_list(1).is_empty()
  expect Index.build(1, [], []).nearest_open(0, 600) is none
}

test "routes may be longer than 32 bits can count" {
  long = u32.max_value()
  index = Index.build(5, street([long, 2, long, 1]), [always_open(1, 0), always_open(2, 4)])
  expect index.short_list(1) == [1] and index.short_list(2) == [2]
}

test "bad input is refused, and so is a corner that isn't on the map" {
  expect Index.build(2, street([1, 1]), []) fails :road_off_map(1)
  expect Index.build(2, [Road { from: 2, to: 0, length: 1 }], []) fails :road_off_map(0)
  expect Index.build(2, [], [always_open(5, 2)]) fails :pharmacy_off_map(5)
  repeated = [always_open(5, 0), always_open(6, 0), always_open(5, 1)]
  expect Index.build(2, [], repeated) fails :repeated_number(5)
  expect Index.build(2, [], []).nearest_open(2, 0) fails UnknownCorner { corner: 2 }
  expect Index.build(0, [], []).short_list(0) fails UnknownCorner { corner: 0 }
}

test "the longest possible list has a pharmacy for every minute of the week" {
  set_time_limit(120s)
  pharmacies = List.filled_by(10_080, minute => {
    Pharmacy { number: minute, corner: 1, hours: [Opening { opens: minute, minutes: 1 }] }
  })

  index =
    Index.from_bytes(Index.build(3, street([1, 1]), pharmacies + [always_open(-1, 2)]).to_bytes())
  expect index.short_list(0) == List.filled_by(10_080, minute => minute)
  for minute in [0, 63, 64, 5000, 10_079] {
    expect index.nearest_open(0, minute)
      == OpenPharmacy { number: minute, closes: (minute + 1) % 10_080 }
  }
}
