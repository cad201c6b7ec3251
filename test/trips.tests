import nearest_pharmacy { BadSpeed, Corner, Day, Index, Minute, NoDistances, Opening, Pharmacy }
import nearest_pharmacy { Road, Time, Trip, UnknownCorner }
import ./town { always_open, choices, from_eight, monday, refusal, star, town, trip, tuesday }

test "arriving at the closing minute is too late" {
  expect choices(town(), monday(17, 54)) == [trip(1, 400, 5, 0, monday(17, 59), monday(18, 0))]
  expect choices(town(), monday(17, 55)) == [
    trip(2, 1000, 13, 0, monday(18, 8), monday(20, 0)),
    trip(1, 400, 5, 840, tuesday(8, 0), tuesday(18, 0)),
  ]

  expect town().nearest_open(0, monday(17, 55))?.number == 1
}

test "I wait for a closer pharmacy that serves me as soon" {
  expect choices(town(), monday(7, 9))
    == [trip(3, 4000, 50, 0, monday(7, 59), none), trip(1, 400, 5, 46, monday(8, 0), monday(18, 0))]

  expect choices(town(), monday(7, 10)) == [trip(1, 400, 5, 45, monday(8, 0), monday(18, 0))]
}

test "my speed decides where I can get to in time" {
  expect choices(town(), monday(19, 50)) == [
    trip(3, 4000, 50, 0, monday(20, 40), none),
    trip(1, 400, 5, 725, tuesday(8, 0), tuesday(18, 0)),
  ]

  expect choices(town(), monday(19, 50), speed: 500) == [
    trip(2, 1000, 2, 0, monday(19, 52), monday(20, 0)),
    trip(1, 400, 1, 729, tuesday(8, 0), tuesday(18, 0)),
  ]
}

test "a trip may run past the week's end, or take no time" {
  index = town(pharmacy_count: 2)
  late = Day.sunday.at(Time(23, 58))
  expect index.nearest_open(0, late) is none
  expect choices(index, late) == [trip(1, 400, 5, 477, monday(8, 0), monday(18, 0))]
  expect choices(index, monday(12, 0), corner: 1)
    == [trip(1, 0, 0, 0, monday(12, 0), monday(18, 0))]
}

test "a tie goes to the shorter distance, and then to the lower number" {
  pharmacies = [always_open(7, 1), always_open(5, 2)]
  uneven = Index.build(3, star([390, 400]), pharmacies, with_distances: true)
  expect choices(uneven, 0) == [trip(7, 390, 5, 0, monday(0, 5), none)]
  even = Index.build(3, star([400, 400]), pharmacies, with_distances: true)
  expect choices(even, 0) == [trip(5, 400, 5, 0, monday(0, 5), none)]
}

test "a pharmacy that's just as far as a sooner one isn't a choice" {
  pharmacies = [from_eight(1, 1, [:tuesday], 18), from_eight(2, 2, [:monday], 18)]
  index = Index.build(3, star([400, 400]), pharmacies, with_distances: true)
  expect choices(index, 0) == [trip(2, 400, 5, 475, monday(8, 0), monday(18, 0))]
}

test "a trip keeps to one-way roads, and needs a pharmacy that's ever open" {
  roads = [
    Road { from: 1, to: 0, length: 100, is_one_way: true },
    Road { from: 0, to: 2, length: 300 },
    Road { from: 2, to: 1, length: 300 },
  ]

  pharmacies = [
    always_open(1, 1),
    Pharmacy { number: 2, corner: 0, hours: [] },
    Pharmacy { number: 3, corner: 3, hours: [] },
  ]

  index = Index.build(4, roads, pharmacies, with_distances: true)
  expect choices(index, 0) == [trip(1, 600, 8, 0, monday(0, 8), none)]
  expect choices(index, 0, corner: 3).is_empty()
}

test "a trip may be longer than 32 bits can count, at any speed" {
  length = u32.max_value()
  roads = [Road { from: 0, to: 1, length }, Road { from: 1, to: 2, length }]
  index = Index.build(3, roads, [from_eight(1, 2, [:monday], 18)], with_distances: true)
  far = u64(8_589_934_590)
  expect choices(index, 0, speed: 1) == [trip(1, far, far, 0, monday(8, 30), monday(18, 0))]
  expect choices(index, 0, speed: Int.max_value())
    == [trip(1, far, 1, 479, monday(8, 0), monday(18, 0))]
}

test "both calls refuse a corner that's off the map, and a speed below 1" {
  expect town().soonest_trip(4, 0, 80) fails UnknownCorner { corner: 4 }
  expect town().trip_choices(4, 0, 80) fails UnknownCorner { corner: 4 }
  slow = each(0, -1, Int.min_value())
  expect town().soonest_trip(0, 0, slow) fails BadSpeed { speed: slow }
  expect town().trip_choices(0, 0, slow) fails BadSpeed { speed: slow }
}

test "both calls refuse an index without distances, which has the same lists" {
  plain = town(with_distances: false)
  expect town().has_distances() and not plain.has_distances()
  expect plain.soonest_trip(0, 0, 80) fails NoDistances {}
  expect plain.trip_choices(0, 0, 80) fails NoDistances {}
  expect plain.short_list(0) == [1, 2, 3] and town().short_list(0) == [1, 2, 3]
}

test "a caller can tell the refusals apart, and gets the corner's first and the index's last" {
  plain = town(with_distances: false)
  expect refusal(plain, 4, 0) == "corner: corner 4 isn't on the map"
  expect refusal(plain, 0, 0) == "speed: the speed is 0, and has to be at least 1"
  expect refusal(plain, 0, 1)
    == "index: this index has no distances: build it with `with_distances: true`"
}

// The last release that had no distances saved this.
const old_town: [u8] = embed "town_version_2.index"

test "an index without distances has the bytes that it always had" {
  expect town(with_distances: false).to_bytes() == old_town
  expect not Index.from_bytes(old_town).has_distances()
}

test "the longest possible list of choices has a pharmacy for every minute of the week" {
  set_time_limit(120s)

  // Each is a little further than the last, and opens a minute sooner.
  count = 10_080
  pharmacies = List.filled_by(count, number => Pharmacy {
    number,
    corner: u32(number + 1),
    hours: [Opening { opens: count - 1 - number, minutes: 1 }],
  })

  roads = star(List.filled_by(count, at => u32(at + 1)))
  one_way = roads.map(road => Road { ..road, is_one_way: true })
  index = Index.build(u32(count + 1), one_way, pharmacies, with_distances: true)
  expect choices(index, count - 1, speed: count) == List.filled_by(count, wait => {
    trip(count - 1 - wait, u64(count - wait), 1, wait, wait, (wait + 1) % count)
  })

  for limit in [0, count - 2, count - 1] {
    waits = index.trip_choices_with_limit(0, count - 1, count, limit).map(trip => trip.wait_minutes)
    expect waits == List.filled_by(limit + 1, wait => wait)
  }
}

// One road of 4,000 m leads to pharmacy 1.
fn far_away(opening: Opening) -> Index {
  pharmacies = [Pharmacy { number: 1, corner: 1, hours: [opening] }]
  Index.build(2, star([4000]), pharmacies, with_distances: true)
}

test "a trip goes by one clock, even at the hour when real ones change" {
  index = far_away(Opening.on(:saturday, Time(20, 0), Time(3, 0)))
  expect choices(index, Day.sunday.at(Time(1, 30)))
    == [trip(1, 4000, 50, 0, Day.sunday.at(Time(2, 20)), Day.sunday.at(Time(3, 0)))]
}

test "in meters, a walk of 4 km is seen to end after closing time" {
  index = far_away(Opening.on(:monday, Time(8, 0), Time(18, 0)))
  expect choices(index, monday(17, 50)) == [trip(1, 4000, 50, 9440, monday(8, 0), monday(18, 0))]
}
