import nearest_pharmacy { Day, Index, Minute, Opening, Pharmacy, Road, Time }
import random
import ./drawn { DrawnRoad, FewCorners }
import ./model { Planner, Town, week }

fn expect_agreement(town: Town) {
  by_corner = town.expected()
  for with_distances in [false, true] {
    built = Index.build(town.corner_count, town.roads, town.pharmacies, with_distances)
    index = Index.from_bytes(built.to_bytes())
    expect index == built and index.has_distances() == with_distances
    for corner, expected in by_corner {
      expect index.short_list(u32(corner)) == expected.short_list
      for minute in 0..week {
        expect index.nearest_open(u32(corner), minute) == expected.by_minute[minute]
      }
    }
  }
}

fn expect_trips_agree(town: Town, starts: [Minute], speeds: [Int]) {
  built = Index.build(town.corner_count, town.roads, town.pharmacies, with_distances: true)
  (index, planner) = (Index.from_bytes(built.to_bytes()), Planner(town))
  for corner in 0..town.corner_count {
    for start in starts {
      for speed in speeds {
        expected = planner.choices(corner, start, speed)
        expect index.trip_choices(corner, start, speed) == expected
        expect index.soonest_trip(corner, start, speed) == expected.first()

        // The answer can only change where the limit reaches a choice's wait.
        edges = expected.flat_map(trip => [trip.wait_minutes - 1, trip.wait_minutes])
        for limit in edges.filter(edge => edge > 0) + [0, week] {
          expect index.trip_choices_with_limit(corner, start, speed, limit)
            == model.with_limit(expected, limit)
        }
      }
    }
  }
}

data DrawnPharmacy { number: Int, corner: FewCorners<4>, hours: List<Opening> }

fn drawn_town(roads: [DrawnRoad<4>], drawn: [DrawnPharmacy]) -> Town {
  var town = Town { corner_count: 4, roads: roads.map(road => road.road()), pharmacies: [] }
  for DrawnPharmacy { number, corner, hours } in drawn {
    if town.pharmacies.any(pharmacy => pharmacy.number == number) { continue }
    town.pharmacies.push(Pharmacy { number, corner, hours })
  }

  town
}

test "every lookup agrees with the model" (roads: List<DrawnRoad<4>>, drawn: List<DrawnPharmacy>) {
  set_time_limit(120s)
  expect_agreement(drawn_town(roads, drawn))
}

type Speed = Int where it >= 1

test "any trip agrees with the model" (
  roads: List<DrawnRoad<4>>,
  drawn: List<DrawnPharmacy>,
  start: Minute,
  speed: Speed,
) {
  set_time_limit(120s)
  expect_trips_agree(drawn_town(roads, drawn), [start, 0, week - 1], [speed, 1, 80])
}

// Roads are shorter than `length_limit`, and hours change at multiples of `step` minutes.
fn random_town(seed: Int, length_limit: Int, step: Int) -> Town {
  var rng = random.new(seed)
  corner_count = 30
  roads = List.filled_by(50, _ => Road {
    from: u32(rng.below(corner_count)),
    to: u32(rng.below(corner_count)),
    length: u32(rng.below(length_limit)),
    is_one_way: rng.chance(0.3),
  })

  var pharmacies = List.filled_by(20, number => Pharmacy {
    number,
    corner: u32(rng.below(corner_count)),
    hours: List.filled_by(rng.below(6), _ => Opening {
      opens: rng.below(week / step) * step,
      minutes: (1 + rng.below(2880 / step)) * step,
    }),
  })

  rng.shuffle(edit pharmacies)
  Town { corner_count: u32(corner_count), roads, pharmacies }
}

test "larger towns agree with the model, with many ties or none, and coarse or fine hours" {
  set_time_limit(120s)
  expect_agreement(random_town(each(0..3), each(1, 3, 1000, 1 << 32), each(1, 720)))
}

test "trips in larger towns agree with the model, at speeds that take minutes, days or weeks" {
  set_time_limit(120s)
  length_limit = each(1, 3, 1000, 1 << 32)
  town = random_town(each(0..3), length_limit, each(1, 720))

  // Coarse hours change at some of these starts, and just after others.
  starts = List<Minute>.filled_by(28, at => (720 * (at / 2) + 719 * (at % 2)) % week)
  expect_trips_agree(town, starts, [1, 2, length_limit.ceil_div(700), length_limit])
}

test "the order of the roads and the pharmacies doesn't matter" {
  var town = random_town(each(0..20), 3, 720)
  with_distances = each(false, true)
  index = Index.build(town.corner_count, town.roads, town.pharmacies, with_distances)
  town.roads.reverse()
  town.pharmacies.reverse()
  reordered = Index.build(town.corner_count, town.roads, town.pharmacies, with_distances)
  expect reordered.to_bytes() == index.to_bytes()
}

// The times that a list of hours can give, in minutes since the day began.
type Opens = Int where 0 <= it < 24 * 60
type Closes = Int where 0 <= it <= 24 * 60

fn expect_hours_agree(day: Day, opens: Opens, closes: Closes) {
  expected = model.follow_clock(Int(day), opens, closes)
  opening = Opening.on(day, Time(opens / 60, opens % 60), Time(closes / 60, closes % 60)) catch e {
    expect expected is none and "{e}".contains(day.name)
    return
  }

  open_minutes = expected else panic("these hours should have been refused")
  index = Index.build(1, [], [Pharmacy { number: 1, corner: 0, hours: [opening] }])
  for minute, is_open in open_minutes {
    expect (index.nearest_open(0, minute) is not none) == is_open
  }
}

test "any day's hours agree with the model" (day: Day, opens: Opens, closes: Closes) {
  set_time_limit(120s)
  expect_hours_agree(day, opens, closes)
}

test "hours that begin or end around midnight agree with the model" {
  set_time_limit(120s)
  expect_hours_agree(each(Day.all), each(0, 1, 720, 1439), each(0, 1, 720, 1439, 1440))
}
