import nearest_pharmacy { Index, Opening, Pharmacy, Road }
import random
import ./model { Town, week }

fn expect_agreement(town: Town) {
  built = Index.build(town.corner_count, town.roads, town.pharmacies)
  index = Index.from_bytes(built.to_bytes())
  expect index == built
  for corner, expected in town.expected() {
    expect index.short_list(u32(corner)) == expected.short_list
    for minute in 0..week {
      expect index.nearest_open(u32(corner), minute) == expected.by_minute[minute]
    }
  }
}

// Few corners make generated roads meet.
type FewCorners = u32 where it < 4
data DrawnRoad { from: FewCorners, to: FewCorners, length: u32, is_one_way: Bool }
data DrawnPharmacy { number: Int, corner: FewCorners, hours: List<Opening> }

test "every lookup agrees with the model" (roads: List<DrawnRoad>, drawn: List<DrawnPharmacy>) {
  set_time_limit(120s)
  var town = Town { corner_count: 4, roads: [], pharmacies: [] }
  for DrawnRoad { from, to, length, is_one_way } in roads {
    town.roads.push(Road { from, to, length, is_one_way })
  }

  for DrawnPharmacy { number, corner, hours } in drawn {
    if town.pharmacies.any(pharmacy => pharmacy.number == number) { continue }
    town.pharmacies.push(Pharmacy { number, corner, hours })
  }

  expect_agreement(town)
}

// Roads are shorter than `length_limit`, and hours change at multiples of `step` minutes.
fn random_town(seed: Int, length_limit: Int, step: Int) -> Town {
  var rng = random.new(seed)
  corner_count = 30
  roads = List.filled_by(50, _ => Road {
    from: u32(rng.below(corner_count)),
    to: u32(rng.below(corner_count)),
    length: u32(rng.below(length_limit)),
    is_one_way: rng.chance(0.3),
  })

  var pharmacies = List.filled_by(20, number => Pharmacy {
    number,
    corner: u32(rng.below(corner_count)),
    hours: List.filled_by(rng.below(6), _ => Opening {
      opens: rng.below(week / step) * step,
      minutes: (1 + rng.below(2880 / step)) * step,
    }),
  })

  rng.shuffle(edit pharmacies)
  Town { corner_count: u32(corner_count), roads, pharmacies }
}

test "larger towns agree with the model, with many ties or none, and coarse or fine hours" {
  set_time_limit(120s)
  expect_agreement(random_town(each(0..3), each(1, 3, 1000, 1 << 32), each(1, 720)))
}

test "the order of the roads and the pharmacies doesn't matter" {
  var town = random_town(each(0..20), 3, 720)
  index = Index.build(town.corner_count, town.roads, town.pharmacies)
  town.roads.reverse()
  town.pharmacies.reverse()
  expect Index.build(town.corner_count, town.roads, town.pharmacies).to_bytes() == index.to_bytes()
}
