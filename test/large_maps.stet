// Builds indexes of large maps, and compares lookups with a plain search from the corner.

import nearest_pharmacy { Corner, Index, Minute, OpenPharmacy, Pharmacy }
import random
import ../bench/country { Country }

const week = 10_080

data WrongAnswer { corner: Corner, minute: Minute }

// Returns the pharmacies that can be reached from a corner, nearest first, by Dijkstra's algorithm.
fn nearest_first(country: Country, exits: [List<(Corner, u32)>], start: Corner) -> List<Pharmacy> {
  var distances = List<Int?>.filled(country.corner_count, none), queue = Heap<(Int, Corner)>()
  queue.push((0, start), (a, b) => a < b)
  while queue.pop((a, b) => a < b) is some((distance, corner)) {
    if distances[corner] is not none { continue }
    distances[corner] = distance
    for (to, length) in exits[corner] {
      if distances[to] is none { queue.push((distance + length, to), (a, b) => a < b) }
    }
  }

  reached = country.pharmacies.filter(pharmacy => distances[pharmacy.corner] is not none)
  reached.sorted_by(pharmacy => (distances[pharmacy.corner] else panic("reached"), pharmacy.number))
}

fn is_open(pharmacy: Pharmacy, time: Int) -> Bool {
  pharmacy.hours.any(opening => (time - opening.opens).floor_mod(week) < opening.minutes)
}

fn first_open(pharmacies: [Pharmacy], minute: Minute) -> OpenPharmacy? {
  pharmacy = try pharmacies.first_where(each => is_open(each, minute))
  for time in minute..minute + week {
    if not is_open(pharmacy, time) {
      return OpenPharmacy { number: pharmacy.number, closes: time % week }
    }
  }

  OpenPharmacy { number: pharmacy.number, closes: none }
}

fn compare(country: Country) {
  index = Index.from_bytes(country.index().to_bytes())
  var exits = List.filled(country.corner_count, List<(Corner, u32)>())
  for road in country.roads {
    exits[road.from].push((road.to, road.length))
    if not road.is_one_way { exits[road.to].push((road.from, road.length)) }
  }

  var rng = random.new(3)
  for _ in 0..10 {
    corner = Corner(rng.below(country.corner_count))
    pharmacies = nearest_first(country, exits, corner)
    for minute in 0..week {
      if index.nearest_open(corner, minute) != first_open(pharmacies, minute) {
        fail WrongAnswer { corner, minute }
      }
    }
  }
}

fn main() {
  compare(Country(1000, 10_000, :usual))
  compare(Country(200, 1_000, :erratic))
  compare(Country.realistic(1414, 20_000, shuffled: 16_384))

  // This has more pharmacies than 16 bits can count.
  compare(Country.realistic(400, 70_000, shuffled: 160_000))
}
