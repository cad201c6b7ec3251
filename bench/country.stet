// Makes up a country, for timing the package and testing it at full size.

import nearest_pharmacy { Day, Index, Opening, Pharmacy, Road, Time }
import random { Rng }

// :usual hours change on the quarter hour, and one pharmacy in 100 never closes. :erratic hours are
// harder, since they change at any minute, and no pharmacy's hours cover everyone else's.
// :staggered hours are harder still. They differ by minutes each day, and nothing is open at night.
pub type Hours = usual | erratic | staggered

pub data Country { corner_count: u32, roads: List<Road>, pharmacies: List<Pharmacy> }

// The map is a square grid with a fifth of its roads missing, and a tenth of the rest one-way.
pub fn Country.new(side: u16, pharmacy_count: Size, hours: Hours) -> Country {
  var rng = random.new(1), roads = List<Road>()
  corner_count = u32(side) * side
  for corner in 0..corner_count {
    if (corner + 1) % side != 0 { add_road(edit roads, edit rng, corner, corner + 1) }
    if corner + side < corner_count { add_road(edit roads, edit rng, corner, corner + side) }
  }

  pharmacies = List.filled_by(pharmacy_count, number => Pharmacy {
    number,
    corner: u32(rng.below(corner_count)),
    hours: match hours {
      :usual => usual_hours(edit rng)
      :erratic => erratic_hours(edit rng)
      :staggered => staggered_hours(edit rng)
    },
  })

  Country { corner_count, roads, pharmacies }
}

// A country like a real one. Its grid has 1.7 roads for each corner, and each run of `shuffled`
// corners is numbered at random. Three quarters of the pharmacies are in towns of about thirty.
pub fn Country.realistic(side: u16, pharmacy_count: Size, shuffled: Size) -> Country {
  var rng = random.new(1), roads = List<Road>()
  corner_count = u32(side) * side
  var numbers = List.filled_by(corner_count, place => u32(place))
  for start in 0..numbers.size by shuffled {
    rng.shuffle(edit numbers[start..min(start + shuffled, numbers.size)])
  }

  for place in 0..numbers.size {
    for next in [place + 1, place + side] {
      is_on_map = next < corner_count and (next != place + 1 or next % side != 0)
      if not is_on_map or rng.chance(0.15) { continue }
      (from, to) = if rng.chance(0.5) { (place, next) } else { (next, place) }
      length = u32(40 + rng.below(261))
      is_one_way = rng.below(12) == 0
      roads.push(Road { from: numbers[from], to: numbers[to], length, is_one_way })
    }
  }

  towns = List.filled_by(pharmacy_count.ceil_div(40), _ => (rng.below(side), rng.below(side)))
  pharmacies = List.filled_by(pharmacy_count, number => {
    (x, y) = if rng.chance(0.75) {
      town = towns[rng.below(towns.size)]
      (near(edit rng, town.0, side), near(edit rng, town.1, side))
    } else {
      (rng.below(side), rng.below(side))
    }

    Pharmacy { number, corner: numbers[y * side + x], hours: realistic_hours(edit rng) }
  })

  Country { corner_count, roads, pharmacies }
}

pub fn Country.index(self, with_distances: Bool = false) -> Index {
  Index.build(@corner_count, @roads, @pharmacies, with_distances)
}

fn add_road(edit roads: List<Road>, edit rng: Rng, a: Int, b: Int) {
  if rng.chance(0.2) { return }
  (from, to) = if rng.chance(0.5) { (u32(a), u32(b)) } else { (u32(b), u32(a)) }
  roads.push(Road { from, to, length: u32(20 + rng.below(300)), is_one_way: rng.chance(0.1) })
}

fn usual_hours(edit rng: Rng) -> List<Opening> {
  if rng.chance(0.01) { return [Opening.always()] }
  opens = Time(7 + rng.below(3), 15 * rng.below(4))
  closes = Time(17 + rng.below(5), 15 * rng.below(4))
  has_lunch_break = rng.chance(0.3)
  var hours = List<Opening>()
  for day in Day.all[..5] {
    if has_lunch_break {
      hours.extend([Opening.on(day, opens, Time(12, 30)), Opening.on(day, Time(14, 0), closes)])
    } else {
      hours.push(Opening.on(day, opens, closes))
    }
  }

  if rng.chance(0.7) {
    hours.push(Opening.on(:saturday, opens, Time(12 + rng.below(7), 0)))
  }

  if rng.chance(0.1) { hours.push(Opening.on(:sunday, Time(10, 0), Time(16, 0))) }
  if rng.chance(0.05) { hours.push(Opening.on(Day.all[rng.below(7)], closes, opens)) }
  hours
}

fn erratic_hours(edit rng: Rng) -> List<Opening> {
  List.filled_by(7, _ => Opening { opens: rng.below(10_080), minutes: 1 + rng.below(720) })
}

// Opens between 07:00 and 10:00, for 8 to 12 hours.
fn staggered_hours(edit rng: Rng) -> List<Opening> {
  var hours = List<Opening>()
  for day in Day.all {
    opens = day.at(Time(7, 0)) + rng.below(3 * 60 + 1)
    hours.push(Opening { opens, minutes: 8 * 60 + rng.below(4 * 60 + 1) })
  }

  hours
}

fn near(edit rng: Rng, center: Int, side: Int) -> Int {
  (center + rng.below(13) - rng.below(13)).clamp(0, side - 1)
}

fn realistic_hours(edit rng: Rng) -> List<Opening> {
  if rng.chance(0.01) { return [Opening.always()] }
  step = if rng.chance(0.2) { 5 } else { 30 }
  opens = about(edit rng, Time(8, 30), step)
  closes = about(edit rng, Time(19, 0), step)
  lunch = (about(edit rng, Time(12, 30), step), about(edit rng, Time(14, 45), step))
  has_lunch_break = rng.below(3) == 0
  var hours = List<Opening>()
  for day in Day.all[..5] {
    if has_lunch_break {
      hours.extend([Opening.on(day, opens, lunch.0), Opening.on(day, lunch.1, closes)])
    } else {
      hours.push(Opening.on(day, opens, closes))
    }
  }

  if rng.chance(0.75) {
    early = about(edit rng, Time(13, 0), step)
    hours.push(Opening.on(:saturday, opens, if rng.chance(0.5) { early } else { closes }))
  }

  if rng.below(12) == 0 {
    hours.push(
      Opening.on(:sunday, about(edit rng, Time(10, 0), step), about(edit rng, Time(14, 0), step))
    )
  }

  if rng.chance(0.2) { hours.push(Opening.on(Day.all[rng.below(7)], opens, opens)) }
  hours
}

// Returns a time that's up to an hour before or after this one, by a multiple of `step` minutes.
fn about(edit rng: Rng, time: Time, step: Int) -> Time {
  Time.of(Day.monday.at(time) - 60 + step * rng.below(120 / step + 1))
}
