// Makes up a country, for timing the package and testing it at full size.

import nearest_pharmacy { Day, Index, Opening, Pharmacy, Road, Time }
import random { Rng }

// :usual hours change on the quarter hour, and one pharmacy in 100 never closes. :erratic hours are
// the hard case, since they change at any minute, and no pharmacy's hours cover everyone else's.
pub type Hours = usual | erratic

pub data Country { corner_count: u32, roads: List<Road>, pharmacies: List<Pharmacy> }

// The map is a square grid with a fifth of its roads missing, and a tenth of the rest one-way.
pub fn Country.new(side: u16, pharmacy_count: Size, hours: Hours) -> Country {
  var rng = random.new(1), roads = List<Road>()
  corner_count = u32(side) * side
  for corner in 0..corner_count {
    if (corner + 1) % side != 0 { add_road(edit roads, edit rng, corner, corner + 1) }
    if corner + side < corner_count { add_road(edit roads, edit rng, corner, corner + side) }
  }

  pharmacies = List.filled_by(pharmacy_count, number => Pharmacy {
    number,
    corner: u32(rng.below(corner_count)),
    hours: match hours {
      :usual => usual_hours(edit rng)
      :erratic => erratic_hours(edit rng)
    },
  })

  Country { corner_count, roads, pharmacies }
}

pub fn Country.index(self) -> Index { Index.build(@corner_count, @roads, @pharmacies) }

fn add_road(edit roads: List<Road>, edit rng: Rng, a: Int, b: Int) {
  if rng.chance(0.2) { return }
  (from, to) = if rng.chance(0.5) { (u32(a), u32(b)) } else { (u32(b), u32(a)) }
  roads.push(Road { from, to, length: u32(20 + rng.below(300)), is_one_way: rng.chance(0.1) })
}

fn usual_hours(edit rng: Rng) -> List<Opening> {
  if rng.chance(0.01) { return [Opening.always()] }
  opens = Time(7 + rng.below(3), 15 * rng.below(4))
  closes = Time(17 + rng.below(5), 15 * rng.below(4))
  has_lunch_break = rng.chance(0.3)
  var hours = List<Opening>()
  for day in Day.all[..5] {
    if has_lunch_break {
      hours.extend([Opening.on(day, opens, Time(12, 30)), Opening.on(day, Time(14, 0), closes)])
    } else {
      hours.push(Opening.on(day, opens, closes))
    }
  }

  if rng.chance(0.7) {
    hours.push(Opening.on(:saturday, opens, Time(12 + rng.below(7), 0)))
  }

  if rng.chance(0.1) { hours.push(Opening.on(:sunday, Time(10, 0), Time(16, 0))) }
  if rng.chance(0.05) { hours.push(Opening.on(Day.all[rng.below(7)], closes, opens)) }
  hours
}

fn erratic_hours(edit rng: Rng) -> List<Opening> {
  List.filled_by(7, _ => Opening { opens: rng.below(10_080), minutes: 1 + rng.below(720) })
}
