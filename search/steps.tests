// A road that isn't ordinary is followed on one core, which takes some twenty times as long.

// Each road has two corners to itself, so that a short one doesn't hold up the others.
fn roads_apart(lengths: [u32]) -> List<Road> {
  List.filled_by(lengths.size, at => {
    Road { from: u32(2 * at), to: u32(2 * at + 1), length: lengths[at] }
  })
}

fn steps_for(lengths: [u32]) -> Steps {
  Steps.of(u32(2 * lengths.size), roads_apart(lengths), max_bits: 18)
}

fn ordinary_count(lengths: [u32]) -> Size {
  steps = steps_for(lengths)
  roads_apart(lengths).count(road => steps.is_ordinary(road.from, road.length))
}

test "streets in centimeters are ordinary, though one road in fifty has next to no length" {
  tiny = u32(each(0, 1))
  lengths = List.filled_by(1000, at => if at % 50 == 0 { tiny } else { u32(4000 + 26 * at) })

  // Three of the 980 streets are just short of the step.
  expect steps_for(lengths).bits == 12 and ordinary_count(lengths) == 977
}

// The largest unit leaves usual roads within reach of the longest step that `steps_for` allows.
type UnitBits = Int where 0 <= it <= 22
type Usual = List<u32> where 1 <= it.size <= 20 and it.all(units => 1 <= units <= 16)
type Odd = List<u32> where 1 <= it.size <= 20
type Rarity = Int where 10 <= it <= 100

test "roads of odd lengths hold up few others, in any unit" (
  unit_bits: UnitBits,
  usual: Usual,
  odd: Odd,
  rarity: Rarity,
) {
  odd_count = 20
  lengths = List.filled_by(odd_count * rarity, at => {
    if at % rarity == 0 { odd[at / rarity % odd.size] } else { usual[at % usual.size] << unit_bits }
  })

  expect lengths.size - ordinary_count(lengths) <= 2 * odd_count + lengths.size / 32
}

// A sample of every so many roads could see only the odd ones.
test "it doesn't matter where in a long list the odd roads are" {
  first = each(0, 1)
  lengths = List.filled_by(70 * 4095, at => u32(if at % 70 == first { 0 } else { 20_000 }))
  expect ordinary_count(lengths) == 69 * 4095
}
