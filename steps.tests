// A road that isn't ordinary is followed on one core, which takes some twenty times as long.

// Each road has two corners to itself, so that a short one doesn't hold up the others.
fn roads_apart(lengths: [u32]) -> List<Road> {
  List.filled_by(lengths.size, at => {
    Road { from: u32(2 * at), to: u32(2 * at + 1), length: lengths[at] }
  })
}

fn steps_for(lengths: [u32]) -> Steps {
  Steps.of(u32(2 * lengths.size), roads_apart(lengths), max_bits: 18)
}

fn ordinary_count(lengths: [u32]) -> Size {
  steps = steps_for(lengths)
  roads_apart(lengths).count(road => steps.is_ordinary(road.from, road.length))
}

test "streets in centimeters are ordinary, though one road in fifty has next to no length" {
  tiny = u32(each(0, 1))
  lengths = List.filled_by(1000, at => if at % 50 == 0 { tiny } else { u32(4000 + 26 * at) })
  expect ordinary_count(lengths) == 980
}
