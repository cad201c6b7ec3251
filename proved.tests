import random
import ./week { Opening }

test "whoever is sent to a pharmacy finds it open until its closing time" {
  set_time_limit(120s)
  set_max_claim_steps(20_000_000)
  var rng = random.new(each(0..20))
  pharmacies = List.filled_by(2, number => Pharmacy {
    number,
    corner: u32(number),
    hours: List.filled_by(2, _ => Opening {
      opens: rng.below(10_080),
      minutes: 1 + rng.below(5000),
    }),
  })

  now = pharmacies[1].hours[0].opens
  expect build_and_look_up(2, [Road { from: 0, to: 1, length: 5 }], pharmacies, 0, now) is not none
}
