import random
import ./week { Opening }

test "whoever is sent to a pharmacy finds it open until its closing time" {
  set_time_limit(120s)
  var rng = random.new(each(0..20))
  pharmacies = List.filled_by(2, number => Pharmacy {
    number,
    corner: u32(number),
    hours: List.filled_by(2, _ => Opening {
      opens: rng.below(10_080),
      minutes: 1 + rng.below(5000),
    }),
  })

  now = pharmacies[1].hours[0].opens
  expect build_and_look_up(2, [Road { from: 0, to: 1, length: 5 }], pharmacies, 0, now) is not none
}

// Each claim in proved.stet would hold of a build that always panicked as too large.
test "an index is built, saved and loaded, and its list is in order of distance" {
  pharmacies = List.filled_by(3, at => Pharmacy {
    number: -at,
    corner: u32(at),
    hours: [Opening { opens: 100 * (2 - at), minutes: 10 }],
  })

  roads = [Road { from: 0, to: 1, length: 5 }, Road { from: 1, to: 2, length: 4 }]
  expect build_and_list(3, roads, pharmacies, 0) == [0, -1, -2]
  expect build_and_list(3, roads, pharmacies, 1) == [-1, -2, 0]
}

test "an index with distances is built, saved and loaded, and has trips" {
  pharmacies = [
    Pharmacy { number: 1, corner: 0, hours: [Opening { opens: 100, minutes: 10 }] },
    Pharmacy { number: 2, corner: 1, hours: [Opening.always()] },
  ]

  roads = [Road { from: 0, to: 1, length: 5 }]
  choices = build_and_list_choices(2, roads, pharmacies, 0, 0, 2)
  expect choices.map(trip => (trip.number, trip.served)) == [(2, 3), (1, 100)]
  expect build_and_find_trip(2, roads, pharmacies, 0, 0, 2) == choices[0]
  expect build_and_limit_choices(2, roads, pharmacies, 0, 0, 2, 99) == (choices, [choices[0]])
}
