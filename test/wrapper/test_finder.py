"""Calls finder.stet as an app in another language would."""

import unittest

import stet_finder as lib
from stet_finder import Day, Finder, OpenPharmacy, Opening, Pharmacy, Road, Time, Trip


def monday(hour, minute):
    return lib.minute_at(Day.monday, Time(hour, minute))


def town(with_distances=True):
    roads = [Road(0, 1, 400), Road(0, 2, 1000), Road(0, 3, 4000)]
    pharmacies = [
        Pharmacy(1, 1, [lib.hours_from_numbers(day, 8, 0, 18, 0) for day in (Day.monday, Day.tuesday)]),
        Pharmacy(2, 2, [lib.hours_on(Day.monday, Time(7, 30), Time(20, 0))]),
        Pharmacy(3, 3, [lib.always_open()]),
    ]
    return Finder.load(Finder.build(4, roads, pharmacies, with_distances).save())


class FinderTest(unittest.TestCase):
    def failure(self, kind, call, *arguments):
        with self.assertRaises(kind) as caught:
            call(*arguments)
        return caught.exception

    def test_lookup(self):
        self.assertEqual(town().nearest_open(0, monday(12, 0)), OpenPharmacy(1, 1080))
        self.assertEqual(town().short_list(0), [1, 2, 3])

    def test_trips(self):
        self.assertEqual(
            town().trip_choices_with_limit(0, monday(7, 10), 80, 0),
            [Trip(2, 1000, 13, 7, monday(7, 30), monday(20, 0))],
        )
        last_minute = Trip(1, 400, 5, 0, monday(17, 59), monday(18, 0))
        self.assertEqual(town().trip_choices(0, monday(17, 54), 80), [last_minute])
        self.assertEqual(town().soonest_trip(0, monday(17, 54), 80), last_minute)

    def test_each_failure_of_an_index_can_be_caught(self):
        finder = town()
        self.assertEqual(self.failure(lib.UnknownCorner, finder.nearest_open, 4, 720).corner, 4)
        self.assertEqual(self.failure(lib.BadIndex, Finder.load, b"").name, "not_an_index")
        self.failure(lib.BadInput.road_off_map, Finder.build, 1, [Road(0, 1, 5)], [], False)
        self.assertEqual(self.failure(lib.BadSpeed, finder.soonest_trip, 0, 0, 0).speed, 0)
        self.failure(lib.NoDistances, town(with_distances=False).trip_choices, 0, 0, 80)
        refusal = self.failure(lib.BadWaitLimit, finder.trip_choices_with_limit, 0, 0, 80, -1)
        self.assertEqual(refusal.limit, -1)

    def test_odd_hours_can_be_caught(self):
        hours = lib.hours_from_numbers
        for hour in (26, -(2**63), 2**63 - 1):
            refusal = self.failure(lib.BadTime, hours, Day.monday, 20, 0, hour, 0)
            self.assertEqual((refusal.day, refusal.hour, refusal.minute), (Day.monday, hour, 0))
        refusal = self.failure(lib.AmbiguousHours, hours, Day.sunday, 0, 0, 0, 0)
        self.assertEqual(refusal.day, Day.sunday)
        self.assertEqual(hours(Day.monday, 20, 0, 2, 0), Opening(1200, 360))

    def test_a_value_out_of_range_is_rejected_before_the_call(self):
        self.failure(lib.InvalidArgument, town().nearest_open, 0, 10_080)
        self.failure(lib.InvalidArgument, monday, 24, 0)
        self.failure(lib.InvalidArgument, monday, 26, 0)
        self.failure(lib.InvalidArgument, lib.hours_from_numbers, Day.monday, 2**63, 0, 2, 0)
