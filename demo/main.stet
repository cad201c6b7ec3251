// Builds the index of a small town, and uses it as an app would.
//
//   (0)---200 m---(1)---150 m---(2)---900 m--->(3)      The road to corner 3 is one-way.
//                 101           102            103
//                               104

import nearest_pharmacy { Corner, Day, Index, Opening, Pharmacy, Road, Time }

fn weekdays(opens: Time, closes: Time) -> List<Opening> {
  Day.all[..5].map(day => Opening.on(day, opens, closes))
}

// This runs wherever the map is, and the app ships with what it returns.
fn build_index() -> List<u8> {
  roads = [
    Road { from: 0, to: 1, length: 200 },
    Road { from: 1, to: 2, length: 150 },
    Road { from: 2, to: 3, length: 900, is_one_way: true },
  ]

  pharmacies = [
    Pharmacy { number: 101, corner: 1, hours: weekdays(Time(8, 0), Time(18, 0)) },
    Pharmacy { number: 102, corner: 2, hours: weekdays(Time(9, 0), Time(17, 0)) },
    Pharmacy { number: 103, corner: 3, hours: [Opening.on(:sunday, Time(20, 0), Time(6, 0))] },
    Pharmacy { number: 104, corner: 2, hours: weekdays(Time(12, 0), Time(22, 30)) },
  ]

  Index.build(4, roads, pharmacies).to_bytes()
}

fn advice(index: Index, corner: Corner, day: Day, time: Time) -> Text {
  open = index.nearest_open(corner, day.at(time)) else return "nothing is open"
  closes = open.closes else return "pharmacy {open.number}, which never closes"
  "pharmacy {open.number}, until {Day.of(closes).name} {Time.of(closes)}"
}

fn main() {
  index = Index.from_bytes(build_index())

  // Pharmacy 102 isn't on the list, since 101 is closer and is open whenever it is.
  Console.print("corner 0 keeps {index.short_list(0)}")
  for (day, time) in [
    (Day.monday, Time(10, 0)),
    (Day.monday, Time(18, 0)),
    (Day.saturday, Time(12, 0)),
    (Day.sunday, Time(23, 30)),
  ] {
    Console.print("{day.name} {time}: {advice(index, 0, day, time)}")
  }
}
