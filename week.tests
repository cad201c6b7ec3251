test "the week runs from Monday 00:00 to Sunday 23:59" {
  expect Day.monday.at(Time(0, 0)) == 0
  expect Day.tuesday.at(Time(1, 30)) == 1530
  expect Day.sunday.at(Time(23, 59)) == 10_079
  expect Day.of(1530) == :tuesday and "{Time.of(1530)}" == "01:30"
}

test "an opening has its first minute, and not its closing minute" {
  opening = Opening.on(:monday, Time(9, 0), Time(17, 0))
  expect not opening.includes(539) and opening.includes(540)
  expect opening.includes(1019) and not opening.includes(1020)
}

test "an opening runs past midnight and the week's end" {
  expect Opening.on(:friday, Time(22, 0), Time(2, 0)).closes() == Day.saturday.at(Time(2, 0))

  sunday_night = Opening.on(:sunday, Time(22, 0), Time(2, 0))
  expect sunday_night.closes() == 120
  expect sunday_night.includes(10_079) and sunday_night.includes(0) and sunday_night.includes(119)
  expect not sunday_night.includes(120)
}

test "closing at the opening time takes a whole day, but from midnight it has to say 24:00" {
  expect Opening.on(:sunday, Time(8, 0), Time(8, 0)).minutes == 1440
  expect Opening.on(:monday, Time(0, 0), Time(24, 0)) == Opening { opens: 0, minutes: 1440 }
  expect Opening.on(:monday, Time(0, 0), Time(0, 0)) fails AmbiguousHours { day: :monday }
}
