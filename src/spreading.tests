// A period of 30 days.
fn month(person_days: PersonDays, room: Liters, tolerance: Liters = 0) -> Span {
  Span { person_days, days: 30, room, tolerance }
}

test "liters go by person-days, and what rounding leaves goes to the oldest period" {
  expect spread(900, [month(30, 1000), month(60, 1000)]) == [300, 600]
  expect spread(101, [month(0, 1000), month(30, 1000), month(30, 1000)]) == [1, 50, 50]
}

test "a stretch with nobody at home goes by days" {
  expect spread(610, [month(0, 1000), Span { ..month(0, 1000), days: 31 }]) == [300, 310]
}

test "what a period has no room for goes to the others, oldest first" {
  expect spread(900, [month(30, 400), month(30, 50), month(30, 1000)]) == [400, 50, 450]
}

test "what no period has room for is left out" {
  expect spread(900, [month(30, 400), month(30, 0), month(0, 100)]) == [400, 0, 100]
}

test "tolerances take what all the room can't, oldest first" {
  spans = [month(30, 400, 50), month(30, 0, 30), month(0, 100, 60)]
  expect spread(500, spans) == [400, 0, 100]
  expect spread(560, spans) == [450, 10, 100]
  expect spread(900, spans) == [450, 30, 160]
}

test "the largest numbers don't overflow" {
  most = Int.max_value()
  expect spread(most, [month(most, most), month(most, most)]) == [most / 2 + 1, most / 2]
  expect spread(most, [month(1, most - 1, most), month(1, 0, most)]) == [most, 0]
}
