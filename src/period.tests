import ./samples { june }

test "overlapping vacancies count once, and only within the period" {
  expect june(1, 30).occupied_days([]) == 30
  expect june(1, 30).occupied_days([june(8, 12), june(1, 10), june(9, 9)]) == 18
  expect june(10, 20).occupied_days([june(1, 10), june(20, 30)]) == 9
  expect june(10, 20).occupied_days([june(1, 30)]) == 0
}

type Day = Int where 1 <= it <= 30

fn between(a: Day, b: Day) -> Period { june(min(a, b), max(a, b)) }

test "agrees with looking at each day" (a: Day, b: Day, away: List<(Day, Day)>) {
  period = between(a, b)
  vacancies = away.map(((c, d)) => between(c, d))
  days = period.first.through(period.last)
  expect period.occupied_days(vacancies)
    == days.count(day => not vacancies.any(vacancy => vacancy.first <= day <= vacancy.last))
}
