// Billing periods and vacancies.
import time

// Both days are included.
pub data Period { first: time.Date, last: time.Date }
  where first <= last, "a period can't end before it starts"

pub fn Period.days(self) -> Int { time.days_between(@first, @last) + 1 }

// Returns how many of this period's days are in none of `vacancies`. Those may overlap, be in any
// order and reach outside the period.
pub fn Period.occupied_days(self, vacancies: [Period]) -> Int {
  end: Int = @last.day_number() + 1
  var occupied = 0, next: Int = @first.day_number()
  for vacancy in vacancies.sorted_by(vacancy => vacancy.first) {
    occupied += max(min(Int(vacancy.first.day_number()), end) - next, 0)
    next = max(next, vacancy.last.day_number() + 1)
  }

  occupied + max(end - next, 0)
}
