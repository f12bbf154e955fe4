// Billing periods and vacancies.

pub module

import time

// Both days are included.
pub data Period { first: time.Date, last: time.Date }
  where first <= last, "a period can't end before it starts"

// Returns how many of this period's days are in none of `vacancies`. Those may overlap, be in any
// order and reach outside the period.
pub fn Period.occupied_days(self, vacancies: [Period]) -> Int {
  claim result == days_at_home(self, vacancies)

  end: Int = @last.day_number() + 1
  in_order = vacancies.sorted_by(vacancy => vacancy.first.day_number())
  var occupied = 0, next: Int = @first.day_number()
  for done, vacancy in in_order {
    invariant every earlier in in_order[..done] { earlier.last.day_number() < next }
    invariant occupied + free_days(vacancies, min(next, end), end) == days_at_home(self, vacancies)

    leaves: Int = vacancy.first.day_number()
    comes_back: Int = vacancy.last.day_number() + 1
    proof skip_days(
      vacancies,
      min(next, end),
      min(max(next, leaves), end),
      min(max(next, comes_back), end),
      end,
    )
    occupied += max(min(leaves, end) - next, 0)
    next = max(next, comes_back)
  }

  prove every day in next..end { is_free(vacancies, day) }
  occupied + max(end - next, 0)
}

pub spec fn days_at_home(period: Period, vacancies: [Period]) -> Int {
  free_days(vacancies, period.first.day_number(), period.last.day_number() + 1)
}

spec fn free_days(vacancies: [Period], start: Int, end: Int) -> Int {
  range_list(start, end).count(day => is_free(vacancies, day))
}

spec fn is_free(vacancies: [Period], day: Int) -> Bool {
  every vacancy in vacancies {
    day < vacancy.first.day_number() or day > vacancy.last.day_number()
  }
}

// Steps over some days at home, and then over some days away.
proof fn skip_days(vacancies: [Period], start: Int, leaves: Int, comes_back: Int, end: Int) {
  require start <= leaves <= comes_back <= end
  require every day in start..leaves { is_free(vacancies, day) }
  require every day in leaves..comes_back { not is_free(vacancies, day) }
  claim free_days(vacancies, start, end) == leaves - start + free_days(vacancies, comes_back, end)

  prove free_days(vacancies, leaves, comes_back) == 0
}
