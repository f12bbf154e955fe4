// How the balances of two bills compare, if the bills differ in just one way. The claims about two
// bills in proofs/billing rest on these.
part of metering

// `after` is `before`, but with `extra` more liters on one household's meter and on the main one.
pub spec fn takes_more(before: Building, after: Building, heavy: Int, extra: Int) -> Bool {
  extra >= 0
    and 0 <= heavy < before.households.size
    and after.main_liters == before.main_liters + extra
    and after.period == before.period
    and after.tariff == before.tariff
    and after.common == before.common
    and after.standard_daily_liters == before.standard_daily_liters
    and after.households.size == before.households.size
    and (every at, household in before.households {
      at == heavy or after.households[at] == household
    })
    and before.households[heavy].opening is some(opening)
    and after.households[heavy].opening == opening
    and before.households[heavy].closing is some(closing)
    and after.households[heavy].closing is some(raised)
    and raised == closing + extra
}

pub spec fn only_one_rose(before: [Usage], after: [Usage], heavy: Int, extra: Int) -> Bool {
  0 <= heavy < before.size
    and after.size == before.size
    and after[heavy].liters == before[heavy].liters + extra
    and every at, usage in before { at == heavy or after[at] == usage }
}

// Whoever has less than `limit` in one list is the same in the other.
pub spec fn lighter_ones_stay(before: [Usage], after: [Usage], limit: Int) -> Bool {
  after.size == before.size and every at, usage in before {
    if usage.liters < limit or after[at].liters < limit { after[at] == usage }
  }
}

// Water that goes through a household's meter changes no estimate, common use or leak. If there's
// an excess, it can only move an odd liter among those that used as much.
pub proof fn extra_use_stays_put(before: Building, after: Building, heavy: Int, extra: Int) {
  require takes_more(before, after, heavy, extra)
  claim if balance(before) returns was and balance(after) returns now {
    now.common_liters == was.common_liters
      and now.leaked_liters == was.leaked_liters
      and now.excess_liters == was.excess_liters
      and lighter_ones_stay(was.usages, now.usages, was.usages[heavy].liters)
      and (was.excess_liters > 0 or only_one_rose(was.usages, now.usages, heavy, extra))
  }

  if readings(before) returns a
      and readings(after) returns b
      and balance(before) returns was
      and balance(after) returns now
      and Margin(before) returns shared {
    prove only_one_rose(a, b, heavy, extra)
    prove after.households == before.households.with_item_at(heavy, after.households[heavy])
    prove room_of(after) == room_of(before) and excess_of(after) == excess_of(before)
    spec excess = shared.excess
    estimates_fit_alike(a, b, before.common, shared.room, heavy, extra)
    if excess > 0
        and fit_estimates(a, before.common, shared.room) returns cut_a
        and fit_estimates(b, before.common, shared.room) returns cut_b {
      totals_agree(a, before)
      totals_agree(b, after)
      prove excess <= cut_a.usages.sum(usage => usage.liters)
      prove excess <= cut_b.usages.sum(usage => usage.liters)
      prove was.usages == trimming.trim(cut_a.usages, excess)
      prove now.usages == trimming.trim(cut_b.usages, excess)
      trimming.lighter_trims_stay(
        cut_a.usages, cut_b.usages, was.usages, now.usages, excess, heavy, extra,
      )
    }
  }
}

proof fn estimates_fit_alike(
  a: [Usage],
  b: [Usage],
  common: CommonUse,
  room: Liters,
  heavy: Int,
  extra: Int,
) {
  require only_one_rose(a, b, heavy, extra), a[heavy].source is :meter, b[heavy].source is :meter
  claim if fit_estimates(a, common, room) returns was
      and fit_estimates(b, common, room) returns now {
    now.common_liters == was.common_liters
      and now.leaked_liters == was.leaked_liters
      and only_one_rose(was.usages, now.usages, heavy, extra)
  }

  prove b == a.with_item_at(heavy, b[heavy])
}

// `after` is `before`, but with more water on the main meter that no other meter accounts for. It
// may have leaked, or gone to households whose meters weren't read.
pub spec fn takes_more_unread(before: Building, after: Building) -> Bool {
  after.main_liters >= before.main_liters
    and after.period == before.period
    and after.tariff == before.tariff
    and after.common == before.common
    and after.standard_daily_liters == before.standard_daily_liters
    and after.households.size == before.households.size
    and every at, household in before.households {
      after.households[at] == household or is_still_unread(household, after.households[at])
    }
}

// A reading at just one end of the period may differ, since it measures nothing.
pub spec fn is_still_unread(before: Household, after: Household) -> Bool {
  (before.opening is none or before.closing is none)
    and (after.opening is none or after.closing is none)
    and after == Household { ..before, opening: after.opening, closing: after.closing }
}

// Unless estimates were cut or meters trimmed, water that only the main meter counted changes
// nothing but the leak.
pub proof fn unread_use_is_a_leak(before: Building, after: Building) {
  require takes_more_unread(before, after)
  claim if balance(before) returns was
      and balance(after) returns now
      and not was.estimates_were_cut
      and was.excess_liters == 0 {
    now.common_liters == was.common_liters and now.usages == was.usages
  }

  if readings(before) returns a and readings(after) returns b {
    prove a == b
    totals_agree(a, before)
    totals_agree(b, after)

    // The estimates are the same, and they fitted in less room, so none is cut now either.
    prove all_estimated(after) == all_estimated(before) and room_of(after) >= room_of(before)
  }
}

// The two differ only in their tariffs, pumps and tolerances.
pub spec fn have_same_water(a: Building, b: Building) -> Bool {
  a.main_liters == b.main_liters
    and a.period == b.period
    and a.common == b.common
    and a.standard_daily_liters == b.standard_daily_liters
    and a.households == b.households
}

// Tariffs and pumps change nobody's liters, and a tolerance only decides whether a bill is
// accepted.
pub proof fn same_water_same_balance(before: Building, after: Building) {
  require have_same_water(before, after)
  claim if balance(before) returns was and balance(after) returns now { now == was }
}
