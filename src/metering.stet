// Works out where the main meter's water went.

pub module

import json { Json }
import ./building { Building, CommonUse, Household, PersonDays, Refusal }
import ./period { days_at_home }
import ./trimming
import ./units { Liters }

// Where a number of liters came from. Only `settling.settle` gives `spread`.
pub type Source = meter | history | standard | spread

// One household's water. `position` is its place in the building's list.
pub data Usage {
  position: Size,
  floor: Int,
  person_days: PersonDays,
  liters: Liters,
  source: Source,
  trimmed_liters: Liters = 0,  // What its meter counted beyond `liters`.
}

pub Usage is Json { skip trimmed_liters }

pub data Balance {
  usages: List<Usage>,
  common_liters: Liters,
  leaked_liters: Liters,
  estimates_were_cut: Bool,
  excess_liters: Liters = 0,  // What was trimmed off the households' meters.
}

// Returns each household's use, in the building's order, and calls whatever is left over a leak.
pub fn balance(building: Building) -> Balance fails Refusal {
  claim never panics
  claim succeeds == can_balance(building)
  claim if fails refusal { is_justified(refusal, building) }
  claim if succeeds {
    result.common_liters + result.leaked_liters + result.usages.sum(usage => usage.liters)
      == building.main_liters
  }

  claim if succeeds { result.usages.size == building.households.size }
  claim if succeeds {
    every at, household in building.households {
      is_true_to(result.usages[at], household)
        and result.usages[at].position == at
        and result.usages[at].person_days
          == household.residents * days_at_home(building.period, household.vacant)
    }
  }

  claim if succeeds and building.common is :metered(liters) { result.common_liters == liters }

  // Just the excess is trimmed, as evenly as possible, and it leaves no leak.
  claim if succeeds {
    result.excess_liters == max(-unexplained(building), 0)
      and result.usages.sum(usage => usage.trimmed_liters) == result.excess_liters
      and trimming.is_even(result.usages)
  }

  claim if succeeds and result.excess_liters == 0 { trimming.is_untrimmed(result.usages) }
  claim if succeeds and result.excess_liters > 0 { result.leaked_liters == 0 }

  // An excess leaves nothing for a household that wasn't read, and none of it counts as theirs.
  claim if succeeds and result.excess_liters > 0 {
    every at, household in building.households {
      is_read(household)
        or (result.usages[at].liters == 0 and result.usages[at].trimmed_liters == 0)
    }
  }

  // Estimates count as cut just when the main meter has too little water for them.
  claim if succeeds and readings(building) returns usages {
    common = match building.common {
      :metered(liters) | :estimated(liters) => liters
    }

    result.estimates_were_cut
      == (common + usages.sum(usage => usage.liters) - result.excess_liters > building.main_liters)
  }

  // The same, in terms of the building alone.
  claim if succeeds {
    result.estimates_were_cut == (all_estimated(building) > max(unexplained(building), 0))
  }

  // Each estimate is from the household's own history or the standard, and all are cut alike.
  claim if succeeds {
    every at, household in building.households {
      is_read(household)
        or result.usages[at].liters == cut_to_fit(estimate_for(household, building), building)
    }
  }

  claim if succeeds and building.common is :estimated(liters) {
    result.common_liters == cut_to_fit(liters, building)
  }

  uncut = readings(building)
  proof totals_agree(uncut, building)
  excess_liters = excess_to_trim(building)
  water = reconcile(uncut, building.common, building.main_liters, excess_liters)
  prove uncut.sum(usage => usage.liters)
    == uncut.sum(usage => if usage.source is :meter { usage.liters } else { 0 })
      + uncut.sum(usage => if usage.source is :meter { 0 } else { usage.liters })
  Balance { ..water, usages: trimming.trim(water.usages, excess_liters), excess_liters }
}

// How far the building's own meters are over the main one, or 0 if that can't be accepted.
internal fn excess_to_trim(building: Building) -> Liters {
  claim never panics
  claim result == if can_trim(building) { -unexplained(building) } else { 0 }

  // Common use stays as read, so even trimming every household to nothing wouldn't make this fit.
  if building.common is :metered(liters) and liters > building.main_liters { return 0 }

  excess = building.metered_liters() - building.main_liters
  if 0 < excess <= building.tolerance() { Int(excess) } else { 0 }
}

// No meter ran backward, every estimate can be counted, and the meters fit in the main one or can
// be trimmed to.
pub spec fn can_balance(building: Building) -> Bool {
  (unexplained(building) >= 0 or can_trim(building))
    and every household in building.households { is_countable(household, building) }
}

// There's an excess within the tolerance, and the meters that were read have that much.
pub spec fn can_trim(building: Building) -> Bool {
  excess = -unexplained(building)
  0 < excess * 100 <= building.main_liters * building.tolerance_percent
    and excess <= building.households.sum(household => reading_of(household))
}

// The refusal is about the meters or an estimate, and what it says of them is true.
pub spec fn is_justified(refusal: Refusal, building: Building) -> Bool {
  match refusal {
    :meter_ran_backward(name) => any household in building.households {
      household.name == name and reading_of(household) < 0
    }
    :estimate_too_large(name) => any household in building.households {
      household.name == name and estimate_for(household, building) > Int.max_value()
    }
    :meters_exceed_main(metered, main) => main == building.main_liters
      and metered == main - unexplained(building)
      and metered > main
      and not can_trim(building)
    :repeated_name(_) | :pump_serves_nobody(_) | :bill_too_large => false
  }
}

spec fn is_countable(household: Household, building: Building) -> Bool {
  reading_of(household) >= 0 and estimate_for(household, building) <= Int.max_value()
}

pub spec fn is_read(household: Household) -> Bool {
  household.opening is not none and household.closing is not none
}

// What a household's meter counted, or 0 if it wasn't read.
pub spec fn reading_of(household: Household) -> Int {
  if household.opening is some(opening) and household.closing is some(closing) {
    closing - opening
  } else {
    0
  }
}

// Person-days at the rate of the household's history, to the nearest liter, or else at the
// standard rate. It's 0 if the meter was read.
pub spec fn estimate_for(household: Household, building: Building) -> Int {
  if is_read(household) { return 0 }
  person_days = household.residents * days_at_home(building.period, household.vacant)
  history = household.history else return person_days * building.standard_daily_liters
  (2 * history.liters * person_days + history.person_days) / (2 * history.person_days)
}

// The main meter's liters that no other meter counted.
pub spec fn unexplained(building: Building) -> Int {
  building.main_liters
    - building.households.sum(household => reading_of(household))
    - if building.common is :metered(liters) { liters } else { 0 }
}

pub spec fn all_estimated(building: Building) -> Int {
  building.households.sum(household => estimate_for(household, building))
    + if building.common is :estimated(liters) { liters } else { 0 }
}

pub spec fn cut_to_fit(estimate: Int, building: Building) -> Int {
  cut_in_proportion(estimate, all_estimated(building), max(unexplained(building), 0))
}

spec fn cut_in_proportion(estimate: Int, total: Int, room: Int) -> Int {
  if 0 <= room < total { estimate * room / total } else { estimate }
}

fn readings(building: Building) -> List<Usage> {
  claim succeeds == every household in building.households { is_countable(household, building) }
  claim if fails refusal { is_justified(refusal, building) }
  claim if succeeds {
    result.size == building.households.size and trimming.is_untrimmed(result)
  }

  claim if succeeds {
    every at in 0..result.size {
      read_or_estimate(building, at) returns usage and usage == result[at]
    }
  }

  claim if succeeds {
    every at, household in building.households { is_uncut(result[at], household, building) }
  }

  var usages = List<Usage>()
  for position in 0..building.households.size { usages.push(read_or_estimate(building, position)) }

  usages
}

// Estimates that come to more than the meters leave unexplained are all cut in proportion. The
// meters may be over the main one by `excess`, which is left for the caller to trim.
fn reconcile(usages: [Usage], common: CommonUse, main_liters: Liters, excess: Liters) -> Balance {
  spec read = usages.sum(usage => if usage.source is :meter { usage.liters } else { 0 })
    + if common is :metered(liters) { liters } else { 0 }
  spec wanted = usages.sum(usage => if usage.source is :meter { 0 } else { usage.liters })
    + if common is :estimated(liters) { liters } else { 0 }
  spec room = max(main_liters - read, 0)

  claim never panics
  claim if succeeds and trimming.is_untrimmed(usages) { trimming.is_untrimmed(result.usages) }
  claim if succeeds { result.estimates_were_cut == (wanted > room) }
  claim if succeeds {
    result.common_liters + result.leaked_liters + result.usages.sum(usage => usage.liters)
      == read + room
  }

  claim if succeeds and common is :estimated(liters) {
    result.common_liters == cut_in_proportion(liters, wanted, room)
  }

  claim if succeeds {
    result.usages.size == usages.size and every at, usage in usages {
      usage.source is :meter
        or result.usages[at].liters == cut_in_proportion(usage.liters, wanted, room)
    }
  }

  (common_metered, common_estimated) = match common {
    :metered(liters) => (liters, 0)
    :estimated(liters) => (0, liters)
  }

  metered = usages.sum(usage => if usage.source is :meter { i128(usage.liters) } else { 0 })
    + common_metered
  estimated = usages.sum(usage => if usage.source is :meter { 0 } else { i128(usage.liters) })
    + common_estimated
  if metered - excess > main_liters { fail Refusal.meters_exceed_main(metered, main_liters) }

  unexplained = Liters(max(main_liters - metered, 0))
  fitted = usages.map(usage => {
    if usage.source is :meter {
      usage
    } else {
      Usage { ..usage, liters: fit(usage.liters, estimated, unexplained) }
    }
  })

  common_fitted = fit(common_estimated, estimated, unexplained)
  prove common_fitted + fitted.sum(usage => if usage.source is :meter { 0 } else { usage.liters })
      <= unexplained by {
    if estimated > unexplained { cuts_fit(usages, fitted, estimated, unexplained) }
  }

  Balance {
    common_liters: common_metered + common_fitted,
    leaked_liters: unexplained
      - common_fitted
      - fitted.sum(usage => if usage.source is :meter { 0 } else { usage.liters }),
    usages: fitted,
    estimates_were_cut: estimated > unexplained,
  }
}

// A meter that was read at both ends of the period is what the household is billed for, less what's
// trimmed.
pub spec fn is_true_to(usage: Usage, household: Household) -> Bool {
  usage.floor == household.floor
    and if household.opening is some(opening) and household.closing is some(closing) {
      usage.source is :meter and usage.liters + usage.trimmed_liters == closing - opening
    } else {
      usage.source == if household.history is none { Source.standard } else { :history }
    }
}

spec fn is_uncut(usage: Usage, household: Household, building: Building) -> Bool {
  if is_read(household) {
    usage.source is :meter and usage.liters == reading_of(household)
  } else {
    usage.source is not :meter and usage.liters == estimate_for(household, building)
  }
}

// An estimate never looks at the neighbors' readings. If it did, a heavy user could raise it, and
// with it the charges of lighter users.
fn read_or_estimate(building: Building, position: Size) -> Usage {
  claim succeeds == is_countable(building.households[position], building)
  claim if fails refusal { is_justified(refusal, building) }
  claim if succeeds { is_uncut(result, building.households[position], building) }

  household = building.households[position]
  floor = household.floor
  person_days = household.person_days(building.period)
  if household.opening is some(opening) and household.closing is some(closing) {
    if closing < opening { fail Refusal.meter_ran_backward(household.name) }
    return Usage { position, floor, person_days, liters: closing - opening, source: :meter }
  }

  (estimate, source) = if household.history is some(history) {
    scaled = i128(history.liters) * person_days
    ((2 * scaled + history.person_days) / (2 * i128(history.person_days)), Source.history)
  } else {
    (i128(building.standard_daily_liters) * person_days, Source.standard)
  }

  liters = Liters.of(estimate) else fail Refusal.estimate_too_large(household.name)
  Usage { position, floor, person_days, liters, source }
}

// Cuts one of several estimates that add up to `total`, so that together they fit in `room`.
fn fit(estimate: Liters, total: i128, room: Liters) -> Liters {
  if total <= room { estimate } else { Int(i128(estimate) * room / total) }
}

// Each cut is rounded down, so together they take no more than their part of `room`.
proof fn cuts_fit(usages: [Usage], fitted: [Usage], total: Int, room: Int) {
  require fitted.size == usages.size, total > 0, room >= 0
  require every at, usage in usages {
    fitted[at].source == usage.source
      and (usage.source is :meter or fitted[at].liters == usage.liters * room / total)
  }

  spec estimated = usages.sum(usage => if usage.source is :meter { 0 } else { usage.liters })
  claim fitted.sum(usage => if usage.source is :meter { 0 } else { usage.liters }) * total
    <= estimated * room

  if usages.size > 0 {
    cuts_fit(usages[..usages.size - 1], fitted[..usages.size - 1], total, room)
  }
}

// `after` is `before`, but with `extra` more liters on one household's meter and on the main one.
pub spec fn takes_more(before: Building, after: Building, heavy: Int, extra: Int) -> Bool {
  extra >= 0
    and 0 <= heavy < before.households.size
    and after.main_liters == before.main_liters + extra
    and after.period == before.period
    and after.tariff == before.tariff
    and after.common == before.common
    and after.standard_daily_liters == before.standard_daily_liters
    and after.households.size == before.households.size
    and (every at, household in before.households {
      at == heavy or after.households[at] == household
    })
    and before.households[heavy].opening is some(opening)
    and after.households[heavy].opening == opening
    and before.households[heavy].closing is some(closing)
    and after.households[heavy].closing is some(raised)
    and raised == closing + extra
}

pub spec fn only_one_rose(before: [Usage], after: [Usage], heavy: Int, extra: Int) -> Bool {
  0 <= heavy < before.size
    and after.size == before.size
    and after[heavy].liters == before[heavy].liters + extra
    and every at, usage in before { at == heavy or after[at] == usage }
}

// Whoever has less than `limit` in one list is the same in the other.
pub spec fn lighter_ones_stay(before: [Usage], after: [Usage], limit: Int) -> Bool {
  after.size == before.size and every at, usage in before {
    if usage.liters < limit or after[at].liters < limit { after[at] == usage }
  }
}

// Water that goes through a household's meter changes no estimate, common use or leak. If there's
// an excess, it can only move an odd liter among those that used as much.
pub proof fn extra_use_stays_put(before: Building, after: Building, heavy: Int, extra: Int) {
  require takes_more(before, after, heavy, extra)
  claim if balance(before) returns was and balance(after) returns now {
    now.common_liters == was.common_liters
      and now.leaked_liters == was.leaked_liters
      and now.excess_liters == was.excess_liters
      and lighter_ones_stay(was.usages, now.usages, was.usages[heavy].liters)
      and (was.excess_liters > 0 or only_one_rose(was.usages, now.usages, heavy, extra))
  }

  if readings(before) returns a
      and readings(after) returns b
      and balance(before) returns was
      and balance(after) returns now {
    prove only_one_rose(a, b, heavy, extra)
    prove after.households == before.households.with_item_at(heavy, after.households[heavy])
    prove unexplained(after) == unexplained(before)
    spec excess = was.excess_liters
    reconciles_alike(a, b, before.common, before.main_liters, after.main_liters, excess, heavy)
    if excess > 0
        and reconcile(a, before.common, before.main_liters, excess) returns cut_a
        and reconcile(b, before.common, after.main_liters, excess) returns cut_b {
      totals_agree(a, before)
      totals_agree(b, after)
      prove excess <= cut_a.usages.sum(usage => usage.liters)
      prove excess <= cut_b.usages.sum(usage => usage.liters)
      prove was.usages == trimming.trim(cut_a.usages, excess)
      prove now.usages == trimming.trim(cut_b.usages, excess)
      trimming.lighter_trims_stay(
        cut_a.usages, cut_b.usages, was.usages, now.usages, excess, heavy, extra,
      )
    }
  }
}

proof fn reconciles_alike(
  a: [Usage],
  b: [Usage],
  common: CommonUse,
  main_a: Liters,
  main_b: Liters,
  excess: Liters,
  heavy: Int,
) {
  require only_one_rose(a, b, heavy, main_b - main_a),
    a[heavy].source is :meter,
    b[heavy].source is :meter
  claim if reconcile(a, common, main_a, excess) returns was
      and reconcile(b, common, main_b, excess) returns now {
    now.common_liters == was.common_liters
      and now.leaked_liters == was.leaked_liters
      and only_one_rose(was.usages, now.usages, heavy, main_b - main_a)
  }

  prove b == a.with_item_at(heavy, b[heavy])
}

// `after` is `before`, but with more water on the main meter that no other meter accounts for. It
// may have leaked, or gone to households whose meters weren't read.
pub spec fn takes_more_unread(before: Building, after: Building) -> Bool {
  after.main_liters >= before.main_liters
    and after.period == before.period
    and after.tariff == before.tariff
    and after.common == before.common
    and after.standard_daily_liters == before.standard_daily_liters
    and after.households.size == before.households.size
    and every at, household in before.households {
      after.households[at] == household or is_still_unread(household, after.households[at])
    }
}

// A reading at just one end of the period may differ, since it measures nothing.
pub spec fn is_still_unread(before: Household, after: Household) -> Bool {
  (before.opening is none or before.closing is none)
    and (after.opening is none or after.closing is none)
    and after == Household { ..before, opening: after.opening, closing: after.closing }
}

// Unless estimates were cut or meters trimmed, water that only the main meter counted changes
// nothing but the leak.
pub proof fn unread_use_is_a_leak(before: Building, after: Building) {
  require takes_more_unread(before, after)
  claim if balance(before) returns was
      and balance(after) returns now
      and not was.estimates_were_cut
      and was.excess_liters == 0 {
    now.common_liters == was.common_liters and now.usages == was.usages
  }

  if readings(before) returns a and readings(after) returns b { prove a == b }
}

// The two differ only in their tariffs, pumps and tolerances.
pub spec fn have_same_water(a: Building, b: Building) -> Bool {
  a.main_liters == b.main_liters
    and a.period == b.period
    and a.common == b.common
    and a.standard_daily_liters == b.standard_daily_liters
    and a.households == b.households
}

pub proof fn costs_change_no_liters(before: Building, after: Building) {
  require have_same_water(before, after)
  claim if balance(before) returns was and balance(after) returns now { now == was }
}

proof fn totals_agree(usages: [Usage], building: Building) {
  require usages.size == building.households.size
  require every at, household in building.households { is_uncut(usages[at], household, building) }
  claim usages.sum(usage => if usage.source is :meter { usage.liters } else { 0 })
    == building.households.sum(household => reading_of(household))
  claim usages.sum(usage => if usage.source is :meter { 0 } else { usage.liters })
    == building.households.sum(household => estimate_for(household, building))
}
