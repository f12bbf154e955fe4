// The claims that compare two bills, such as that a heavier user can't raise a lighter one's
// charge, the claims about names, and the lemmas that `divide` needs about its sorting.
part of billing

spec fn comes_before(a: Usage, b: Usage) -> Bool {
  if a.liters != b.liters { return a.liters < b.liters }
  if a.trimmed_liters != b.trimmed_liters { return a.trimmed_liters < b.trimmed_liters }
  a.position < b.position
}

spec fn is_ranked(usages: [Usage]) -> Bool {
  every j in 0..usages.size {
    every i in 0..j { not comes_before(usages[j], usages[i]) }
  }
}

// When a household takes more water through its meter, every lighter user's consumption and leak
// charges stay the same.
pub proof fn lighter_users_are_unaffected(
  before: Building,
  after: Building,
  heavy: Int,
  extra: Int,
  light: Int,
) {
  require metering.takes_more(before, after, heavy, extra), 0 <= light < before.households.size
  claim if divide(before) returns was
      and divide(after) returns now
      and was.shares[light].usage.liters < was.shares[heavy].usage.liters {
    now.shares[light].charges.consumption == was.shares[light].charges.consumption
      and now.shares[light].charges.leak == was.shares[light].charges.leak
  }

  metering.extra_use_stays_put(before, after, heavy, extra)
  if divide(before) returns was
      and divide(after) returns now
      and metering.balance(before) returns a
      and metering.balance(after) returns b
      and was.shares[light].usage.liters < was.shares[heavy].usage.liters {
    spec ranked_a = lightest_first(a.usages)
    spec ranked_b = lightest_first(b.usages)
    lighter_ranks_stay(a.usages, b.usages, ranked_a, ranked_b, heavy)
    same_charge(
      before.tariff,
      a.common_liters,
      a.leaked_liters,
      ranked_a,
      ranked_b,
      a.usages[light],
      a.usages[heavy],
    )
    prove is_serial(was.shares, before.tariff, a, ranked_a)
    prove is_serial(now.shares, before.tariff, b, ranked_b)
  }
}

// Unless estimates were cut or meters trimmed, water that no private meter counted changes no
// consumption charge.
pub proof fn unread_use_changes_no_consumption(before: Building, after: Building, at: Int) {
  require metering.takes_more_unread(before, after), 0 <= at < before.households.size
  claim if divide(before) returns was
      and divide(after) returns now
      and not was.estimates_were_cut
      and was.excess_liters is none {
    now.shares[at].charges.consumption == was.shares[at].charges.consumption
  }

  metering.unread_use_is_a_leak(before, after)
  if divide(before) returns was
      and divide(after) returns now
      and metering.balance(before) returns a
      and metering.balance(after) returns b
      and not was.estimates_were_cut
      and was.excess_liters is none {
    spec ranked = lightest_first(a.usages)
    prove is_strictly_ranked(ranked)
    prove is_serial(now.shares, before.tariff, b, ranked)
  }
}

// Using less never costs more when use is compared by the meters, before any trimming.
pub proof fn lower_reading_never_costs_more(building: Building, low: Int, high: Int) {
  require 0 <= low < building.households.size, 0 <= high < building.households.size

  spec a = building.households[low]
  spec b = building.households[high]

  require is_read(a), is_read(b), a.floor == b.floor
  require reading_of(a) < reading_of(b)

  claim if divide(building) returns statement
      and statement.shares[low].usage.person_days == statement.shares[high].usage.person_days {
    statement.shares[low].total <= statement.shares[high].total
  }

  if divide(building) returns statement and metering.balance(building) returns water {
    prove statement.shares[low].usage == water.usages[low]
      and statement.shares[high].usage == water.usages[high]
    prove less_never_costs_more(statement.shares[low], statement.shares[high])
  }
}

// A building that's accepted with no tolerance is accepted with any, and gets the same statement.
pub proof fn tolerance_changes_no_answer(before: Building, after: Building) {
  require before.tolerance_percent == 0, metering.have_same_water(before, after)
  require after.tariff == before.tariff, after.pumps == before.pumps
  claim if has_no_mistake(before) { has_no_mistake(after) }
  claim if divide(before) returns was and divide(after) returns now {
    now == was and now.excess_liters is none
  }

  metering.same_water_same_balance(before, after)
}

// Adding, removing or repricing pumps that don't serve a household's floor leaves its whole share
// as it was.
pub proof fn other_pumps_change_nothing(before: Building, after: Building, at: Int) {
  require metering.have_same_water(before, after), after.tariff == before.tariff
  require 0 <= at < before.households.size

  spec floor = before.households[at].floor

  require pumping.serving(after.pumps, floor) == pumping.serving(before.pumps, floor)

  claim if divide(before) returns was and divide(after) returns now {
    now.shares[at] == was.shares[at]
  }

  metering.same_water_same_balance(before, after)
  if divide(before) returns was
      and divide(after) returns now
      and metering.balance(before) returns water
      and metering.balance(after) returns _ {
    spec ranked = lightest_first(water.usages)
    prove is_strictly_ranked(ranked)
    prove was.shares[at].usage == water.usages[at] and now.shares[at].usage == water.usages[at]
    prove is_serial(was.shares, before.tariff, water, ranked)
    prove is_serial(now.shares, before.tariff, water, ranked)
    prove is_apportioned(was.shares, before, water, ranked)
    prove is_apportioned(now.shares, after, water, ranked)
    prove now.shares[at].charges == was.shares[at].charges
  }
}

// Take the volume that the building would have used if nobody had used more than one household.
// Changing the tiers above that leaves the household's Water and Common as they were. If they're
// above the leak too, its whole share stays the same.
pub proof fn unreached_tiers_change_nothing(before: Building, after: Building, at: Int) {
  require metering.have_same_water(before, after), after.pumps == before.pumps
  require after.tariff.standing_charge == before.tariff.standing_charge
  require 0 <= at < before.households.size
  claim if divide(before) returns was and divide(after) returns now {
    top = was.common_liters + capped_use(was.shares, was.shares[at].usage.liters)
    if agree_up_to(before.tariff, after.tariff, top) {
      now.shares[at].charges.consumption == was.shares[at].charges.consumption
        and now.shares[at].charges.common == was.shares[at].charges.common
    }
  }

  claim if divide(before) returns was and divide(after) returns now {
    top = was.common_liters + capped_use(was.shares, was.shares[at].usage.liters)
    if agree_up_to(before.tariff, after.tariff, top + was.leaked_liters) {
      now.shares[at] == was.shares[at]
    }
  }

  metering.same_water_same_balance(before, after)
  if divide(before) returns was
      and divide(after) returns now
      and metering.balance(before) returns water
      and metering.balance(after) returns _ {
    spec ranked = lightest_first(water.usages)
    spec volumes = ranked.map(usage => usage.liters)
    spec base = water.common_liters
    spec mine = water.usages[at]
    spec top = base + capped_use(was.shares, mine.liters)
    prove is_strictly_ranked(ranked)
    prove was.shares[at].usage == mine and now.shares[at].usage == mine
    if ranked.find(mine) is some(rank) {
      top_at_rank(was.shares, ranked, base, rank)
      prove is_serial(was.shares, before.tariff, water, ranked)
      prove is_serial(now.shares, after.tariff, water, ranked)
      prove is_apportioned(was.shares, before, water, ranked)
      prove is_apportioned(now.shares, after, water, ranked)
      prove every other in 0..ranked.size {
        if ranked[other] == mine { other == rank }
      }

      if agree_up_to(before.tariff, after.tariff, top) {
        serial.unreached_tiers_are_ignored(before.tariff, after.tariff, base, 0, volumes, rank)
      }

      if agree_up_to(before.tariff, after.tariff, top + water.leaked_liters) {
        serial.unreached_tiers_are_ignored(
          before.tariff, after.tariff, base, water.leaked_liters, volumes, rank,
        )
        prove now.shares[at].charges == was.shares[at].charges
      }
    }
  }
}

proof fn top_at_rank(shares: [Share], ranked: [Usage], base: Int, rank: Int) {
  require is_permutation(ranked, shares.map(share => share.usage)), is_ranked(ranked)
  require 0 <= rank < ranked.size

  spec volumes = ranked.map(usage => usage.liters)
  claim base + capped_use(shares, ranked[rank].liters) == serial.volume_at(base, volumes, rank)

  capped_sum(ranked, usage => usage.liters, rank)
}

// Everyone who used less than `limit` has the same rank in both lists.
spec fn agree_below(a: [Usage], b: [Usage], limit: Int) -> Bool {
  a.size == b.size and every rank in 0..a.size {
    if a[rank].liters < limit or b[rank].liters < limit { a[rank] == b[rank] }
  }
}

spec fn is_strictly_ranked(usages: [Usage]) -> Bool {
  every j in 0..usages.size {
    every i in 0..j { comes_before(usages[i], usages[j]) }
  }
}

proof fn same_charge(
  tariff: Tariff,
  base: Int,
  leaked: Int,
  a: [Usage],
  b: [Usage],
  light: Usage,
  heavy: Usage,
) {
  require agree_below(a, b, heavy.liters),
    is_strictly_ranked(a),
    a.has(heavy),
    light.liters < heavy.liters

  spec volumes_a = a.map(usage => usage.liters)
  spec volumes_b = b.map(usage => usage.liters)
  spec costs_a = serial.water_costs(tariff, base, volumes_a)
  spec costs_b = serial.water_costs(tariff, base, volumes_b)
  spec leaks_a = serial.leak_costs(tariff, base, leaked, volumes_a)
  spec leaks_b = serial.leak_costs(tariff, base, leaked, volumes_b)
  claim every i in 0..a.size {
    every j in 0..b.size {
      if a[i] == light and b[j] == light {
        serial.charge_at(costs_a, i) == serial.charge_at(costs_b, j)
          and serial.charge_at(leaks_a, i) == serial.charge_at(leaks_b, j)
      }
    }
  }

  prove every i in 0..a.size {
    if a[i] == light {
      serial.charge_at(costs_a, i) == serial.charge_at(costs_b, i)
        and serial.charge_at(leaks_a, i) == serial.charge_at(leaks_b, i)
    }
  } by {
    if a[i] == light {
      serial.lighter_tops_stay(base, volumes_a, volumes_b, i + 1)
      serial.heavier_users_are_ignored(costs_a, costs_b, i + 1)
      serial.heavier_users_are_ignored(leaks_a, leaks_b, i + 1)
    }
  }
}

proof fn lighter_ranks_stay(
  a: [Usage],
  b: [Usage],
  ranked_a: [Usage],
  ranked_b: [Usage],
  heavy: Int,
) {
  require 0 <= heavy < a.size, metering.lighter_ones_stay(a, b, a[heavy].liters)
  require (every at, usage in a { usage.position == at }),
    every at, usage in b { usage.position == at }
  require is_permutation(ranked_a, a),
    is_permutation(ranked_b, b),
    is_ranked(ranked_a),
    is_ranked(ranked_b)
  claim is_strictly_ranked(ranked_a)
  claim agree_below(ranked_a, ranked_b, a[heavy].liters)

  spec limit = a[heavy].liters

  first_ranks_agree(ranked_a, ranked_b, limit, a.size)
}

proof fn first_ranks_agree(a: [Usage], b: [Usage], limit: Int, count: Int) {
  require is_strictly_ranked(a), is_strictly_ranked(b), a.size == b.size, 0 <= count <= a.size
  require every usage in a {
    if usage.liters < limit { b.has(usage) }
  }

  require every usage in b {
    if usage.liters < limit { a.has(usage) }
  }

  claim every rank in 0..count {
    if a[rank].liters < limit or b[rank].liters < limit { a[rank] == b[rank] }
  }

  if count > 0 {
    spec last = count - 1
    first_ranks_agree(a, b, limit, last)
  }
}

proof fn order_is_restored(usages: [Usage], shares: [Share], in_order: [Share]) {
  require every at, usage in usages { usage.position == at }
  require is_permutation(shares.map(share => share.usage), usages), is_permutation(in_order, shares)
  require every j in 0..in_order.size {
    every i in 0..j { in_order[i].usage.position <= in_order[j].usage.position }
  }

  claim in_order.map(share => share.usage) == usages

  permutation_sorted(in_order.map(share => share.usage), usages, (a, b) => a.position < b.position)
}

// In a list that never falls, capping every item at one of them leaves the earlier ones alone.
proof fn capped_sum<T: Exact>(items: [T], amount: fn(T) -> Int, rank: Int) {
  require 0 <= rank < items.size
  require every j in 0..items.size {
    every i in 0..j { amount(items[i]) <= amount(items[j]) }
  }

  spec cap = amount(items[rank])
  claim items.sum(item => min(amount(item), cap))
    == items[..rank].sum(amount) + cap * (items.size - rank)

  sum_bounds(items[rank..], item => min(amount(item), cap), cap, cap)
}

// Turns what `serial` claims of a rank into a fact that doesn't depend on the shares' order.
proof fn layers_bound_share(
  shares: [Share],
  rank: Int,
  tariff: Tariff,
  base: Int,
  leaked: Int,
  volumes: [Liters],
  consumption: [Coins],
  leak: [Coins],
) {
  require 0 <= rank < shares.size
  require volumes == shares.map(share => share.usage.liters),
    consumption == shares.map(share => share.charges.consumption),
    leak == shares.map(share => share.charges.leak)
  require every j in 0..shares.size {
    every i in 0..j {
      volumes[i] <= volumes[j] and consumption[i] <= consumption[j] and leak[i] <= leak[j]
    }
  }

  spec top = serial.volume_at(base, volumes, rank)

  require consumption[..rank].sum() + consumption[rank] * (shares.size - rank)
    <= cost_of(tariff, top) - cost_of(tariff, base)
  require leak[..rank].sum() + leak[rank] * (shares.size - rank)
    <= cost_of(tariff, top + leaked) - cost_of(tariff, top)

  claim pays_for_no_higher_layer(shares[rank], shares, tariff, base, leaked)

  capped_sum(shares, share => share.usage.liters, rank)
  capped_sum(shares, share => share.charges.consumption, rank)
  capped_sum(shares, share => share.charges.leak, rank)
  prove volumes[..rank].sum() == shares[..rank].sum(share => share.usage.liters)
  prove top == base + capped_use(shares, volumes[rank])
}

proof fn bounds_ignore_order(
  shares: [Share],
  in_order: [Share],
  tariff: Tariff,
  base: Int,
  leaked: Int,
) {
  require is_permutation(in_order, shares)
  require every share in shares {
    pays_for_no_higher_layer(share, shares, tariff, base, leaked)
  }

  claim every share in in_order {
    pays_for_no_higher_layer(share, in_order, tariff, base, leaked)
  }
}

// No apartment is billed twice because a copy of its name has other invisible characters.
pub proof fn nobody_is_billed_twice(building: Building, first: Int, second: Int) {
  require 0 <= first < second < building.households.size
  require names.look_the_same(building.households[first].name, building.households[second].name)
  claim not (divide(building) returns _)

  names.same_look_same_key(building.households[first].name, building.households[second].name)
}

// A household's name finds its own share, whatever invisible characters are added or left out.
pub proof fn name_finds_own_share(building: Building, at: Int, typed: Str) {
  require 0 <= at < building.households.size
  require names.look_the_same(typed, building.households[at].name)
  claim if divide(building) returns statement { statement.share_of(typed) == statement.shares[at] }

  names.same_look_same_key(typed, building.households[at].name)
  if divide(building) returns statement {
    prove statement.shares.size == building.households.size
    prove every i, share in statement.shares { share.usage.position == i }
    prove every i, share in statement.shares { share.name == building.households[i].name }
    prove every i in 0..at { names.key(statement.shares[i].name) != names.key(typed) }
  }
}

// Invisible characters never change which share a name finds, or whether it finds one.
pub proof fn invisible_characters_change_no_search(statement: Statement, a: Str, b: Str) {
  require names.look_the_same(a, b)
  claim statement.share_of(a) == statement.share_of(b)
}
