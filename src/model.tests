// A slow, plain version of the library, written from README.md and NOTES.md. It calls none of the
// library's functions, so that a slip in one of those can't hide in both.
import ./billing { Charges, Share, Statement, divide }
import ./building { Building, Household, Pump }
import ./draws {
  building_with_excess, expect_to_reach, metered_liters, sound_building, with_unread,
}
import ./metering { Source, Usage }
import ./period { Period }
import ./tariff { Tariff }

// Unicode's default ignorable code points.
pub fn is_invisible(c: Char) -> Bool {
  Int(c) is 0xad | 0x34f | 0x61c | 0x115f | 0x1160 | 0x17b4 | 0x17b5 | 0x180b..=0x180f
    | 0x200b..=0x200f | 0x202a..=0x202e | 0x2060..=0x206f | 0x3164 | 0xfe00..=0xfe0f | 0xfeff
    | 0xffa0 | 0xfff0..=0xfff8 | 0x1bca0..=0x1bca3 | 0x1d173..=0x1d17a | 0xe0000..=0xe0fff
}

pub fn is_whitespace(c: Char) -> Bool {
  Int(c) is 9..=13 | 0x20 | 0x85 | 0xa0 | 0x1680 | 0x2000..=0x200a | 0x2028 | 0x2029 | 0x202f
    | 0x205f | 0x3000
}

// What's compared of a name whose letters are in ASCII.
pub fn compared_name(name: Str) -> Text {
  var compared = "", is_after_space = false
  for c in name.chars {
    if is_whitespace(c) {
      is_after_space = true
    } else if not is_invisible(c) {
      if is_after_space and compared != "" { compared.push(' ') }
      compared.push_char(c.lower_ascii())
      is_after_space = false
    }
  }

  compared
}

pub fn person_days(household: Household, period: Period) -> Int {
  days = period.first.through(period.last)
  Int(household.residents)
    * days.count(day => not household.vacant.any(away => away.first <= day <= away.last))
}

// What a household's meter shows, or else its estimate before any cut.
pub fn uncut_liters(household: Household, building: Building) -> (i128, Source) {
  if metered_liters(household) is some(liters) { return (liters, :meter) }
  present = i128(person_days(household, building.period))
  history = household.history else return (present * building.standard_daily_liters, :standard)
  exact = present * history.liters
  is_nearer_next = exact % history.person_days * 2 >= history.person_days
  (exact / history.person_days + if is_nearer_next { 1 } else { 0 }, :history)
}

pub fn all_metered(building: Building) -> i128 {
  building.households.sum(household => i128(metered_liters(household) else 0))
    + if building.common is :metered(liters) { liters } else { 0 }
}

pub fn tolerance(building: Building) -> i128 {
  i128(building.main_liters) * building.tolerance_percent / 100
}

pub fn excess(building: Building) -> i128 { max(all_metered(building) - building.main_liters, 0) }

pub fn is_too_far_over(building: Building) -> Bool {
  read = building.households.filter_map(household => metered_liters(household))
  excess(building) > 0
    and (excess(building) > tolerance(building)
      or excess(building) > read.sum(liters => i128(liters)))
}

// Finds the most that can come off everybody who has it, and then takes the odd liters one at a
// time: off the lightest user that has one left, and then off the one that's listed first.
fn trims(volumes: [i128], total: i128) -> List<i128> {
  var level: i128 = 0
  for bit in reverse 0..63 {
    higher = level + (1 << bit)
    if volumes.sum(liters => min(liters, higher)) <= total { level = higher }
  }

  var parts = volumes.map(liters => min(liters, level))
  for at in List.filled_by(volumes.size, each => each).sorted_by(each => (volumes[each], each)) {
    if parts.sum() < total and volumes[at] > level { parts[at] += 1 }
  }

  parts
}

data Water { usages: List<Usage>, common: Int, leaked: Int, was_cut: Bool }

fn water_of(building: Building) -> Water {
  uncut = building.households.map(household => uncut_liters(household, building))
  (common, is_common_metered) = match building.common {
    :metered(liters) => (liters, true)
    :estimated(liters) => (liters, false)
  }

  counted = building.households.map(household => i128(metered_liters(household) else 0))
  trimmed = trims(counted, excess(building))
  room = max(building.main_liters - all_metered(building), 0)
  wanted = uncut.sum(((liters, _)) => liters) + common - all_metered(building)
  was_cut = wanted > room
  var usages = List<Usage>()
  for position, household in building.households {
    (untrimmed, source) = uncut[position]
    liters = untrimmed - trimmed[position]
    usages.push(Usage {
      position,
      floor: household.floor,
      person_days: person_days(household, building.period),
      liters: Int(if was_cut and source != :meter { liters * room / wanted } else { liters }),
      source,
      trimmed_liters: Int(trimmed[position]),
    })
  }

  fitted = if was_cut and not is_common_metered { Int(room * common / wanted) } else { common }
  leaked = building.main_liters - fitted - usages.sum(usage => usage.liters)
  Water { usages, common: fitted, leaked, was_cut }
}

// In ten-millionths of a coin. Each tier adds its rise in price to all the liters above its start.
fn exact_cost(tariff: Tariff, liters: Int) -> i128 {
  var cost: i128 = 0, price_below = 0
  for tier in tariff.tiers {
    cost += i128(max(liters - tier.above_liters, 0)) * (tier.price.units - price_below)
    price_below = tier.price.units
  }

  cost
}

fn cost(tariff: Tariff, liters: Int) -> i128 {
  (exact_cost(tariff, liters) + 5_000_000) / 10_000_000
}

pub fn bill(building: Building) -> i128 {
  cost(building.tariff, building.main_liters)
    + building.tariff.standing_charge
    + building.pumps.sum(pump => i128(pump.cost))
}

// Rounds each share down, and hands out the odd coins one at a time: to whoever lost most, then to
// the heavier user, as it was before trimming, and then to the one that's listed later.
fn in_proportion(amount: Int, usages: [Usage], weight: fn(Usage) -> Int) -> List<Int> {
  whole = usages.sum(usage => i128(weight(usage)))
  var shares = usages.map(usage => Int(i128(amount) * weight(usage) / whole))
  while shares.sum() < amount {
    next = usages.find_max_by(usage => {
      lost = i128(amount) * weight(usage) - whole * shares[usage.position]
      (lost, usage.liters + usage.trimmed_liters, usage.position)
    }) else panic("a building has a household")

    shares[next] += 1
  }

  shares
}

pub fn reaches(pump: Pump, floor: Int) -> Bool {
  not (floor < pump.lowest_floor or floor > pump.highest_floor)
}

fn pump_shares(pump: Pump, usages: [Usage]) -> List<Int> {
  was_used = usages.any(usage => reaches(pump, usage.floor) and usage.liters > 0)
  in_proportion(pump.cost, usages, usage => {
    if not reaches(pump, usage.floor) { 0 } else if was_used { usage.liters } else { 1 }
  })
}

// Lightest first, each pays an equal part, rounded down, of what would be left to pay if nobody had
// used more. `to_pay` gets that volume of the households' water, and whether this is the last
// payer.
fn by_layers(usages: [Usage], to_pay: fn(Int, Bool) -> i128) -> List<Int> {
  var shares = usages.map(_ => 0), payers = usages.size
  for usage in usages.sorted_by(usage => (usage.liters, usage.position)) {
    volume = usages.sum(other => min(other.liters, usage.liters))
    shares[usage.position] = (Int(to_pay(volume, payers == 1)) - shares.sum()) / payers
    payers -= 1
  }

  shares
}

pub fn statement_of(building: Building) -> Statement {
  tariff = building.tariff
  Water { usages, common, leaked, was_cut } = water_of(building)
  consumption =
    by_layers(usages, (volume, _) => { cost(tariff, common + volume) - cost(tariff, common) })

  leaks = by_layers(usages, (volume, is_last) => {
    dry = common + volume
    if is_last { return cost(tariff, dry + leaked) - cost(tariff, dry) }
    (exact_cost(tariff, dry + leaked) - exact_cost(tariff, dry)) / 10_000_000
  })

  was_anyone_home = usages.any(usage => usage.person_days > 0)
  commons = in_proportion(Int(cost(tariff, common)), usages, usage => {
    if was_anyone_home { usage.person_days } else { 1 }
  })

  standing = in_proportion(tariff.standing_charge, usages, _ => 1)
  pumps = building.pumps.map(pump => pump_shares(pump, usages))
  shares = usages.map(usage => {
    at = usage.position
    pumping = pumps.sum(amounts => amounts[at])
    Share {
      name: building.households[at].name,
      usage,
      charges: Charges {
        consumption: consumption[at],
        common: commons[at],
        leak: leaks[at],
        standing: standing[at],
        pumping,
      },
      total: consumption[at] + commons[at] + leaks[at] + standing[at] + pumping,
    }
  })

  Statement {
    bill: Int(bill(building)),
    common_liters: common,
    leaked_liters: leaked,
    estimates_were_cut: was_cut,
    excess_liters: if excess(building) == 0 { none } else { Int(excess(building)) },
    shares,
  }
}

test "a sound building gets the plain model's statement, to the liter and the coin" (seed: u64) {
  building = sound_building(seed)
  expect divide(building) == statement_of(building)
}

test "a building with an excess gets the plain model's statement" (seed: u64) {
  building = building_with_excess(seed)
  expect divide(building) == statement_of(building)
}

test "a building with an excess and unread households gets the plain model's statement" (
  seed: u64,
) {
  building = with_unread(building_with_excess(seed), seed)
  expect divide(building) == statement_of(building)
}

test "3,000 fixed buildings get the plain model's statements, and reach each of the finer rules" {
  expect_to_reach(FinerRule.all, 3000, seed => {
    building = sound_building(seed)
    statement = statement_of(building)
    expect divide(building) == statement
    finer_rules(building, statement)
  })
}

type FinerRule =
  | common_use_is_cut
  | cut_loses_liters
  | estimates_fit
  | estimates_just_fit
  | nobody_is_home
  | tie
  | idle_pump
  | only_some_pumps_serve_a_floor

fn finer_rules(building: Building, statement: Statement) -> List<FinerRule> {
  usages = statement.shares.map(share => share.usage)
  was_cut = statement.estimates_were_cut
  var rules = List<FinerRule>()
  if was_cut and building.common is :estimated(_) { rules.push(:common_use_is_cut) }
  if was_cut and statement.leaked_liters > 0 { rules.push(:cut_loses_liters) }
  if not was_cut and usages.any(usage => usage.source != :meter and usage.liters > 0) {
    rules.push(if statement.leaked_liters == 0 { :estimates_just_fit } else { :estimates_fit })
  }

  if usages.size > 1 and usages.all(usage => usage.person_days == 0) { rules.push(:nobody_is_home) }
  if Set.of(usages.map(usage => Int(usage.liters))).size < usages.size { rules.push(:tie) }
  for pump in building.pumps {
    served = usages.filter(usage => reaches(pump, usage.floor))
    others = statement.shares.filter(share => not reaches(pump, share.usage.floor))
    if served.size > 1 and served.all(usage => usage.liters == 0) { rules.push(:idle_pump) }
    if others.any(share => share.charges.pumping > 0) { rules.push(:only_some_pumps_serve_a_floor) }
  }

  rules
}

test "3,000 fixed excesses are trimmed as by the plain model, and reach each rule for trimming" {
  expect_to_reach(TrimmingRule.all, 3000, seed => {
    building = building_with_excess(seed)
    statement = statement_of(building)
    expect divide(building) == statement
    trimming_rules(building, statement)
  })
}

type TrimmingRule =
  | common_use_is_cut
  | all_of_the_tolerance
  | nothing_is_left
  | light_user_falls_short
  | odd_liter_in_a_tie

fn trimming_rules(building: Building, statement: Statement) -> List<TrimmingRule> {
  if statement.excess_liters is none { return [] }

  usages = statement.shares.map(share => share.usage)
  var rules = List<TrimmingRule>()
  if statement.estimates_were_cut { rules.push(:common_use_is_cut) }
  if excess(building) == tolerance(building) { rules.push(:all_of_the_tolerance) }
  if usages.all(usage => usage.liters == 0) { rules.push(:nothing_is_left) }
  if usages.any(a => usages.any(b => a.trimmed_liters + 1 < b.trimmed_liters)) {
    rules.push(:light_user_falls_short)
  }

  if usages.any(
    a => usages.any(b => a.liters + 1 == b.liters and a.trimmed_liters == b.trimmed_liters + 1)
  ) {
    rules.push(:odd_liter_in_a_tie)
  }

  rules
}
