// What settling promises, in the terms that its claims use, and the lemmas that they need.
part of settling

// Each Due is Total plus Settled. Settled adds up to zero, and Due to the bill.
pub spec fn adds_up(statement: Statement) -> Bool {
  shares = statement.shares
  shares.sum(share => share.settled else 0) == 0
    and shares.sum(share => share.due else 0) == statement.bill
    and every share in shares {
      share.settled is some(settled) and share.due is some(due) and due == share.total + settled
    }
}

pub spec fn settles_only_for_stretches(statement: Statement) -> Bool {
  (any share in statement.shares { share.usage.source is :spread })
    or every share in statement.shares { share.settled == 0 }
}

// Each Due is the household's total over `now`, less its total over `before`.
pub spec fn asks_for_difference(shares: [Share], before: [Building], now: [Building]) -> Bool {
  opaque

  every share in shares {
    key = names.key(share.name)
    share.due is some(due) and due == total_over(now, key) - total_over(before, key)
  }
}

// The shares are those that `billing.divide` gives for the last of `after`, and each settles the
// change in the earlier ones.
pub spec fn settles_change(statement: Statement, before: [Building], after: [Building]) -> Bool {
  after.size == before.size + 1
    and statement.shares.size == shares_of(after[before.size]).size
    and every at, share in statement.shares {
      is_settled(share, shares_of(after[before.size])[at], before, after[..before.size])
    }
}

// The bills as they stand once all have been added, unless one is refused.
pub spec fn ledger_of(bills: [Building]) -> Ledger? {
  last = bills.last() else return Ledger.new()
  earlier = try ledger_of(bills[..bills.size - 1])
  if earlier.with_bill(last) returns ledger { ledger } else { none }
}

// A household's shares of these bills, by the key of its name.
pub spec fn total_over(bills: [Building], key: Text) -> Int {
  bills.sum(bill => total_in(shares_of(bill), key))
}

spec fn shares_of(bill: Building) -> [Share] {
  if billing.divide(bill) returns statement { statement.shares } else { [] }
}

// A proof doesn't suppose that the calls inside a sum return, so the code has to show it.
spec fn is_divided(bill: Building) -> Bool {
  billing.divide(bill) returns _
    and every share in shares_of(bill) { names.key(share.name) returns _ }
}

spec fn total_in(shares: [Share], key: Text) -> Int {
  shares.sum(share => if names.key(share.name) == key { share.total } else { 0 })
}

// `share` is `plain`, with the change in its household's total from `before` to `now` settled.
spec fn is_settled(share: Share, plain: Share, before: [Building], now: [Building]) -> Bool {
  key = names.key(plain.name)
  share.name == plain.name
    and share.total == plain.total
    and share.charges == plain.charges
    and share.usage.liters == plain.usage.liters
    and share.settled is some(settled)
    and share.due is some(due)
    and settled == total_over(now, key) - total_over(before, key)
    and due == plain.total + settled
}

// Spreading changes no bill's amount, so the changes in the households' totals cancel out.
proof fn settling_adds_up(shares: [Share], before: [Building], after: [Building]) {
  require after.size == before.size + 1

  spec now = after[..before.size]
  spec last = after[before.size]

  require every at, bill in before { is_same_bill(after[at], bill) }
  require every bill in before { is_divided(bill) }
  require every bill in after { lists_all_of(last, bill) and is_divided(bill) }
  require shares.size == shares_of(last).size
  require every at, share in shares { is_settled(share, shares_of(last)[at], before, now) }

  claim shares.sum(share => share.settled else 0) == 0
  claim shares.sum(share => share.due else 0) == bill_of(last)
  claim asks_for_difference(shares, before, after)

  shares_are_the_households(last)
  every_coin_has_a_name(before, last)
  every_coin_has_a_name(now, last)
  prove every at, bill in before { bill_of(now[at]) == bill_of(bill) }
  prove now.sum(bill => bill_of(bill)) == before.sum(bill => bill_of(bill))
  spec totals_now = last.households.map(household => total_over(now, names.key(household.name)))
  spec totals_before =
    last.households.map(household => total_over(before, names.key(household.name)))
  changes_add_up(shares, totals_before, totals_now)
  prove shares.sum(share => share.total) == shares_of(last).sum(share => share.total)
  prove every at, share in shares {
    key = names.key(share.name)
    total_over(after, key) == total_over(now, key) + share.total
  } by {
    only_own_share_counts(shares_of(last), at)
  }
}

proof fn shares_are_the_households(bill: Building) {
  require billing.divide(bill) returns _
  claim shares_of(bill).size == bill.households.size and has_distinct_names(bill)
  claim every at, share in shares_of(bill) { share.name == bill.households[at].name }
  claim shares_of(bill).sum(share => share.total) == bill_of(bill)
}

proof fn only_own_share_counts(shares: [Share], at: Int) {
  require 0 <= at < shares.size
  require every other, share in shares {
    other == at or names.key(share.name) != names.key(shares[at].name)
  }

  claim total_in(shares, names.key(shares[at].name)) == shares[at].total
}

// The totals of the households that `last` lists come to the whole of the bills.
proof fn every_coin_has_a_name(bills: [Building], last: Building) {
  require has_distinct_names(last)
  require every bill in bills { lists_all_of(last, bill) and billing.divide(bill) returns _ }
  claim last.households.sum(household => total_over(bills, names.key(household.name)))
    == bills.sum(bill => bill_of(bill))

  prove every bill in bills {
    bill_of(bill)
      == last.households.sum(household => total_in(shares_of(bill), names.key(household.name)))
  } by {
    each_share_counts_once(shares_of(bill), last)
  }

  sum_by_rows_or_columns(
    bills,
    last.households,
    (bill, household) => total_in(shares_of(bill), names.key(household.name)),
    bill => bill_of(bill),
    household => total_over(bills, names.key(household.name)),
  )
}

proof fn each_share_counts_once(shares: [Share], last: Building) {
  require has_distinct_names(last)
  require every share in shares {
    any household in last.households { names.key(household.name) == names.key(share.name) }
  }

  claim last.households.sum(household => total_in(shares, names.key(household.name)))
    == shares.sum(share => share.total)

  if shares.last() is some(share) {
    each_share_counts_once(shares[..shares.size - 1], last)
    if last.households.find_where(household => names.key(household.name) == names.key(share.name))
        is some(at) {
      sum_differs_at(
        last.households,
        at,
        household => total_in(shares, names.key(household.name)),
        household => total_in(shares[..shares.size - 1], names.key(household.name)),
      )
    }
  }
}

proof fn changes_add_up(shares: [Share], before: [Int], now: [Int]) {
  require before.size == shares.size, now.size == shares.size
  require every at, share in shares {
    (share.settled else 0) == now[at] - before[at]
      and (share.due else 0) == share.total + now[at] - before[at]
  }

  claim shares.sum(share => share.settled else 0) == now.sum() - before.sum()
  claim shares.sum(share => share.due else 0)
    == shares.sum(share => share.total) + now.sum() - before.sum()

  if shares.size > 0 {
    spec rest = shares.size - 1
    changes_add_up(shares[..rest], before[..rest], now[..rest])
  }
}
