// The library's entry point for a list of bills: `settle` gives the last one's Statement.

pub module

part proofs/settling

import ./billing { Share, Statement, bill_of }
import ./building { Building, has_distinct_names, is_same_bill, lists_all_of }
import ./ledger { Ledger, Mistake }
import ./names

// Why a list of bills can't be settled. `position` counts from 0.
pub type Refusal = no_bills | in_bill(position: Size, mistake: Mistake)

pub Refusal is Shown {
  fn text(self) -> Text {
    match self {
      :no_bills => "the list has no bills"
      :in_bill(at, mistake) => "bill {at + 1}: {mistake.text()}"
    }
  }
}

// Divides the last of one building's bills, which are oldest first, and settles the estimates that
// its readings replace. Each earlier bill is taken to have been sent as this settled it then.
pub fn settle(bills: [Building]) -> Statement fails Refusal {
  claim if succeeds {
    bills.size > 0 and result.bill == bill_of(bills[bills.size - 1])
  }

  claim if succeeds { adds_up(result) }
  claim if succeeds { settles_only_for_stretches(result) }

  // Each Due is what the household's shares of all the bills have grown by since one bill ago. So
  // its Dues so far add up to those shares.
  claim if succeeds {
    ledger_of(bills[..bills.size - 1]) is some(before)
      and ledger_of(bills) is some(now)
      and settles_change(result, before.bills, now.bills)
      and asks_for_difference(result.shares, before.bills, now.bills)
  }

  if bills.is_empty() { fail Refusal.no_bills }

  last = bills.size - 1
  var ledger = Ledger.new(), billed: i128 = 0
  for at, bill in bills[..last] {
    invariant identical(ledger_of(bills[..at]), some(ledger))

    // Settling every bill would take quadratic time, and only its refusal matters here. Nobody's
    // Settled or Due can be too large to count until the bills so far are.
    billed += billing.amount_of(bill)
    if billed > Int.max_value() {
      _ = settle_next(copy ledger, bill) catch mistake { fail Refusal.in_bill(at, mistake) }
    }

    ledger = ledger.with_bill(bill) catch mistake { fail Refusal.in_bill(at, mistake) }
  }

  settle_next(ledger, bills[last]) catch mistake { fail Refusal.in_bill(last, mistake) }
}

fn settle_next(take earlier: Ledger, bill: Building) -> Statement fails Mistake {
  claim if succeeds { result.bill == bill_of(bill) }
  claim if succeeds { adds_up(result) }
  claim if succeeds { settles_only_for_stretches(result) }
  claim if succeeds {
    (old earlier).with_bill(bill) returns after
      and settles_change(result, (old earlier).bills, after.bills)
      and asks_for_difference(result.shares, (old earlier).bills, after.bills)
  }

  last = earlier.bills.size
  spec sent = earlier.bills
  before = totals_by_key(earlier.bills)
  ledger = earlier.with_bill(bill)
  now = totals_by_key(ledger.bills[..last])
  statement = divided(ledger.bills[last])

  var shares = List<Share>()
  for at, share in statement.shares {
    invariant shares.size == at
    invariant every each in statement.shares[..at] { names.key(each.name) returns _ }
    invariant every done, each in shares {
      is_settled(each, statement.shares[done], sent, ledger.bills[..last])
    }

    // The first bill has no earlier ones, and so no totals.
    key = names.key(share.name)
    change = (now.get(key) else 0) - (before.get(key) else 0)
    settled = Int.of(change) else fail Mistake.sum_too_large
    due = settled.checked_add(share.total) else fail Mistake.sum_too_large
    shares.push(Share { ..share, settled, due })
  }

  for at, position in ledger.spread_positions {
    invariant every done, each in shares {
      is_settled(each, statement.shares[done], sent, ledger.bills[..last])
    }

    invariant at == 0 or any each in shares { each.usage.source is :spread }

    shares[position].usage.source = :spread
  }

  proof settling_adds_up(shares, sent, ledger.bills)
  prove (old earlier).with_bill(bill) returns after and identical(after.bills, ledger.bills)
  Statement { ..statement, unbilled_liters: ledger.unbilled_liters, shares }
}

// Each household's total over these bills, by the key of its name.
fn totals_by_key(bills: [Building]) -> Map<Text, i128> {
  claim every key: Text { (result.get(key) else 0) == total_over(bills, key) }
  claim every bill in bills { is_divided(bill) }

  var totals = Map<Text, i128>()
  for done, bill in bills {
    invariant every key: Text { (totals.get(key) else 0) == total_over(bills[..done], key) }
    invariant every each in bills[..done] { is_divided(each) }

    shares = divided(bill).shares
    for at, share in shares {
      invariant every each in shares[..at] { names.key(each.name) returns _ }
      invariant every key: Text {
        (totals.get(key) else 0) == total_over(bills[..done], key) + total_in(shares[..at], key)
      }

      totals.get_or_insert(names.key(share.name), 0) += share.total
    }
  }

  totals
}

fn divided(bill: Building) -> Statement {
  claim billing.divide(bill) returns statement and statement == result

  billing.divide(bill) catch _ {
    panic("a ledger's bills were checked, and spread within room and tolerance")
  }
}
