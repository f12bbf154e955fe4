// The library's entry point for a list of bills: `settle` gives the last one's Statement.

pub module

import ./billing { Statement }
import ./building { Building }
import ./ledger { Ledger, Mistake }
import ./names

// Why a list of bills can't be settled. `position` counts from 0.
pub type Refusal = no_bills | in_bill(position: Size, mistake: Mistake)

pub Refusal is Shown {
  fn text(self) -> Text {
    match self {
      :no_bills => "the list has no bills"
      :in_bill(at, mistake) => "bill {at + 1}: {mistake.text()}"
    }
  }
}

// Divides the last of one building's bills, which are oldest first, and settles the estimates that
// its readings replace. Each earlier bill is taken to have been sent as this settled it then.
pub fn settle(bills: [Building]) -> Statement fails Refusal {
  if bills.is_empty() { fail Refusal.no_bills }

  last = bills.size - 1
  var ledger = Ledger.new(), billed: i128 = 0
  for at, bill in bills[..last] {
    // Settling every bill would take quadratic time, and only its refusal matters here. Nobody's
    // Settled or Due can be too large to count until the bills so far are.
    billed += billing.amount_of(bill)
    if billed > Int.max_value() {
      _ = settle_next(copy ledger, bill) catch mistake { fail Refusal.in_bill(at, mistake) }
    }

    ledger = ledger.with_bill(bill) catch mistake { fail Refusal.in_bill(at, mistake) }
  }

  settle_next(ledger, bills[last]) catch mistake { fail Refusal.in_bill(last, mistake) }
}

fn settle_next(take earlier: Ledger, bill: Building) -> Statement fails Mistake {
  last = earlier.bills.size
  before = totals_by_key(earlier.bills)
  ledger = earlier.with_bill(bill)
  now = totals_by_key(ledger.bills[..last])

  var statement = divided(ledger.bills[last])
  for edit share in statement.shares {
    // The first bill has no earlier ones, and so no totals.
    key = names.key(share.name)
    settled = (now.get(key) else 0) - (before.get(key) else 0)
    share.settled = Int.of(settled) else fail Mistake.sum_too_large
    share.due = Int.of(settled + share.total) else fail Mistake.sum_too_large
  }

  for position in ledger.spread_positions { statement.shares[position].usage.source = :spread }

  statement.unbilled_liters = ledger.unbilled_liters
  statement
}

// Each household's total over these bills, by the key of its name.
fn totals_by_key(bills: [Building]) -> Map<Text, i128> {
  var totals = Map<Text, i128>()
  for bill in bills {
    for share in divided(bill).shares {
      totals.get_or_insert(names.key(share.name), 0) += share.total
    }
  }

  totals
}

fn divided(bill: Building) -> Statement {
  billing.divide(bill) catch _ {
    panic("a ledger's bills were checked, and spread within room")
  }
}
