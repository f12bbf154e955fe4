// Splits an amount in proportion to weights, by largest remainder.
//
// Decimal's `split_by_weights` does this too, but it claims nothing about who gets an odd coin, and
// "using less never costs more" depends on that.

pub module

import ./units { Coins }

pub type Weight = Int where it >= 0

// A share that has been rounded down. `lost` is the rest, in parts of the total weight.
data Rounded { position: Size, coins: Coins, lost: i128 }

// The exact share rounded down, and an odd coin if it's among those that lost most by that.
pub spec fn share_at(amount: Int, weights: [Weight], at: Int) -> Int {
  opaque

  whole = weights.sum()
  if whole <= 0 or at < 0 or at >= weights.size { return 0 }
  rounded = weights.map(weight => amount * weight / whole)
  lost = weights.map(weight => amount * weight % whole)
  rounded[at] + if count_ahead(lost, at) < amount - rounded.sum() { 1 } else { 0 }
}

// How many have a better right to an odd coin than the share at `at`.
spec fn count_ahead(lost: [Int], at: Int) -> Int {
  require 0 <= at < lost.size

  range_list(0, lost.size).count(other => {
    lost[other] > lost[at] or (lost[other] == lost[at] and other > at)
  })
}

// Returns a share for each weight. Where two have the same right to an odd coin, the later gets it.
pub fn split(amount: Coins, weights: [Weight]) -> List<Coins> {
  require weights.any(weight => weight > 0)
  claim never panics
  claim result.size == weights.size and result.sum() == amount
  claim every at, share in result { share == share_at(amount, weights, at) }

  // Each share is less than a coin from the exact one, so no weight means no share.
  claim every at, share in result {
    (share - 1) * weights.sum() < amount * weights[at] < (share + 1) * weights.sum()
  }

  claim every j in 0..result.size {
    every i in 0..j {
      if weights[i] <= weights[j] { result[i] <= result[j] }
    }
  }

  shares = round_down(amount, weights)
  proof odd_coins_are_few(shares, amount, weights.sum())
  odd_coins = amount - shares.sum(share => share.coins)
  proof rounding_is_as_specified(amount, weights, shares)
  if odd_coins == 0 { return shares.map(share => share.coins) }

  queue = shares.sorted_by(share => (share.lost, share.position))
  cutoff = queue[queue.size - odd_coins]
  proof cutoff_is_right(queue, odd_coins, weights.sum())
  proof odd_coins_add_up(shares, queue, cutoff)
  prove every at, share in shares {
    is_rounded_up(share, cutoff)
      == (count_ahead(shares.map(each => Int(each.lost)), at) < odd_coins)
  } by {
    first_in_line_are_rounded_up(shares, cutoff, at)
  }

  prove every share in shares { share.coins < amount }
  shares.map(share => share.coins + if is_rounded_up(share, cutoff) { 1 } else { 0 })
}

// A cost still has to be paid when nobody has any of what it's normally divided by.
pub fn weights_or(usual: [Weight], fallback: [Weight]) -> [Weight] {
  if usual.any(weight => weight > 0) { usual } else { fallback }
}

fn is_rounded_up(share: Rounded, cutoff: Rounded) -> Bool {
  share.lost > cutoff.lost or (share.lost == cutoff.lost and share.position >= cutoff.position)
}

fn round_down(amount: Coins, weights: [Weight]) -> List<Rounded> {
  require weights.any(weight => weight > 0)
  claim never panics
  claim result.size == weights.size and weights.sum() > 0
  claim every at, share in result {
    share.position == at
      and 0 <= share.lost < weights.sum()
      and share.coins * weights.sum() + share.lost == amount * weights[at]
  }

  claim result.sum(share => share.lost)
    == (amount - result.sum(share => share.coins)) * weights.sum()

  whole = weights.sum(weight => i128(weight))
  var shares = List<Rounded>()
  for position, weight in weights {
    invariant shares.sum(share => share.coins) * whole + shares.sum(share => share.lost)
      == amount * weights[..position].sum()

    exact = i128(amount) * weight
    shares.push(Rounded { position, coins: Int(exact / whole), lost: exact % whole })
  }

  shares
}

proof fn odd_coins_are_few(shares: [Rounded], amount: Int, whole: Int) {
  require whole > 0, every share in shares { 0 <= share.lost < whole }

  spec odd_coins = amount - shares.sum(share => share.coins)

  require shares.sum(share => share.lost) == odd_coins * whole

  claim 0 <= odd_coins <= shares.size

  sum_bounds(shares, share => share.lost, 0, whole)
}

// Exactly `odd_coins` shares are rounded up, and none of them was whole already.
proof fn cutoff_is_right(queue: [Rounded], odd_coins: Int, whole: Int) {
  require 0 < odd_coins <= queue.size
  require every share in queue { 0 <= share.lost < whole }
  require queue.sum(share => share.lost) == odd_coins * whole
  require every j in 0..queue.size {
    every i in 0..j { not is_rounded_up(queue[i], queue[j]) }
  }

  spec at = queue.size - odd_coins
  claim queue[at].lost > 0
  claim queue.count(share => is_rounded_up(share, queue[at])) == odd_coins

  sum_bounds(queue[at + 1..], share => share.lost, 0, whole)
}

proof fn odd_coins_add_up(shares: [Rounded], queue: [Rounded], cutoff: Rounded) {
  require is_permutation(queue, shares)
  claim shares.sum(share => share.coins + if is_rounded_up(share, cutoff) { 1 } else { 0 })
    == shares.sum(share => share.coins) + queue.count(share => is_rounded_up(share, cutoff))
}

proof fn rounding_is_as_specified(amount: Int, weights: [Weight], shares: [Rounded]) {
  require shares.size == weights.size, weights.sum() > 0, amount >= 0
  require every at, share in shares {
    0 <= share.lost < weights.sum()
      and share.coins * weights.sum() + share.lost == amount * weights[at]
  }

  spec lost = shares.map(share => Int(share.lost))
  spec odd_coins = amount - shares.sum(share => share.coins)
  claim every at, share in shares {
    share_at(amount, weights, at)
      == share.coins + if count_ahead(lost, at) < odd_coins { 1 } else { 0 }
  }

  spec whole = weights.sum()
  prove every at, share in shares {
    share.coins == amount * weights[at] / whole and share.lost == amount * weights[at] % whole
  }
}

// A share is at or above the cutoff just if fewer are ahead of it than get rounded up.
proof fn first_in_line_are_rounded_up(shares: [Rounded], cutoff: Rounded, at: Int) {
  require 0 <= at < shares.size, every i, share in shares { share.position == i }

  spec lost = shares.map(share => Int(share.lost))
  claim is_rounded_up(shares[at], cutoff)
    == (count_ahead(lost, at) < shares.count(share => is_rounded_up(share, cutoff)))

  spec mine = shares[at]
  prove count_ahead(lost, at) == shares.count(share => not is_rounded_up(mine, share))
}
