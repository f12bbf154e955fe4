// Splits an amount in proportion to weights, by largest remainder.
//
// Decimal's `split_by_weights` does this too, but it claims nothing about who gets an odd coin, and
// "using less never costs more" depends on that.
import ./units { Coins }

pub type Weight = Int where it >= 0

// A share that has been rounded down. `lost` is the rest, in parts of the total weight.
data Rounded { position: Size, coins: Coins, lost: i128 }

// Returns a share for each weight. Where two have the same right to an odd coin, the later gets it.
pub fn split(amount: Coins, weights: [Weight]) -> List<Coins> {
  require weights.any(weight => weight > 0)
  claim result.size == weights.size and result.sum() == amount

  // Each share is less than a coin from the exact one, so no weight means no share.
  claim every at, share in result {
    (share - 1) * weights.sum() < amount * weights[at] < (share + 1) * weights.sum()
  }

  claim every j in 0..result.size {
    every i in 0..j {
      if weights[i] <= weights[j] { result[i] <= result[j] }
    }
  }

  shares = round_down(amount, weights)
  odd_coins = amount - shares.sum(share => share.coins)
  if odd_coins == 0 { return shares.map(share => share.coins) }

  queue = shares.sorted_by(share => (share.lost, share.position))
  cutoff = queue[queue.size - odd_coins]
  proof cutoff_is_right(queue, odd_coins, weights.sum())
  proof odd_coins_add_up(shares, queue, cutoff)
  shares.map(share => share.coins + if is_rounded_up(share, cutoff) { 1 } else { 0 })
}

// A cost still has to be paid when nobody has any of what it's normally divided by.
pub fn weights_or(usual: [Weight], fallback: [Weight]) -> [Weight] {
  if usual.any(weight => weight > 0) { usual } else { fallback }
}

fn is_rounded_up(share: Rounded, cutoff: Rounded) -> Bool {
  share.lost > cutoff.lost or (share.lost == cutoff.lost and share.position >= cutoff.position)
}

fn round_down(amount: Coins, weights: [Weight]) -> List<Rounded> {
  require weights.any(weight => weight > 0)
  claim result.size == weights.size and weights.sum() > 0
  claim every at, share in result {
    share.position == at
      and 0 <= share.lost < weights.sum()
      and share.coins * weights.sum() + share.lost == amount * weights[at]
  }

  claim result.sum(share => share.lost)
    == (amount - result.sum(share => share.coins)) * weights.sum()

  whole = weights.sum(weight => i128(weight))
  var shares = List<Rounded>()
  for position, weight in weights {
    invariant shares.sum(share => share.coins) * whole + shares.sum(share => share.lost)
      == amount * weights[..position].sum()

    exact = i128(amount) * weight
    shares.push(Rounded { position, coins: Int(exact / whole), lost: exact % whole })
  }

  shares
}

// Exactly `odd_coins` shares are rounded up, and none of them was whole already.
proof fn cutoff_is_right(queue: [Rounded], odd_coins: Int, whole: Int) {
  require 0 < odd_coins <= queue.size
  require every share in queue { 0 <= share.lost < whole }
  require queue.sum(share => share.lost) == odd_coins * whole
  require every j in 0..queue.size {
    every i in 0..j { not is_rounded_up(queue[i], queue[j]) }
  }

  spec at = queue.size - odd_coins
  claim queue[at].lost > 0
  claim queue.count(share => is_rounded_up(share, queue[at])) == odd_coins

  sum_bounds(queue[at + 1..], share => share.lost, 0, whole)
}

proof fn odd_coins_add_up(shares: [Rounded], queue: [Rounded], cutoff: Rounded) {
  require is_permutation(queue, shares)
  claim shares.sum(share => share.coins + if is_rounded_up(share, cutoff) { 1 } else { 0 })
    == shares.sum(share => share.coins) + queue.count(share => is_rounded_up(share, cutoff))
}
