// Water and money are counted in whole units, so that totals can be exact.

pub module

pub type Liters = Int where it >= 0

// An amount in the currency's smallest coin, such as cents.
pub type Coins = Int where it >= 0
