fn liters_left(volumes: [Liters], excess: Liters) -> List<Int> {
  usages = List.filled_by(volumes.size, position => {
    Usage { position, floor: 1, person_days: 30, liters: volumes[position], source: :meter }
  })

  trimmed = trim(usages, excess)
  expect trimmed.map(usage => usage.liters + usage.trimmed_liters) == volumes.map(each => Int(each))
  trimmed.map(usage => Int(usage.liters))
}

test "an excess comes off everybody alike, whatever they used" {
  expect liters_left([2100, 12_100, 4100], 300) == [2000, 12_000, 4000]
  expect liters_left([2100, 12_100, 4100], 0) == [2100, 12_100, 4100]
}

test "odd liters come off the lightest users, and in a tie off the one listed first" {
  expect liters_left([90, 40, 40], 4) == [89, 38, 39]
  expect liters_left([90, 40, 40], 5) == [89, 38, 38]
}

test "what a light user can't cover comes off the others" {
  expect liters_left([500, 0, 20, 400], 101) == [460, 0, 0, 359]
  expect liters_left([10, 3, 3], 10) == [6, 0, 0]
  expect liters_left([7, 1], 8) == [0, 0]
}

test "liters that add up to more than an Int are trimmed too" {
  most = Int.max_value()
  expect liters_left([most, most], most) == [most / 2, most / 2 + 1]
}

test "it's the same as going round, lightest first, and taking a liter at a time" (
  volumes: List<u8>,
  pick: u16,
) {
  var left = volumes.map(liters => Int(liters))
  excess = Int(pick) % (left.sum() + 1)
  turns = List.filled_by(left.size, at => at).sorted_by(at => left[at])
  var rest = excess
  while rest > 0 {
    for at in turns {
      if rest == 0 or left[at] == 0 { continue }
      left[at] -= 1
      rest -= 1
    }
  }

  expect liters_left(volumes.map(liters => Liters(liters)), excess) == left
}
