import ./samples { metered, tower, unread }

// A main meter of 1,000 liters, with a tolerance of 50.
fn margin_with(read_liters: Liters) -> Margin {
  building = tower(1000, [metered("a", read_liters), unread("b")])
  Margin(Building { ..building, common: :metered(100), tolerance_percent: 5 })
}

test margin_with {
  600 => Margin { room: 300, excess: 0, tolerance_left: 50 }
  900 => Margin { room: 0, excess: 0, tolerance_left: 50 }
  920 => Margin { room: 0, excess: 20, tolerance_left: 30 }
  950 => Margin { room: 0, excess: 50, tolerance_left: 0 }
}

test "an excess beyond the tolerance is refused" {
  expect margin_with(951) fails Refusal.meters_exceed_main(1051, 1000)
}

test "liters that are added leave the same margin as if a meter had counted them" {
  for read_liters in [600, 900, 920] {
    for added in 0..=950 - read_liters {
      var margin = margin_with(read_liters)
      margin.add_liters(added)
      expect margin == margin_with(read_liters + added)
    }
  }
}
