import ./samples { nth_bill, read_at }

// Returns the last bill's households once they're carried, and the stretches that end there.
fn carry_through(bills: [List<Household>]) -> (List<Household>, List<Stretch>) {
  var meters = Meters.new(), last = (List<Household>(), List<Stretch>())
  for at, households in bills {
    var bill = nth_bill(at, 0, households)
    ended = meters.carry(edit bill, at)
    last = (bill.households, ended)
  }

  last
}

// The same, for a household that's alone in its building.
fn carry_alone(entries: [Household]) -> (Household, List<Stretch>) {
  (households, ended) = carry_through(entries.map(entry => List.filled(1, entry)))
  (households[0], ended)
}

fn history_after(entries: [Household]) -> History? { carry_alone(entries).0.history }

test "an opening is the previous closing of the same name, in any order or spelling" {
  (households, ended) = carry_through([
    [read_at("1A", 0, 10), read_at("2A", closing: 20), read_at("3A", 30)],
    [read_at("3A"), read_at(" 2a", closing: 25), read_at("1\u{200b}A")],
  ])

  expect households.map(household => household.opening) == [none, 20, 10]
  expect ended == []
}

test "a stretch runs from the last known reading to the next closing" {
  (households, ended) = carry_through([
    [read_at("1A", 0, 10), read_at("2A")],
    [read_at("2A"), read_at("1A")],
    [read_at("1a", closing: 70), read_at("2A", closing: 500)],
  ])

  places: List<Place> = [Place { bill: 1, position: 1 }, Place { bill: 2, position: 0 }]
  expect ended == [Stretch { name: "1a", liters: 60, places }]
  expect households.all(household => household.opening is none)
}

test "an opening below the last known reading is a new meter's, and drops the open periods" {
  (household, ended) = carry_alone([read_at("A", 900), read_at("A"), read_at("A", 5, 8)])
  expect (household.opening, ended) == (5, [])

  (_, later) = carry_alone([read_at("A", 900), read_at("A", 5), read_at("A", closing: 8)])
  expect later.map(stretch => (stretch.liters, stretch.places.size)) == [(3, 2)]
}

test "after missed readings, an opening that's the last known one is left out, and a higher refused" {
  open: List<Household> = [read_at("A", 0, 900), read_at("A"), read_at("A", 900)]
  expect carry_alone(open).0.opening is none

  (_, ended) = carry_alone(open + [read_at("A", 900, 950)])
  expect ended.map(stretch => (stretch.liters, stretch.places.size)) == [(50, 3)]
  expect carry_alone(open + [read_at("A", 901)]) fails BadReading.opening_too_high("A", 900)
}

test "any opening starts afresh after a closing, or if no reading is known" {
  previous = each(read_at("A", 0, 900), read_at("A"))
  (household, ended) = carry_alone([previous, read_at("A", 901, 950)])
  expect (household.opening, ended) == (901, [])
}

test "a history is from the latest period with both readings and somebody at home" {
  first = read_at("A", 0, 700)
  carried = read_at("A", closing: 1000)
  empty = Household { ..carried, residents: 0 }
  expect history_after([first, carried, read_at("A")]) == History { liters: 300, person_days: 10 }

  from_first = History { liters: 700, person_days: 10 }
  expect history_after([first, empty, read_at("A")]) == from_first
  expect history_after([first, read_at("A"), carried, read_at("A")]) == from_first
  expect history_after([first, read_at("A", 0)]) == from_first
}

test "an entered history counts for its own bill only" {
  history = History { liters: 1, person_days: 1 }
  entered = Household { ..read_at("A"), history }
  expect history_after([read_at("A", 0, 700), entered]) == history
  expect history_after([entered, read_at("A")]) is none
}

test "a meter can't run backward from a carried opening, or over a stretch" {
  lower = read_at("A", closing: 9)
  expect carry_alone([read_at("A", 0, 10), lower]) fails BadReading.ran_backward("A")
  expect carry_alone([read_at("A", 10), lower]) fails BadReading.ran_backward("A")
}
