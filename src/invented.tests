import ./limits { Limit }

fn given(ship: Ship) -> Plan {
  Plan { ship, limits: [Limit { measure: :gz(30), bound: 0.2 }] }
}

test "an invented load reads back from its text, and its soundings are accepted" (
  ship: Ship,
  seed: Int,
  number: u16,
) {
  made = load(given(ship), seed, number)
  expect plan.parse(made.lines()) == made
  expect loading.weigh(ship, made.cargo, made.soundings).total().tonnes >= ship.light_tonnes
}

test "the seed and the number each choose the load" {
  first = load(given(:coaster), 1, 1)
  expect load(given(:coaster), 1, 1) == first
  expect load(given(:coaster), 1, 2) != first and load(given(:coaster), 2, 1) != first
}
