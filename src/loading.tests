import ./helpers { tank_named }

fn sounded(ship: Ship, name: Str, metres: Metres) -> Sounding {
  Sounding(tank_named(ship, name), metres)
}

test "a light ship is her own weight" {
  weight = weigh(:barge, [], []).weight()
  expect weight.volume.is_near(300.0, 1e-9) and weight.gravity == Point { y: 0.0, z: 2.5 }
}

test "cargo moves the centre of gravity by its share of the weight" {
  crane = Cargo { name: "crane", tonnes: 102.5, height: 6.5, offset: -2 }
  expect weigh(:barge, [crane], []).weight().gravity == Point { y: -0.5, z: 3.5 }
}

test "fuel and its free surface count by the fuel's own density" {
  // At 2 m the table gives 18 m^3 at 2.037 m above the keel, and an inertia of 3.333 m^4.
  weight = weigh(:coaster, [], [sounded(:coaster, "fuel-port", 2)]).weight()
  expect weight.volume.is_near(535.3 / 1.025, 1e-9)
  expect weight.gravity.y.is_near(-15.3 * 3.404 / 535.3, 1e-12)
  expect weight.gravity.z.is_near((520.0 * 4.1 + 15.3 * 2.037 + 0.85 * 3.333) / 535.3, 1e-12)
}

test "every slack tank raises the centre of gravity, and no other tank does" {
  ship = each(Ship.all)
  for tank in ship.tanks() {
    for metres in [Metres(0), 0.001, 0.5, tank.depth - 0.001, tank.depth] {
      loading = weigh(ship, [], [Sounding(tank, metres)])
      rise = loading.weight().gravity.z - loading.total().centre.z
      expect if 0 < metres < tank.depth { rise > 0.0 } else { rise == 0.0 }
    }
  }
}

test "free surfaces add up" {
  soundings = [sounded(:coaster, "ballast-port", 0.5), sounded(:coaster, "fresh-water", 1)]
  total = weigh(:coaster, [], soundings).total()
  expect total.free_surface_moment.is_near(1.025 * 189.844 + 54.0, 1e-9)
}
