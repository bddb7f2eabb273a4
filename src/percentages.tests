import ./helpers { tank_named }
import ./older { Contents, Older }

fn millimetres_for(ship: Ship, name: Str, percentage: Percentage) -> Int {
  sounding_for(ship, tank_named(ship, name), percentage).metres.units
}

test "a percentage is a share of the table's volume, and not of the depth" {
  expect millimetres_for(:coaster, "fore-peak", 32.5) == 1750
  expect millimetres_for(:coaster, "fore-peak", 50) == 2300
  expect millimetres_for(:coaster, "fuel-port", 98) == 2947

  // The tank's own shape would give 349 mm.
  expect millimetres_for(:coaster, "fuel-port", 10) == 345
}

test "0% is an empty tank and 100% is a full one, but a thousandth from either is slack" {
  ship = each(Ship.all)
  for tank in ship.tanks() {
    volumes = read_volumes(ship, tank)
    expect nearest(volumes, 0) == 0 and nearest(volumes, 0.001) == 1
    expect nearest(volumes, 100) == tank.depth.units
    expect nearest(volumes, 99.999) == tank.depth.units - 1
  }
}

test "a box is filled to that share of its depth, with half a millimetre rounded up" (
  percentage: Percentage,
) {
  // Each of the barge's 2,000 millimetres is 60 litres, or 0.05%.
  volumes: List<Size> = List.filled_by(2001, millimetres => millimetres * 60_000)
  rounded = (percentage.units + 25) / 50
  expect nearest(volumes, percentage)
    == if 0 < percentage < 100 { rounded.clamp(1, 1999) } else { rounded }
}

test "every volume in every table is a whole number of millilitres" {
  ship = each(Ship.all)
  for tank in ship.tanks() {
    for millimetres, volume in read_volumes(ship, tank) {
      contents = Older.tank_contents(ship.name, tank.name, millimetres) else panic("no entry")
      expect contents.volume.is_near(F64(volume) / 1e6, 1e-12)
    }
  }
}

test "in every table, each slack millimetre takes over exactly halfway from the one below" {
  ship = each(Ship.all)
  volumes = read_volumes(ship, each(ship.tanks()))
  full = volumes[volumes.size - 1]
  for at in 1..volumes.size {
    first = ((volumes[at - 1] + volumes[at]) * 50_000).ceil_div(full)
    expect nearest(volumes, Thousandths.units(first)) == min(at, volumes.size - 2)
    expect nearest(volumes, Thousandths.units(first - 1)) == max(at - 1, 1)
  }
}

test "a table whose volume doesn't rise is caught, though each answer passes by itself" {
  peak = tank_named(:coaster, "fore-peak")
  answers = List.filled_by(2001, millimetres => {
    Older.tank_contents("coaster", peak.name, millimetres) else panic("no entry")
  })

  stalled = Contents { ..answers[2000], volume: answers[2000].volume - each(0.0, 0.01) }
  Older.tank_contents.answer_next(stalled)
  expect Reading.take_at(:coaster, Sounding(peak, 2.001)).contents == stalled

  for answer in answers + [stalled] { Older.tank_contents.answer_next(answer) }
  expect sounding_for(:coaster, peak, 10) fails WrongAnswer { tank: "fore-peak", fault: :volume }
}
