import ./helpers { tank_named }
import ./hull { Point }
import ./polygon

fn read_barge(metres: Metres) -> Reading {
  Reading.take_at(:barge, Sounding(Ship.barge.tanks()[0], metres))
}

test "a sounding outside the table is refused, by Rust as well" {
  ship = each(Ship.all)
  for tank in ship.tanks() {
    for metres in [Metres.units(-1), tank.depth + 0.001] {
      expect Sounding(tank, metres) fails OutsideTable { .. }
      expect Older.tank_contents(ship.name, tank.name, metres.units) is none
    }
  }
}

// What a tank holds, by clipping its outline. The check is tested against this, so keep the two
// apart. An empty tank has its centre in the middle of its floor.
fn clipped(tank: Tank, millimetres: Int) -> Contents {
  top = tank.floor + F64(tank.depth)
  outline = [
    Point { y: tank.bottom.from, z: tank.floor },
    Point { y: tank.bottom.to, z: tank.floor },
    Point { y: tank.top.to, z: top },
    Point { y: tank.top.from, z: top },
  ]

  level = tank.floor + F64(millimetres) / 1000.0
  liquid = polygon.clip_below(outline, level)
  area = polygon.area(liquid)
  Contents {
    volume: area.size * tank.length,
    centre: if millimetres > 0 {
      area.centre()
    } else {
      Point { y: tank.bottom.middle(), z: level }
    },
    surface_inertia: polygon.cut_along(liquid, level).inertia() * tank.length,
  }
}

test "every millimetre of every table passes the check, and fits the tank's shape" {
  ship = each(Ship.all)
  for tank in ship.tanks() {
    expect Reading.take_at(ship, Sounding(tank, 0)).contents.volume == 0.0
    for millimetres in 1..=tank.depth.units {
      contents = Reading.take_at(ship, Sounding(tank, Metres.units(millimetres))).contents
      exact = clipped(tank, millimetres)

      // What's left over comes from reading a curve on straight lines between the rows.
      expect contents.volume.is_near(exact.volume, 0.04)
      expect contents.centre.y.is_near(exact.centre.y, 0.002)
      expect contents.centre.z.is_near(exact.centre.z, 0.002)
      if millimetres < tank.depth.units {
        expect contents.surface_inertia.is_near(exact.surface_inertia, 0.1)
      }
    }
  }
}

table Quantity | fault: Fault {
  volume       | :volume
  height       | :centre
  across       | :centre
  inertia      | :surface
}

// Checks an answer that's exact but for one quantity, which is out by `times` what's allowed.
fn fault_when_out(tank: Tank, millimetres: Int, quantity: Quantity, times: F64) -> Fault? {
  full = clipped(tank, tank.depth.units)
  var answer = clipped(tank, millimetres)
  if not (0 < millimetres < tank.depth.units) { answer.surface_inertia = 0.0 }
  match quantity {
    :volume => answer.volume += times * full.volume / 200.0
    :height => answer.centre.z += times / 200.0
    :across => answer.centre.y += times / 200.0
    :inertia => answer.surface_inertia += times * full.surface_inertia / 200.0
  }

  fault_in(answer, Sounding(tank, Metres.units(millimetres)))
}

test "at any sounding of any tank, a figure that's further from its shape than allowed is caught" {
  (ship, quantity, times) = (each(Ship.all), each(Quantity.all), each(-20.0, -1.0001, 1.0001, 20.0))
  for tank in ship.tanks() {
    for millimetres in 0..=tank.depth.units {
      expect fault_when_out(tank, millimetres, quantity, times) == quantity.fault
    }
  }
}

test "a figure that's just close enough to the shape is accepted, if the boxes leave room for it" {
  (quantity, times) = (each(Quantity.all), each(-0.9999, 0.9999))
  for tank in Ship.coaster.tanks().filter(tank => tank.bottom != tank.top) {
    // Both of the fore-peak's boxes are on the centreline.
    has_room = quantity != :across or tank.name != "fore-peak"
    for millimetres in tank.depth.units / 2..tank.depth.units * 9 / 10 {
      expect (fault_when_out(tank, millimetres, quantity, times) is none) == has_room
    }
  }
}

// What the barge's tank holds at a sounding of 1 m.
const half_full = Contents {
  volume: 60.0,
  centre: Point { y: 0.0, z: 0.5 },
  surface_inertia: 125.0,
}

// `answer_next` sets the operation's next result, so these tests don't run the Rust.
fn expect_fault(answer: Contents?, metres: Metres, expected: Fault) {
  Older.tank_contents.answer_next(answer)
  _ = read_barge(metres) catch WrongAnswer(wrong) {
    expect wrong == WrongAnswer { tank: "ballast", fault: expected }
    return
  }

  panic("the answer was accepted")
}

test "a wrong volume is caught" {
  volume = each(59.9, 60.1, 0.0, -60.0, F64.nan(), F64.infinity())
  expect_fault(Contents { ..half_full, volume }, 1, :volume)
}

test "a wrong centre is caught" {
  (y, z) =
    each((0.01, 0.5), (-0.01, 0.5), (0.0, 0.49), (0.0, 0.51), (F64.nan(), 0.5), (0.0, F64.nan()))
  expect_fault(Contents { ..half_full, centre: Point { y, z } }, 1, :centre)
}

test "a wrong free surface is caught" {
  surface_inertia = each(0.0, 124.9, 125.1, -125.0, F64.nan())
  expect_fault(Contents { ..half_full, surface_inertia }, 1, :surface)
}

test "a free surface that's too small to count is caught, however narrow the tank's bottom" {
  vee = Tank { ..Ship.barge.tanks()[0], bottom: Span { from: 0.0, to: 0.0 } }
  expect fault_in(Contents { ..half_full, surface_inertia: 1e-300 }, Sounding(vee, 1)) == :surface
}

test "a free surface in a full tank is caught" {
  expect_fault(
    Contents { ..half_full, volume: 120.0, centre: Point { y: 0.0, z: 1.0 } },
    2,
    :surface,
  )
}

test "the boxes accept a tapered tank's answer just inside each bound, and catch it just outside" {
  // At 2 m, the two boxes are 1.6 and 2.2 m broad and 5 m long, on a floor that's 1 m up.
  fuel = tank_named(:coaster, "fuel-port")
  fair = Contents { volume: 18.0, centre: Point { y: -3.404, z: 2.037 }, surface_inertia: 3.333 }
  (past, is_caught) = each((0.0, false), (0.002, true))
  (answer, fault) = each(
    (Contents { ..fair, volume: 16.0 - past }, Fault.volume),
    (Contents { ..fair, volume: 22.0 + past }, Fault.volume),
    (Contents { ..fair, centre: Point { y: -3.3 + past, z: 2.037 } }, Fault.centre),
    (Contents { ..fair, centre: Point { y: -3.6 - past, z: 2.037 } }, Fault.centre),
    (Contents { ..fair, centre: Point { y: -3.404, z: 2.0 - past } }, Fault.centre),
    (Contents { ..fair, centre: Point { y: -3.404, z: 2.333 + past } }, Fault.centre),
    (Contents { ..fair, surface_inertia: 1.707 - past }, Fault.surface),
    (Contents { ..fair, surface_inertia: 4.437 + past }, Fault.surface),
  )

  expect fault_by_boxes(answer, Sounding(fuel, 2)) == if is_caught { some(fault) } else { none }

  // All of these are too far from the tank's shape.
  expect fault_in(answer, Sounding(fuel, 2)) == fault
}

test "a missing answer isn't blamed on the sounding" { expect_fault(none, 1, :no_answer) }
