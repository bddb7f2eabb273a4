import ./hull { Point }
import ./polygon

fn read_barge(sounding: Metres) -> Reading {
  Reading.take_at(:barge, Sounding(Ship.barge.tanks()[0], sounding))
}

test "a sounding outside the table is refused, by Rust as well" {
  ship = each(Ship.all)
  for tank in ship.tanks() {
    for sounding in [Metres.units(-1), tank.depth + 0.001] {
      expect Sounding(tank, sounding) fails OutsideTable { .. }
      expect Older.tank_contents(ship.name, tank.name, sounding.units) is none
    }
  }
}

test "every millimetre of every table passes the check, and fits the tank's shape" {
  ship = each(Ship.all)
  for tank in ship.tanks() {
    top = tank.floor + F64(tank.depth)
    outline = [
      Point { y: tank.bottom.from, z: tank.floor },
      Point { y: tank.bottom.to, z: tank.floor },
      Point { y: tank.top.to, z: top },
      Point { y: tank.top.from, z: top },
    ]

    expect Reading.take_at(ship, Sounding(tank, 0)).contents.volume == 0.0
    for millimetres in 1..=tank.depth.units {
      contents = Reading.take_at(ship, Sounding(tank, Metres.units(millimetres))).contents
      level = tank.floor + F64(millimetres) / 1000.0
      liquid = polygon.clip_below(outline, level)
      area = polygon.area(liquid)

      // What's left over comes from reading a curve on straight lines between the rows.
      expect contents.volume.is_near(area.size * tank.length, 0.04)
      expect contents.centre.y.is_near(area.centre().y, 0.002)
      expect contents.centre.z.is_near(area.centre().z, 0.002)
      if millimetres < tank.depth.units {
        surface = polygon.cut_along(liquid, level)
        expect contents.surface_inertia.is_near(surface.inertia() * tank.length, 0.1)
      }
    }
  }
}

// What the barge's tank holds at a sounding of 1 m.
const half_full = Contents {
  volume: 60.0,
  centre: Point { y: 0.0, z: 0.5 },
  surface_inertia: 125.0,
}

// `answer_next` sets the operation's next result, so these tests don't run the Rust.
fn expect_fault(answer: Contents?, sounding: Metres, expected: Fault) {
  Older.tank_contents.answer_next(answer)
  _ = read_barge(sounding) catch WrongAnswer(wrong) {
    expect wrong == WrongAnswer { tank: "ballast", fault: expected }
    return
  }

  panic("the answer was accepted")
}

test "a wrong volume is caught" {
  volume = each(59.9, 60.1, 0.0, -60.0, F64.nan(), F64.infinity())
  expect_fault(Contents { ..half_full, volume }, 1, :volume)
}

test "a wrong centre is caught" {
  (y, z) =
    each((0.01, 0.5), (-0.01, 0.5), (0.0, 0.49), (0.0, 0.51), (F64.nan(), 0.5), (0.0, F64.nan()))
  expect_fault(Contents { ..half_full, centre: Point { y, z } }, 1, :centre)
}

test "a wrong free surface is caught" {
  surface_inertia = each(0.0, 124.9, 125.1, -125.0, F64.nan())
  expect_fault(Contents { ..half_full, surface_inertia }, 1, :surface)
}

test "a free surface that's too small to count is caught, however narrow the tank's bottom" {
  vee = Tank { ..Ship.barge.tanks()[0], bottom: Span { from: 0.0, to: 0.0 } }
  expect fault_in(Contents { ..half_full, surface_inertia: 1e-300 }, vee, 1) == :surface
}

test "a free surface in a full tank is caught" {
  expect_fault(
    Contents { ..half_full, volume: 120.0, centre: Point { y: 0.0, z: 1.0 } },
    2,
    :surface,
  )
}

test "a tapered tank's answer is accepted just inside each bound, and caught just outside" {
  // At 2 m, the two boxes are 1.6 and 2.2 m broad and 5 m long, on a floor that's 1 m up.
  fuel = Ship.coaster.tanks().first_where(tank => tank.name == "fuel-port") else panic("no tank")
  fair = Contents { volume: 18.0, centre: Point { y: -3.404, z: 2.037 }, surface_inertia: 3.333 }
  (past, is_caught) = each((0.0, false), (0.002, true))
  (answer, fault) = each(
    (Contents { ..fair, volume: 16.0 - past }, Fault.volume),
    (Contents { ..fair, volume: 22.0 + past }, Fault.volume),
    (Contents { ..fair, centre: Point { y: -3.3 + past, z: 2.037 } }, Fault.centre),
    (Contents { ..fair, centre: Point { y: -3.6 - past, z: 2.037 } }, Fault.centre),
    (Contents { ..fair, centre: Point { y: -3.404, z: 2.0 - past } }, Fault.centre),
    (Contents { ..fair, centre: Point { y: -3.404, z: 2.333 + past } }, Fault.centre),
    (Contents { ..fair, surface_inertia: 1.707 - past }, Fault.surface),
    (Contents { ..fair, surface_inertia: 4.437 + past }, Fault.surface),
  )

  expect fault_in(answer, fuel, 2) == if is_caught { some(fault) } else { none }
}

test "a missing answer isn't blamed on the sounding" { expect_fault(none, 1, :no_answer) }
