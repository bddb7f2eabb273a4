// These tests call the real Rust code, in its sandbox.
import ./helpers { afloat }

fn float_box(volume: F64, heel: F64, strips: StripCount = 100) -> Floating {
  afloat(StripHull.cut([Section.box(40.0, 10.0, 5.0)], strips).float(volume, heel))
}

test "an upright box floats at its volume over its plan area" {
  floating = float_box(1000.0, 0.0)
  expect floating.waterline.is_near(2.5, 1e-9)
  expect floating.buoyancy.y.is_near(0.0, 1e-9) and floating.buoyancy.z.is_near(1.25, 1e-9)
}

test "n strips miss one part in n squared of a box's waterplane inertia" {
  strips: StripCount = each(2, 10, 100)
  exact = 40.0 * 10.0.powi(3) / 12.0
  expected = exact * (1.0 - 1.0 / F64(strips * strips))
  expect float_box(1000.0, 0.0, strips).waterplane_inertia.is_near(expected, 1e-6)
}

test "a heeled box's buoyancy moves to the low side" {
  // Half full at 45 degrees, it has a 2.5 by 5 m rectangle and a 5 by 5 m triangle under water.
  floating = float_box(1000.0, 45.0)
  expect floating.buoyancy.y.is_near((3.75 + 5.0 / 6.0) / 2.0, 0.001)
  expect floating.buoyancy.z.is_near((2.5 + 5.0 / 3.0) / 2.0, 0.001)
}

test "a V-shaped section's buoyancy is two thirds of the way up to the water" {
  vee = Section.mirrored(10.0, [Point { y: 0.0, z: 0.0 }, Point { y: 4.0, z: 4.0 }])
  floating = afloat(StripHull.cut([vee], 400).float(90.0, 0.0))
  expect floating.waterline.is_near(3.0, 0.001) and floating.buoyancy.z.is_near(2.0, 0.001)
}

test "a hull that holds too little doesn't float" {
  expect StripHull.cut([Section.box(40.0, 10.0, 5.0)], 100).float(2000.1, 0.0) is none
}

fn coaster_tank(tank: Str, sounding_mm: Int) -> Contents {
  Older.tank_contents("coaster", tank, sounding_mm) else panic("it was refused")
}

test "a table is read on a straight line between its rows" {
  expect Older.tank_contents("barge", "ballast", 1250)
    == Contents { volume: 75.0, centre: Point { y: 0.0, z: 0.625 }, surface_inertia: 125.0 }
}

test "a port tank mirrors the starboard one" {
  starboard = coaster_tank("fuel-starboard", 1234)
  expect starboard.centre.y > 0.0
  expect coaster_tank("fuel-port", 1234)
    == Contents { ..starboard, centre: Point { y: -starboard.centre.y, z: starboard.centre.z } }
}

test "a tank has a free surface right up to empty and full" {
  expect coaster_tank("fresh-water", each(0, 2000)).surface_inertia == 0.0
  expect coaster_tank("fresh-water", each(1, 1999)).surface_inertia == 54.0
}

test "there's no reading outside a table, or without one" {
  expect Older.tank_contents("barge", "ballast", each(-1, 2001, Int.max_value())) is none
  expect Older.tank_contents("barge", "fore-peak", 0) is none
}
