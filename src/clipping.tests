import ./helpers { Millionths, afloat, volume_at }
import ./hull { Point }
import ./ships { Ship }

fn float_box(volume: F64, heel: F64) -> Floating {
  afloat(float([Section.box(40.0, 10.0, 5.0)], volume, heel))
}

fn is_at(point: Point, y: F64, z: F64) -> Bool {
  point.y.is_near(y, 1e-10) and point.z.is_near(z, 1e-10)
}

test "an upright box floats at its volume over its plan area" {
  volume = each(100.0, 1000.0, 1999.999)
  floating = float_box(volume, 0.0)
  expect floating.waterline.is_near(volume / 400.0, 1e-10)
  expect is_at(floating.buoyancy, 0.0, volume / 800.0)
  expect floating.waterplane_inertia.is_near(40_000.0 / 12.0, 1e-9)
}

test "a box follows the wall-sided formula until its bilge comes out" {
  for degrees in 0..=21 {  // At a draft of 2 m, that's at 21.8 degrees.
    tan = F64(degrees).to_radians().tan()
    radius = 100.0 / (12.0 * 2.0)
    expect is_at(
      float_box(800.0, F64(degrees)).buoyancy,
      radius * tan,
      1.0 + radius * tan * tan / 2.0,
    )
  }
}

test "a light box at 45 degrees floats on a triangle" {
  // The triangle's short sides are 3 m, so its area is 4.5 and its centre is 1 m from each.
  floating = float_box(4.5 * 40.0, 45.0)
  expect is_at(floating.buoyancy, 4.0, 1.0)
  expect floating.waterline.is_near(-(2.0.sqrt()), 1e-10)
}

test "a box that's all but awash leaves a small triangle dry" {
  // The dry triangle's short sides are 0.03 m, at the deck's port edge.
  dry = 0.00045
  floating = float_box((50.0 - dry) * 40.0, 45.0)
  expect is_at(floating.buoyancy, 4.99 * dry / (50.0 - dry), (125.0 - 4.99 * dry) / (50.0 - dry))
}

test "each section counts by its length" {
  sections = [Section.box(30.0, 10.0, 5.0), Section.box(10.0, 4.0, 5.0)]
  floating = afloat(float(sections, 680.0, 0.0))
  expect floating.waterline.is_near(2.0, 1e-10)
  expect floating.waterplane_inertia.is_near((30_000.0 + 640.0) / 12.0, 1e-9)
}

test "a hull that holds too little doesn't float" {
  expect float([Section.box(40.0, 10.0, 5.0)], each(2000.0, 1e18), each(0.0, 80.0)) is none
}

// No formula gives the coaster's answer, but the same answer reached by other roundings shows how
// much noise there is in it.
test "heeling the other way, with the sections reversed, changes only the noise" (
  ship: Ship,
  share: Millionths,
  angle_share: Millionths,
) {
  sections = ship.sections()
  volume = volume_at(ship, F64(share) / 1e6)
  angle = 80.0 * F64(angle_share) / 1e6
  one = afloat(float(sections, volume, angle))
  other = afloat(float(sections.reversed(), volume, -angle))
  expect is_at(one.buoyancy, -other.buoyancy.y, other.buoyancy.z)
  expect one.waterline.is_near(other.waterline, 1e-9)
}

test "a waterline is found at every angle, however little of the hull is dry" {
  (ship, whole) = each((Ship.barge, 2000.0), (Ship.coaster, 2912.5))
  dry = each(1e-3, 1e-7, 1e-11)
  for angle in 0..=80 {
    expect float(ship.sections(), whole - dry, F64(angle)) is not none
  }
}
