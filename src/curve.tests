import ./helpers { float_ship }
import ./hull { Heel }
import ./ships { Ship }

pub fn curve_of(ship: Ship, volume: F64, height: F64, offset: F64 = 0.0) -> Curve {
  trace(
    Weight { volume, gravity: Point { y: offset, z: height } },
    [],
    angle => float_ship(ship, volume, angle),
  )
}

// Traces a made-up curve, by putting the centre of buoyancy where it gives the wanted lever. That's
// 10 m under the centre of gravity, so that it always moves toward the low side, as a real one
// does.
pub fn made_up(openings: [Opening], lever: fn(F64) -> F64, waterline: fn(F64) -> F64) -> Curve {
  weight = Weight { volume: 1.0, gravity: Point { y: 0.0, z: 0.0 } }
  trace(weight, openings, angle => {
    buoyancy = Heel(angle).to_ship(Point { y: lever(angle), z: -10.0 })
    Floating { waterline: waterline(angle), buoyancy, waterplane_inertia: 1.0 }
  })
}

// A landmark is found to within three thousandths of a degree.
pub fn is_thousandths_below(found: F64, exact: F64) -> Bool { exact - 0.003 <= found <= exact }

test "the area is the same as Simpson's rule gives from the levers" {
  curve = curve_of(:coaster, each(600.0, 1500.0, 2500.0), 3.8, offset: 0.1)
  var sum = 0.0
  for angle in 10..70 by 2 {
    sum += curve.lever(angle) + 4.0 * curve.lever(angle + 1) + curve.lever(angle + 2)
  }

  expect curve.area(10, 70).is_near((sum / 3.0).to_radians(), 1e-5)
}
