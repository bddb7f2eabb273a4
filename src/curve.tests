import ./helpers { float_ship }
import ./hull { Heel }
import ./ships { Ship }

pub fn curve_of(ship: Ship, volume: F64, height: F64, offset: F64 = 0.0) -> Curve {
  trace(
    Weight { volume, gravity: Point { y: offset, z: height } },
    [],
    angle => float_ship(ship, volume, angle),
  )
}

// Traces a made-up curve, by putting the centre of buoyancy where it gives the wanted lever. That's
// 10 m under the centre of gravity, so that it always moves toward the low side, as a real one
// does.
pub fn made_up(openings: [Opening], lever: fn(F64) -> F64, waterline: fn(F64) -> F64) -> Curve {
  weight = Weight { volume: 1.0, gravity: Point { y: 0.0, z: 0.0 } }
  trace(weight, openings, angle => {
    buoyancy = Heel(angle).to_ship(Point { y: lever(angle), z: -10.0 })
    Floating { waterline: waterline(angle), buoyancy, waterplane_inertia: 1.0 }
  })
}

// The landmarks up to `floods_at`, where the water reaches an opening at the keel.
fn landmarks_until(floods_at: F64, lever: fn(F64) -> F64) -> Landmarks {
  keel = Opening { name: "keel", height: 0, offset: 0 }
  made_up([keel], lever, angle => angle - floods_at).flooding?.landmarks else panic("she has none")
}

// A landmark is found to within three thousandths of a degree.
pub fn is_thousandths_below(found: F64, exact: F64) -> Bool { exact - 0.003 <= found <= exact }

test "the area is the same as Simpson's rule gives from the levers" {
  curve = curve_of(:coaster, each(600.0, 1500.0, 2500.0), 3.8, offset: 0.1)
  var sum = 0.0
  for angle in 10..70 by 2 {
    sum += curve.lever(angle) + 4.0 * curve.lever(angle + 1) + curve.lever(angle + 2)
  }

  expect curve.area(10, 70).is_near((sum / 3.0).to_radians(), 1e-5)
}

test "a lower hump is the peak if she floods before the higher one overtakes it" {
  // The second hump passes 1 at 32 degrees.
  (floods_at, peak, lever) = each((31.99, 20.3, 1.0), (32.5, 32.5, 1.0275), (60.0, 35.0, 1.09))
  landmarks = landmarks_until(floods_at, angle => {
    max(1.0 - ((angle - 20.3) / 10.0).powi(2), 1.09 - ((angle - 35.0) / 10.0).powi(2))
  })

  expect is_thousandths_below(landmarks.peak_angle, peak)
    and landmarks.max_lever.is_near(lever, 1e-7)
}

test "a lever that's regained before she floods still doesn't count" {
  landmarks =
    landmarks_until(each(40.5, 70.0), angle => angle * (angle - 40.3) * (angle - 40.4) / 1e5)
  expect landmarks.peak_angle.is_near(13.45, 0.003)
}

type Flood = Int where 1_000_000 <= it <= 79_000_000  // in millionths of a degree

test "whatever the levers beyond the flooding angle are, they make no difference to the peak" (
  flood: Flood,
  slope: i8,
) {
  floods_at = F64(flood) / 1e6
  landmarks = landmarks_until(floods_at, angle => {
    (2.0 * angle).to_radians().sin() + F64(slope) / 1000.0 * max(angle - floods_at, 0.0)
  })

  peak = min(floods_at, 45.0)
  expect is_thousandths_below(landmarks.peak_angle, peak)
  expect -1e-7 <= landmarks.max_lever - (2.0 * peak).to_radians().sin() <= 1e-12
}
