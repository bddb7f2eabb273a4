import ./curve { Curve, Weight, curve_of, is_thousandths_below, made_up, trace }
import ./helpers { Millionths, float_ship, volume_at, volume_awash }
import ./ships { Ship }

fn landmarks_of(curve: Curve) -> Landmarks { curve.landmarks else panic("she capsized") }

fn landmarks_for(lever: fn(F64) -> F64) -> Landmarks { landmarks_of(made_up([], lever, _ => 1.0)) }

test "a load that's off centre lists her the same way on either side" {
  // While her sides are walls, tan(list) * (GM + BM * tan(list)^2 / 2) is the offset.
  gm = 1.25 + 10.0 / 3.0 - 3.0
  offset = 0.1 * (gm + 10.0 / 3.0 * 0.01 / 2.0)
  curve = curve_of(:barge, 1000.0, 3.0, each(offset, -offset))
  expect curve.lever(0).is_near(-offset, 1e-10)
  expect is_thousandths_below(0.1.atan().to_degrees(), landmarks_of(curve).list)
}

test "with a negative GM she lolls" {
  // The tangent of the loll is the square root of -2 GM / BM.
  curve = curve_of(:barge, 1000.0, 1.25 + 10.0 / 3.0 + 0.15)
  expect curve.gm.is_near(-0.15, 1e-10)
  expect is_thousandths_below(0.3.atan().to_degrees(), landmarks_of(curve).list)
}

test "with no lever at any angle she capsizes" {
  expect curve_of(:barge, 1000.0, 7.0).landmarks is none
}

test "a peak between whole degrees is found, and never placed late" {
  exact = each(0.4, 24.5, 24.9999, 25.0, 25.0001, 79.7)
  landmarks = landmarks_for(angle => 1.0 - ((angle - exact) / 100.0).powi(2))
  expect exact - 0.005 <= landmarks.peak_angle <= exact
  expect landmarks.max_lever.is_near(1.0, 1e-9) and landmarks.vanishing_angle == 80.0
}

test "of two humps, the higher counts even if whole degrees make it look lower" {
  landmarks = landmarks_for(angle => {
    max(1.001 - ((angle - 20.5) / 10.0).powi(2), 1.0 - ((angle - 35.0) / 10.0).powi(2))
  })

  expect is_thousandths_below(landmarks.peak_angle, 20.5)
}

test "a lever that's lost only between two whole degrees still vanishes there" {
  landmarks = landmarks_for(angle => (angle - 40.3) * (angle - 40.6) / 1000.0)
  expect is_thousandths_below(landmarks.vanishing_angle, 40.3)
}

type Halvings = Int where 0 <= it <= halvings
type Rest = Int where 0 <= it <= 10_000       // in thousandths of a degree
type Loss = Int where 30_000 <= it <= 60_000  // the same

test "the peak comes before the lever is lost, wherever and however briefly that is" (
  rest_at: Rest,
  lost_at: Loss,
  halved: Halvings,
) {
  (rest, lost) = (F64(rest_at) / 1000.0, F64(lost_at) / 1000.0)
  regained = lost + 2.0 * 0.5.powi(halved)

  // This cubic's first hump is where its slope is first zero. It mostly ends higher than that.
  landmarks = landmarks_for(angle => (angle - rest) * (angle - lost) * (angle - regained) / 1e5)
  (sum, products) = (rest + lost + regained, rest * lost + rest * regained + lost * regained)
  peak = (sum - (sum * sum - 3.0 * products).sqrt()) / 3.0
  expect peak - 0.005 <= landmarks.peak_angle <= peak
  expect landmarks.max_lever.is_near((peak - rest) * (peak - lost) * (peak - regained) / 1e5, 1e-9)
  expect lost - 0.005 <= landmarks.vanishing_angle <= lost
}

type Corner = Int where 10_000_000 <= it <= 50_000_000  // in millionths of a degree
type Nanometres = Int where 3 <= it <= 300

fn vee(angle: F64, corner: F64, depth: Nanometres) -> F64 {
  0.02 * (angle - corner).to_radians().abs() - F64(depth) * 1e-9
}

// The slopes are as steep as the coaster's can be on each side of a corner.
test "a corner that only just crosses zero is found, from either side" (
  corner_at: Corner,
  reach: Nanometres,
) {
  corner = F64(corner_at) / 1e6
  dipped = landmarks_for(angle => min(0.02 * angle.to_radians(), vee(angle, corner, reach)))
  expect is_thousandths_below(dipped.vanishing_angle, corner)
  expect dipped.peak_angle.is_near(corner / 2.0, 0.003)

  // Here she rests at the corner and goes over at once, so the levers past 60 degrees don't count.
  humped =
    landmarks_for(angle => max(0.02 * (angle - 60.0).to_radians(), -vee(angle, corner, reach)))
  expect humped.list.is_near(corner, 0.001) and humped.vanishing_angle.is_near(corner, 0.001)
  expect humped.max_lever <= F64(reach) * 1.001e-9
}

test "the landmarks agree with a plain scan, by fiftieths of a degree" {
  ship = each(Ship.all)
  (volume, height, offset) = each(
    (520.0, 4.1, 0.0),
    (700.0, 5.5, 0.3),
    (1200.0, 4.5, 0.0),
    (1500.0, 3.9, 0.1),
    (1900.0, 2.8, 0.05),
  )

  levers = List.filled_by(4001, step => {
    heel = (F64(step) / 50.0).to_radians()
    b = float_ship(ship, volume, F64(step) / 50.0).buoyancy
    (b.y - offset) * heel.cos() + (b.z - height) * heel.sin()
  })

  found = curve_of(ship, volume, height, offset).landmarks
  righted = levers.find_where(lever => lever > 1e-9)
  expect (found is none) == (righted is none)
  (some(landmarks), some(first)) = (found, righted) else return
  lost = first + (levers[first..].find_where(lever => lever <= 0.0) else (4000 - first))
  peak = levers[..lost + 1].find_max_by(lever => lever) else panic("there are levers")
  expect landmarks.list.is_near(F64(first) / 50.0, 0.021)
  expect landmarks.vanishing_angle.is_near(F64(lost) / 50.0, 0.021)
  expect landmarks.peak_angle.is_near(F64(peak) / 50.0, 0.021)
  expect landmarks.max_lever.is_near(levers[peak], 1e-6)
}

// Checks the levers at seven angles inside a stretch against the line between its ends.
fn expect_within_stray(ship: Ship, volume: F64, gravity: Point, from: F64, width: F64) {
  samples = List.filled_by(9, eighth => {
    angle = from + width * F64(eighth) / 8.0
    sample(gravity, angle, float_ship(ship, volume, angle))
  })

  levers = samples.map(point => point.lever)
  for eighth, lever in levers {
    on_line = levers[0] + (levers[8] - levers[0]) * F64(eighth) / 8.0
    expect (lever - on_line).abs() <= most_stray(from, from + width)

    // This bound can be finer than the arithmetic.
    expect (lever - on_line).abs() <= most_stray_by_travel(samples[0], samples[8]) + 1e-11
  }
}

type AnyHalvings = Int where 0 <= it <= most_halvings

test "no ship's curve strays further between two angles than the search allows for" (
  ship: Ship,
  share: Millionths,
  angle_share: Millionths,
  halved: AnyHalvings,
  height_share: Millionths,
) {
  volume = volume_at(ship, F64(share) / 1e6)
  gravity = Point { y: 0.0, z: 12.0 * F64(height_share) / 1e6 }
  expect_within_stray(ship, volume, gravity, 79.0 * F64(angle_share) / 1e6, 0.5.powi(halved))
}

test "the bounds on a curve's straying hold at the hulls' sharpest bend and largest jump" {
  // The light barge's bilge comes out, and a side of the coaster's stern lies along the water.
  (ship, tonnes, angle) = each(
    (Ship.barge, 307.5, 0.15.atan().to_degrees()),
    (Ship.coaster, 934.71, 2.0.atan().to_degrees()),
  )

  width = 0.5.powi(each(0..=most_halvings))
  from = angle - width * each(0.0, 0.5, 1.0)
  expect_within_stray(ship, tonnes / ships.sea_water, Point { y: 0.0, z: 3.0 }, from, width)
}

test "the bounds on a curve's straying hold when she's nearly awash" {
  ship = each(Ship.all)
  (volume, gravity) = (volume_awash(ship) - each(0.001, 1.0), Point { y: 0.0, z: each(2.5, 3.0) })
  expect_within_stray(ship, volume, gravity, each(0.0, 1.0, 45.0, 79.0), 0.5.powi(each(0, 10, 18)))
}

test "a curve that lies along zero isn't searched to the finest step" {
  // She's a kilogram from sinking, with her centre of gravity all but on that of buoyancy.
  volume = 2049.999 / ships.sea_water
  weight = Weight { volume, gravity: Point { y: 0.005 / 2050.0, z: 2.5 - 0.0025 / 2050.0 } }
  var looks = 0
  _ = trace(weight, [], angle => {
    looks += 1
    expect looks <= 100_000  // Every thousandth of a degree comes to 82,000.
    float_ship(:barge, volume, angle)
  })
}
