import ./helpers { Millionths, float_ship, volume_at }
import ./polygon
import ./ships { Ship }

fn opening_at(height: Height, offset: Metres) -> Opening {
  Opening { name: "vent", height, offset }
}

fn waterline_of(ship: Ship, volume: F64, angle: F64) -> F64 {
  float_ship(ship, volume, angle).waterline
}

fn angle_with(opening: Opening, waterline_at: fn(F64) -> F64) -> F64? {
  opening.wet_angle(List.filled_by(81, angle => waterline_at(F64(angle))), waterline_at)
}

fn angle_in(ship: Ship, volume: F64, opening: Opening) -> F64? {
  angle_with(opening, angle => waterline_of(ship, volume, angle))
}

// An opening's angle is always early, and usually by no more than a millionth of a degree.
fn is_wet_just_before(found: F64?, exact: F64, by: F64 = 1e-6) -> Bool {
  found is some(angle) and exact - by <= angle < exact
}

test "at half depth the barge turns about her middle, and an opening's sign doesn't matter" {
  expect is_wet_just_before(angle_in(:barge, 1000.0, opening_at(5, each(2.5, -2.5))), 45.0)

  // This one nears the water as slowly as any can, by a millimetre to a radian.
  expect is_wet_just_before(angle_in(:barge, 1000.0, opening_at(2.501, 0.001)), 45.0)
}

test "an opening that's on or under the water when she's upright has an angle of 0" {
  expect angle_in(:barge, 1000.0, opening_at(each(2.5, 2.499, 0), each(0, 5))) == 0.0
}

test "an opening is dry unless it touches by 80 degrees" {
  // The tangent of 80 degrees is 5.6713.
  expect angle_in(:barge, 1000.0, opening_at(8.172, 1)) is none
  expect is_wet_just_before(
    angle_in(:barge, 1000.0, opening_at(8.171, 1)),
    5.671.atan().to_degrees(),
  )
}

test "a touch counts even if the opening only grazes the water" {
  // At a draft of 1 m, the water rises to exactly 2 m at this offset, and then falls again.
  graze = 0.8.atan().to_degrees()
  expect is_wet_just_before(angle_in(:barge, 400.0, opening_at(2, 2.5)), graze, by: 0.0002)
  expect angle_in(:barge, 400.0, opening_at(2.001, 2.5)) is none
}

type Corner = Int where 1_000_000 <= it <= 70_000_000  // in millionths of a degree
type Nanometres = Int where 1 <= it <= 300

// The slopes are as steep as the coaster's can be on each side of a corner.
test "a dip of a few nanometres is found, though she floods for good later on" (
  corner_at: Corner,
  reach: Nanometres,
) {
  (corner, depth) = (F64(corner_at) / 1e6, F64(reach) * 1e-9)
  found = angle_with(opening_at(0, 0), angle => {
    max(depth - 0.03 * (angle - corner).to_radians().abs(), angle - 75.0)
  })

  expect is_wet_just_before(found, corner - (depth / 0.03).to_degrees())
}

// The clearances at seven angles inside a stretch, against the line between its ends. A dry opening
// dips no further than one that's on the water, so this uses the one that's nearest to that.
fn expect_within_dip(ship: Ship, volume: F64, from: F64, width: F64) {
  angles = List.filled_by(9, eighth => from + width * F64(eighth) / 8.0)
  waterlines = angles.map(angle => waterline_of(ship, volume, angle))
  wettest = Heel(angles[4]).to_ship(Point { y: 0.0, z: waterlines[4] })
  heights = List.filled_by(9, i => Heel(angles[i]).to_water(wettest).z - waterlines[i])
  for eighth, height in heights {
    on_line = heights[0] + (heights[8] - heights[0]) * F64(eighth) / 8.0
    expect on_line - height <= most_dip(width)
  }
}

type Halvings = Int where 0 <= it <= 20

test "no opening dips further between two angles than the search allows for" (
  ship: Ship,
  share: Millionths,
  angle_share: Millionths,
  halved: Halvings,
) {
  from = 79.0 * F64(angle_share) / 1e6
  expect_within_dip(ship, volume_at(ship, F64(share) / 1e6), from, 0.5.powi(halved))
}

test "the bound on a dip holds as the light barge's bilge comes out, and for a ship nearly awash" {
  (ship, share, width) = (each(Ship.all), each(0.0, 0.999, 0.999999), 0.5.powi(each(0, 5, 10)))
  for from in [0.0, 0.15.atan().to_degrees(), 45.0, 79.0] {
    expect_within_dip(ship, volume_at(ship, share), from, width)
  }
}

test "the bound on a dip holds where any flat side of a hull lies along the water" {
  ship = each(Ship.all)
  sections = ship.sections()
  for section in sections {
    for i in 1..section.outline.size / 2 {
      (low, high) = (section.outline[i - 1], section.outline[i])
      angle = (high.z - low.z).atan2(high.y - low.y).to_degrees()
      heel = Heel(angle)
      volume = sections.sum(s => {
        heeled = s.outline.map(point => heel.to_water(point))
        polygon.area(polygon.clip_below(heeled, heel.to_water(low).z)).size * s.length
      })

      if angle > 80.0 or volume < volume_at(ship, 0.0) { continue }
      for halved in 0..=20 {
        width = 0.5.powi(halved)
        expect_within_dip(ship, volume, angle - width / 2.0, width)
      }
    }
  }
}

type Millimetres = Int where 0 <= it <= 5000

test "each ship's angles agree with a plain scan, by fiftieths of a degree" (
  ship: Ship,
  share: Millionths,
  up: Millimetres,
  across: Millimetres,
) {
  volume = volume_at(ship, F64(share) / 1e6)
  opening = opening_at(Metres.units(2 * up), Metres.units(across))
  is_under = List.filled_by(4001, step => step).find_where(step => {
    heel = (F64(step) / 50.0).to_radians()
    plumb = F64(opening.height) * heel.cos() - F64(opening.offset) * heel.sin()
    plumb <= waterline_of(ship, volume, F64(step) / 50.0)
  })

  found = angle_in(ship, volume, opening)
  if is_under is some(step) { expect found is some(angle) and angle <= F64(step) / 50.0 }

  // The scan can step over a brief touch, so an earlier answer has only to be on the water.
  if found is some(angle) and angle > 0.0 {
    expect opening.clearance(angle, waterline_of(ship, volume, angle)).metres.is_near(0.0, 1e-6)
  }
}

test "an opening that skims the water all the way isn't searched to the finest step" {
  // She's a kilogram short of half depth, so it's never more than 0.003 mm clear.
  var looks = 0
  waterlines = List.filled_by(81, angle => waterline_of(:barge, 1024.999 / 1.025, F64(angle)))
  _ = opening_at(2.5, 0).wet_angle(waterlines, angle => {
    looks += 1
    expect looks <= 100_000
    waterline_of(:barge, 1024.999 / 1.025, angle)
  })
}
