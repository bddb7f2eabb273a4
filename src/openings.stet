// The vents and doors that let the sea in, and the heel at which each one does.
import ./hull { Heel, Point }
import ./loading { Height }
import ./ships { Metres }

// The offset is as the plan gives it, to starboard.
pub data Opening { name: Text, height: Height, offset: Metres }

// How far an opening is above the water at one angle of heel, measured plumb.
data Clearance { angle: F64, metres: F64 }

// A clearance of less than this, in metres, may be only the arithmetic's noise.
const clearance_noise = 1e-11

// The search comes this close, in degrees, and then steps back as far again. That covers the error
// in the waterline of a ship that's nearly awash, which is more than the noise above.
const closest = 2e-7

fn Clearance.is_dry(self) -> Bool { @metres > clearance_noise }

// Returns the least heel at which the opening touches the water, or up to a millionth of a degree
// less. It's none if it never does. `waterlines` has the waterline at each whole degree from 0.
pub fn Opening.wet_angle<E>(self, waterlines: [F64], waterline_at: fn(F64) -> F64 fails E) -> F64? {
  var from = @clearance(0.0, waterlines[0])
  if not from.is_dry() { return 0.0 }
  for degrees in 1..waterlines.size {
    to = @clearance(F64(degrees), waterlines[degrees])
    if @last_dry_angle(from, to, waterline_at) is some(angle) { return max(angle - closest, 0.0) }
    from = to
  }

  none
}

// She rolls both ways, so the opening is always taken to be on the low side.
fn Opening.clearance(self, angle: F64, waterline: F64) -> Clearance {
  place = Point { y: F64(@offset).abs(), z: F64(@height) }
  Clearance { angle, metres: Heel(angle).to_water(place).z - waterline }
}

// Halves a stretch that begins dry, to find the angle just before the first touch. An opening can
// go under and come out again, so two dry ends don't settle it unless they're well clear.
fn Opening.last_dry_angle<E>(
  self,
  from: Clearance,
  to: Clearance,
  waterline_at: fn(F64) -> F64 fails E,
) -> F64? {
  width = to.angle - from.angle
  if to.is_dry() and min(from.metres, to.metres) > most_dip(width) { return none }
  if not to.is_dry() and width <= closest { return from.angle }

  angle = from.angle + width / 2.0
  middle = @clearance(angle, waterline_at(angle))
  @last_dry_angle(from, middle, waterline_at) else @last_dry_angle(middle, to, waterline_at)
}

// How far a clearance can dip, in metres, below the straight line between two angles. She turns
// about the centre of her waterplane, so it dips as that centre moves toward the low side. These
// figures come from the hulls, and openings.tests holds every ship to them.
fn most_dip(degrees: F64) -> F64 {
  width = degrees.to_radians()

  // The centre moves fastest as the light barge's bilge comes out, at 17 m to a radian.
  bend = 25.0

  // It jumps where a flat side lies along the water. The coaster's jumps by up to 0.06 m.
  jump = 0.1

  bend * width * width / 8.0 + jump * width / 4.0
}
