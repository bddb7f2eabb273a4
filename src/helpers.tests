// What the tests of several modules share.
import ./clipping
import ./curve { Curve }
import ./hull { Floating }
import ./polygon
import ./ships { Ship }
import ./study { Outcome }

// Unwraps an answer that's none only if she sinks.
pub fn afloat<T>(take answer: T?) -> T { answer else panic("she sank") }

pub fn curve_in(outcome: Outcome) -> Curve { afloat(outcome.curve) }

// How she floats by clipping.
pub fn float_ship(ship: Ship, volume: F64, heel_degrees: F64) -> Floating {
  afloat(clipping.float(ship.sections(), volume, heel_degrees))
}

// A share of a range, for a test to draw.
pub type Millionths = Int where 0 <= it < 1_000_000

pub fn volume_awash(ship: Ship) -> F64 {
  ship.sections().sum(section => polygon.area(section.outline).size * section.length)
}

// The volume that she displaces at this share of the way from light ship to awash.
pub fn volume_at(ship: Ship, share: F64) -> F64 {
  light = ship.light_tonnes / ships.sea_water
  light + (volume_awash(ship) - light) * share
}
