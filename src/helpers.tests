// What the tests of several modules share.
import ./clipping
import ./curve { Curve }
import ./hull { Floating }
import ./plan
import ./polygon
import ./ships { Ship, Tank }
import ./study { Outcome, Study }

// The barge at half her depth.
pub const barge_plan: Str = embed "../plans/barge.plan"

pub fn study_barge_with(limit: Str) -> Study { study.run(plan.parse("{barge_plan}limit {limit}")) }

// Unwraps an answer that's none only if she sinks.
pub fn afloat<T>(take answer: T?) -> T { answer else panic("she sank") }

pub fn curve_in(outcome: Outcome) -> Curve { afloat(outcome.curve) }

// How she floats by clipping.
pub fn float_ship(ship: Ship, volume: F64, heel_degrees: F64) -> Floating {
  afloat(clipping.float(ship.sections(), volume, heel_degrees))
}

// A share of a range, for a test to draw.
pub type Millionths = Int where 0 <= it < 1_000_000

pub fn volume_awash(ship: Ship) -> F64 {
  ship.sections().sum(section => polygon.area(section.outline).size * section.length)
}

// The volume that she displaces at this share of the way from light ship to awash.
pub fn volume_at(ship: Ship, share: F64) -> F64 {
  light = ship.light_tonnes / ships.sea_water
  light + (volume_awash(ship) - light) * share
}

pub fn tank_named(ship: Ship, name: Str) -> Tank {
  ship.tanks().first_where(tank => tank.name == name) else panic("no tank")
}

// A plan's line for each tank, with the amounts in the same order.
pub fn tank_lines(tanks: [Tank], amounts: [Text]) -> Text {
  List.filled_by(tanks.size, at => "tank {tanks[at].name} {amounts[at]}\n").join("")
}

pub fn tank_lines_all_at(tanks: [Tank], amount: Text) -> Text {
  tank_lines(tanks, List.filled(tanks.size, amount))
}
