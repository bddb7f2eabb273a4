// Asks the Rust module what a tank holds. Nothing can be proved about that code, so its answer is
// checked here, and a Reading can't be made without the check.
import ./hull { Point }
import ./older { Contents, Older }
import ./ships { Metres, Ship, Span, Tank }

// **A sounding outside its table is refused.** No plan can hold one, whatever command reads it.
pub type Sounding { pub readonly tank: Tank, pub readonly metres: Metres }
  claim 0 <= @metres <= @tank.depth

pub fn Sounding.is_slack(self) -> Bool {
  // The checks and their claims both go by this, so it has a claim of its own.
  claim result == (@metres != 0 and @metres != @tank.depth)

  0 < @metres < @tank.depth
}

pub data OutsideTable { tank: Text, metres: Metres, depth: Metres }

pub fn Sounding.new(tank: Tank, metres: Metres) -> Sounding {
  claim (fails OutsideTable) == (metres < 0 or metres > tank.depth)
  claim if succeeds { result.metres == metres and identical(result.tank, tank) }

  if not (0 <= metres <= tank.depth) {
    fail OutsideTable { tank: tank.name, metres, depth: tank.depth }
  }

  Sounding { tank, metres }
}

// The least inertia that's claimed for a slack tank's surface, in m^4.
pub const least_inertia = 0.001

pub type Reading { pub readonly sounding: Sounding, pub readonly contents: Contents }
  claim fault_in(@contents, @sounding) is none
  // **An answer that's further from the tank's shape than the owner allows is never used.**
  claim is_close_to_shape(@contents, @sounding)
  // No tank takes weight off the ship, and no free surface steadies her or goes uncounted.
  claim @contents.volume >= 0.0 and @contents.surface_inertia >= 0.0
  claim if @sounding.is_slack() { @contents.surface_inertia >= least_inertia }

// `fault_by_shape` is checked against this, so keep the two apart, and their numbers too.
spec fn is_close_to_shape(contents: Contents, sounding: Sounding) -> Bool {
  (half_a_percent, five_millimetres) = (0.005, 0.005)
  Sounding { tank, metres } = sounding
  (exact, full) = (by_shape(tank, metres), by_shape(tank, tank.depth))
  (contents.volume - exact.volume).abs() <= half_a_percent * full.volume
    and (contents.centre.y - exact.centre.y).abs() <= five_millimetres
    and (contents.centre.z - exact.centre.z).abs() <= five_millimetres
    and if sounding.is_slack() {
      (contents.surface_inertia - exact.surface_inertia).abs()
        <= half_a_percent * full.surface_inertia
    }
}

pub data WrongAnswer { tank: Text, fault: Fault }

pub table Fault | description: Str {
  no_answer     | "has no entry for a sounding that's within the tank"
  volume        | "gives an impossible volume"
  centre        | "gives an impossible centre of gravity"
  surface       | "gives an impossible free surface"
}

pub fn Reading.take_at(ship: Ship, sounding: Sounding) -> Reading {
  claim if succeeds { identical(result.sounding, sounding) }

  // The contents are Rust's answer for this very tank and sounding.
  claim if succeeds {
    any Older.tank_contents(ship_name, tank_name, millimetres) returned some(answer) {
      ship_name == ship.name
        and tank_name == sounding.tank.name
        and millimetres == sounding.metres.units
        and identical(answer, result.contents)
    }
  }

  Sounding { tank, metres } = sounding
  contents = Older.tank_contents(ship.name, tank.name, metres.units)
    else fail WrongAnswer { tank: tank.name, fault: :no_answer }
  if fault_in(contents, sounding) is some(fault) { fail WrongAnswer { tank: tank.name, fault } }

  Reading { sounding, contents }
}

fn fault_in(contents: Contents, sounding: Sounding) -> Fault? {
  fault_by_boxes(contents, sounding) else fault_by_shape(contents, sounding)
}

// The tables are written to three places.
const table_rounding = 0.001

// This is false for a NaN.
fn is_between(value: F64, one: F64, other: F64) -> Bool {
  min(one, other) - table_rounding <= value <= max(one, other) + table_rounding
}

// Each figure has to lie between those of two boxes: one as broad as the tank's bottom, and one as
// broad as its top.
fn fault_by_boxes(contents: Contents, sounding: Sounding) -> Fault? {
  Contents { volume, centre, surface_inertia } = contents
  Sounding { tank, metres } = sounding
  level = F64(metres)
  side_area = tank.length * level
  volume_fits =
    is_between(volume, side_area * tank.bottom.breadth(), side_area * tank.top.breadth())
  if not (volume >= 0.0 and volume_fits) { return :volume }

  // The centre is halfway up in a box, and two thirds of the way up in a V.
  highest = if tank.bottom == tank.top { level / 2.0 } else { level * 2.0 / 3.0 }
  if not is_between(centre.z - tank.floor, level / 2.0, highest) { return :centre }
  if not is_between(centre.y, tank.bottom.middle(), tank.top.middle()) { return :centre }

  surface_fits = if sounding.is_slack() {
    surface_inertia >= table_rounding
      and is_between(surface_inertia, inertia(tank, tank.bottom), inertia(tank, tank.top))
  } else {
    surface_inertia == 0.0
  }

  if surface_fits { none } else { :surface }
}

// How far an answer may be from what the tank's shape gives.
const share_allowed = 0.005   // of the full tank's volume, or of the inertia of its top
const metres_allowed = 0.005  // for the centre, each way

fn fault_by_shape(contents: Contents, sounding: Sounding) -> Fault? {
  Contents { volume, centre, surface_inertia } = contents
  Sounding { tank, metres } = sounding
  (exact, full) = (by_shape(tank, metres), by_shape(tank, tank.depth))
  if not volume.is_near(exact.volume, share_allowed * full.volume) { return :volume }
  if not centre.z.is_near(exact.centre.z, metres_allowed) { return :centre }
  if not centre.y.is_near(exact.centre.y, metres_allowed) { return :centre }

  surface_fits =
    surface_inertia.is_near(exact.surface_inertia, share_allowed * full.surface_inertia)
  if sounding.is_slack() and not surface_fits { :surface } else { none }
}

// What the tank holds by its own dimensions. The inertia is the surface's, whether or not it's
// free.
fn by_shape(tank: Tank, metres: Metres) -> Contents {
  level = F64(metres)
  surface = span_at(tank, level)
  (below, above) = (tank.bottom.breadth(), surface.breadth())

  // The liquid's section is a trapezium, whose centre is halfway across it at this height.
  height = level * (below + 2.0 * above) / (3.0 * (below + above))
  Contents {
    volume: tank.length * level * (below + above) / 2.0,
    centre: Point { y: span_at(tank, height).middle(), z: tank.floor + height },
    surface_inertia: inertia(tank, surface),
  }
}

// The tank from side to side, at a height above its floor.
fn span_at(tank: Tank, height: F64) -> Span {
  share = height / F64(tank.depth)
  Span {
    from: tank.bottom.from + share * (tank.top.from - tank.bottom.from),
    to: tank.bottom.to + share * (tank.top.to - tank.bottom.to),
  }
}

fn inertia(tank: Tank, surface: Span) -> F64 { tank.length * surface.breadth().powi(3) / 12.0 }
