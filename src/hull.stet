// The shape of a hull, which both methods are given. Lengths are in metres.

// A place in a cross-section: y runs to starboard from the centreline, and z up from the keel.
pub data Point { y: F64, z: F64 }

// An angle of heel. A positive one puts the starboard side down.
pub type Heel { sin: F64, cos: F64 }

pub fn Heel.new(degrees: F64) -> Heel {
  Heel { sin: degrees.to_radians().sin(), cos: degrees.to_radians().cos() }
}

// Turns a point from the ship's axes into the water's, where y is level and z is plumb.
pub fn Heel.to_water(self, point: Point) -> Point {
  Point { y: point.y * @cos + point.z * @sin, z: point.z * @cos - point.y * @sin }
}

pub fn Heel.to_ship(self, point: Point) -> Point {
  Point { y: point.y * @cos - point.z * @sin, z: point.z * @cos + point.y * @sin }
}

// A stretch of the hull that has one cross-section all along it. The outline runs anticlockwise,
// seen with starboard on the right, and is the same on both sides of the centreline.
pub data Section { length: F64, outline: List<Point> }

// Builds a section from its starboard half, given from the keel up to the deck's edge.
pub fn Section.mirrored(length: F64, starboard: [Point]) -> Section {
  port_side = starboard.reversed().map(point => Point { y: -point.y, z: point.z })
  Section { length, outline: starboard + port_side }
}

pub fn Section.box(length: F64, breadth: F64, depth: F64) -> Section {
  side = breadth / 2.0
  Section.mirrored(length, [Point { y: side, z: 0.0 }, Point { y: side, z: depth }])
}

// How a hull floats at one angle of heel.
pub data Floating {
  waterline: F64,           // the water's height above the keel's centre, measured plumb
  buoyancy: Point,          // the centre of the submerged volume, in the ship's own axes
  waterplane_inertia: F64,  // in m^4, about the waterplane's own fore-and-aft axis
}
