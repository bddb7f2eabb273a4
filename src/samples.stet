// One point of a righting curve. The curve, its landmarks and its flooding are all read from these.
import ./curve { Angle }
import ./hull { Floating, Heel, Point }

pub data Sample {
  angle: Angle,     // in degrees
  lever: F64,       // GZ, in metres
  separation: F64,  // how far the centre of gravity is above that of buoyancy, measured plumb
  buoyancy: Point,  // in the ship's own axes
  waterline: F64,
}

pub fn sample(gravity: Point, angle: F64, floating: Floating) -> Sample {
  heel = Heel(angle)
  (g, b) = (heel.to_water(gravity), heel.to_water(floating.buoyancy))
  Sample {
    angle,
    lever: b.y - g.y,
    separation: g.z - b.z,
    buoyancy: floating.buoyancy,
    waterline: floating.waterline,
  }
}
