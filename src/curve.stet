// A righting curve, worked out from how the hull floats at each angle. Either method can say that.
// `trace` samples each whole degree, and asks landmarks.stet and flooding.stet for the rest.
import ./flooding { Flooding, find_flooding, wet_angles }
import ./hull { Floating, Point }
import ./landmarks { Landmarks, landmarks_in, search }
import ./openings { Opening }
import ./samples { Sample, sample }

// The strips are of no use as the heel nears 90 degrees, so the curve stops short of that.
pub const last_angle = 80
pub type Degrees = Int where 0 <= it <= last_angle
pub type Angle = F64 where 0.0 <= it <= F64(last_angle)

// The ship with all that she carries. `gravity` has been raised to allow for free surfaces.
pub data Weight { volume: F64, gravity: Point }

pub type Curve {
  pub readonly draft: F64,
  pub readonly gm: F64,
  pub readonly landmarks: Landmarks?,       // none if she capsizes
  pub readonly opening_angles: List<F64?>,  // in the plan's order, and none for one that's dry
  pub readonly flooding: Flooding?,         // none if every opening is dry
  whole_degrees: List<Sample>,
} where whole_degrees.size == last_angle + 1

// If every opening is dry, this is taken to be where the curve ends.
pub fn Curve.flooding_angle(self) -> F64 { @flooding?.angle else F64(last_angle) }

pub fn Curve.is_flooded_at(self, angle: F64) -> Bool {
  @flooding is some(flooding) and flooding.angle <= angle
}

pub fn Curve.floods_at_rest(self) -> Bool {
  @landmarks is some(landmarks) and @is_flooded_at(landmarks.list)
}

pub fn Curve.lever(self, angle: Degrees) -> F64 { @whole_degrees[angle].lever }

// The area under the curve, in metre-radians. That's the work done in heeling her, which all goes
// into parting the centres of gravity and buoyancy (Moseley's formula). So there's no sum over
// steps of angle, whose error could flatter a load.
pub fn Curve.area(self, from: Degrees, to: Degrees) -> F64 {
  @whole_degrees[to].separation - @whole_degrees[from].separation
}

pub fn Curve.area_until(self, from: Degrees, flooding: Flooding) -> F64 {
  flooding.separation - @whole_degrees[from].separation
}

// The same curve, as it would be with no openings.
pub spec fn Curve.watertight(self) -> Curve { Curve { ..self, opening_angles: [], flooding: none } }

// Says that the GM, and the lever at every whole degree, were taken about this centre of gravity.
// The areas come from the same samples.
pub spec fn Curve.is_for(self, weight: Weight) -> Bool {
  (any metacentre(_, volume) returned height {
    identical(volume, weight.volume) and identical(@gm, height - weight.gravity.z)
  }) and are_samples_of(@whole_degrees, weight)
}

spec fn are_samples_of(whole_degrees: [Sample], weight: Weight) -> Bool {
  every angle in 0..whole_degrees.size {
    any sample(gravity, heel, _) returned found {
      identical(gravity.z, weight.gravity.z)
        and heel == F64(angle)
        and identical(whole_degrees[angle], found)
    }
  }
}

// Heels her toward the side that she lists to, where the levers are shorter.
pub fn trace<E>(
  weight: Weight,
  openings: [Opening],
  float_at: fn(F64) -> Floating fails E,
) -> Curve {
  claim if succeeds { result.is_for(weight) }

  // The searches between whole degrees use the same centre of gravity too.
  claim before sample(gravity, _, _) { identical(gravity.z, weight.gravity.z) }

  // Every opening has its angle, and she floods by those.
  claim if succeeds {
    result.opening_angles.size == openings.size
      and any find_flooding(angles, _, _, _) returned found {
        identical(angles, result.opening_angles) and identical(found, result.flooding)
      }
  }

  gravity = Point { y: weight.gravity.y.abs(), z: weight.gravity.z }
  var whole_degrees = List<Sample>()
  for angle in 0..last_angle + 1 {
    invariant whole_degrees.size == angle and are_samples_of(whole_degrees, weight)

    whole_degrees.push(sample(gravity, F64(angle), float_at(F64(angle))))
  }

  upright = float_at(0.0)
  gm = metacentre(upright, weight.volume) - gravity.z
  points = search(whole_degrees, gravity, float_at)
  opening_angles = wet_angles(openings, whole_degrees, float_at)
  Curve {
    draft: upright.waterline,
    gm,
    landmarks: landmarks_in(points),
    flooding: find_flooding(opening_angles, points, gravity, float_at),
    opening_angles,
    whole_degrees,
  }
}

// The metacentre's height above the keel.
fn metacentre(upright: Floating, volume: F64) -> F64 {
  upright.buoyancy.z + upright.waterplane_inertia / volume
}
