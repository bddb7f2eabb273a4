// A righting curve, worked out from how the hull floats at each angle. Either method can say that.
import ./hull { Floating, Heel, Point }

// The strips are of no use as the heel nears 90 degrees, so the curve stops short of that.
pub const last_angle = 80
pub type Degrees = Int where 0 <= it <= last_angle

// The ship with all that she carries. `gravity` has been raised to allow for free surfaces.
pub data Weight { volume: F64, gravity: Point }

pub data Sample {
  angle: F64,       // in degrees
  lever: F64,       // GZ, in metres
  separation: F64,  // how far the centre of gravity is above that of buoyancy, measured plumb
}

pub type Curve {
  pub readonly draft: F64,
  pub readonly gm: F64,
  pub readonly landmarks: Landmarks?,  // none if she capsizes
  whole_degrees: List<Sample>,
} where whole_degrees.size == last_angle + 1

// Where a search leaves a doubt, these have the less favourable end of it.
pub data Landmarks {
  list: F64,  // the angle that she rests at, which may be a loll
  max_lever: F64,
  peak_angle: F64,       // the first angle that has the largest lever
  vanishing_angle: F64,  // where the lever is next lost, or else the curve's last angle
}

pub fn Curve.lever(self, angle: Degrees) -> F64 { @whole_degrees[angle].lever }

// The area under the curve, in metre-radians. That's the work done in heeling her, which all goes
// into parting the centres of gravity and buoyancy (Moseley's formula). So there's no sum over
// steps of angle, whose error could flatter a load.
pub fn Curve.area(self, from: Degrees, to: Degrees) -> F64 {
  @whole_degrees[to].separation - @whole_degrees[from].separation
}

// Says that the GM, and the lever at every whole degree, were taken about this centre of gravity.
// The areas come from the same samples.
pub spec fn Curve.is_for(self, weight: Weight) -> Bool {
  (any metacentre(_, volume) returned height {
    identical(volume, weight.volume) and identical(@gm, height - weight.gravity.z)
  })
    and every angle in 0..last_angle + 1 {
      any sample(gravity, heel, _) returned found {
        identical(gravity.z, weight.gravity.z)
          and heel == F64(angle)
          and identical(@whole_degrees[angle], found)
      }
    }
}

// Heels her toward the side that she lists to, where the levers are shorter.
pub fn trace<E>(weight: Weight, float_at: fn(F64) -> Floating fails E) -> Curve {
  claim if succeeds { result.is_for(weight) }

  // The searches between whole degrees use the same centre of gravity too.
  claim before sample(gravity, _, _) { identical(gravity.z, weight.gravity.z) }

  gravity = Point { y: weight.gravity.y.abs(), z: weight.gravity.z }
  var whole_degrees = List<Sample>()
  for angle in 0..=last_angle {
    whole_degrees.push(sample(gravity, F64(angle), float_at(F64(angle))))
  }

  upright = float_at(0.0)
  Curve {
    draft: upright.waterline,
    gm: metacentre(upright, weight.volume) - gravity.z,
    landmarks: find_landmarks(whole_degrees, angle => sample(gravity, angle, float_at(angle))),
    whole_degrees,
  }
}

// The metacentre's height above the keel.
fn metacentre(upright: Floating, volume: F64) -> F64 {
  upright.buoyancy.z + upright.waterplane_inertia / volume
}

fn sample(gravity: Point, angle: F64, floating: Floating) -> Sample {
  heel = Heel(angle)
  (g, b) = (heel.to_water(gravity), heel.to_water(floating.buoyancy))
  Sample { angle, lever: b.y - g.y, separation: g.z - b.z }
}

// Levers that are closer than this, in metres, may differ only by the arithmetic's noise.
const lever_noise = 1e-9

// A search narrows an angle down to this many degrees.
const resolution = 0.001

fn find_landmarks<E>(whole_degrees: [Sample], at: fn(F64) -> Sample fails E) -> Landmarks? {
  points = (whole_degrees + turning_points(whole_degrees, at)).sorted_by(point => point.angle)

  // From one of these points to the next the curve only rises or only falls, so it crosses zero
  // between two of them just if their signs differ.
  righted = try points.find_where(point => point.lever > lever_noise)
  before_righted = points[max(righted - 1, 0)].angle
  (_, list) = narrow(before_righted, points[righted].angle, a => at(a).lever > lever_noise)

  rest = points[righted..]
  vanishing_angle = if rest.find_where(point => point.lever <= lever_noise) is some(lost) {
    narrow(rest[lost - 1].angle, rest[lost].angle, a => at(a).lever <= lever_noise).0
  } else {
    F64(last_angle)
  }

  highest = rest.max_by(point => point.lever) else panic("there's a point where she's righted")
  peak = rest.first_where(point => point.lever >= highest.lever - lever_noise)
    else panic("the highest point is one")
  Landmarks { list, max_lever: highest.lever, peak_angle: peak.angle - resolution, vanishing_angle }
}

// Finds each hump and hollow, near a whole degree that's above or below both its neighbours.
fn turning_points<E>(whole_degrees: [Sample], at: fn(F64) -> Sample fails E) -> List<Sample> {
  var found = List<Sample>()
  for index, here in whole_degrees {
    before = whole_degrees[max(index - 1, 0)]
    after = whole_degrees[min(index + 1, whole_degrees.size - 1)]
    is_hump = here.lever >= max(before.lever, after.lever)
    if is_hump or here.lever <= min(before.lever, after.lever) {
      (turn, _) = narrow(before.angle, after.angle, angle => {
        is_falling = at(angle + resolution / 4.0).lever < at(angle - resolution / 4.0).lever
        is_falling == is_hump
      })

      found.push(at(turn))
    }
  }

  found
}

// Returns two close angles, between which `is_past` becomes true.
fn narrow<E>(from: F64, to: F64, is_past: fn(F64) -> Bool fails E) -> (F64, F64) {
  var low = from, high = to
  while high - low > resolution {
    middle = (low + high) / 2.0
    if is_past(middle) { high = middle } else { low = middle }
  }

  (low, high)
}
