// A righting curve, worked out from how the hull floats at each angle. Either method can say that.
import ./hull { Floating, Heel, Point }
import ./openings { Opening }

// The strips are of no use as the heel nears 90 degrees, so the curve stops short of that.
pub const last_angle = 80
pub type Degrees = Int where 0 <= it <= last_angle
pub type Angle = F64 where 0.0 <= it <= F64(last_angle)

// The ship with all that she carries. `gravity` has been raised to allow for free surfaces.
pub data Weight { volume: F64, gravity: Point }

pub data Sample {
  angle: Angle,     // in degrees
  lever: F64,       // GZ, in metres
  separation: F64,  // how far the centre of gravity is above that of buoyancy, measured plumb
  buoyancy: Point,  // in the ship's own axes
  waterline: F64,
}

pub type Curve {
  pub readonly draft: F64,
  pub readonly gm: F64,
  pub readonly landmarks: Landmarks?,       // none if she capsizes
  pub readonly opening_angles: List<F64?>,  // in the plan's order, and none for one that's dry
  pub readonly flooding: Flooding?,         // none if every opening is dry
  whole_degrees: List<Sample>,
} where whole_degrees.size == last_angle + 1

// Where a search leaves a doubt, these have the less favourable end of it.
pub data Landmarks {
  list: F64,             // the angle that she rests at, which may be a loll
  max_lever: F64,        // the largest from there to the vanishing angle
  peak_angle: F64,       // the first angle that has that lever
  vanishing_angle: F64,  // where the lever is next lost, or else the curve's last angle
}

// Where the first opening reaches the water.
pub data Flooding {
  angle: Angle,
  separation: F64,
  landmarks: Landmarks?,  // of the curve as far as here, or none if she has no lever by then
}

// If every opening is dry, this is taken to be where the curve ends.
pub fn Curve.flooding_angle(self) -> F64 { @flooding?.angle else F64(last_angle) }

pub fn Curve.is_flooded_at(self, angle: F64) -> Bool {
  @flooding is some(flooding) and flooding.angle <= angle
}

pub fn Curve.floods_at_rest(self) -> Bool {
  @landmarks is some(landmarks) and @is_flooded_at(landmarks.list)
}

pub fn Curve.lever(self, angle: Degrees) -> F64 { @whole_degrees[angle].lever }

// The area under the curve, in metre-radians. That's the work done in heeling her, which all goes
// into parting the centres of gravity and buoyancy (Moseley's formula). So there's no sum over
// steps of angle, whose error could flatter a load.
pub fn Curve.area(self, from: Degrees, to: Degrees) -> F64 {
  @whole_degrees[to].separation - @whole_degrees[from].separation
}

pub fn Curve.area_until(self, from: Degrees, flooding: Flooding) -> F64 {
  flooding.separation - @whole_degrees[from].separation
}

// The same curve, as it would be with no openings.
pub spec fn Curve.watertight(self) -> Curve { Curve { ..self, opening_angles: [], flooding: none } }

// Says that the GM, and the lever at every whole degree, were taken about this centre of gravity.
// The areas come from the same samples.
pub spec fn Curve.is_for(self, weight: Weight) -> Bool {
  (any metacentre(_, volume) returned height {
    identical(volume, weight.volume) and identical(@gm, height - weight.gravity.z)
  }) and are_samples_of(@whole_degrees, weight)
}

spec fn are_samples_of(whole_degrees: [Sample], weight: Weight) -> Bool {
  every angle in 0..whole_degrees.size {
    any sample(gravity, heel, _) returned found {
      identical(gravity.z, weight.gravity.z)
        and heel == F64(angle)
        and identical(whole_degrees[angle], found)
    }
  }
}

// Heels her toward the side that she lists to, where the levers are shorter.
pub fn trace<E>(
  weight: Weight,
  openings: [Opening],
  float_at: fn(F64) -> Floating fails E,
) -> Curve {
  claim if succeeds { result.is_for(weight) }

  // The searches between whole degrees use the same centre of gravity too.
  claim before sample(gravity, _, _) { identical(gravity.z, weight.gravity.z) }

  // Every opening has its angle, and she floods by those.
  claim if succeeds {
    result.opening_angles.size == openings.size
      and any find_flooding(angles, _, _, _) returned found {
        identical(angles, result.opening_angles) and identical(found, result.flooding)
      }
  }

  gravity = Point { y: weight.gravity.y.abs(), z: weight.gravity.z }
  var whole_degrees = List<Sample>()
  for angle in 0..last_angle + 1 {
    invariant whole_degrees.size == angle and are_samples_of(whole_degrees, weight)

    whole_degrees.push(sample(gravity, F64(angle), float_at(F64(angle))))
  }

  upright = float_at(0.0)
  gm = metacentre(upright, weight.volume) - gravity.z
  points = search(whole_degrees, gravity, float_at)
  opening_angles = wet_angles(openings, whole_degrees, float_at)
  Curve {
    draft: upright.waterline,
    gm,
    landmarks: landmarks_in(points),
    flooding: find_flooding(opening_angles, points, gravity, float_at),
    opening_angles,
    whole_degrees,
  }
}

fn wet_angles<E>(
  openings: [Opening],
  whole_degrees: [Sample],
  float_at: fn(F64) -> Floating fails E,
) -> List<F64?> {
  claim if succeeds { result.size == openings.size }

  waterlines = whole_degrees.map(point => point.waterline)
  openings.map(opening => opening.wet_angle(waterlines, angle => float_at(angle).waterline))
}

fn find_flooding<E>(
  opening_angles: [F64?],
  points: [Sample],
  gravity: Point,
  float_at: fn(F64) -> Floating fails E,
) -> Flooding? {
  // She floods by the first opening to touch, and is dry only if they all are.
  claim if succeeds {
    every wet in opening_angles {
      if wet is some(angle) { result is some(flooding) and not (angle < flooding.angle) }
    }
  }

  claim if succeeds and result is some(flooding) {
    (any wet in opening_angles { wet is some(angle) and angle == flooding.angle })
      and any cut_off returned found { identical(found, flooding) }
  }

  first = try opening_angles.filter_map(angle => angle).min()
  cut_off(points, first, gravity, float_at)
}

// The metacentre's height above the keel.
fn metacentre(upright: Floating, volume: F64) -> F64 {
  upright.buoyancy.z + upright.waterplane_inertia / volume
}

fn sample(gravity: Point, angle: F64, floating: Floating) -> Sample {
  heel = Heel(angle)
  (g, b) = (heel.to_water(gravity), heel.to_water(floating.buoyancy))
  Sample {
    angle,
    lever: b.y - g.y,
    separation: g.z - b.z,
    buoyancy: floating.buoyancy,
    waterline: floating.waterline,
  }
}

// Levers that are closer than this, in metres, may differ only by the arithmetic's noise.
const lever_noise = 1e-9

// The search halves a degree this many times, which comes to just under a thousandth.
const halvings = 10

// Where the lever could cross zero and come back, it goes on until that would be within the noise.
const most_halvings = 18

fn Sample.rights_her(self) -> Bool { @lever > lever_noise }

// Says that no point comes after one where she has lost her lever.
spec fn ends_by_loss(points: [Sample]) -> Bool {
  every later in 0..points.size - 1 {
    every earlier in 0..later {
      if points[earlier].lever > lever_noise { points[later].lever > lever_noise }
    }
  }
}

// Says that no point is beyond the angle `last`.
spec fn ends_by(points: [Sample], last: F64) -> Bool {
  every point in points { point.angle <= last }
}

// Searches again with the curve ending at the flooding angle, since a lower hump may now be its
// peak. It starts from the first search's points, so that a loss of the lever that was found stays
// found.
fn cut_off<E>(
  points: [Sample],
  angle: F64,
  gravity: Point,
  float_at: fn(F64) -> Floating fails E,
) -> Flooding {
  // **No lever beyond the flooding angle helps a load,** since there's none here to read.
  claim if succeeds {
    result.angle == angle
      and (any landmarks_in(read) returned found {
        identical(found, result.landmarks) and ends_by(read, angle)
      })
      and any sample(_, heel, _) returned found {
        heel == angle and identical(found.separation, result.separation)
      }
  }

  end = sample(gravity, angle, float_at(angle))
  dry = search(points.filter(point => point.angle < angle) + [end], gravity, float_at)
  Flooding { angle, separation: end.separation, landmarks: landmarks_in(dry) }
}

// Adds points until the landmarks can be read from them.
fn search<E>(
  start: [Sample],
  gravity: Point,
  float_at: fn(F64) -> Floating fails E,
) -> List<Sample> {
  claim if succeeds { ends_by_loss(result) }
  claim if succeeds {
    every last: F64 {
      if ends_by(start, last) { ends_by(result, last) }
    }
  }

  // A closer look can find an earlier loss, and then the peak before that has still to be found.
  var points = until_lost(start)
  loop {
    invariant every last: F64 {
      if ends_by(start, last) { ends_by(points, last) }
    }

    closer = look_closer(points, gravity, float_at)
    if closer.size == points.size { return points }
    points = until_lost(closer)
  }
}

// Keeps the points up to the first at which she has lost her lever, and that one too.
fn until_lost(points: [Sample]) -> List<Sample> {
  righted = points.find_where(point => point.rights_her()) else return points
  lost = points[righted..].find_where(point => not point.rights_her()) else return points
  points[..righted + lost + 1]
}

// By now, each landmark is between two points that are all but together.
fn landmarks_in(points: [Sample]) -> Landmarks? {
  // **No lever beyond the vanishing angle helps a load,** since there's none here to read.
  proved require ends_by_loss(points)

  rest = try points.first_where(point => point.rights_her())
  last_held = try points.last_where(point => point.rights_her())
  max_lever = largest_lever(points)
  peak = points.find_where(point => point.lever >= max_lever - lever_noise)
    else panic("the highest point is one")
  Landmarks {
    list: rest.angle,
    max_lever,
    peak_angle: points[max(peak - 1, 0)].angle,
    vanishing_angle: last_held.angle,
  }
}

fn largest_lever(points: [Sample]) -> F64 {
  points.map(point => point.lever).max() else panic("a curve has points")
}

// Adds a point halfway along each stretch where the curve could cross zero or reach its peak.
fn look_closer<E>(
  points: [Sample],
  gravity: Point,
  float_at: fn(F64) -> Floating fails E,
) -> List<Sample> {
  claim if succeeds {
    every last: F64 {
      if ends_by(points, last) { ends_by(result, last) }
    }
  }

  highest = max(largest_lever(points), lever_noise)
  var closer = List<Sample>()
  for index, from in points {
    invariant every last: F64 {
      if ends_by(points, last) { ends_by(closer, last) }
    }

    closer.push(from)
    to = points.get(index + 1) else break
    stray = min(most_stray(from.angle, to.angle), most_stray_by_travel(from, to))
    (low, high) = (min(from.lever, to.lever) - stray, max(from.lever, to.lever) + stray)
    could_cross = low <= lever_noise < high
    could_peak = high >= highest - lever_noise
    could_cross_back = could_cross and from.rights_her() == to.rights_her()
    narrowest = 0.5.powi(if could_cross_back { most_halvings } else { halvings })
    if (could_cross or could_peak) and to.angle - from.angle > narrowest {
      halfway = (from.angle + to.angle) / 2.0
      prove halfway <= to.angle
      closer.push(sample(gravity, halfway, float_at(halfway)))
    }
  }

  closer
}

// How far a lever can stray, in metres, from the straight line between two angles. These figures
// come from the hulls, and curve.tests holds every ship to them.
fn most_stray(from_degrees: F64, to_degrees: F64) -> F64 {
  width = (to_degrees - from_degrees).to_radians()

  // The curve bends most where a bilge comes out or the deck goes under, and the smaller the heel,
  // the more sharply. The light barge comes to 17 over the heel. From upright, there's no bound.
  bend = 25.0 / from_degrees.to_radians()

  // Its slope jumps where a flat side lies along the water. The coaster's jumps by up to 0.04.
  jump = 0.05

  bend * width * width / 8.0 + jump * width / 4.0
}

// Another such bound, for any hull. The centre of buoyancy only ever moves toward the low side, and
// if it kept still the curve would be a sine. It hardly moves when she's nearly awash, so this
// saves searching all of a curve that lies along zero.
fn most_stray_by_travel(from: Sample, to: Sample) -> F64 {
  width = (to.angle - from.angle).to_radians()
  travel = (to.buoyancy.y - from.buoyancy.y).abs() + (to.buoyancy.z - from.buoyancy.z).abs()
  amplitude = from.lever.abs() + from.separation.abs()

  // Its path is a slight arc, which is well under twice as long as the straight way.
  2.0 * travel + amplitude * width * width / 8.0
}
