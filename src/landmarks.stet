// Finds where a curve rests, peaks and vanishes. `search` adds samples wherever one of those could
// hide, by bounds on how far the curve can stray, and `landmarks_in` then reads them off.
import ./hull { Floating, Point }
import ./samples { Sample, sample }

// Where a search leaves a doubt, these have the less favourable end of it.
pub data Landmarks {
  list: F64,             // the angle that she rests at, which may be a loll
  max_lever: F64,        // the largest from there to the vanishing angle
  peak_angle: F64,       // the first angle that has that lever
  vanishing_angle: F64,  // where the lever is next lost, or else the curve's last angle
}

// Levers that are closer than this, in metres, may differ only by the arithmetic's noise.
const lever_noise = 1e-9

fn rights_her(point: Sample) -> Bool { point.lever > lever_noise }

// Says that no point comes after one where she has lost her lever.
pub spec fn ends_by_loss(points: [Sample]) -> Bool {
  every later in 0..points.size - 1 {
    every earlier in 0..later {
      if points[earlier].lever > lever_noise { points[later].lever > lever_noise }
    }
  }
}

// Says that no point is beyond the angle `last`.
pub spec fn ends_by(points: [Sample], last: F64) -> Bool {
  every point in points { point.angle <= last }
}

// Adds points until the landmarks can be read from them.
pub fn search<E>(
  start: [Sample],
  gravity: Point,
  float_at: fn(F64) -> Floating fails E,
) -> List<Sample> {
  claim if succeeds { ends_by_loss(result) }
  claim if succeeds {
    every last: F64 {
      if ends_by(start, last) { ends_by(result, last) }
    }
  }

  // A closer look can find an earlier loss, and then the peak before that has still to be found.
  var points = until_lost(start)
  loop {
    invariant every last: F64 {
      if ends_by(start, last) { ends_by(points, last) }
    }

    closer = look_closer(points, gravity, float_at)
    if closer.size == points.size { return points }
    points = until_lost(closer)
  }
}

// Keeps the points up to the first at which she has lost her lever, and that one too.
fn until_lost(points: [Sample]) -> List<Sample> {
  righted = points.find_where(rights_her) else return points
  lost = points[righted..].find_where(point => not rights_her(point)) else return points
  points[..righted + lost + 1]
}

// The search halves a degree this many times, which comes to just under a thousandth.
const halvings = 10

// Where the lever could cross zero and come back, it goes on until that would be within the noise.
const most_halvings = 18

// Adds a point halfway along each stretch where the curve could cross zero or reach its peak.
fn look_closer<E>(
  points: [Sample],
  gravity: Point,
  float_at: fn(F64) -> Floating fails E,
) -> List<Sample> {
  claim if succeeds {
    every last: F64 {
      if ends_by(points, last) { ends_by(result, last) }
    }
  }

  highest = max(largest_lever(points), lever_noise)
  var closer = List<Sample>()
  for index, from in points {
    invariant every last: F64 {
      if ends_by(points, last) { ends_by(closer, last) }
    }

    closer.push(from)
    to = points.get(index + 1) else break
    stray = min(most_stray(from.angle, to.angle), most_stray_by_travel(from, to))
    (low, high) = (min(from.lever, to.lever) - stray, max(from.lever, to.lever) + stray)
    could_cross = low <= lever_noise < high
    could_peak = high >= highest - lever_noise
    could_cross_back = could_cross and rights_her(from) == rights_her(to)
    narrowest = 0.5.powi(if could_cross_back { most_halvings } else { halvings })
    if (could_cross or could_peak) and to.angle - from.angle > narrowest {
      halfway = (from.angle + to.angle) / 2.0
      prove halfway <= to.angle
      closer.push(sample(gravity, halfway, float_at(halfway)))
    }
  }

  closer
}

fn largest_lever(points: [Sample]) -> F64 {
  points.map(point => point.lever).max() else panic("a curve has points")
}

// How far a lever can stray, in metres, from the straight line between two angles. These figures
// come from the hulls, and landmarks.tests holds every ship to them.
fn most_stray(from_degrees: F64, to_degrees: F64) -> F64 {
  width = (to_degrees - from_degrees).to_radians()

  // The curve bends most where a bilge comes out or the deck goes under, and the smaller the heel,
  // the more sharply. The light barge comes to 17 over the heel. From upright, there's no bound.
  bend = 25.0 / from_degrees.to_radians()

  // Its slope jumps where a flat side lies along the water. The coaster's jumps by up to 0.04.
  jump = 0.05

  bend * width * width / 8.0 + jump * width / 4.0
}

// Another such bound, for any hull. The centre of buoyancy only ever moves toward the low side, and
// if it kept still the curve would be a sine. It hardly moves when she's nearly awash, so this
// saves searching all of a curve that lies along zero.
fn most_stray_by_travel(from: Sample, to: Sample) -> F64 {
  width = (to.angle - from.angle).to_radians()
  travel = (to.buoyancy.y - from.buoyancy.y).abs() + (to.buoyancy.z - from.buoyancy.z).abs()
  amplitude = from.lever.abs() + from.separation.abs()

  // Its path is a slight arc, which is well under twice as long as the straight way.
  2.0 * travel + amplitude * width * width / 8.0
}

// By now, each landmark is between two points that are all but together.
pub fn landmarks_in(points: [Sample]) -> Landmarks? {
  // **No lever beyond the vanishing angle helps a load,** since there's none here to read.
  proved require ends_by_loss(points)

  rest = try points.first_where(rights_her)
  last_held = try points.last_where(rights_her)
  max_lever = largest_lever(points)
  peak = points.find_where(point => point.lever >= max_lever - lever_noise)
    else panic("the highest point is one")
  Landmarks {
    list: rest.angle,
    max_lever,
    peak_angle: points[max(peak - 1, 0)].angle,
    vanishing_angle: last_held.angle,
  }
}
