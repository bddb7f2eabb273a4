// Finds the heel at which she floods, and cuts her curve off there.
import ./curve { Angle }
import ./hull { Floating, Point }
import ./landmarks { Landmarks, ends_by, landmarks_in, search }
import ./openings { Opening }
import ./samples { Sample, sample }

// Where the first opening reaches the water.
pub data Flooding {
  angle: Angle,
  separation: F64,
  landmarks: Landmarks?,  // of the curve as far as here, or none if she has no lever by then
}

pub fn wet_angles<E>(
  openings: [Opening],
  whole_degrees: [Sample],
  float_at: fn(F64) -> Floating fails E,
) -> List<F64?> {
  claim if succeeds { result.size == openings.size }

  waterlines = whole_degrees.map(point => point.waterline)
  openings.map(opening => opening.wet_angle(waterlines, angle => float_at(angle).waterline))
}

pub fn find_flooding<E>(
  opening_angles: [F64?],
  points: [Sample],
  gravity: Point,
  float_at: fn(F64) -> Floating fails E,
) -> Flooding? {
  // She floods by the first opening to touch, and is dry only if they all are.
  claim if succeeds {
    every wet in opening_angles {
      if wet is some(angle) { result is some(flooding) and not (angle < flooding.angle) }
    }
  }

  claim if succeeds and result is some(flooding) {
    (any wet in opening_angles { wet is some(angle) and angle == flooding.angle })
      and any cut_off returned found { identical(found, flooding) }
  }

  first = try opening_angles.filter_map(angle => angle).min()
  cut_off(points, first, gravity, float_at)
}

// Searches again with the curve ending at the flooding angle, since a lower hump may now be its
// peak. It starts from the first search's points, so that a loss of the lever that was found stays
// found.
fn cut_off<E>(
  points: [Sample],
  angle: F64,
  gravity: Point,
  float_at: fn(F64) -> Floating fails E,
) -> Flooding {
  // **No lever beyond the flooding angle helps a load,** since there's none here to read.
  claim if succeeds {
    result.angle == angle
      and (any landmarks_in(read) returned found {
        identical(found, result.landmarks) and ends_by(read, angle)
      })
      and any sample(_, heel, _) returned found {
        heel == angle and identical(found.separation, result.separation)
      }
  }

  end = sample(gravity, angle, float_at(angle))
  dry = search(points.filter(point => point.angle < angle) + [end], gravity, float_at)
  Flooding { angle, separation: end.separation, landmarks: landmarks_in(dry) }
}
