// Compares the two methods' curves, angle by angle.
import ./curve { Curve, Degrees, last_angle }

// In metres of GZ. docs/tolerance.md justifies it. It plays no part in any verdict.
pub const tolerance = 0.002

// The strips' lever less clipping's.
pub fn gap(by_clipping: Curve, by_strips: Curve, angle: Degrees) -> F64 {
  by_strips.lever(angle) - by_clipping.lever(angle)
}

// Returns the size of the gap at each whole degree.
pub fn sizes(by_clipping: Curve, by_strips: Curve) -> List<F64> {
  List.filled_by(last_angle + 1, angle => gap(by_clipping, by_strips, angle).abs())
}

pub fn is_parted(size: F64) -> Bool { not (size <= tolerance) }

// Returns the angles at which the curves part, as in "12, 70 to 80", or none if they never do.
pub fn parted_angles(gap_sizes: [F64]) -> Text? {
  var runs = List<(Int, Int)>()
  for angle, size in gap_sizes {
    if not is_parted(size) { continue }
    if edit runs.last() is some(run) and run.1 == angle - 1 {
      run.1 = angle
    } else {
      runs.push((angle, angle))
    }
  }

  if runs.is_empty() { return none }
  runs
    .map(((first, last)) => if first == last { "{first}" } else { "{first} to {last}" })
    .join(", ")
}
