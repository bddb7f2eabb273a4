// Cuts polygons off at a level, and measures what's left. An outline runs anticlockwise.
import ./hull { Point }

// Returns the part of a polygon that's at or below `level`, by Sutherland and Hodgman's method. If
// that's in several pieces, they're joined along the level by edges that enclose nothing.
pub fn clip_below(outline: [Point], level: F64) -> List<Point> {
  var kept = List<Point>()
  var from = outline.last() else return kept
  for to in outline {
    if (from.z <= level) != (to.z <= level) {
      share = (level - from.z) / (to.z - from.z)
      kept.push(Point { y: from.y + share * (to.y - from.y), z: level })
    }

    if to.z <= level { kept.push(to) }
    from = to
  }

  kept
}

// A size with its moments about the axes. These add up, where centres wouldn't.
pub data Moments { size: F64 = 0.0, y: F64 = 0.0, z: F64 = 0.0 }

pub fn Moments.at(centre: Point, size: F64) -> Moments {
  Moments { size, y: size * centre.y, z: size * centre.z }
}

pub fn Moments.add(edit self, other: Moments, times: F64 = 1.0) {
  @size += other.size * times
  @y += other.y * times
  @z += other.z * times
}

pub fn Moments.centre(self) -> Point {
  require @size > 0.0

  Point { y: @y / @size, z: @z / @size }
}

// Measures a polygon's area, as a fan of triangles from the origin.
pub fn area(outline: [Point]) -> Moments {
  var total = Moments {}
  var from = outline.last() else return total
  for to in outline {
    centre = Point { y: (from.y + to.y) / 3.0, z: (from.z + to.z) / 3.0 }
    total.add(Moments.at(centre, (from.y * to.z - to.y * from.z) / 2.0))
    from = to
  }

  total
}

// The size of a level cut, with its first and second moments about y = 0.
pub data Cut { size: F64 = 0.0, first: F64 = 0.0, second: F64 = 0.0 }

pub fn Cut.add(edit self, other: Cut, times: F64 = 1.0) {
  @size += other.size * times
  @first += other.first * times
  @second += other.second * times
}

// The second moment about the cut's own centre.
pub fn Cut.inertia(self) -> F64 {
  if @size > 0.0 { @second - @first * @first / @size } else { 0.0 }
}

// Measures the edges that `clip_below` left along `level`. It gave their ends exactly that height.
pub fn cut_along(clipped: [Point], level: F64) -> Cut {
  var total = Cut {}
  var from = clipped.last() else return total
  for to in clipped {
    if from.z == level and to.z == level {
      total.add(Cut {
        size: from.y - to.y,
        first: (from.y.powi(2) - to.y.powi(2)) / 2.0,
        second: (from.y.powi(3) - to.y.powi(3)) / 3.0,
      })
    }

    from = to
  }

  total
}
