fn outline_of(corners: [(F64, F64)]) -> List<Point> { corners.map(((y, z)) => Point { y, z }) }

fn triangle() -> List<Point> { outline_of([(0.0, 0.0), (6.0, 0.0), (0.0, 6.0)]) }

// Two legs that are 1 wide and 2 apart, hanging from a bar between heights 2 and 3.
fn arch() -> List<Point> {
  right = [(1.0, 2.0), (1.0, 0.0), (2.0, 0.0), (2.0, 3.0)]
  left = [(-2.0, 3.0), (-2.0, 0.0), (-1.0, 0.0), (-1.0, 2.0)]
  outline_of(right) + outline_of(left)
}

test "clipping a triangle leaves a trapezium" {
  clipped = clip_below(triangle(), 3.0)
  expect clipped == outline_of([(0.0, 3.0), (0.0, 0.0), (6.0, 0.0), (3.0, 3.0)])

  // That's 18 at (2, 2), less 4.5 at (1, 4).
  expect area(clipped) == Moments { size: 13.5, y: 31.5, z: 18.0 }
  expect cut_along(clipped, 3.0).size == 3.0 and cut_along(clipped, 3.0).inertia() == 2.25
}

test "a level that misses the polygon keeps all of it or none" {
  expect clip_below(triangle(), 7.0) == triangle()
  expect clip_below(triangle(), -1.0).is_empty() and clip_below([], 0.0).is_empty()
  expect area([]).size == 0.0 and cut_along(triangle(), 7.0).inertia() == 0.0
}

test "a level through corners or along an edge is no special case" {
  expect area(clip_below(triangle(), 0.0)).size == 0.0
  expect area(clip_below(triangle(), 6.0)).size == 18.0
  expect area(clip_below(arch(), 2.0)).size == 4.0
}

test "a polygon that's cut into two pieces is measured without the gap" {
  clipped = clip_below(arch(), 1.0)
  expect area(clipped).size == 2.0 and area(clipped).centre().z.is_near(0.5, 1e-12)
  expect cut_along(clipped, 1.0).size == 2.0
  expect cut_along(clipped, 1.0).inertia().is_near(14.0 / 3.0, 1e-12)
}

test "the parts below and above a level add up to the whole" (corners: List<(i8, i8)>, at: i8) {
  outline = corners.map(((y, z)) => Point { y: F64(y), z: F64(z) })
  upside_down = outline.map(point => Point { y: -point.y, z: -point.z })
  below = area(clip_below(outline, F64(at)))
  above = area(clip_below(upside_down, -F64(at)))
  whole = area(outline)
  expect (below.size + above.size).is_near(whole.size, 1e-6)
  expect (below.y - above.y).is_near(whole.y, 1e-4) and (below.z - above.z).is_near(whole.z, 1e-4)
}
