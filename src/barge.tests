// Checks the barge against docs/barge-by-hand.md, in that page's order. The formulas here share no
// code with the program, and need no search for a waterline.
import ./curve { Curve, Weight }
import ./helpers { barge_plan, curve_in, float_ship, study_barge_with }
import ./hull { Point }
import ./plan
import ./study

const light: Str = embed "../plans/barge-light.plan"
const deep: Str = embed "../plans/barge-deep.plan"
const listed: Str = embed "../plans/barge-listed.plan"
const with_openings: Str = embed "../plans/barge-openings.plan"

// Half depth has formulas of its own. They're a second check beside ByHand's, so keep the two
// apart.
const half_depth_bm = 100.0 / 30.0
const half_depth_gm = 1.25 + half_depth_bm - 3.145

fn half_depth_lever(degrees: Int) -> F64 {
  heel = F64(degrees).to_radians()
  if heel.tan() <= 0.5 {
    return (half_depth_gm + half_depth_bm * heel.tan().powi(2) / 2.0) * heel.sin()
  }

  c = 1.0 / heel.tan()
  (2.5 - 5.0 * c * c / 24.0) * heel.cos() - (0.645 + 5.0 * c / 12.0) * heel.sin()
}

test "at half depth the barge matches the answer worked by hand, at every degree" {
  (gm, bm) = (half_depth_gm, half_depth_bm)
  found = curve_in(study.run(plan.parse(barge_plan)).by_clipping)
  expect found.draft.is_near(2.5, 1e-9) and found.gm.is_near(gm, 1e-9)
  for angle in 0..=80 {
    expect found.lever(angle).is_near(half_depth_lever(angle), 1e-9)
  }

  for angle in 0..=26 {
    cos = F64(angle).to_radians().cos()
    expect found.area(0, angle).is_near(gm * (1.0 - cos) + bm * (1.0 / cos + cos - 2.0) / 2.0, 1e-9)
  }
}

test "each kind of limit is met and missed where the answer by hand says" {
  (met, missed) = each(
    ("draft <= 2.5001", "draft <= 2.4999"),
    ("list <= 0.001", "list <= -0.0001"),
    ("gm >= 1.4383", "gm >= 1.4384"),
    ("gz 20 >= 0.5674", "gz 20 >= 0.5675"),  // It's 0.56745, which rounds up.
    ("max-gz >= 0.9885", "max-gz >= 0.9886"),
    ("peak-angle >= 35.008", "peak-angle >= 35.012"),
    ("vanishing-angle >= 72.636", "vanishing-angle >= 72.638"),
    ("area 0 20 >= 0.0931", "area 0 20 >= 0.0932"),
    ("area 20 45 >= 0.3829", "area 20 45 >= 0.383"),
  )

  expect study_barge_with(met).by_clipping.findings.all(finding => finding.is_met)
  expect study_barge_with(missed).by_clipping.findings.count(finding => not finding.is_met) == 1
}

// The formulas for any draft and heel.
data ByHand { draft: F64, kg: F64, offset: F64 = 0.0 }

fn ByHand.bm(self) -> F64 { 100.0 / (12.0 * @draft) }
fn ByHand.gm(self) -> F64 { @draft / 2.0 + @bm() - @kg }

// The centre of buoyancy, to the low side and above the keel. `t` is the tangent of the heel.
fn ByHand.buoyancy(self, t: F64) -> (F64, F64) {
  wet = 10.0 * @draft
  smaller = min(wet, 50.0 - wet)
  if t <= smaller / 50.0 { return (@bm() * t, @draft / 2.0 + @bm() * t * t / 2.0) }
  if t <= 12.5 / smaller {
    b = (2.0 * smaller / t).sqrt()
    h = b * t
    if wet <= 25.0 { return (5.0 - b / 3.0, h / 3.0) }
    return (smaller * (5.0 - b / 3.0) / wet, (125.0 - smaller * (5.0 - h / 3.0)) / wet)
  }

  w = wet / 5.0
  (5.0 - w / 2.0 - 25.0 / (24.0 * w * t * t), 2.5 - 25.0 / (12.0 * w * t))
}

fn ByHand.lever(self, degrees: F64) -> F64 {
  heel = degrees.to_radians()
  (y, z) = @buoyancy(heel.tan())
  (y - @offset) * heel.cos() - (@kg - z) * heel.sin()
}

// The area over the degree that ends at `degrees`, by Simpson's rule.
fn ByHand.area_up_to(self, degrees: Int) -> F64 {
  var sum = 0.0
  for step in 0..100 {
    from = F64(degrees - 1) + F64(step) / 100.0
    sum += @lever(from) + 4.0 * @lever(from + 0.005) + @lever(from + 0.01)
  }

  (sum / 600.0).to_radians()
}

fn expect_match(text: Str, hand: ByHand) {
  found = study.run(plan.parse(text))
  (clipped, stripped) = (curve_in(found.by_clipping), curve_in(found.by_strips))
  expect clipped.draft.is_near(hand.draft, 1e-9) and clipped.gm.is_near(hand.gm(), 1e-9)
  expect stripped.draft.is_near(hand.draft, 1e-9) and stripped.gm.is_near(hand.gm(), 0.002)
  var area = 0.0
  for angle in 0..=80 {
    expect clipped.lever(angle).is_near(hand.lever(F64(angle)), 1e-9)
    expect stripped.lever(angle).is_near(hand.lever(F64(angle)), 0.002)
    if angle > 0 { area += hand.area_up_to(angle) }
    expect clipped.area(0, angle).is_near(area, 1e-9)
  }
}

test "a light, a deep and a listed barge match the formulas at every degree" {
  (text, hand) = each(
    (light, ByHand { draft: 1.0, kg: 2.7625 }),
    (deep, ByHand { draft: 4.0, kg: 2.3875 }),
    (listed, ByHand { draft: 2.0, kg: 3.015625, offset: 0.25 }),
  )

  expect_match(text, hand)
}

// From light ship to within a kilogram of sinking, if the tank is full.
type Kilograms = Int where 0 <= it < 1_619_500
type MillimetresUp = Int where 0 <= it <= 25_000
type MillimetresAcross = Int where 0 <= it <= 100_000
type Level = Int where 0 <= it <= 2000

test "any load that floats matches the formulas at every degree" (
  kilograms: Kilograms,
  up: MillimetresUp,
  across: MillimetresAcross,
  is_to_port: Bool,
  level: Level,
) {
  (cargo, height, offset) = (F64(kilograms) / 1000.0, F64(up) / 1000.0, F64(across) / 1000.0)
  sounding = F64(level) / 1000.0
  ballast = 12.0 * 5.0 * sounding * 1.025
  free_surface = if 0 < level < 2000 { 128.125 } else { 0.0 }
  tonnes = 307.5 + cargo + ballast
  moment = 307.5 * 2.5 + cargo * height + ballast * sounding / 2.0 + free_surface
  side = if is_to_port { "-" } else { "" }
  expect_match(
    "ship barge\ncargo ore {cargo} {height} {side}{offset}\ntank ballast {sounding}\nlimit gm >= 0",
    ByHand { draft: tonnes / 410.0, kg: moment / tonnes, offset: cargo * offset / tonnes },
  )
}

test "each figure that's worked by hand is met just inside it, and missed just outside" {
  (text, limit, met, missed) = each(
    (light, "draft <=", "1.0001", "0.9999"),
    (light, "gm >=", "6.0708", "6.0709"),
    (light, "gz 10 >=", "1.0766", "1.0767"),
    (light, "gz 30 >=", "1.8161", "1.8162"),
    (light, "gz 60 >=", "1.1650", "1.1651"),
    (light, "max-gz >=", "1.8234", "1.8235"),
    (light, "peak-angle >=", "27.442", "27.4451"),
    (light, "area 0 30 >=", "0.6680", "0.6681"),
    (deep, "draft <=", "4.0001", "3.9999"),
    (deep, "gm >=", "1.6958", "1.6959"),
    (deep, "gz 10 >=", "0.3001", "0.3002"),
    (deep, "gz 30 >=", "0.5431", "0.5432"),
    (deep, "gz 60 >=", "0.4455", "0.4456"),
    (deep, "max-gz >=", "0.5449", "0.5450"),
    (deep, "peak-angle >=", "32.859", "32.8624"),
    (deep, "area 0 30 >=", "0.1908", "0.1909"),
    (listed, "draft <=", "2.0001", "1.9999"),
    (listed, "gm >=", "2.1510", "2.1511"),
    (listed, "list <=", "6.548", "6.5465"),
    (listed, "gz 10 >=", "0.1385", "0.1386"),
    (listed, "gz 30 >=", "1.0039", "1.0040"),
    (listed, "gz 60 >=", "0.6246", "0.6247"),
    (listed, "max-gz >=", "1.1038", "1.1039"),
    (listed, "peak-angle >=", "37.252", "37.2553"),
    (listed, "vanishing-angle >=", "76.894", "76.896"),
    (listed, "area 0 30 >=", "0.1964", "0.1965"),
  )

  found = study.run(plan.parse("{text}limit {limit} {met}\nlimit {limit} {missed}"))
  expect found.by_clipping.findings.map(finding => finding.is_met) == [true, true, true, false]
}

test "a dip or a hump between whole degrees doesn't flatter the vanishing or peak angle" {
  // By the formulas, the first lever is lost at 72.23 degrees, is back for a moment and is lost
  // again at 74.38. The second curve has humps at 44.54 and 46.04, and the earlier is the higher.
  (cargo, limit, met, missed) = each(
    ("1582 2.507 0.162", "vanishing-angle >=", "72.22", "72.24"),
    ("187 4.53 4.544", "peak-angle >=", "44.5", "44.54"),
  )

  text = "ship barge\ncargo ore {cargo}\ntank ballast 0\n"
  found = study.run(plan.parse("{text}limit {limit} {met}\nlimit {limit} {missed}"))
  expect found.by_clipping.findings.map(finding => finding.is_met) == [true, false]
}

// The load whose curve is level at `degrees`, with this lever. Its centre of gravity is as high as
// the metacentre for that heel.
fn ByHand.level_at(draft: F64, degrees: F64, lever: F64) -> ByHand {
  hull = ByHand { draft, kg: 0.0 }
  heel = degrees.to_radians()
  (across, up) =
    (hull.lever(degrees) - lever, hull.lever(degrees + 1e-4) - hull.lever(degrees - 1e-4))
  height = up / 2e-4.to_radians()
  ByHand {
    draft,
    kg: height * heel.cos() + across * heel.sin(),
    offset: (across * heel.cos() - height * heel.sin()).abs(),
  }
}

fn expect_scanned_landmarks(hand: ByHand) {
  volume = 400.0 * hand.draft
  found = curve.trace(
    Weight { volume, gravity: Point { y: hand.offset, z: hand.kg } },
    [],
    angle => float_ship(:barge, volume, angle),
  )

  // A plain scan, by thousandths of a degree.
  levers = List.filled_by(80_001, step => hand.lever(F64(step) / 1000.0))
  righted = levers.find_where(lever => lever > 1e-9)
  expect (found.landmarks is none) == (righted is none)
  (some(landmarks), some(first)) = (found.landmarks, righted) else return
  lost = first + (levers[first..].find_where(lever => lever <= 1e-9) else (80_000 - first))
  peak = levers[..lost + 1].find_max_by(lever => lever) else panic("there are levers")
  near_peak = levers.find_where(lever => lever >= levers[peak] - 2e-9) else panic("the peak is")
  expect F64(first - 1) <= landmarks.list * 1000.0 <= F64(first + 1)
  expect F64(lost - 2) <= landmarks.vanishing_angle * 1000.0 <= F64(lost)
  expect F64(near_peak - 3) <= landmarks.peak_angle * 1000.0 <= F64(peak)
  expect landmarks.max_lever.is_near(levers[peak], 1e-9)
}

type Wedge = Int where 1 <= it <= 1250  // the lesser of the wet and dry areas, in hundredths
type Hundredths = Int where 0 <= it <= 200
type Nudge = Int where -9 <= it <= 9

// The curve bends sharply where the water reaches a second corner of the section. These loads have
// one that's level just before there, so it turns twice in a short way, and often across zero.
test "the list, peak and vanishing angles err against the load, however closely the curve turns" (
  wedge: Wedge,
  is_light: Bool,
  before_corner: Hundredths,
  nudge: Nudge,
  is_large: Bool,
) {
  smaller = F64(wedge) / 100.0
  draft = if is_light and smaller >= 7.5 { smaller / 10.0 } else { 5.0 - smaller / 10.0 }
  degrees = (12.5 / smaller).atan().to_degrees() - F64(before_corner) / 100.0
  hand = ByHand.level_at(draft, degrees, F64(nudge) * if is_large { 1e-3 } else { 1e-6 })
  expect_scanned_landmarks(hand)
}

type Freeboard = Int where 200 <= it <= 400  // in millimetres
type Trough = Int where 5500 <= it <= 7000   // in hundredths of a degree
type Smallness = Int where 3 <= it <= 8      // a power of a tenth of a metre

// A deep barge's curve has a hump, a trough and then a rise that's often higher than the hump.
test "the rise after a trough counts only if the trough keeps her lever, however narrowly" (
  freeboard: Freeboard,
  trough: Trough,
  smallness: Smallness,
  is_lost: Bool,
) {
  lever = 0.1.powi(smallness) * if is_lost { -1.0 } else { 1.0 }
  draft = 5.0 - F64(freeboard) / 1000.0
  expect_scanned_landmarks(ByHand.level_at(draft, F64(trough) / 100.0, lever))
}

test "the openings are reached where the answers by hand say, before and after her deck is under" {
  found = study.run(plan.parse(with_openings))
  for (outcome, within) in [(found.by_clipping, 0.00005), (found.by_strips, 0.005)] {
    angles = curve_in(outcome).opening_angles
    for index, by_hand in [5.7106, 23.8047, 65.2249] {
      expect angles[index] is some(angle) and angle.is_near(by_hand, within)
    }

    expect angles[3] is none and curve_in(outcome).flooding?.angle == angles[0]
  }
}

// The least heel at which the water reaches an opening, by solving each shape's formula for t.
fn wet_angle_by_hand(draft: F64, y: F64, z: F64) -> F64? {
  if z <= draft { return 0.0 }
  smaller = min(10.0 * draft, 50.0 - 10.0 * draft)
  (first_corner, second_corner, k) = (smaller / 50.0, 12.5 / smaller, (2.0 * smaller).sqrt())
  walls = (z - draft) / y
  root = if draft <= 2.5 {
    2.0 * z / (k + (k * k - 4.0 * (5.0 - y) * z).sqrt())
  } else {
    (k + (k * k + 4.0 * (5.0 + y) * (z - 5.0)).sqrt()) / (2.0 * (5.0 + y))
  }

  trapezium = (z - 2.5) / (y - 5.0 + 2.0 * draft)
  t = if walls <= first_corner {
    walls
  } else if first_corner <= root * root <= second_corner {
    root * root
  } else if trapezium >= second_corner {
    trapezium
  } else {
    return none
  }

  angle = t.atan().to_degrees()
  if angle <= 80.0 { angle } else { none }
}

type KilogramsWithNoBallast = Int where 0 <= it < 1_742_500  // up to one short of sinking
type Above = Int where 0 <= it <= 8000                       // in millimetres
type Out = Int where -5000 <= it <= 5000                     // the same

test "at any draft, an opening's angle is the formulas', or up to a millionth of a degree less" (
  kilograms: KilogramsWithNoBallast,
  is_from_full: Bool,
  above: Above,
  out: Out,
) {
  cargo = F64(if is_from_full { 1_742_499 - kilograms } else { kilograms }) / 1000.0
  draft = (307.5 + cargo) / 410.0

  // Starting from just under the water makes most of them reach it.
  (y, z) = (F64(out) / 1000.0, ((draft * 1000.0).floor() + F64(above)) / 1000.0)
  text = "ship barge\ncargo ore {cargo} 2\ntank ballast 0\nopening vent {z} {y}\nlimit gm >= 0"
  found = curve_in(study.run(plan.parse(text), 2).by_clipping).opening_angles[0]
  if wet_angle_by_hand(draft, y.abs(), z) is some(exact) {
    expect found is some(angle) and exact - 1e-6 <= angle <= exact
  } else {
    expect found is none
  }
}
