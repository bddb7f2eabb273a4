import ./helpers { afloat, barge_plan, curve_in, study_barge_with, tank_lines_all_at }
import ./hull { Point }
import ./invented
import ./loading { Cargo, Tonnes }
import ./older { Older }
import ./ships { Metres, Ship }
import ./tanks { Sounding }

test "a limit between the two methods' answers splits the verdict" {
  // 200 strips lose a 40,000th of BM, so they make GM 1.43825 m, where it's 1.43833 m.
  expect study_barge_with("gm >= 1.4382").verdict() == :pass
  expect study_barge_with("gm >= 1.4383").verdict() == :only_clipping_passes
  expect study_barge_with("gm >= 1.4384").verdict() == :miss
}

test "by both methods, free surfaces take their rise off GM, and shorten every lever" {
  given = invented.load(Plan { ship: each(Ship.all) }, 1, each(1..=8))
  found = run(given, 20)
  total = found.loading.total()
  rise = total.free_surface_moment / total.tonnes
  expect (rise > 0.0) == given.soundings.any(each_one => 0 < each_one.metres < each_one.tank.depth)

  // This is the same load with its liquids frozen.
  frozen = Weight { volume: total.tonnes / 1.025, gravity: total.centre }
  for (outcome, if_frozen) in [
    (found.by_clipping, by_clipping(given.ship.sections(), frozen, [])),
    (found.by_strips, by_strips(given.ship.sections(), frozen, [], 20)),
  ] {
    (slack, solid) = (curve_in(outcome), afloat(if_frozen))
    expect slack.draft == solid.draft and slack.gm.is_near(solid.gm - rise, 1e-12)
    for angle in 0..=80 {
      heel = F64(angle).to_radians()
      expect slack.lever(angle).is_near(solid.lever(angle) - rise * heel.sin(), 1e-12)
      expect slack.area(0, angle).is_near(solid.area(0, angle) - rise * (1.0 - heel.cos()), 1e-12)
    }
  }
}

test "a ship that sinks or capsizes doesn't pass" {
  cargo = each("ore 1800 1", "ore 9000000000000000 1", "mast 840 25")
  found = run(plan.parse("ship barge\ncargo {cargo}\ntank ballast 0\nlimit draft <= 99"))
  expect found.verdict() == :miss
}

test "a lever that's lost for under a thousandth of a degree still ends what counts" {
  // A flat side lies along the water at 70.71 degrees, where this curve has a corner that's just
  // below zero. The hump before it is at 70.3 degrees, and there's a higher one at 71.7.
  cargo = "cargo ore 520.542 1.919 4.642\ncargo parcel 0.001 2 -3.32\n"
  soundings = tank_lines_all_at(Ship.coaster.tanks(), "0")
  bounds = ["peak-angle >= 70.2", "peak-angle >= 70.4", "vanishing-angle >= 70.72"]
  limits_text = bounds.map(bound => "limit {bound}\n").join("")
  found = run(plan.parse("ship coaster\n{cargo}{soundings}{limits_text}"))
  expect found.by_clipping.findings.map(finding => finding.is_met) == [true, false, false]
}

// The figures by clipping, for a barge at half depth with these lines in her plan.
fn figures_with(lines: Str, bounds: [Str]) -> List<Text> {
  limits_text = bounds.map(bound => "limit {bound}\n").join("")
  found = run(plan.parse("ship barge\ntank ballast 0\n{lines}\n{limits_text}"))
  found.by_clipping.findings.map(finding => finding.figure.map(figure => "{figure}") else "none")
}

test "a lever or an area has no figure from the flooding angle on" {
  bounds = ["gz 44 >= 0", "gz 45 >= 0", "gz 46 >= 0", "area 44 50 >= 0", "area 45 50 >= 0"]
  expect figures_with("cargo sand 717.5 3\nopening hatch 5 2.5", bounds)
    == ["1.0947", "none", "none", "0.0189", "none"]
}

test "an area that runs past the flooding angle gains nothing there, and loses what it would have" {
  // Her lever vanishes at 47.5 degrees, and she floods at 45.
  (boxes, bounds) = ("cargo boxes 717.5 5", ["area 0 30 >= 0", "area 0 47 >= 0", "area 0 80 >= 0"])
  [to_30, to_47, to_80] = figures_with(boxes, bounds) else panic("there are three")
  [to_45] = figures_with(boxes, ["area 0 45 >= 0"]) else panic("there's one")
  expect to_45 != to_47 and to_80.starts_with("-")
  expect figures_with("{boxes}\nopening hatch 5 2.5", bounds) == [to_30, to_45, to_80]
}

test "the largest lever is the one at the flooding angle, if the curve is still rising there" {
  // Her centre of gravity is 3.1447 m up. She floods at 20.0015 degrees, where the
  // wall-sided formula gives 0.56761 m.
  bounds = ["max-gz >= 0", "peak-angle >= 0", "vanishing-angle >= 0"]
  [lever, peak, vanishing] = figures_with("cargo sand 717.5 3.421\nopening door 3.956 4", bounds)
    else panic("there are three")
  expect lever == "0.5676" and peak.starts_with("20.00") and vanishing.starts_with("72.6")
}

type Kilograms = Int where 0 <= it <= 1_700_000
type Millimetres = Int where 0 <= it <= 5000
type FewStrips = Int where 1 <= it <= 30

// Coarse strips have jagged curves, on which a second search is likeliest to find something new.
test "openings never improve a figure, and change none but those that the levers decide" (
  ship: Ship,
  kilograms: Kilograms,
  up: Millimetres,
  across: Millimetres,
  places: [(Millimetres, Millimetres); 2],
  strips: FewStrips,
  from: curve.Degrees,
) {
  (height, offset) = (Metres.units(1000 + up), Metres.units(across / 10))
  cargo = Cargo { name: "ore", tonnes: Tonnes.units(kilograms), height, offset }
  kept: List<limits.Measure> = [:draft, :list, :gm, :vanishing_angle]
  measures = kept + [:max_gz, :peak_angle, :gz(from), :area(0, from), :area(from, 80)]
  given = Plan {
    ship,
    cargo: [cargo],
    limits: measures.map(measure => Limit { measure, bound: 0 }),
  }

  openings = places.map(((z, y)) => Opening {
    name: "vent",
    height: Metres.units(4000 + z),
    offset: Metres.units(5000 - y),
  })

  (closed, open) = (run(given, strips), run(Plan { ..given, openings }, strips))
  for (without, with_them) in [
    (closed.by_clipping, open.by_clipping),
    (closed.by_strips, open.by_strips),
  ] {
    righting = with_them.curve else continue
    for index, finding in with_them.findings {
      before = without.findings[index]
      if righting.floods_at_rest() {
        expect finding.value is none
      } else if righting.flooding is none or index < kept.size {
        expect finding.value == before.value
      } else if finding.value is some(value) {
        expect before.value is some(whole) and value <= whole
      }
    }
  }
}

test "a ship floods at rest if an opening is under by then, whether she's upright, lists or lolls" {
  // By the wall-sided formula she lists to 19.761 degrees, or lolls to 16.682.
  (cargo, under, clear) = each(
    ("sand 717.5 3", "2.5 5", "2.501 5"),
    ("sand 717.5 3 1", "4.296 -5", "4.297 -5"),
    ("sand 717.5 5.69", "3.998 5", "3.999 5"),
  )

  bounds = ["draft <= 9", "list <= 30", "gm >= -1", "vanishing-angle >= 0"]
  expect figures_with("cargo {cargo}\nopening door {under}", bounds).all(figure => figure == "none")
  expect figures_with("cargo {cargo}\nopening door {clear}", bounds)
    == figures_with("cargo {cargo}", bounds)
}

test "an impossible answer from the strips is caught" {
  fair = Floating {
    waterline: 2.5,
    buoyancy: Point { y: 0.0, z: 1.25 },
    waterplane_inertia: 3333.0,
  }

  StripHull.float.answer_next(
    each(
      Floating { ..fair, waterline: F64.nan() },
      Floating { ..fair, buoyancy: Point { y: 5.1, z: 1.25 } },
      Floating { ..fair, buoyancy: Point { y: 0.0, z: -0.1 } },
      Floating { ..fair, waterplane_inertia: 3334.0 },
    )
  )

  expect run(plan.parse(barge_plan)) fails WrongStrips { .. }
}

test "the farthest cargo and the fewest strips still give a verdict" {
  ship = each(Ship.all)
  soundings = tank_lines_all_at(ship.tanks(), "0.5")
  limits_text = "limit gm >= 0\nlimit area 0 80 >= 0\nlimit gz 80 >= 0\nlimit list <= 5"
  cargo = "cargo far {each("0", "5", "1600")} {each("0", "25")} {each("-100", "100")}"
  found = run(plan.parse("ship {ship.name}\n{soundings}{cargo}\n{limits_text}"), each(1, 2, 3))
  expect found.by_clipping.findings.size == 4 and found.by_strips.findings.size == 4
}

test "a barge that's loaded exactly to her deck sinks, though her cargo adds up a hair short" {
  // These come to 1742.5 t, so she weighs 2050 t, which is all that her hull displaces.
  cargo = ["694.4", "582.3", "239.1", "226.7"].map(tonnes => "cargo ore {tonnes} 2\n").join("")
  expect run(plan.parse("ship barge\n{cargo}tank ballast 0\nlimit gm >= 0.15")).verdict() == :miss
}

test "she sinks at her whole displacement and floats a kilogram under it, however it's split" (
  ship: Ship,
  parcels: List<u16>,
  is_under: Bool,
) {
  // The hulls hold 2000 and 2912.5 m^3. The coaster's 0.7175 t of ballast leaves whole kilograms.
  (room, sounding) = match ship {
    :barge => (1_742_500, Metres(0))
    :coaster => (2_464_595, Metres(0.25))
  }

  var left = if is_under { room - 1 } else { room }, cargo = List<Cargo>()
  for parcel in parcels {
    kilograms = min(Int(parcel), left)
    cargo.push(Cargo { name: "parcel", tonnes: Tonnes.units(kilograms), height: 1 })
    left -= kilograms
  }

  cargo.push(Cargo { name: "rest", tonnes: Tonnes.units(left), height: 1 })
  found = run(Plan { ship, cargo, soundings: [Sounding(ship.tanks()[0], sounding)] }, 2)
  expect (found.by_clipping.curve is not none) == is_under

  // The strips make a box exactly, but give the coaster a slightly different hull.
  if ship == :barge { expect (found.by_strips.curve is not none) == is_under }
}
