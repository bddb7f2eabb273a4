import ./helpers { curve_in }
import ./loading { Cargo }
import ./older { StripCount }
import ./plan { Plan }
import ./ships { Ship }
import ./study

expect parted_angles([0.0, 0.002, 0.001]) is none
expect parted_angles([0.0021, 0.0, 1.0, 1.0, F64.nan(), 0.0, 1.0]) == "0, 2 to 4, 6"

// Both methods share the centre of gravity, so the gap depends only on the ship's weight. This goes
// from light ship to nearly awash.
fn widest_gap(ship: Ship, strips: StripCount) -> F64 {
  tonnes_per_step = if ship == :barge { 170 } else { 245 }
  var widest = 0.0
  for step in 0..=10 {
    cargo = Cargo { name: "ore", tonnes: loading.Tonnes(step * tonnes_per_step), height: 2 }
    found = study.run(Plan { ship, cargo: [cargo] }, strips)
    clipped = curve_in(found.by_clipping)
    stripped = curve_in(found.by_strips)
    for size in sizes(clipped, stripped) { widest = max(widest, size) }
  }

  widest
}

test "the usual strips stay within a quarter of the tolerance" {
  expect widest_gap(each(Ship.all), study.usual_strips) < tolerance / 4.0
}

test "thinner strips close in on clipping, so the gap is the strips' own error" {
  ship = each(Ship.all)
  coarse = widest_gap(ship, 50)
  expect is_parted(coarse)
  expect widest_gap(ship, 200) < coarse / 10.0 and widest_gap(ship, 800) < coarse / 100.0
}
