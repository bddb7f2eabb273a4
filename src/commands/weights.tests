// The weights that `check` takes from a plan's cargo and percentages.
import server/scenarios { CommandResult }
import ../helpers { tank_lines }
import ../main { has_line, run_on, sand_barge }
import ../ships { Ship }

const coaster_arrival: Str = embed "../../plans/coaster-arrival.plan"

const timber_and_limits =
  "cargo timber 300 6.8\nlimit draft <= 4.3\nlimit gm >= 0.7\nlimit gz 30 >= 0.2"

// The amounts are in the order of her tanks.
fn grain_coaster(amounts: [Text], other_lines: Str = timber_and_limits) -> Text {
  "ship coaster\ncargo grain 1160 3\n{tank_lines(Ship.coaster.tanks(), amounts)}{other_lines}\n"
}

fn soundings_shown(outcome: CommandResult) -> List<Text> {
  var shown = List<Text>()
  for line in outcome.stdout.lines() {
    if line.words().list() is [_, "at", metres, "m", ..] { shown.push(metres) }
  }

  shown
}

test "a name of one word keeps its weight, and cargo may be 25 m up" with scenarios {
  cargo = "cargo hold-1 80 3\ncargo lift 10 25"
  outcome = run_on("ship barge\n{cargo}\ntank ballast 0\nlimit draft <= 0.9")
  expect outcome.exit_code == 1 and has_line(outcome, "total 397.500 3.167 0.000 0.000")
  expect has_line(outcome, "draft <= 0.9000 0.9696 MISSED 0.9696 MISSED")
}

test "a thousand tonnes with no space are all aboard" with scenarios {
  outcome = run_on("ship barge\ncargo grain 1000 3\ntank ballast 0\nlimit draft <= 3")
  expect outcome.exit_code == 1 and has_line(outcome, "draft <= 3.0000 3.1891 MISSED 3.1891 MISSED")
}

test "accents, digits in a name, a leading zero and a comment's pasted space are all good"
    with scenarios {
  cargo = "cargo blé 500 03.5\ncargo 20ft-boxes\t156 3.5 # 156\u{a0}t"
  outcome = run_on("ship barge\n{cargo}\ntank ballast 5e1%\nlimit gm >= 0.15")
  expect has_line(outcome, "blé 500.000 3.500 0.000 0.000")
  expect has_line(outcome, "20ft-boxes 156.000 3.500 0.000 0.000")
  expect outcome.exit_code == 0 and has_line(outcome, "total 1025.000 3.020 0.000 128.125")
}

test "a tank's row gives the sounding for its percentage, and the deeper of two" with scenarios {
  (percentage, row) = each(("50%", "1.000 m 61.500"), ("50.025%", "1.001 m 61.561"))
  outcome = run_on(sand_barge(percentage), "check plan --step 40")
  expect outcome.exit_code == 0 and has_line(outcome, "ballast at {row} 0.500 0.000 128.125")
}

test "the coaster departs with 98% fuel, and her other tanks empty or full" with scenarios {
  outcome = run_on(grain_coaster(["0%", "0%", "0", "98%", "98%", "100%"]), "check plan --step 40")
  expect soundings_shown(outcome) == ["0.000", "0.000", "0.000", "2.947", "2.947", "2.000"]
  expect outcome.exit_code == 0 and has_line(outcome, "total 2063.481 3.837 0.000 7.439")
}

test "the coaster's sample plan for her arrival passes" with scenarios {
  outcome = run_on(coaster_arrival)
  expect soundings_shown(outcome) == ["0.000", "0.350", "0.350", "0.345", "0.345", "0.200"]
  expect outcome.exit_code == 0
}

test "a plan may mix metres and percentages" with scenarios {
  text = grain_coaster(["50%", "33.333%", "0.359", "10%", "10.0%", "10%"])
  outcome = run_on(text, "check plan --step 40")
  expect soundings_shown(outcome) == ["2.300", "0.359", "0.359", "0.345", "0.345", "0.200"]
  expect outcome.exit_code == 0 and has_line(outcome, "total 2079.748 3.711 0.000 416.147")
}

test "ballast tanks at 99.95% are slack, and fail her as they do at 99.94%" with scenarios {
  amount = each("99.94%", "99.95%")
  outcome = run_on(grain_coaster(["0", amount, amount, "0", "0", "0"], "limit gm >= 1.5"))
  expect outcome.exit_code == 1 and has_line(outcome, "gm >= 1.5000 1.3759 MISSED 1.3802 MISSED")
  expect has_line(outcome, "ballast-port at 0.999 m 115.186 0.518 -2.259 266.770")
  expect has_line(outcome, "total 1910.371 3.000 0.000 533.541")
}

test "only 0% is an empty tank, and only 100% is a full one" with scenarios {
  outcome = run_on(
    grain_coaster(["0%", "0.04%", "0.001%", "99.999%", "100%", "99.975%"], "limit gm >= 1.3")
  )
  expect soundings_shown(outcome) == ["0.000", "0.001", "0.001", "2.999", "3.000", "1.999"]
  expect outcome.exit_code == 1 and has_line(outcome, "gm >= 1.3000 1.1914 MISSED 1.1939 MISSED")
  expect has_line(outcome, "total 1764.630 3.333 0.000 331.313")
}

test "percentages get the same report as the soundings that it shows" with scenarios {
  // Each tank takes each amount in turn.
  amounts: List<Text> = ["0%", "0.001%", "12.345%", "0.5", "50.025%", "98%", "99.999%", "100%"]
  first = each(0..amounts.size)
  outcome = run_on(grain_coaster(amounts[first..] + amounts[..first]))
  expect run_on(grain_coaster(soundings_shown(outcome))) == outcome
}
