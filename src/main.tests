// These tests run the real main, with the real Rust, on a simulated machine.
import server/scenarios { CommandResult, run_command }
import ./helpers { barge_plan, tank_lines, tank_lines_all_at }
import ./ships { Ship }

pub const coaster_plan: Str = embed "../plans/coaster.plan"
const coaster_arrival: Str = embed "../plans/coaster-arrival.plan"
pub const coaster_slack: Str = embed "../plans/coaster-slack.plan"
pub const coaster_openings: Str = embed "../plans/coaster-openings.plan"
const barge_report: Str = embed "../test/barge.out"
const coaster_openings_report: Str = embed "../test/coaster-openings.out"

pub const half_depth = "ship barge\ncargo sand 717.5 3\ntank ballast 0\n"

pub fn sand_barge(ballast: Str) -> Text {
  "ship barge\ncargo sand 656 3.5\ntank ballast {ballast}\nlimit gm >= 0.15\n"
}

pub const every_command = ["check plan", "compare plan --loads 1", "invent plan 1"]

// Runs a command on a machine that has `text` in a file named plan.
pub fn run_on(text: Str, arguments: Str = "check plan") -> CommandResult {
  var outcome = CommandResult {}
  scenarios.run(main, autostart: false, files: [("plan", text)], () => {
    outcome = run_command(arguments)
  })

  if outcome.exit_code is 0 | 1 | 3 { expect outcome.stdout.contains(layout.notice) }
  outcome
}

// Looks for a line of the output, whatever the spacing between its words.
pub fn has_line(outcome: CommandResult, wanted: Str) -> Bool {
  outcome.stdout.lines().any(line => line.words().list().join(" ") == wanted)
}

test "the barge's whole report" with scenarios {
  expect run_on(barge_plan) == CommandResult { stdout: barge_report }
}

test "the coaster's sample plan passes" with scenarios {
  expect run_on(coaster_plan).exit_code == 0
}

test "slack tanks fail a load that passes with them pressed up" with scenarios {
  expect run_on(coaster_slack).exit_code == 1
  expect run_on(coaster_slack.replace(" 0.9\n", " 1.0\n")).exit_code == 0
}

test "a load that would pass if it were rounded fails" with scenarios {
  // One more kilogram puts her down by 0.0024 mm.
  outcome = run_on("{barge_plan.replace("656 ", "656.001 ")}limit draft <= 2.5")
  expect outcome.exit_code == 1
  expect has_line(outcome, "draft <= 2.5000 2.5001 MISSED 2.5001 MISSED")
  expect has_line(outcome, "FAIL: both methods find a limit that isn't met.")
}

test "I'm told when only clipping passes a load" with scenarios {
  outcome = run_on("{barge_plan}limit gm >= 1.4383")
  expect outcome.exit_code == 3
  expect has_line(outcome, "gm >= 1.4383 1.4383 met 1.4382 MISSED the methods disagree")
  expect outcome.stdout.ends_with("DISAGREE. Clipping passes this load, and strips fail it.\n")
}

test "I'm told when only the strips pass a load" with scenarios {
  outcome = run_on("{coaster_plan}limit gm >= 1.13")
  expect outcome.exit_code == 3
  expect outcome.stdout.ends_with("DISAGREE. Strips pass this load, and clipping fails it.\n")
}

test "I'm told when she sinks by one method and passes by the other" with scenarios {
  // One strip makes each section a box, which holds more than the hull does.
  soundings = tank_lines_all_at(Ship.coaster.tanks(), "0")
  overloaded = "ship coaster\ncargo ore 2500 1\n{soundings}limit draft <= 9"
  outcome = run_on(overloaded, "check plan --strips 1")
  expect outcome.exit_code == 3
  expect outcome.stdout.ends_with("DISAGREE. Strips pass this load, and clipping fails it.\n")
}

test "curves that part between the printed rows are reported" with scenarios {
  outcome = run_on("ship barge\ntank ballast 0\nlimit gm >= 1", "check plan --strips 50 --step 80")
  expect outcome.stdout.contains("THE CURVES PART by more than 2.00 mm at ")
}

test "a ship that sinks or capsizes fails, and the report says which" with scenarios {
  (cargo, line) = each(
    ("ore 2000 1", "Upright draft m sinks sinks"),
    ("mast 240 25", "Rests at degrees capsizes capsizes"),
  )

  outcome = run_on("{barge_plan}cargo {cargo}")
  expect outcome.exit_code == 1 and has_line(outcome, line)
  expect has_line(outcome, "draft <= 3.0000 none MISSED none MISSED")
}

test "a lever that she regains after going over doesn't count as her peak" with scenarios {
  outcome = run_on("ship barge\ncargo ore 1600 2.453 0.26\ntank ballast 0\nlimit peak-angle >= 35")
  expect outcome.exit_code == 1
  expect has_line(outcome, "peak-angle >= 35.0000 29.0361 MISSED 29.2236 MISSED")
}

test "a regained lever isn't her largest, but is still printed and read at its angle"
    with scenarios {
  limits_text = "limit max-gz >= 0.01\nlimit gz 80 >= 0.01"
  outcome = run_on("ship barge\ncargo ore 1631 2.46 -0.21\ntank ballast 0\n{limits_text}")
  expect outcome.exit_code == 1
  expect has_line(outcome, "max-gz >= 0.0100 0.0075 MISSED 0.0075 MISSED")
  expect has_line(outcome, "gz 80 >= 0.0100 0.0108 met 0.0108 met")
  expect has_line(outcome, "80 0.0108 0.0108 -0.03 |##")
}

test "the levers beyond a heavy list count, and the list itself fails nothing" with scenarios {
  limits_text = "limit max-gz >= 0.1\nlimit vanishing-angle >= 60"
  outcome = run_on("ship barge\ncargo ore 1600 2.3 0.45\ntank ballast 0\n{limits_text}")
  expect outcome.exit_code == 0 and has_line(outcome, "Rests at degrees 50.27 50.27")
  expect has_line(outcome, "max-gz >= 0.1000 0.1205 met 0.1204 met")
  expect has_line(outcome, "vanishing-angle >= 60.0000 79.9999 met 79.9999 met")
}

test "the coaster's sample plan fails once her openings are in it" with scenarios {
  expect run_on(coaster_openings) == CommandResult { exit_code: 1, stdout: coaster_openings_report }
}

test "a load to port is heeled to port" with scenarios {
  outcome = run_on("{barge_plan}cargo crane 10 5 -4")
  expect has_line(outcome, "Righting lever (GZ) in metres, heeling to port:")
}

test "a coaster with matching tanks on each side is heeled to starboard" with scenarios {
  pairs =
    "tank ballast-port 0.46\ntank fuel-port 1\ntank ballast-starboard 0.46\ntank fuel-starboard 1"
  outcome = run_on("ship coaster\ntank fore-peak 0\ntank fresh-water 1\n{pairs}\nlimit gm >= 0")
  expect has_line(outcome, "Righting lever (GZ) in metres, heeling to starboard:")
}

test "a name of one word keeps its weight, and cargo may be 25 m up" with scenarios {
  cargo = "cargo hold-1 80 3\ncargo lift 10 25"
  outcome = run_on("ship barge\n{cargo}\ntank ballast 0\nlimit draft <= 0.9")
  expect outcome.exit_code == 1 and has_line(outcome, "total 397.500 3.167 0.000 0.000")
  expect has_line(outcome, "draft <= 0.9000 0.9696 MISSED 0.9696 MISSED")
}

test "a thousand tonnes with no space are all aboard" with scenarios {
  outcome = run_on("ship barge\ncargo grain 1000 3\ntank ballast 0\nlimit draft <= 3")
  expect outcome.exit_code == 1 and has_line(outcome, "draft <= 3.0000 3.1891 MISSED 3.1891 MISSED")
}

test "accents, digits in a name, a leading zero and a comment's pasted space are all good"
    with scenarios {
  cargo = "cargo blé 500 03.5\ncargo 20ft-boxes\t156 3.5 # 156\u{a0}t"
  outcome = run_on("ship barge\n{cargo}\ntank ballast 5e1%\nlimit gm >= 0.15")
  expect has_line(outcome, "blé 500.000 3.500 0.000 0.000")
  expect has_line(outcome, "20ft-boxes 156.000 3.500 0.000 0.000")
  expect outcome.exit_code == 0 and has_line(outcome, "total 1025.000 3.020 0.000 128.125")
}

const timber_and_limits =
  "cargo timber 300 6.8\nlimit draft <= 4.3\nlimit gm >= 0.7\nlimit gz 30 >= 0.2"

// The amounts are in the order of her tanks.
fn grain_coaster(amounts: [Text], other_lines: Str = timber_and_limits) -> Text {
  "ship coaster\ncargo grain 1160 3\n{tank_lines(Ship.coaster.tanks(), amounts)}{other_lines}\n"
}

fn soundings_shown(outcome: CommandResult) -> List<Text> {
  var shown = List<Text>()
  for line in outcome.stdout.lines() {
    if line.words().list() is [_, "at", metres, "m", ..] { shown.push(metres) }
  }

  shown
}

test "a tank's row gives the sounding for its percentage, and the deeper of two" with scenarios {
  (percentage, row) = each(("50%", "1.000 m 61.500"), ("50.025%", "1.001 m 61.561"))
  outcome = run_on(sand_barge(percentage), "check plan --step 40")
  expect outcome.exit_code == 0 and has_line(outcome, "ballast at {row} 0.500 0.000 128.125")
}

test "the coaster departs with 98% fuel, and her other tanks empty or full" with scenarios {
  outcome = run_on(grain_coaster(["0%", "0%", "0", "98%", "98%", "100%"]), "check plan --step 40")
  expect soundings_shown(outcome) == ["0.000", "0.000", "0.000", "2.947", "2.947", "2.000"]
  expect outcome.exit_code == 0 and has_line(outcome, "total 2063.481 3.837 0.000 7.439")
}

test "a plan may mix metres and percentages" with scenarios {
  text = grain_coaster(["50%", "33.333%", "0.359", "10%", "10.0%", "10%"])
  outcome = run_on(text, "check plan --step 40")
  expect soundings_shown(outcome) == ["2.300", "0.359", "0.359", "0.345", "0.345", "0.200"]
  expect outcome.exit_code == 0 and has_line(outcome, "total 2079.748 3.711 0.000 416.147")
}

test "ballast tanks at 99.95% are slack, and fail her as they do at 99.94%" with scenarios {
  amount = each("99.94%", "99.95%")
  outcome = run_on(grain_coaster(["0", amount, amount, "0", "0", "0"], "limit gm >= 1.5"))
  expect outcome.exit_code == 1 and has_line(outcome, "gm >= 1.5000 1.3759 MISSED 1.3802 MISSED")
  expect has_line(outcome, "ballast-port at 0.999 m 115.186 0.518 -2.259 266.770")
  expect has_line(outcome, "total 1910.371 3.000 0.000 533.541")
}

test "only 0% is an empty tank, and only 100% is a full one" with scenarios {
  outcome = run_on(
    grain_coaster(["0%", "0.04%", "0.001%", "99.999%", "100%", "99.975%"], "limit gm >= 1.3")
  )
  expect soundings_shown(outcome) == ["0.000", "0.001", "0.001", "2.999", "3.000", "1.999"]
  expect outcome.exit_code == 1 and has_line(outcome, "gm >= 1.3000 1.1914 MISSED 1.1939 MISSED")
  expect has_line(outcome, "total 1764.630 3.333 0.000 331.313")
}

test "the coaster's sample plan for her arrival passes" with scenarios {
  outcome = run_on(coaster_arrival)
  expect soundings_shown(outcome) == ["0.000", "0.350", "0.350", "0.345", "0.345", "0.200"]
  expect outcome.exit_code == 0
}

test "percentages get the same report as the soundings that it shows" with scenarios {
  // Each tank takes each amount in turn.
  amounts: List<Text> = ["0%", "0.001%", "12.345%", "0.5", "50.025%", "98%", "99.999%", "100%"]
  first = each(0..amounts.size)
  outcome = run_on(grain_coaster(amounts[first..] + amounts[..first]))
  expect run_on(grain_coaster(soundings_shown(outcome))) == outcome
}
