// The verdict that `check` gives, and the curve that it shows.
import server/scenarios
import ../helpers { barge_plan, tank_lines_all_at }
import ../main { coaster_plan, has_line, run_on }
import ../ships { Ship }

test "a load that would pass if it were rounded fails" with scenarios {
  // One more kilogram puts her down by 0.0024 mm.
  outcome = run_on("{barge_plan.replace("656 ", "656.001 ")}limit draft <= 2.5")
  expect outcome.exit_code == 1
  expect has_line(outcome, "draft <= 2.5000 2.5001 MISSED 2.5001 MISSED")
  expect has_line(outcome, "FAIL: both methods find a limit that isn't met.")
}

test "a ship that sinks or capsizes fails, and the report says which" with scenarios {
  (cargo, line) = each(
    ("ore 2000 1", "Upright draft m sinks sinks"),
    ("mast 240 25", "Rests at degrees capsizes capsizes"),
  )

  outcome = run_on("{barge_plan}cargo {cargo}")
  expect outcome.exit_code == 1 and has_line(outcome, line)
  expect has_line(outcome, "draft <= 3.0000 none MISSED none MISSED")
}

test "I'm told when only clipping passes a load" with scenarios {
  outcome = run_on("{barge_plan}limit gm >= 1.4383")
  expect outcome.exit_code == 3
  expect has_line(outcome, "gm >= 1.4383 1.4383 met 1.4382 MISSED the methods disagree")
  expect outcome.stdout.ends_with("DISAGREE. Clipping passes this load, and strips fail it.\n")
}

test "I'm told when only the strips pass a load" with scenarios {
  outcome = run_on("{coaster_plan}limit gm >= 1.13")
  expect outcome.exit_code == 3
  expect outcome.stdout.ends_with("DISAGREE. Strips pass this load, and clipping fails it.\n")
}

test "I'm told when she sinks by one method and passes by the other" with scenarios {
  // One strip makes each section a box, which holds more than the hull does.
  soundings = tank_lines_all_at(Ship.coaster.tanks(), "0")
  overloaded = "ship coaster\ncargo ore 2500 1\n{soundings}limit draft <= 9"
  outcome = run_on(overloaded, "check plan --strips 1")
  expect outcome.exit_code == 3
  expect outcome.stdout.ends_with("DISAGREE. Strips pass this load, and clipping fails it.\n")
}

test "a lever that she regains after going over doesn't count as her peak" with scenarios {
  outcome = run_on("ship barge\ncargo ore 1600 2.453 0.26\ntank ballast 0\nlimit peak-angle >= 35")
  expect outcome.exit_code == 1
  expect has_line(outcome, "peak-angle >= 35.0000 29.0361 MISSED 29.2236 MISSED")
}

test "a regained lever isn't her largest, but is still printed and read at its angle"
    with scenarios {
  limits_text = "limit max-gz >= 0.01\nlimit gz 80 >= 0.01"
  outcome = run_on("ship barge\ncargo ore 1631 2.46 -0.21\ntank ballast 0\n{limits_text}")
  expect outcome.exit_code == 1
  expect has_line(outcome, "max-gz >= 0.0100 0.0075 MISSED 0.0075 MISSED")
  expect has_line(outcome, "gz 80 >= 0.0100 0.0108 met 0.0108 met")
  expect has_line(outcome, "80 0.0108 0.0108 -0.03 |##")
}

test "the levers beyond a heavy list count, and the list itself fails nothing" with scenarios {
  limits_text = "limit max-gz >= 0.1\nlimit vanishing-angle >= 60"
  outcome = run_on("ship barge\ncargo ore 1600 2.3 0.45\ntank ballast 0\n{limits_text}")
  expect outcome.exit_code == 0 and has_line(outcome, "Rests at degrees 50.27 50.27")
  expect has_line(outcome, "max-gz >= 0.1000 0.1205 met 0.1204 met")
  expect has_line(outcome, "vanishing-angle >= 60.0000 79.9999 met 79.9999 met")
}

test "curves that part between the printed rows are reported" with scenarios {
  outcome = run_on("ship barge\ntank ballast 0\nlimit gm >= 1", "check plan --strips 50 --step 80")
  expect outcome.stdout.contains("THE CURVES PART by more than 2.00 mm at ")
}

test "a load to port is heeled to port" with scenarios {
  outcome = run_on("{barge_plan}cargo crane 10 5 -4")
  expect has_line(outcome, "Righting lever (GZ) in metres, heeling to port:")
}

test "a coaster with matching tanks on each side is heeled to starboard" with scenarios {
  pairs =
    "tank ballast-port 0.46\ntank fuel-port 1\ntank ballast-starboard 0.46\ntank fuel-starboard 1"
  outcome = run_on("ship coaster\ntank fore-peak 0\ntank fresh-water 1\n{pairs}\nlimit gm >= 0")
  expect has_line(outcome, "Righting lever (GZ) in metres, heeling to starboard:")
}
