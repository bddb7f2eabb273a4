// An impossible answer from the Rust module stops a command, with exit code 4.
import server/scenarios { CommandResult }
import ../helpers { barge_plan }
import ../hull { Floating, Point }
import ../main { coaster_plan, every_command, has_line, run_on, sand_barge }
import ../older { Contents, Older, StripHull }

fn blamed(fault: Str) -> CommandResult {
  CommandResult { exit_code: 4, stderr: "righting: the older module's {fault}\n" }
}

test "a wrong answer from Rust gives no report" with scenarios {
  Older.tank_contents.answer_next(Contents {
    volume: 60.0,
    centre: Point { y: 0.0, z: 0.5 },
    surface_inertia: 0.0,
  })

  expect run_on(barge_plan) == blamed("table for ballast gives an impossible free surface")
}

test "a full fore-peak that's given as 8.4 cubic metres, and not 28, gives no report"
    with scenarios {
  full = "{coaster_plan.replace("fore-peak          0", "fore-peak 3.5")}limit draft <= 3.74"
  outcome = run_on(full)
  expect outcome.exit_code == 1
  expect has_line(outcome, "fore-peak at 3.500 m 28.700 3.158 0.000 0.000")
  expect has_line(outcome, "draft <= 3.7400 3.7562 MISSED 3.7561 MISSED")

  Older.tank_contents.answer_next(Contents {
    volume: 8.4,
    centre: Point { y: 0.0, z: 3.158 },
    surface_inertia: 0.0,
  })

  expect run_on(full) == blamed("table for fore-peak gives an impossible volume")
}

test "a wrong answer from Rust never chooses a sounding, under any command" with scenarios {
  Older.tank_contents.answer_next(Contents {
    volume: 0.01,
    centre: Point { y: 0.0, z: 0.0 },
    surface_inertia: 0.0,
  })

  expect run_on(sand_barge("50%"), each(every_command))
    == blamed("table for ballast gives an impossible volume")
}

test "a wrong answer from the strips gives no report" with scenarios {
  StripHull.float.answer_next(Floating {
    waterline: F64.nan(),
    buoyancy: Point { y: 0.0, z: 1.25 },
    waterplane_inertia: 3333.0,
  })

  expect run_on(barge_plan, each("check plan", "compare plan"))
    == blamed("strips give an impossible answer at 0 degrees")
}
