// The command lines and plans that are refused, with exit code 2.
import server/scenarios { CommandResult }
import ../helpers { barge_plan }
import ../main { coaster_plan, coaster_slack, every_command, half_depth, run_on, sand_barge }

fn refused(message: Str) -> CommandResult {
  CommandResult { exit_code: 2, stderr: "righting: {message}\n" }
}

fn with_containers(line: Str) -> Text { coaster_slack.replace("cargo containers  330  7.0", line) }

test "a wrong command line is refused" with scenarios {
  outcome = run_on(barge_plan, each("", "check plan --strips 0", "compare plan --loads 0"))
  expect outcome.exit_code == 2 and outcome.stdout.is_empty()
}

test "a plan that can't be read is refused" with scenarios {
  expect run_on(barge_plan, "check other") == refused("other: no such file or folder")
  expect run_on("ship barge\nsand 5")
    == refused("line 2: expected `cargo`, `tank`, `opening` or `limit`")
}

test "a space in a cargo's name is refused, and so is any height out of range" with scenarios {
  cargo = each("hold 1 80 3", "lift 10 25.001", "lift 10 -0.001")
  command = each(every_command)
  expect run_on("ship barge\ncargo {cargo}\ntank ballast 0\nlimit draft <= 0.9", command)
    == refused("line 2: expected a height from 0 to 25 m; a cargo's name is one word")
}

test "a space between a weight's thousands is refused, by every command" with scenarios {
  tonnes = each("1 000", "1 025", "1 000.5")
  command = each(every_command)
  expect run_on("ship barge\ncargo grain {tonnes} 3\ntank ballast 0\nlimit draft <= 3", command)
    == refused("line 2: a height can't begin with three digits; write thousands with no space")
}

test "a pasted space in a name is refused by its code, by every command" with scenarios {
  (space, code) = each(
    ("\u{a0}", "U+00A0"),
    ("\u{202f}", "U+202F"),
    ("\u{2009}", "U+2009"),
    ("\u{3000}", "U+3000"),
  )

  line = each("cargo containers{space}330 7.0 0", "opening vent{space}aft 6.3 4.5")
  command = each(every_command)
  expect run_on(with_containers(line), command)
    == refused("line 6: a name can't hold white space or a control character, and this has {code}")
}

test "a cargo with no name is refused, by every command" with scenarios {
  command = each(every_command)
  expect run_on(with_containers("cargo 330 7.0 0"), command)
    == refused("line 6: a name can't be a number; write the cargo's name before `330`")
}

test "a sounding outside its table is refused, by every command" with scenarios {
  metres = each("2.001", "-0.001", "9.000")
  command = each(every_command)
  expect run_on(barge_plan.replace("ballast 1.0", "ballast {metres}"), command) == refused(
    "the sounding of {metres} m is outside the table for ballast, which runs from 0 to 2.000 m"
  )
}

test "a plan that leaves out a tank is refused, by every command" with scenarios {
  expect run_on(coaster_plan.replace("tank fuel-port", "# tank fuel-port"), each(every_command))
    == refused("there's no sounding for fuel-port; write 0 if it's empty")
}

test "a bad percentage is refused by its line number, by every command" with scenarios {
  (amount, message) = each(
    (
      "101%",
      "line 3: expected a percentage, which runs from 0 to 100 with at most 3 decimal places, not `101%`",
    ),
    ("50 %", "line 3: expected the `%` straight after the number"),
    ("50%\ntank ballast 1", "line 4: ballast already has a sounding"),
  )

  command = each(every_command)
  expect run_on(sand_barge(amount), command) == refused(message)
}

test "a limit on flooding is refused without an opening, by every command" with scenarios {
  command = each(every_command)
  expect run_on("{half_depth}limit flooding-angle >= 40", command)
    == refused("there's a limit on flooding-angle, but no opening to flood by")
}
