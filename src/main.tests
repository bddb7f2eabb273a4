// These tests run the real main, with the real Rust, on a simulated machine. This file has the
// sample plans, and the helpers for commands/, where the other such tests are kept by subject.
import server/scenarios { CommandResult, run_command }
import ./helpers { barge_plan }

pub const coaster_plan: Str = embed "../plans/coaster.plan"
pub const coaster_slack: Str = embed "../plans/coaster-slack.plan"
pub const coaster_openings: Str = embed "../plans/coaster-openings.plan"
const readme: Str = embed "../README.md"
const barge_report: Str = embed "../test/barge.out"
const coaster_openings_report: Str = embed "../test/coaster-openings.out"

pub const half_depth = "ship barge\ncargo sand 717.5 3\ntank ballast 0\n"

pub fn sand_barge(ballast: Str) -> Text {
  "ship barge\ncargo sand 656 3.5\ntank ballast {ballast}\nlimit gm >= 0.15\n"
}

pub const every_command = ["check plan", "compare plan --loads 1", "invent plan 1"]

// Runs a command on a machine that has `text` in a file named plan.
pub fn run_on(text: Str, arguments: Str = "check plan") -> CommandResult {
  var outcome = CommandResult {}
  scenarios.run(main, autostart: false, files: [("plan", text)], () => {
    outcome = run_command(arguments)
  })

  if outcome.exit_code is 0 | 1 | 3 { expect outcome.stdout.contains(layout.notice) }
  outcome
}

// Looks for a line of the output, whatever the spacing between its words.
pub fn has_line(outcome: CommandResult, wanted: Str) -> Bool {
  outcome.stdout.lines().any(line => line.words().list().join(" ") == wanted)
}

test "the barge's whole report" with scenarios {
  expect run_on(barge_plan) == CommandResult { stdout: barge_report }
}

test "the README's example runs as it's shown" with scenarios {
  shown: List<Text> = [
    "out/righting check plans/barge.plan --step 10\n",
    barge_plan,
    run_on(barge_plan, "check plan --step 10").stdout,
  ]
  for block in shown { expect readme.contains("```\n{block}```") }
}

test "the coaster's sample plan passes" with scenarios {
  expect run_on(coaster_plan).exit_code == 0
}

test "slack tanks fail a load that passes with them pressed up" with scenarios {
  expect run_on(coaster_slack).exit_code == 1
  expect run_on(coaster_slack.replace(" 0.9\n", " 1.0\n")).exit_code == 0
}

test "the coaster's sample plan fails once her openings are in it" with scenarios {
  expect run_on(coaster_openings) == CommandResult { exit_code: 1, stdout: coaster_openings_report }
}
