// `invent` prints an invented load, and `compare` runs both methods on many.
import server/scenarios { CommandResult }
import ../helpers { barge_plan }
import ../layout
import ../main { coaster_openings, coaster_plan, half_depth, has_line, run_on, sand_barge }
import ../plan

test "an invented load keeps the plan's ship and limits" with scenarios {
  outcome = run_on(barge_plan, "invent plan 7")
  expect outcome.exit_code == 0
  made = plan.parse(outcome.stdout)
  expect made.ship == :barge and made.limits == plan.parse(barge_plan).limits
  expect run_on(barge_plan, "invent plan 7 --seed 2") != outcome
}

test "an invented load keeps the openings, and is otherwise the same" with scenarios {
  without = run_on(coaster_plan, "invent plan 7").stdout
  kept = "opening vent 6.300 -4.500\nopening door 6.000 0.000\n"
  expect run_on("{coaster_plan}opening vent 6.3 -4.5\nopening door 6 0", "invent plan 7")
    == CommandResult { stdout: without.replace("limit draft", "{kept}limit draft") }
}

test "a percentage changes none of the invented loads, which are in metres" with scenarios {
  expect run_on(sand_barge("75%"), "invent plan 3") == CommandResult {
    stdout: """
      # {layout.notice}
      ship barge
      cargo hold 357.000 2.520 0.000
      cargo deck 106.000 8.867 0.000
      tank ballast 0.000
      limit gm >= 0.1500

      """,
  }

  compared = run_on(sand_barge("75%"), "compare plan --loads 5")
  expect compared.exit_code == 0 and compared == run_on(sand_barge("0"), "compare plan --loads 5")
}

test "the usual strips agree with clipping across loads" with scenarios {
  outcome = run_on(each(barge_plan, coaster_plan), "compare plan --loads 10")
  expect outcome.exit_code == 0 and has_line(outcome, "The methods disagree 0")
  expect has_line(outcome, "The curves agree within 2.00 mm at every whole degree.")
}

test "a comparison names each split load, which can then be checked by itself" with scenarios {
  // Four strips lose a sixteenth of BM, and here no other limit fails those loads first.
  gm_only = "ship barge\ntank ballast 0\nlimit gm >= 1"
  outcome = run_on(gm_only, "compare plan --loads 40 --strips 4")
  expect outcome.exit_code == 3 and outcome.stdout.contains("THE CURVES PART")
  named = outcome.stdout.lines().filter_map(line => line.cut(',').0.strip_prefix("Load "))
  expect not named.is_empty() and has_line(outcome, "The methods disagree {named.size}")
  for number in named {
    made = run_on(gm_only, "invent plan {number}").stdout
    expect run_on(made, "check plan --strips 4").exit_code == 3
  }
}

test "a comparison gives the widest gap between the flooding angles" with scenarios {
  text = "{half_depth}opening vent 5.8 -4\nlimit area 30 40 >= 0.03"
  outcome = run_on(text, "compare plan --loads 12 --step 40 --strips 50")
  expect outcome.exit_code == 3
  expect outcome.stdout.ends_with("""
    THE CURVES PART by more than 2.00 mm at 74, 76 to 77, 79 degrees.
    The flooding angles differ by up to 0.023 degrees, in load 7.

    Both methods pass     7
    Both methods fail     5
    The methods disagree  0

    """)
}

test "a comparison has a gap in flooding angles only with openings, and it doesn't change the code"
    with scenarios {
  without = run_on(coaster_plan, "compare plan --loads 5")
  with_them = run_on(coaster_openings, "compare plan --loads 5")
  expect without.exit_code == 0 and not without.stdout.contains("flooding")
  expect with_them.exit_code == 0 and with_them.stdout.contains("angles differ by up to 0.00")
}
