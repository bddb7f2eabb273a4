// What `check` reports for a plan with openings.
import server/scenarios { CommandResult }
import ../main { half_depth, has_line, run_on }

fn first_flooded_row(outcome: CommandResult) -> Str? {
  row = try outcome.stdout.lines().first_where(line => line.ends_with("|flooded"))
  row.words().first()
}

test "each opening's angle is given in the plan's order, and the least floods her" with scenarios {
  openings_text = "opening mast 25 0\nopening vent 6 -3\nopening vent 5 2.5"
  outcome = run_on("{half_depth}{openings_text}\nlimit gm >= 1", "check plan --step 1")
  expect outcome.stdout.contains("""
    Floods at degrees     45.00   45.00

    The heel at which each opening reaches the water, in degrees:
    Opening  Height m  Offset m  Clipping  Strips
    mast       25.000     0.000       dry     dry
    vent        6.000    -3.000     49.40   49.40
    vent        5.000     2.500     45.00   45.00
    """)

  expect first_flooded_row(outcome) == "45"
  expect has_line(outcome, "45 1.0783 1.0783 -0.04 |flooded")
}

test "the report says if she's dry, floods at rest or sinks, and a capsized ship has her angles"
    with scenarios {
  (cargo, place, floods, angles) = each(
    ("717.5 3", "8.000 0.500", "dry dry", "dry dry"),
    ("717.5 3", "2.500 0.000", "at rest at rest", "0.00 0.00"),
    ("717.5 3 1", "3.500 -5.000", "at rest at rest", "11.31 11.31"),
    ("717.5 25", "3.500 -5.000", "11.31 11.31", "11.31 11.31"),
    ("2000 3", "3.500 -5.000", "sinks sinks", "sinks sinks"),
  )

  outcome =
    run_on("ship barge\ncargo sand {cargo}\ntank ballast 0\nopening door {place}\nlimit gm >= 1")
  expect has_line(outcome, "Floods at degrees {floods}")
    and has_line(outcome, "door {place} {angles}")
  expect outcome.stdout.contains("|flooded") == (floods is not "dry dry" | "sinks sinks")
}

test "a row is flooded from the earlier of the two methods' angles" with scenarios {
  // With one strip, the water always crosses the centreline at her upright draft.
  (lines, floods, first_row) = each(
    ("opening porthole 3.49 5", "39.08 28.72", "29"),
    ("opening vent 6 4\ncargo ore 1332.5 2", "23.80 26.57", "24"),
  )

  outcome =
    run_on("ship barge\ntank ballast 0\n{lines}\nlimit gm >= 1", "check plan --strips 1 --step 1")
  expect has_line(outcome, "Floods at degrees {floods}")
  expect first_flooded_row(outcome) == first_row
}

test "the coaster's vent floods her before the levers that she passed on" with scenarios {
  text = """
    ship coaster
    cargo grain-aft 620 2.9
    cargo grain-fore 540 3.0
    cargo timber 90 6.4 0.4
    tank fore-peak 0
    tank ballast-port 0.35
    tank ballast-starboard 0.35
    tank fuel-port 2.6
    tank fuel-starboard 2.4
    tank fresh-water 1.5
    opening hatch 6.1 3.5
    opening vent 6.3 -4.5
    limit gm >= 0.15
    limit flooding-angle >= 25
    limit gz 29 >= 0.2
    limit gz 30 >= 0.2
    limit max-gz >= 0.25
    limit area 0 40 >= 0.09
    limit area 30 40 >= 0.03
    """

  outcome = run_on(text, "check plan --step 10")
  expect outcome.exit_code == 1
  expect has_line(outcome, "Floods at degrees 29.42 29.42")
  expect has_line(outcome, "gm >= 0.1500 1.1267 met 1.1309 met")
  expect has_line(outcome, "flooding-angle >= 25.0000 29.4175 met 29.4179 met")
  expect has_line(outcome, "gz 29 >= 0.2000 0.5168 met 0.5169 met")
  expect has_line(outcome, "gz 30 >= 0.2000 none MISSED none MISSED")
  expect has_line(outcome, "max-gz >= 0.2500 0.5179 met 0.5179 met")
  expect has_line(outcome, "area 0 40 >= 0.0900 0.1456 met 0.1457 met")
  expect has_line(outcome, "area 30 40 >= 0.0300 none MISSED none MISSED")
}

test "an opening that touches at exactly 45 degrees has flooded her by then" with scenarios {
  text = """
    ship barge
    cargo sand 717.5 3
    tank ballast 0
    limit flooding-angle >= 45
    opening hatch 5 2.5
    opening mast 25 0
    limit gz 44 >= 0.2
    limit gz 45 >= 0.2
    limit area 45 50 >= 0
    """

  outcome = run_on(text, "check plan --step 15")
  expect outcome.exit_code == 1
  expect has_line(outcome, "Floods at degrees 45.00 45.00")
  expect has_line(outcome, "flooding-angle >= 45.0000 44.9999 MISSED 44.9999 MISSED")
  expect has_line(outcome, "gz 44 >= 0.2000 1.0947 met 1.0947 met")
  expect has_line(outcome, "gz 45 >= 0.2000 none MISSED none MISSED")
  expect has_line(outcome, "area 45 50 >= 0.0000 none MISSED none MISSED")
}

test "an area that runs past the flooding angle stops there" with scenarios {
  text = """
    ship barge
    cargo boxes 717.5 5
    tank ballast 0
    opening vent 6 3
    limit flooding-angle >= 40
    limit area 0 30 >= 0.055
    limit area 0 60 >= 0.01
    """

  outcome = run_on(text, "check plan --step 20")
  expect outcome.exit_code == 0
  expect has_line(outcome, "Floods at degrees 49.40 49.40")
  expect has_line(outcome, "flooding-angle >= 40.0000 49.3987 met 49.3987 met")
  expect has_line(outcome, "area 0 30 >= 0.0550 0.0780 met 0.0780 met")
  expect has_line(outcome, "area 0 60 >= 0.0100 0.1002 met 0.1001 met")
}

test "a ship that floods at rest meets no limit" with scenarios {
  text = """
    ship barge
    cargo sand 717.5 3 1
    tank ballast 0
    opening door 3.5 -5
    limit draft <= 3
    limit flooding-angle >= 5
    """

  outcome = run_on(text, "check plan --step 20")
  expect outcome.exit_code == 1
  expect has_line(outcome, "Floods at degrees at rest at rest")
  expect has_line(outcome, "draft <= 3.0000 none MISSED none MISSED")
  expect has_line(outcome, "flooding-angle >= 5.0000 none MISSED none MISSED")
}

test "dry openings are taken as 80 degrees, and spare the lever there" with scenarios {
  text = """
    ship barge
    cargo sand 717.5 3
    tank ballast 0
    opening mast 8 0.5
    limit flooding-angle >= 79.9
    limit gz 80 >= -1
    """

  outcome = run_on(text, "check plan --step 40")
  expect outcome.exit_code == 0
  expect has_line(outcome, "Floods at degrees dry dry")
  expect has_line(outcome, "flooding-angle >= 79.9000 79.9999 met 79.9999 met")
  expect has_line(outcome, "gz 80 >= -1.0000 0.0159 met 0.0158 met")
}

test "I'm told when the methods' flooding angles split the verdict" with scenarios {
  text = """
    ship barge
    tank ballast 0
    opening porthole 3.5 5
    limit flooding-angle >= 39.17
    """

  outcome = run_on(text, "check plan --step 40 --strips 10")
  expect outcome.exit_code == 3
  expect has_line(outcome, "Floods at degrees 39.24 39.09")
  expect has_line(
    outcome,
    "flooding-angle >= 39.1700 39.2373 met 39.0938 MISSED the methods disagree",
  )
}
