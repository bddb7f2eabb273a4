import ./helpers { tank_lines_all_at }

const smallest = "ship barge\ntank ballast 0\nlimit gm >= 0.15\n"

fn refusal(text: Str) -> Text {
  _ = parse(text) catch e {
    return match e {
      Mistake(mistake) => mistake.message
      tanks.OutsideTable(outside) => "{outside.metres} is outside {outside.tank}"
      tanks.WrongAnswer(_) => panic("the real tables pass their checks")
    }
  }

  "accepted"
}

test "a plan is read, with its comments, blank lines and Windows line ends" {
  text =
    "\u{feff}# Monday\r\nship barge\r\n\r\n cargo sand\t656 3.5 # wet\r\ncargo crane 2.125 6 -1\r\n"
  expect parse("{text}tank ballast 1.25\nlimit gm >= 0.15") == Plan {
    ship: :barge,
    cargo: [
      Cargo { name: "sand", tonnes: 656, height: 3.5 },
      Cargo { name: "crane", tonnes: 2.125, height: 6, offset: -1 },
    ],
    soundings: [Sounding(Ship.barge.tanks()[0], 1.25)],
    limits: [Limit { measure: :gm, bound: 0.15 }],
  }
}

test "every kind of limit reads back exactly" (measure: Measure, units: i16) {
  if measure is :area(from, to) and from >= to { return }
  limit = Limit { measure, bound: Figure.units(units) }
  expect parse("{smallest}limit {limit.words()}\nopening vent 6 3").limits[1] == limit
}

test "a bad line is refused with its number" {
  (line, message) = each(
    ("ship barge", "expected `cargo`, `tank`, `opening` or `limit`"),
    ("cargo sand 5", "expected `cargo NAME TONNES HEIGHT`, and perhaps an OFFSET"),
    ("cargo -5 1 1", "a name can't be a number; write the cargo's name before `-5`"),
    ("cargo sand -5 1", "expected a weight of 0 or more"),
    ("cargo sand NaN 1", "expected a number with at most 3 decimal places, not `NaN`"),
    ("cargo sand 5 35", "expected a height from 0 to 25 m; a cargo's name is one word"),
    (
      "cargo sand 5 3500",
      "expected a height from 0 to 25 m; a cargo's name is one word; write thousands with no space",
    ),
    (
      "cargo sand 1 000,5 3",
      "expected a number with at most 3 decimal places, not `000,5`; write thousands with no space",
    ),
    ("cargo sand 1 000", "a height can't begin with three digits; write thousands with no space"),
    ("cargo sand 1 0003", "a height can't begin with three digits; write thousands with no space"),
    ("cargo sand 5 1 -101", "expected an offset from -100 to 100 m"),
    ("tank ballast", "expected `tank NAME SOUNDING`"),
    ("tank ballast 1", "ballast already has a sounding"),
    ("tank ballast 50%", "ballast already has a sounding"),
    ("tank ballast 50 %", "expected the `%` straight after the number"),
    ("cargo sand 50% 1", "expected a number with at most 3 decimal places, not `50%`"),
    ("tank fuel 1", "expected one of the barge's tanks: ballast"),
    ("opening vent 6", "expected `opening NAME HEIGHT OFFSET`, where the name is one word"),
    ("opening vent 1 6 3", "expected `opening NAME HEIGHT OFFSET`, where the name is one word"),
    ("opening vent 25.001 0", "expected a height from 0 to 25 m"),
    ("opening vent -0.001 0", "expected a height from 0 to 25 m"),
    (
      "opening vent 6 5.001",
      "expected an offset from -5.000 to 5.000 m, within the barge's breadth",
    ),
    ("opening vent 6 5.0004", "expected a number with at most 3 decimal places, not `5.0004`"),
    ("limit gm", "expected a limit such as `limit gm >= 0.15`"),
    ("limit gm <= 1", "expected `>=` after `gm`"),
    ("limit draft >= 1", "expected `<=` after `draft`"),
    ("limit gm >= 0.15001", "expected a number with at most 4 decimal places, not `0.15001`"),
    ("limit gz 81 >= 1", "expected whole degrees from 0 to 80, not `81`"),
    ("limit area 30 30 >= 1", "expected an area from a smaller angle to a larger one"),
    ("limit vanishing-angle >= 80", "expected an angle below 80 degrees, where the curve ends"),
    ("limit flooding-angle >= 80", "expected an angle below 80 degrees, where the curve ends"),
    ("limit flooding-angle <= 40", "expected `>=` after `flooding-angle`"),
  )

  expect refusal("{smallest}{line}") == "line 4: {message}"
}

test "openings keep their order and their signs, and a name may repeat" {
  expect parse("{smallest}opening vent 25 -5\nopening door 0 0\nopening vent 6.125 5").openings == [
    Opening { name: "vent", height: 25, offset: -5 },
    Opening { name: "door", height: 0, offset: 0 },
    Opening { name: "vent", height: 6.125, offset: 5 },
  ]
}

test "an opening may be as far out as the hull is, on either side, and no further" {
  (ship, sign) = (each(Ship.all), each("", "-"))
  widest = ship.sections().flat_map(section => section.outline.map(point => point.y)).max()
    else panic("a hull has corners")
  soundings = tank_lines_all_at(ship.tanks(), "0")
  start = "ship {ship.name}\nlimit gm >= 0\n{soundings}opening vent 6 {sign}"
  expect refusal("{start}{widest}") == "accepted"
  expect refusal("{start}{(widest + 0.001).to_fixed(3)}").contains("expected an offset from")
}

test "a sounding isn't rounded into its table" {
  expect refusal("ship barge\ntank ballast 2.0004")
    == "line 2: expected a number with at most 3 decimal places, not `2.0004`"
}

// A plan that ends with this tank's line, and has her other tanks empty.
fn with_only(ship: Ship, tank: Tank, amount: Str) -> Text {
  others = tank_lines_all_at(ship.tanks().filter(other => other != tank), "0")
  "ship {ship.name}\nlimit gm >= 0\n{others}tank {tank.name} {amount}"
}

test "each tank's sounding is accepted from 0 to its depth, and refused a millimetre outside" {
  ship = each(Ship.all)
  for tank in ship.tanks() {
    for metres in [Metres(0), tank.depth] {
      expect parse(with_only(ship, tank, "{metres}")).soundings.last() == Sounding(tank, metres)
    }

    for metres in [Metres.units(-1), tank.depth + 0.001] {
      expect refusal(with_only(ship, tank, "{metres}")) == "{metres} is outside {tank.name}"
    }
  }
}

fn with_ballast(amount: Str) -> Text { smallest.replace("ballast 0", "ballast {amount}") }

fn bad_percentage(word: Str) -> Text {
  "line 2: expected a percentage, which runs from 0 to 100 with at most 3 decimal places, not `{word}`"
}

test "a percentage is read exactly if it's from 0 to 100, and is refused otherwise" (
  beyond: i16,
  is_from_top: Bool,
) {
  units = Int(beyond) + if is_from_top { 100_000 } else { 0 }
  word = "{Thousandths.units(units)}%"
  if 0 <= units <= 100_000 {
    expect parse_percentage(word.trim_suffix("%")).units == units
  } else {
    expect refusal(with_ballast(word)) == bad_percentage(word)
  }
}

test "a plan with a percentage is the plan with its sounding" {
  (percentage, metres) = each(("0%", "0"), ("0.025%", "0.001"), ("50.024%", "1"), ("100%", "2"))
  expect parse(with_ballast(percentage)) == parse(with_ballast(metres))
}

test "every tank has a free surface, however little it's short of full or above empty" {
  ship = each(Ship.all)
  tank = each(ship.tanks())
  for percentage in ["0.001%", "99.999%"] {
    given = parse(with_only(ship, tank, percentage))
    expect loading.weigh(ship, [], given.soundings).total().free_surface_correction() > 0.0
  }
}

test "a percentage isn't rounded or guessed at" {
  word = each("100.001%", "-0.001%", "100.0004%", "33.3333%", "1e30%", "%", "50%%", "half%")
  expect refusal(with_ballast(word)) == bad_percentage(word)
}

test "a plan that leaves something out is refused" {
  expect refusal("# nothing") == "the plan is empty"
  expect refusal("tank ballast 0")
    == "line 1: expected the plan to begin with `ship barge` or `ship coaster`"
  expect refusal("ship barge\nlimit gm >= 0")
    == "there's no sounding for ballast; write 0 if it's empty"
  expect refusal("ship barge\ntank ballast 0") == "there's no limit to judge the load by"
  expect refusal("{smallest}limit flooding-angle >= 40\n# opening vent 6 3")
    == "there's a limit on flooding-angle, but no opening to flood by"
}

test "a damaged plan never causes a panic" (position: u16, damage: Text) {
  whole = "{smallest}cargo sand 656 3.5 -1\nopening vent 6 -3\nlimit area 0 30 >= 0.055\n"
  at = Int(position) % whole.size
  expect not refusal("{whole[..at]}{damage}{whole[at + 1..]}").is_empty()
}

test "a comment that ends in a lone carriage return doesn't swallow the next line" {
  expect refusal("{smallest}# on deck\rcargo mast 700 30\n")
    == "line 4: expected the comment to end with LF or CR LF, and not another line break"
}

test "whichever of Unicode's line breaks ends a line, the plan is read in full or refused" {
  lines = [
    "# Monday",
    "ship barge # the box",
    "cargo sand 656 3.5",
    "# on deck",
    "cargo crane 12 6 # to come",
    "limit gm >= 0.15 #",
    "limit list <= 2",
    "tank ballast 1 # slack",
  ]

  line_break = each("\r", "\u{b}", "\u{c}", "\u{85}", "\u{2028}", "\u{2029}")
  at = each(0..lines.size)
  text = "{lines[..at + 1].join("\n")}{line_break}{lines[at + 1..].join("\n")}"
  if refusal(text) == "accepted" { expect parse(text) == parse(lines.join("\n")) }

  // With nothing after it, a break hides nothing.
  if at == lines.size - 1 { expect refusal(text) == "accepted" }
}
