// Reads and writes a loading plan, which has one statement on each line. README.md describes them.
part cargo_line

import unicode
import ./curve { Degrees, last_angle }
import ./limits { Figure, Limit, Measure }
import ./loading { Cargo, CargoTonnes, Height, Offset, Tonnes }
import ./openings { Opening }
import ./percentages { Percentage, Thousandths }
import ./ships { Metres, Ship, Tank }
import ./tanks { Sounding }

pub data Plan {
  ship: Ship,
  cargo: List<Cargo> = [],
  soundings: List<Sounding> = [],
  openings: List<Opening> = [],
  limits: List<Limit> = [],
}

pub fn Plan.lines(self) -> Text {
  var text = "ship {@ship.name}\n"
  for cargo in @cargo {
    text.add("cargo {cargo.name} {cargo.tonnes} {cargo.height} {cargo.offset}\n")
  }

  for sounding in @soundings { text.add("tank {sounding.tank.name} {sounding.metres}\n") }
  for opening in @openings {
    text.add("opening {opening.name} {opening.height} {opening.offset}\n")
  }

  for limit in @limits { text.add("limit {limit.words()}\n") }
  text
}

pub data Mistake { message: Text }

pub fn parse(text: Str) -> Plan {
  // One sounding outside its table is enough to refuse the whole plan.
  claim if succeeds { Sounding.new never failed }

  // No free surface hides in a tank that's left out, and no plan passes for want of a limit.
  claim if succeeds {
    every tank in result.ship.tanks() {
      any sounding in result.soundings { sounding.tank.name == tank.name }
    }
  }

  claim if succeeds { not result.limits.is_empty() }

  // Nor does one meet a limit on flooding for want of an opening.
  claim if succeeds and result.openings.is_empty() {
    every limit in result.limits { limit.measure is not :flooding_angle }
  }

  plan = parse_lines(text)
  plan.check_is_complete()
  plan
}

fn parse_lines(text: Str) -> Plan {
  var so_far: Plan? = none
  for index, line in text.trim_prefix("\u{feff}").lines() {
    (statement, comment) = line.cut('#')
    if comment is some(remark) and could_hide_a_line(remark) {
      fail at_line(
        index,
        expected("the comment to end with LF or CR LF, and not another line break"),
      )
    }

    words = statement.words().list()
    if words.is_empty() { continue }
    if edit so_far is some(plan) {
      plan.add(words) catch Mistake(e) { fail at_line(index, e) }
    } else {
      so_far = Plan { ship: parse_ship(words) catch e { fail at_line(index, e) } }
    }
  }

  so_far else fail Mistake { message: "the plan is empty" }
}

fn Plan.check_is_complete(self) {
  // A tank that was forgotten could hide a free surface, so it isn't taken to be empty.
  if @ship.tanks().first_where(tank => not @has_sounding(tank.name)) is some(tank) {
    fail Mistake { message: "there's no sounding for {tank.name}; write 0 if it's empty" }
  }

  if @limits.is_empty() {
    fail Mistake { message: "there's no limit to judge the load by" }
  }

  if @openings.is_empty() and @limits.any(limit => limit.measure is :flooding_angle) {
    fail Mistake { message: "there's a limit on flooding-angle, but no opening to flood by" }
  }
}

// Some editors start a new line at each of these and some don't, so there's no telling whether what
// follows one was meant as a statement.
fn could_hide_a_line(comment: Str) -> Bool {
  ["\r", "\u{b}", "\u{c}", "\u{85}", "\u{2028}", "\u{2029}"].any(line_break => {
    comment.cut_text(line_break).1 is some(after) and not after.is_blank()
  })
}

fn at_line(index: Size, mistake: Mistake) -> Mistake {
  Mistake { message: "line {index + 1}: {mistake.message}" }
}

fn expected(what: Str) -> Mistake { Mistake { message: "expected {what}" } }

fn parse_ship(words: [Str]) -> Ship {
  if words is ["ship", name] and Ship.from_name(name) is some(ship) { return ship }
  choices = Ship.all.map(ship => "`ship {ship.name}`").join(" or ")
  fail expected("the plan to begin with {choices}")
}

fn Plan.has_sounding(self, tank: Str) -> Bool {
  @soundings.any(sounding => sounding.tank.name == tank)
}

fn Plan.add(edit self, words: [Str]) {
  match words {
    ["cargo", ..] => @cargo.push(parse_cargo(words[1..]))
    ["tank", name, amount] => @add_sounding(name, amount)
    ["tank", _, _, "%"] => fail expected("the `%` straight after the number")
    ["tank", ..] => fail expected("`tank NAME SOUNDING`")
    ["opening", ..] => @openings.push(parse_opening(@ship, words[1..]))
    ["limit", ..] => @limits.push(parse_limit(words[1..]))
    else => fail expected("`cargo`, `tank`, `opening` or `limit`")
  }
}

// A number with too many places is refused, since rounding it could decide a verdict.
fn number<D: Decimal>(word: Str) -> D { D.read(word) else fail not_a_number<D>(word) }

fn not_a_number<D: Decimal>(word: Str) -> Mistake {
  expected("a number with at most {D.places} decimal places, not `{word}`")
}

fn Plan.add_sounding(edit self, name: Str, amount: Str) {
  aboard = @ship.tanks()
  tank = aboard.first_where(known => known.name == name) else {
    names = aboard.map(known => known.name).join(", ")
    fail expected("one of the {@ship.name}'s tanks: {names}")
  }

  if @has_sounding(name) { fail Mistake { message: "{name} already has a sounding" } }
  @soundings.push(parse_sounding(@ship, tank, amount))
}

// A plan keeps only the sounding that a percentage stands for, so nothing later can tell the two
// apart.
fn parse_sounding(ship: Ship, tank: Tank, amount: Str) -> Sounding {
  digits = amount.strip_suffix("%") else return Sounding(tank, number<Metres>(amount))
  percentages.sounding_for(ship, tank, parse_percentage(digits))
}

fn parse_percentage(digits: Str) -> Percentage {
  if Thousandths.read(digits) is some(given) and Percentage.of(given) is some(percentage) {
    return percentage
  }

  fail expected(
    "a percentage, which runs from 0 to 100 with at most 3 decimal places, not `{digits}%`"
  )
}

fn parse_opening(ship: Ship, words: [Str]) -> Opening {
  if words.first() is some(first) { check_characters(first) }
  [name, height, offset] =
    words else fail expected("`opening NAME HEIGHT OFFSET`, where the name is one word")
  up = Height.of(number<Metres>(height)) else fail expected("a height from 0 to 25 m")
  (across, most) = (number<Metres>(offset), ship.half_breadth)
  if not (-most <= across <= most) {
    fail expected("an offset from {-most} to {most} m, within the {ship.name}'s breadth")
  }

  Opening { name, height: up, offset: across }
}

fn parse_limit(words: [Str]) -> Limit {
  if words.size < 3 { fail expected("a limit such as `limit gm >= 0.15`") }
  measure = parse_measure(words[..words.size - 2])
  if words[words.size - 2] != measure.sign() {
    fail expected("`{measure.sign()}` after `{measure.words()}`")
  }

  bound = number<Figure>(words[words.size - 1])
  if measure is :peak_angle | :vanishing_angle | :flooding_angle and bound >= Figure(last_angle) {
    fail expected("an angle below {last_angle} degrees, where the curve ends")
  }

  Limit { measure, bound }
}

fn parse_measure(words: [Str]) -> Measure {
  match words {
    ["draft"] => :draft
    ["list"] => :list
    ["gm"] => :gm
    ["gz", angle] => :gz(parse_degrees(angle))
    ["max-gz"] => :max_gz
    ["peak-angle"] => :peak_angle
    ["vanishing-angle"] => :vanishing_angle
    ["flooding-angle"] => :flooding_angle
    ["area", first, last] => {
      (from, to) = (parse_degrees(first), parse_degrees(last))
      if from >= to {
        fail expected("an area from a smaller angle to a larger one")
      }

      :area(from, to)
    }
    else => fail expected(
      "draft, list, gm, gz ANGLE, max-gz, peak-angle, vanishing-angle, flooding-angle or area FROM TO"
    )
  }
}

fn parse_degrees(word: Str) -> Degrees {
  if word.to_int() is some(whole) and Degrees.of(whole) is some(degrees) { return degrees }
  fail expected("whole degrees from 0 to {last_angle}, not `{word}`")
}
