// `smallest` and `refusal` are from plan.tests.
import unicode

// Lists the characters that Unicode's own tables give a property.
fn characters_with(property: Str) -> List<Char> {
  ranges = unicode.property_ranges(property) else panic("no such property")
  var found = List<Char>()
  for ends in ranges.chunks(2) {
    for code in ends[0]..=ends[1] { found.push(Char.of(u32(code)) else panic("no character")) }
  }

  found
}

const white_space = characters_with("White_Space")
const unseen = white_space + characters_with("Control")

fn is_refused_or_holds(line: Str, meant: Cargo) -> Bool {
  text = "{smallest}{line}"
  refusal(text).starts_with("line ") or parse(text).cargo == [meant]
}

fn bad_height(millimetres: Int) -> Text {
  advice = if millimetres >= 100_000 { "; write thousands with no space" } else { "" }
  "line 4: expected a height from 0 to 25 m; a cargo's name is one word{advice}"
}

fn unseen_in_name(code: Str) -> Text {
  "line 4: a name can't hold white space or a control character, and this has U+{code}"
}

test "whichever white space parts a cargo's words, it's read as I wrote it or refused" (
  tonnes: CargoTonnes,
  height: Height,
  offset: Offset?,
) {
  meant = Cargo { name: "ore", tonnes, height, offset: offset else 0 }
  var words: List<Text> = ["cargo", "ore", "{tonnes}", "{height}"]
  if offset is some(across) { words.push("{across}") }
  expect parse("{smallest}{words.join(" ")}").cargo == [meant]

  for gap in 1..words.size {
    (before, after) = (words[..gap].join(" "), words[gap..].join(" "))
    for space in white_space {
      for between in ["{space}", " {space}", "{space} "] {
        expect is_refused_or_holds("{before}{between}{after}", meant)
      }
    }
  }
}

test "a name with anything that I can't see is refused by the first one's code" {
  (statement, name) = (each("cargo", "opening"), each("?ore", "blé?\u{2003}aft", "ore?"))

  // A space that was meant to part the words leaves the line a word short.
  numbers = each("6 3", "3")
  for character in unseen {
    if character is ' ' | '\t' | '\n' | '\u{c}' | '\r' { continue }  // These do part the words.
    line = "{statement} {name.replace("?", "{character}")} {numbers}"
    expect refusal("{smallest}{line}") == unseen_in_name(Int(character).hex(4).upper_ascii())
  }
}

test "a name may hold anything but white space and controls, and a comment may hold those too" (
  character: Char,
) {
  if unseen.has(character) or character == '#' { return }
  name = "blé{character}"
  read_back = parse("{smallest}cargo {name} 5 3 # 5\u{a0}t\u{7}\nopening {name} 6 3")
  expect read_back.cargo[0].name == name and read_back.openings[0].name == name
}

test "a cargo whose name is left out is refused, however its weight is written" (
  tonnes: CargoTonnes,
  height: Height,
  offset: Height,  // one that could pass for a height
) {
  short = tonnes.text().without_trailing_zeros()
  for weight in [tonnes.text(), short, "+{short}", "00{short}", "{tonnes.units}e-3"] {
    expect parse("{smallest}cargo ore {weight} {height} {offset}").cargo[0].tonnes == tonnes
    expect refusal("{smallest}cargo {weight} {height} {offset}").starts_with("line 4: ")
  }
}

test "a cargo's name may have digits in it, and an opening's may be a number" {
  name = each("hold-1", "20ft-boxes", "1-2", "e3", "NaN", "inf")
  read_back = parse("{smallest}cargo {name} 330 7\nopening 330 7 0")
  expect read_back.cargo == [Cargo { name, tonnes: 330, height: 7 }]
  expect read_back.openings == [Opening { name: "330", height: 7, offset: 0 }]
}

test "a height is read exactly if it's from 0 to 25 m, and is refused otherwise" (
  beyond: Int,
  is_from_top: Bool,
  has_offset: Bool,
) {
  millimetres = beyond % 1_000_000_000 + if is_from_top { 25_000 } else { 0 }
  text = "{smallest}cargo ore 5 {Metres.units(millimetres)} {if has_offset { "-1" } else { "" }}"
  if 0 <= millimetres <= 25_000 {
    expect parse(text).cargo[0].height.units == millimetres
  } else {
    expect refusal(text) == bad_height(millimetres)
  }
}

type OverTwentyFiveTonnes = Int where 25_000 < it <= 3_000_000  // in kilograms

test "a number after a cargo's name never takes the place of more than 25 t" (
  hold: u8,
  kilograms: OverTwentyFiveTonnes,
  metres: u8,
) {
  expect refusal("{smallest}cargo hold {hold} {Tonnes.units(kilograms)} {metres}")
    == bad_height(kilograms)
}

type Thousands = Int where 1 <= it <= 9_999  // so some weights have three groups of digits

test "a weight in groups of three digits is read in full or refused, whatever parts them" (
  thousands: Thousands,
  kilograms: u16,
  height: Height,
  offset: Offset?,
) {
  // The last group is under 66 t, so that it could often pass for a height.
  tonnes = Tonnes.units(thousands * 1_000_000 + kilograms)
  meant = Cargo { name: "ore", tonnes, height, offset: offset else 0 }
  place = if offset is some(across) { "{height} {across}" } else { "{height}" }
  for written in [tonnes.text(), tonnes.text().without_trailing_zeros()] {
    expect parse("{smallest}cargo ore {written} {place}").cargo == [meant]
    for space in white_space {
      grouped = written.with_commas().replace(",", "{space}")
      expect is_refused_or_holds("cargo ore {grouped} {place}", meant)
    }
  }
}

test "only a cargo's height is refused for beginning with three digits" {
  padded = parse("{smallest}cargo ore 005 03.500 001\nopening vent 006 003")
  expect padded == parse("{smallest}cargo ore 5 3.5 1\nopening vent 6 3")
}
