// Reads `cargo NAME TONNES HEIGHT OFFSET`, so that **a slip doesn't lose weight.**
//
// The offset may be left out. So a line with a word too many or too few can still look good, with
// some other number where the weight should be. Each guard here refuses one such slip:
//
//   The slip                   As in                      Is refused by
//   a pasted space             cargo ore<U+00A0>330 7 0   check_characters
//   no name                    cargo 330 7 0              check_is_not_a_weight
//   a space in the name        cargo hold 1 80 3          the 25 m in read_height
//   a space in the thousands   cargo grain 1 000 3        could_be_thousands
//
// Any other slip that leaves a good line isn't caught, such as `cargo hold 1 20 3`.
part of plan

fn parse_cargo(words: [Str]) -> Cargo {
  // This comes before the words are counted, since a pasted space can leave a line a word short.
  if words.first() is some(first) { check_characters(first) }
  if words.size is not 3 | 4 {
    fail expected("`cargo NAME TONNES HEIGHT`, and perhaps an OFFSET")
  }

  (name, tonnes, height, offset) = (words[0], words[1], words[2], words.get(3) else "0")
  check_is_not_a_weight(name)
  Cargo {
    name,
    tonnes: CargoTonnes.of(number<Tonnes>(tonnes)) else fail expected("a weight of 0 or more"),
    height: parse_cargo_height(height),
    offset: Offset.of(number<Metres>(offset)) else fail expected("an offset from -100 to 100 m"),
  }
}

// A space that doesn't part the words would take the number after it into the name. An opening's
// name keeps to this too.
fn check_characters(name: Str) {
  for character in name.chars {
    if character.is_space() or unicode.category(character) == :control {
      code = Int(character).hex(4).upper_ascii()
      fail Mistake {
        message: "a name can't hold white space or a control character, and this has U+{code}",
      }
    }
  }
}

fn check_is_not_a_weight(name: Str) {
  if Tonnes.read(name) is not none {
    fail Mistake { message: "a name can't be a number; write the cargo's name before `{name}`" }
  }
}

fn parse_cargo_height(word: Str) -> Height {
  match (read_height(word), could_be_thousands(word)) {
    (:good(height), false) => height
    (:bad(mistake), false) => fail mistake
    (:good(_), true) => fail with_thousands_advice("a height can't begin with three digits")
    (:bad(mistake), true) => fail with_thousands_advice(mistake.message)
  }
}

type HeightWord = good(Height) | bad(Mistake)

// A space in the name moves the weight into the height's place. A Height stops at 25 m so that
// most weights are refused there.
fn read_height(word: Str) -> HeightWord {
  metres = Metres.read(word) else return :bad(not_a_number<Metres>(word))
  if Height.of(metres) is some(height) { return :good(height) }
  :bad(expected("a height from 0 to 25 m; a cargo's name is one word"))
}

fn could_be_thousands(word: Str) -> Bool {
  word.size >= 3 and word.bytes[..3].all(byte => byte.is_digit())
}

fn with_thousands_advice(reason: Str) -> Mistake {
  Mistake { message: "{reason}; write thousands with no space" }
}
