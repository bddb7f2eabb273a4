// What all the reports share.
import unicode { Align }

pub const notice = "For study only. Don't use these results to load or operate a real ship."

// Puts the notice first, and a blank line between paragraphs. Each paragraph ends its own last
// line.
pub fn page(paragraphs: [Text]) -> Text {
  claim result.starts_with(notice)
  claim if paragraphs.last() is some(last) { result.ends_with("\n{last}") }

  var text = "{notice}\n"
  for paragraph in paragraphs { text.add("\n{paragraph}") }
  text
}

// Rounds to the nearest, for reading. A figure that's judged is rounded by limits.stet instead.
pub fn fixed(value: F64, places: Int) -> Text {
  require 0 <= places <= 15

  value.round_to(places).to_fixed(places)
}

pub fn millimetres(metres: F64) -> Text { fixed(metres * 1000.0, 2) }

// Lines up a table whose rows each have a label, and then figures.
pub fn labelled(rows: [List<Text>]) -> Text {
  unicode.format_table(rows, [Align.left] + List.filled(rows[0].size - 1, Align.right))
}
