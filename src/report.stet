// Writes the report on one load.
import unicode
import ./curve { Curve, last_angle }
import ./gaps
import ./layout { fixed, labelled, millimetres }
import ./limits { Finding, Verdict }
import ./loading { Item, Loading }
import ./study { Outcome, Study }

// The degrees from one row of the curve to the next.
pub type Step = Int where 1 <= it <= last_angle

// Says that a report's last line gives this verdict. The words are repeated here, so that a slip in
// `conclusion` can't change the claims too.
pub spec fn ends_in(text: [u8], verdict: Verdict) -> Bool {
  match verdict {
    :pass => text.ends_with("\nPASS: every limit is met, by both methods.\n")
    :miss => text.ends_with("\nFAIL: both methods find a limit that isn't met.\n")
    :only_clipping_passes => text.ends_with(
      "\nNO PASS: THE METHODS DISAGREE. Clipping passes this load, and strips fail it.\n"
    )
    :only_strips_pass => text.ends_with(
      "\nNO PASS: THE METHODS DISAGREE. Strips pass this load, and clipping fails it.\n"
    )
  }
}

pub fn write(found: Study, step: Step) -> Text {
  claim result.starts_with(layout.notice)
  claim ends_in(result, found.verdict())

  ship = found.loading.ship
  var paragraphs: List<Text> = [
    "The {ship.name} is {ship.description}, in sea water and held on an even keel.\n",
    weights(found.loading),
    upright(found),
  ]

  if not found.openings.is_empty() { paragraphs.push(opening_angles(found)) }
  paragraphs.push(righting_curve(found, step))
  paragraphs.push(findings(found))
  paragraphs.push("{conclusion(found.verdict())}\n")
  layout.page(paragraphs)
}

pub table conclusion(verdict: Verdict) -> Str {
  :pass                 => "PASS: every limit is met, by both methods."
  :miss                 => "FAIL: both methods find a limit that isn't met."
  :only_clipping_passes => "NO PASS: THE METHODS DISAGREE. Clipping passes this load, and strips fail it."
  :only_strips_pass     => "NO PASS: THE METHODS DISAGREE. Strips pass this load, and clipping fails it."
}

fn weights(loaded: Loading) -> Text {
  var rows: List<List<Text>> = [["Weight", "Tonnes", "Height m", "Offset m", "Free surface t m"]]
  for item in loaded.items { rows.push(weight_row(item)) }
  total = loaded.total()
  rows.push(weight_row(total))
  correction = fixed(total.free_surface_correction(), 4)
  corrected = fixed(loaded.weight().gravity.z, 4)
  "{labelled(rows)}Free surfaces raise the centre of gravity by {correction} m, to {corrected} m.\n"
}

fn weight_row(item: Item) -> List<Text> {
  figures = [item.tonnes, item.centre.z, item.centre.y, item.free_surface_moment]
  [item.name] + figures.map(figure => fixed(figure, 3))
}

// Returns a cell for each method.
fn by_each(found: Study, cell: fn(Curve) -> Text) -> List<Text> {
  [found.by_clipping.curve.map(cell) else "sinks", found.by_strips.curve.map(cell) else "sinks"]
}

fn upright(found: Study) -> Text {
  var rows: List<List<Text>> = [
    ["", "Clipping", "Strips"],
    ["Upright draft m"] + by_each(found, righting => fixed(righting.draft, 4)),
    ["GM m"] + by_each(found, righting => fixed(righting.gm, 4)),
    ["Rests at degrees"] + by_each(found, resting_angle),
  ]

  if not found.openings.is_empty() {
    rows.push(["Floods at degrees"] + by_each(found, flooding_angle))
  }

  labelled(rows)
}

fn resting_angle(righting: Curve) -> Text {
  righting.landmarks.map(landmarks => fixed(landmarks.list, 2)) else "capsizes"
}

fn flooding_angle(righting: Curve) -> Text {
  if righting.floods_at_rest() { "at rest" } else { angle_or_dry(righting.flooding?.angle) }
}

fn angle_or_dry(angle: F64?) -> Text { angle.map(wet => fixed(wet, 2)) else "dry" }

fn opening_angles(found: Study) -> Text {
  var rows: List<List<Text>> = [["Opening", "Height m", "Offset m", "Clipping", "Strips"]]
  for index, opening in found.openings {
    angles = by_each(found, righting => angle_or_dry(righting.opening_angles[index]))
    rows.push([opening.name, "{opening.height}", "{opening.offset}"] + angles)
  }

  "The heel at which each opening reaches the water, in degrees:\n{labelled(rows)}"
}

fn righting_curve(found: Study, step: Step) -> Text {
  (some(clipped), some(stripped)) = (found.by_clipping.curve, found.by_strips.curve)
    else return "She sinks by one method or both, so there are no two curves to compare.\n"

  var longest = 0.1  // A curve that's all but flat should look it.
  for angle in 0..=last_angle { longest = max(longest, clipped.lever(angle).abs()) }

  var rows: List<List<Text>> = [["Heel", "Clipping", "Strips", "Gap mm", ""]]
  for angle in 0..=last_angle by step {
    is_flooded = clipped.is_flooded_at(F64(angle)) or stripped.is_flooded_at(F64(angle))
    rows.push([
      "{angle}",
      fixed(clipped.lever(angle), 4),
      fixed(stripped.lever(angle), 4),
      millimetres(gaps.gap(clipped, stripped, angle)),
      if is_flooded { "|flooded" } else { bar(clipped.lever(angle) / longest) },
    ])
  }

  // Moments that cancel can leave a trace of rounding, on either side.
  side = if found.loading.total().centre.y < -1e-6 { "port" } else { "starboard" }
  lined_up = unicode.format_table(rows, [:right, :right, :right, :right])
  compared = agreement(gaps.sizes(clipped, stripped))
  "Righting lever (GZ) in metres, heeling to {side}:\n{lined_up}{compared}\n"
}

// Draws a share from -1 to 1, with # for a lever that rights her and - for one that heels her more.
fn bar(share: F64) -> Text {
  mark = if share < 0.0 { "-" } else { "#" }
  "|{mark.repeat((share.abs() * 40.0).round().to_int_clamped(0, 40))}"
}

// Says where the curves part, given the size of their gap at each whole degree.
pub fn agreement(sizes: [F64]) -> Text {
  tolerance = millimetres(gaps.tolerance)
  if gaps.parted_angles(sizes) is some(angles) {
    "THE CURVES PART by more than {tolerance} mm at {angles} degrees."
  } else {
    "The curves agree within {tolerance} mm at every whole degree."
  }
}

fn findings(found: Study) -> Text {
  var rows: List<List<Text>> = [["Limit", "Clipping", "", "Strips", "", ""]]
  for index, clipped in found.by_clipping.findings {
    stripped = found.by_strips.findings[index]
    remark = if clipped.is_met == stripped.is_met { "" } else { "the methods disagree" }
    rows.push([clipped.limit.words()] + finding_cells(clipped) + finding_cells(stripped) + [remark])
  }

  lined_up = unicode.format_table(rows, [:left, :right, :left, :right])
  "{lined_up}These figures are rounded against the load, so one that's exactly on a limit misses it.\n"
}

fn finding_cells(finding: Finding) -> List<Text> {
  [
    finding.figure.map(figure => "{figure}") else "none",
    if finding.is_met { "met" } else { "MISSED" },
  ]
}
