// Runs both methods across many invented loads, and reports where they differ.
import unicode
import ./curve { Curve, Degrees, last_angle }
import ./gaps
import ./invented
import ./layout { fixed, labelled, millimetres }
import ./limits { Verdict }
import ./older { StripCount }
import ./plan { Plan }
import ./report { Step }
import ./study { Study }

// The gaps at one angle of heel, over all the loads.
data AngleGaps { total: F64 = 0.0, widest: F64 = 0.0, widest_load: Int = 1, parted: Size = 0 }

// The gap between one load's two flooding angles.
data FloodingGap { degrees: F64, load: Int }

// A load that one method passes and the other fails, with the limits that they differ on.
data Dispute { load: Int, verdict: Verdict, limits: List<Text> }

pub type Sweep {
  angles: List<AngleGaps> = List.filled(last_angle + 1, AngleGaps {}),
  compared: Int = 0,  // the loads that float by both methods, and so have two curves
  widest_flooding_gap: FloodingGap? = none,  // among those loads, if the plan has openings
  passed: Int = 0,
  failed: Int = 0,
  disputes: List<Dispute> = [],
}
  claim @angles.size == last_angle + 1

spec fn Sweep.has_parted(self) -> Bool {
  any here in @angles { here.parted > 0 }
}

// Says that the two levers are more than 2 mm apart at some whole degree.
spec fn curves_part(found: Study) -> Bool {
  found.by_clipping.curve is some(clipped)
    and found.by_strips.curve is some(stripped)
    and any angle in 0..last_angle + 1 { part_at(clipped, stripped, angle) }
}

spec fn part_at(clipped: Curve, stripped: Curve, angle: Degrees) -> Bool {
  not ((stripped.lever(angle) - clipped.lever(angle)).abs() <= 0.002)
}

// Says that this load of the series was worked out, with the plan's limits.
spec fn was_studied(given: Plan, seed: Int, load: Int, strips: StripCount) -> Bool {
  any study_load(from, series, number, count) returned found {
    identical(from, given)
      and series == seed
      and number == load
      and count == strips
      and study.has_fair_verdict(found, given.limits)
  }
}

pub spec fn Sweep.disputes_load(self, load: Int, verdict: Verdict) -> Bool {
  any dispute in @disputes { dispute.load == load and dispute.verdict == verdict }
}

pub fn run(given: Plan, loads: Size, seed: Int, strips: StripCount) -> Sweep {
  claim if succeeds {
    result.passed + result.failed + result.disputes.size == loads
  }

  claim if succeeds {
    every load in 1..loads + 1 { was_studied(given, seed, load, strips) }
  }

  // **If the methods disagree, I'm told** on which load, and which of them passed it.
  claim if succeeds {
    every study_load(_, _, load, _) returned found {
      if found.is_split() { result.disputes_load(load, found.verdict()) }
    }
  }

  claim if succeeds {
    result.methods_agree()
      == every study.run returned found { not found.is_split() and not curves_part(found) }
  }

  var sweep = Sweep {}
  for done in 0..loads {
    number = done + 1
    found = study_load(given, seed, number, strips)
    sweep.add_verdict(number, found)
    sweep.add_gaps(number, found)
  }

  sweep
}

fn study_load(given: Plan, seed: Int, number: Int, strips: StripCount) -> Study {
  claim if succeeds { study.has_fair_verdict(result, given.limits) }

  // It's the load that `invent` prints for this number, so a dispute can be checked by itself.
  claim if succeeds {
    any study.run(made, count) returned found {
      count == strips
        and identical(found, result)
        and any invented.load(from, series, asked) returned load {
          identical(from, given) and series == seed and asked == number and identical(load, made)
        }
    }
  }

  study.run(invented.load(given, seed, number), strips)
}

fn Sweep.add_verdict(edit self, load: Int, found: Study) {
  // A split verdict is never counted as a pass or a fail, but is kept with its load's number.
  claim if found.verdict() is :only_clipping_passes | :only_strips_pass {
    @passed == old @passed
      and @failed == old @failed
      and @disputes.last() is some(last)
      and last.load == load
  }

  verdict = found.verdict()
  match verdict {
    :pass => @passed += 1
    :miss => @failed += 1
    :only_clipping_passes | :only_strips_pass => {
      // One method met every limit, so they differ on each one that's missed.
      missed = (found.by_clipping.findings + found.by_strips.findings).filter(f => not f.is_met)
      @disputes.push(Dispute { load, verdict, limits: missed.map(f => f.limit.words()) })
    }
  }
}

fn Sweep.add_gaps(edit self, load: Int, found: Study) {
  claim @has_parted() == ((old self).has_parted() or curves_part(found))

  (some(clipped), some(stripped)) = (found.by_clipping.curve, found.by_strips.curve) else return
  @compared += 1
  for angle, size in gaps.sizes(clipped, stripped) {
    edit here = @angles[angle]
    here.total += size
    if gaps.is_parted(size) { here.parted += 1 }
    if size > here.widest {
      here.widest = size
      here.widest_load = load
    }
  }

  if found.openings.is_empty() { return }
  degrees = (stripped.flooding_angle() - clipped.flooding_angle()).abs()
  if @widest_flooding_gap is some(widest) and degrees <= widest.degrees { return }
  @widest_flooding_gap = FloodingGap { degrees, load }
}

pub fn Sweep.methods_agree(self) -> Bool {
  claim result == (@disputes.is_empty() and not @has_parted())

  @disputes.is_empty() and @angles.all(here => here.parted == 0)
}

// Says that a report names each disputed load, and says which method passed it.
pub spec fn Sweep.is_told_in(self, text: [u8]) -> Bool {
  every dispute in @disputes { text.contains(dispute.lines()) }
}

fn Dispute.lines(self) -> Text {
  claim result.starts_with("Load {@load}, on ")
  claim result.ends_with("  {report.conclusion(@verdict)}\n")

  "Load {@load}, on {@limits.join(" and ")}:\n  {report.conclusion(@verdict)}\n"
}

pub fn Sweep.write(self, heading: Str, step: Step) -> Text {
  claim result.starts_with(layout.notice)
  claim @is_told_in(result)

  layout.page(["{heading}\n", @gap_table(step), @verdicts()])
}

fn Sweep.gap_table(self, step: Step) -> Text {
  if @compared == 0 {
    return "No load floats by both methods, so there are no curves to compare.\n"
  }

  var rows: List<List<Text>> = [["Heel", "Mean mm", "Widest mm", "In load", "Loads that part"]]
  for angle, here in @angles {
    if angle % step != 0 and here.parted == 0 { continue }
    mean = millimetres(here.total / F64(@compared))
    rows.push(["{angle}", mean, millimetres(here.widest), "{here.widest_load}", "{here.parted}"])
  }

  lined_up = unicode.format_table(rows, List.filled(5, unicode.Align.right))
  afloat = @compared.with_noun("load", "loads")
  agreement = report.agreement(@angles.map(here => here.widest))
  flooding = @widest_flooding_gap.map(gap => gap.line()) else ""
  "The gap between the righting levers, over {afloat} afloat:\n{lined_up}{agreement}\n{flooding}"
}

fn FloodingGap.line(self) -> Text {
  "The flooding angles differ by up to {fixed(@degrees, 3)} degrees, in load {@load}.\n"
}

fn Sweep.verdicts(self) -> Text {
  claim @is_told_in(result)

  var text = labelled([
    ["Both methods pass", "{@passed}"],
    ["Both methods fail", "{@failed}"],
    ["The methods disagree", "{@disputes.size}"],
  ])

  for dispute in @disputes { text.add(dispute.lines()) }
  text
}
