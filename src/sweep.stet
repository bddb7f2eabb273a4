// Runs both methods across many invented loads, and reports where they differ.
import unicode
import ./curve { last_angle }
import ./gaps
import ./invented
import ./layout { labelled, millimetres }
import ./limits { Verdict }
import ./older { StripCount }
import ./plan { Plan }
import ./report { Step }
import ./study { Study }

// The gaps at one angle of heel, over all the loads.
data AngleGaps { total: F64 = 0.0, widest: F64 = 0.0, widest_load: Int = 1, parted: Int = 0 }

// A load that one method passes and the other fails, with the limits that they differ on.
data Dispute { load: Int, verdict: Verdict, limits: List<Text> }

pub type Sweep {
  angles: List<AngleGaps> = List.filled(last_angle + 1, AngleGaps {}),
  compared: Int = 0,  // the loads that float by both methods, and so have two curves
  passed: Int = 0,
  failed: Int = 0,
  disputes: List<Dispute> = [],
}

pub fn run(given: Plan, loads: Size, seed: Int, strips: StripCount) -> Sweep {
  claim if succeeds {
    result.passed + result.failed + result.disputes.size == loads
  }

  var sweep = Sweep {}
  for done in 0..loads {
    number = done + 1
    found = study.run(invented.load(given, seed, number), strips)
    sweep.add_verdict(number, found)
    sweep.add_gaps(number, found)
  }

  sweep
}

fn Sweep.add_verdict(edit self, load: Int, found: Study) {
  // A split verdict is never counted as a pass or a fail, but is kept with its load's number.
  claim if found.verdict() is :only_clipping_passes | :only_strips_pass {
    @passed == old @passed
      and @failed == old @failed
      and @disputes.last() is some(last)
      and last.load == load
  }

  verdict = found.verdict()
  match verdict {
    :pass => @passed += 1
    :miss => @failed += 1
    :only_clipping_passes | :only_strips_pass => {
      // One method met every limit, so they differ on each one that's missed.
      missed = (found.by_clipping.findings + found.by_strips.findings).filter(f => not f.is_met)
      @disputes.push(Dispute { load, verdict, limits: missed.map(f => f.limit.words()) })
    }
  }
}

fn Sweep.add_gaps(edit self, load: Int, found: Study) {
  (some(clipped), some(stripped)) = (found.by_clipping.curve, found.by_strips.curve) else return
  @compared += 1
  for angle, size in gaps.sizes(clipped, stripped) {
    edit here = @angles[angle]
    here.total += size
    if gaps.is_parted(size) { here.parted += 1 }
    if size > here.widest {
      here.widest = size
      here.widest_load = load
    }
  }
}

pub fn Sweep.methods_agree(self) -> Bool {
  claim if result { @disputes.is_empty() }

  @disputes.is_empty() and @angles.all(here => here.parted == 0)
}

pub fn Sweep.write(self, heading: Str, step: Step) -> Text {
  layout.page(["{heading}\n", @gap_table(step), @verdicts()])
}

fn Sweep.gap_table(self, step: Step) -> Text {
  if @compared == 0 {
    return "No load floats by both methods, so there are no curves to compare.\n"
  }

  var rows: List<List<Text>> = [["Heel", "Mean mm", "Widest mm", "In load", "Loads that part"]]
  for angle, here in @angles {
    if angle % step != 0 and here.parted == 0 { continue }
    mean = millimetres(here.total / F64(@compared))
    rows.push(["{angle}", mean, millimetres(here.widest), "{here.widest_load}", "{here.parted}"])
  }

  lined_up = unicode.format_table(rows, List.filled(5, unicode.Align.right))
  afloat = @compared.with_noun("load", "loads")
  agreement = report.agreement(@angles.map(here => here.widest))
  "The gap between the righting levers, over {afloat} afloat:\n{lined_up}{agreement}\n"
}

fn Sweep.verdicts(self) -> Text {
  var text = labelled([
    ["Both methods pass", "{@passed}"],
    ["Both methods fail", "{@failed}"],
    ["The methods disagree", "{@disputes.size}"],
  ])

  for dispute in @disputes {
    text.add("Load {dispute.load}, on {dispute.limits.join(" and ")}:\n")
    text.add("  {report.conclusion(dispute.verdict)}\n")
  }

  text
}
