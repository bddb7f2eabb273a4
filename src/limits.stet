// Judges a righting curve against the mate's own limits, so that no rounding can help a load.
import ./curve { Curve, Degrees }

// Limits are read exactly, and are compared with figures of the same type.
pub type Figure = Decimal(4)

pub type Measure =
  | draft
  | list
  | gm
  | gz(Degrees)
  | max_gz
  | peak_angle
  | vanishing_angle
  | flooding_angle
  | area(Degrees, Degrees)

// More draft or list is worse, and more of anything else is better.
pub fn Measure.is_ceiling(self) -> Bool { self is :draft | :list }

// The measure as a plan spells it.
pub fn Measure.words(self) -> Text {
  match self {
    :draft => "draft"
    :list => "list"
    :gm => "gm"
    :gz(angle) => "gz {angle}"
    :max_gz => "max-gz"
    :peak_angle => "peak-angle"
    :vanishing_angle => "vanishing-angle"
    :flooding_angle => "flooding-angle"
    :area(from, to) => "area {from} {to}"
  }
}

pub fn Measure.sign(self) -> Str {
  if @is_ceiling() { "<=" } else { ">=" }
}

pub data Limit { measure: Measure, bound: Figure }

pub fn Limit.words(self) -> Text { "{@measure.words()} {@measure.sign()} {@bound}" }

// The margins that the claims promise. They're in ten-thousandths, which are a Figure's units.
pub const half_a_millionth = 0.005
pub const two_millionths = 0.02

// Says that a value is on the safe side of a limit, by `margin` ten-thousandths or more.
pub spec fn clears(value: F64, limit: Limit, margin: F64) -> Bool {
  if limit.measure is :draft | :list {
    value * 10_000.0 <= F64(limit.bound.units) - margin
  } else {
    value * 10_000.0 >= F64(limit.bound.units) + margin
  }
}

// What a measure comes to on a curve, or none if she sinks, capsizes or floods first. `value_of` is
// checked against this, so keep the two apart.
pub spec fn measured(measure: Measure, afloat: Curve?) -> F64? {
  some(righting) = afloat else return none
  some(landmarks) = righting.landmarks else return none
  if righting.flooding is some(flooding) {
    if flooding.angle <= landmarks.list { return none }
    match measure {
      :gz(angle) | :area(angle, _) if F64(angle) >= flooding.angle => return none
      :area(from, to) if F64(to) >= flooding.angle =>
        return min(righting.area_until(from, flooding), righting.area(from, to))
      :max_gz => return flooding.landmarks.map(dry => min(dry.max_lever, landmarks.max_lever))
      :peak_angle => return flooding.landmarks.map(dry => min(dry.peak_angle, landmarks.peak_angle))
      else => {}
    }
  }

  match measure {
    :draft => righting.draft
    :gm => righting.gm
    :gz(angle) => righting.lever(angle)
    :area(from, to) => righting.area(from, to)
    :list => landmarks.list
    :max_gz => landmarks.max_lever
    :peak_angle => landmarks.peak_angle
    :vanishing_angle => landmarks.vanishing_angle
    :flooding_angle => righting.flooding?.angle else 80.0
  }
}

// Says that a curve itself, with nothing rounded, is on the safe side of every limit by `margin`.
pub spec fn clears_all(afloat: Curve?, wanted: [Limit], margin: F64) -> Bool {
  every limit in wanted {
    measured(limit.measure, afloat) is some(value) and clears(value, limit, margin)
  }
}

// Says that each limit has its finding, in order, whose value is that limit's measure on this
// curve.
pub spec fn are_findings_of(findings: [Finding], wanted: [Limit], afloat: Curve?) -> Bool {
  findings.size == wanted.size and every i in 0..wanted.size {
    findings[i].limit == wanted[i]
      and identical(findings[i].value, measured(wanted[i].measure, afloat))
  }
}

// Says that a figure, read as it's printed, keeps to a limit.
pub spec fn keeps_to(figure: Figure, limit: Limit) -> Bool {
  if limit.measure is :draft | :list { figure <= limit.bound } else { figure >= limit.bound }
}

pub type Finding {
  pub readonly limit: Limit,
  pub readonly value: F64?,  // as it was computed, or none if she sinks, capsizes or floods first
  pub readonly figure: Figure?,  // rounded against the load, to be judged and printed
  pub readonly is_met: Bool,
}
  // **No pass through rounding.** The unrounded value clears the limit by half a millionth.
  claim if @is_met {
    @value is some(value) and clears(value, @limit, half_a_millionth)
  }
  // Caution costs a load no more than two millionths.
  claim if @value is some(value) and clears(value, @limit, two_millionths) { @is_met }
  // The report never shows a good figure for a limit that's missed, or a bad one for one that's
  // met.
  claim @is_met == (@figure is some(figure) and keeps_to(figure, @limit))

pub fn Finding.new(limit: Limit, value: F64?) -> Finding {
  // The ranges of a cargo's position keep every measure well inside this.
  require if value is some(known) { known.abs() <= 1000.0 }

  claim result.limit == limit and identical(result.value, value)

  known = value else return Finding { limit, value, figure: none, is_met: false }
  is_ceiling = limit.measure.is_ceiling()
  figure = if is_ceiling { -round_down(-known) } else { round_down(known) }
  is_met = if is_ceiling { figure <= limit.bound } else { figure >= limit.bound }
  Finding { limit, value, figure, is_met }
}

// First takes off a millionth, since the value has the rounding of floating point in it. Tests
// find that to be at least a thousand times smaller.
fn round_down(value: F64) -> Figure {
  require value.abs() <= 1000.0

  Figure.units((value * 10_000.0 - 0.01).floor().to_int() else panic("it's in range"))
}

// `righting` is none if she sinks.
pub fn judge(limits: [Limit], righting: Curve?) -> List<Finding> {
  // No limit is skipped, or judged by another's value.
  claim are_findings_of(result, limits, righting)

  // A ship that sinks or capsizes meets none.
  claim if righting?.landmarks is none {
    every finding in result { not finding.is_met }
  }

  // **A ship that floods at rest meets no limit.**
  claim if righting?.landmarks is some(landmarks)
      and righting?.flooding is some(flooding)
      and flooding.angle <= landmarks.list {
    every finding in result { not finding.is_met and finding.figure is none }
  }

  limits.map(limit => Finding(limit, value_of(limit.measure, righting)))
}

fn value_of(measure: Measure, afloat: Curve?) -> F64? {
  righting = try afloat
  landmarks = try righting.landmarks
  if righting.floods_at_rest() { return none }
  watertight = match measure {
    :draft => righting.draft
    :list => landmarks.list
    :gm => righting.gm
    :gz(angle) => righting.lever(angle)
    :max_gz => landmarks.max_lever
    :peak_angle => landmarks.peak_angle
    :vanishing_angle => landmarks.vanishing_angle
    :flooding_angle => righting.flooding_angle()
    :area(from, to) => righting.area(from, to)
  }

  // An opening can only take away from a figure, even where it cuts off levers that heel her, or
  // the search that ends there comes a hair closer to the peak.
  flooding = righting.flooding else return watertight
  match measure {
    :gz(angle) | :area(angle, _) if righting.is_flooded_at(F64(angle)) => none
    :area(from, to) if righting.is_flooded_at(F64(to)) =>
      min(righting.area_until(from, flooding), watertight)
    :max_gz => min((try flooding.landmarks).max_lever, watertight)
    :peak_angle => min((try flooding.landmarks).peak_angle, watertight)
    else => watertight
  }
}

// **No lever beyond the flooding angle helps a load.** A measure comes to no more than the levers
// before there give it by themselves.
pub proof fn wet_levers_never_help(limit: Limit, righting: Curve) {
  require judge([limit], righting) returns _

  claim if righting.flooding is some(flooding)
      and judge([limit], righting)[0].value is some(value) {
    match limit.measure {
      :gz(angle) => F64(angle) < flooding.angle
      :area(from, to) => F64(from) < flooding.angle
        and (F64(to) < flooding.angle or value <= righting.area_until(from, flooding))
      :max_gz => flooding.landmarks is some(dry) and value <= dry.max_lever
      :peak_angle => flooding.landmarks is some(dry) and value <= dry.peak_angle
      else => true
    }
  }
}

// **A limit that's missed without the openings is never met with them.** A plan can't have a limit
// on the flooding angle without them.
pub proof fn openings_never_help(limit: Limit, righting: Curve) {
  require limit.measure is not :flooding_angle
  require judge([limit], righting) returns _, judge([limit], righting.watertight()) returns _

  claim if judge([limit], righting)[0].is_met { judge([limit], righting.watertight())[0].is_met }

  if measured(limit.measure, righting) is some(cut)
      and measured(limit.measure, righting.watertight()) is some(whole) {
    if -1000.0 <= cut <= whole <= 1000.0 { rounding_keeps_order(cut, whole) }
  }
}

proof fn rounding_keeps_order(less: F64, more: F64) {
  require -1000.0 <= less <= more <= 1000.0

  claim round_down(less) <= round_down(more)

  prove (less * 10_000.0 - 0.01).floor() <= (more * 10_000.0 - 0.01).floor()
}

pub type Verdict = pass | miss | only_clipping_passes | only_strips_pass

pub fn verdict(by_clipping: [Finding], by_strips: [Finding]) -> Verdict {
  spec clipping_passes = every finding in by_clipping { finding.is_met }
  spec strips_pass = every finding in by_strips { finding.is_met }
  claim (result == :pass) == (clipping_passes and strips_pass)

  // **If the methods disagree, I'm told** which of them passed the load.
  claim (result == :only_clipping_passes) == (clipping_passes and not strips_pass)
  claim (result == :only_strips_pass) == (strips_pass and not clipping_passes)

  combine(by_clipping.all(finding => finding.is_met), by_strips.all(finding => finding.is_met))
}

table combine(clipping_passes: Bool, strips_pass: Bool) -> Verdict {
  true  | true  => :pass
  true  | false => :only_clipping_passes
  false | true  => :only_strips_pass
  false | false => :miss
}
