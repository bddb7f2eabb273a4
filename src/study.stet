// Works one plan out by both methods.
import ./clipping
import ./curve { Curve, Weight }
import ./hull { Floating, Section }
import ./limits { Finding, Limit, Verdict, are_findings_of, clears_all }
import ./loading { Loading }
import ./older { StripCount, StripHull }
import ./openings { Opening }
import ./plan { Plan }

pub const usual_strips = 200

// One method's results. There's no curve if she sinks.
pub data Outcome { curve: Curve?, findings: List<Finding> }

pub data Study {
  loading: Loading,
  openings: List<Opening>,
  by_clipping: Outcome,
  by_strips: Outcome,
}

pub fn Study.verdict(self) -> Verdict { limits.verdict(@by_clipping.findings, @by_strips.findings) }

pub spec fn Study.is_split(self) -> Bool { @verdict() is :only_clipping_passes | :only_strips_pass }

pub data WrongStrips { angle: F64 }

// Says that the verdict is right for the two unrounded curves. A method passes a load only if its
// curve clears every limit by half a millionth, and always does if it clears them by two.
pub spec fn has_fair_verdict(found: Study, wanted: [Limit]) -> Bool {
  verdict = found.verdict()
  is_fair(verdict is :pass | :only_clipping_passes, found.by_clipping.curve, wanted)
    and is_fair(verdict is :pass | :only_strips_pass, found.by_strips.curve, wanted)
}

spec fn is_fair(passes: Bool, righting: Curve?, wanted: [Limit]) -> Bool {
  if passes {
    clears_all(righting, wanted, limits.half_a_millionth)
  } else {
    not clears_all(righting, wanted, limits.two_millionths)
  }
}

pub fn run(given: Plan, strips: StripCount = usual_strips) -> Study {
  claim if succeeds { has_fair_verdict(result, given.limits) }

  // Each method's findings are taken from its own curve.
  claim if succeeds {
    are_findings_of(result.by_clipping.findings, given.limits, result.by_clipping.curve)
      and are_findings_of(result.by_strips.findings, given.limits, result.by_strips.curve)
  }

  // The whole plan is weighed, and both methods are given that weight with its free surfaces, and
  // every opening.
  claim if succeeds {
    any loading.weigh(ship, cargo, soundings) returned loaded {
      ship == given.ship
        and identical(cargo, given.cargo)
        and identical(soundings, given.soundings)
        and identical(loaded, result.loading)
    }
  }

  claim if succeeds {
    any by_clipping(_, weight, openings) returned clipped {
      identical(weight, result.loading.weight())
        and openings == given.openings
        and identical(clipped, result.by_clipping.curve)
    }
  }

  claim if succeeds {
    any by_strips(_, weight, openings, count) returned stripped {
      identical(weight, result.loading.weight())
        and openings == given.openings
        and count == strips
        and identical(stripped, result.by_strips.curve)
    }
  }

  loaded = loading.weigh(given.ship, given.cargo, given.soundings)
  (sections, weight) = (given.ship.sections(), loaded.weight())
  clipped = by_clipping(sections, weight, given.openings)
  stripped = by_strips(sections, weight, given.openings, strips)
  Study {
    loading: loaded,
    openings: given.openings,
    by_clipping: Outcome { findings: limits.judge(given.limits, clipped), curve: clipped },
    by_strips: Outcome { findings: limits.judge(given.limits, stripped), curve: stripped },
  }
}

data Sinks {}

fn by_clipping(sections: [Section], weight: Weight, openings: [Opening]) -> Curve? {
  // Neither method borrows the other's answers, which would hide a disagreement.
  claim never uses older.Older
  claim if result is some(righting) { righting.is_for(weight) }

  bounds = bounds_of(sections)
  curve.trace(weight, openings, angle => {
    floating = clipping.float(sections, weight.volume, angle) else fail Sinks {}
    if bounds.is_awash(floating, angle) { fail Sinks {} }
    floating
  }) catch Sinks(_) {
    return none
  }
}

fn by_strips(
  sections: [Section],
  weight: Weight,
  openings: [Opening],
  strips: StripCount,
) -> Curve? {
  claim never uses clipping.float
  claim if succeeds and result is some(righting) { righting.is_for(weight) }

  strip_hull = StripHull.cut(sections, strips)
  bounds = bounds_of(sections)
  curve.trace(weight, openings, angle => {
    floating = strip_hull.float(weight.volume, angle) else fail Sinks {}
    if not bounds.allow(floating, angle) { fail WrongStrips { angle } }
    if bounds.is_awash(floating, angle) { fail Sinks {} }
    floating
  }) catch Sinks(_) {
    return none
  }
}

// The box that a hull fits in.
data Bounds { length: F64 = 0.0, half_breadth: F64 = 0.0, depth: F64 = 0.0 }

fn bounds_of(sections: [Section]) -> Bounds {
  var bounds = Bounds {}
  for section in sections {
    bounds.length += section.length
    for point in section.outline {
      bounds.half_breadth = max(bounds.half_breadth, point.y)
      bounds.depth = max(bounds.depth, point.z)
    }
  }

  bounds
}

// Her upright draft has to clear the deck by a millionth of a metre, as it would a limit. Otherwise
// the rounding in the sum of the weights could keep her afloat.
fn Bounds.is_awash(self, floating: Floating, angle: F64) -> Bool {
  angle == 0.0 and floating.waterline > @depth - 1e-6
}

// Tells an answer that's impossible, such as a NaN, from one that only differs from clipping's. The
// waterplane's inertia is only used when she's upright.
fn Bounds.allow(self, floating: Floating, angle: F64) -> Bool {
  most_inertia = @length * (2.0 * @half_breadth).powi(3) / 12.0
  floating.waterline.abs() <= @half_breadth + @depth
    and floating.buoyancy.y.abs() <= @half_breadth
    and 0.0 <= floating.buoyancy.z <= @depth
    and (angle != 0.0 or 0.0 <= floating.waterplane_inertia <= most_inertia)
}
