import ./helpers { curve_in }
import ./limits { Limit }
import ./loading { Cargo, Height }
import ./openings { Opening }
import ./ships { Metres }

// Four strips lose a sixteenth of BM, so they fail some loads that clipping passes.
fn barge() -> Plan {
  Plan { ship: :barge, limits: [Limit { measure: :gm, bound: 1 }] }
}

test "a sweep says the same as studying each load by itself" {
  swept = run(barge(), 40, 1, 4)
  studies = List.filled_by(40, index => study.run(invented.load(barge(), 1, index + 1), 4))
  var split = List<Int>()
  for index, found in studies {
    if found.by_clipping.findings[0].is_met != found.by_strips.findings[0].is_met {
      split.push(index + 1)
    }
  }

  expect not split.is_empty() and swept.disputes.map(dispute => dispute.load) == split
  expect swept.passed == studies.count(found => found.verdict() == :pass)
  expect swept.compared == 40

  for angle in [1, 30, 80] {
    sizes = studies.map(found => {
      clipped = curve_in(found.by_clipping)
      stripped = curve_in(found.by_strips)
      (clipped.lever(angle) - stripped.lever(angle)).abs()
    })

    here = swept.angles[angle]
    expect here.widest == sizes.max() and sizes[here.widest_load - 1] == here.widest
    expect here.total.is_near(sizes.sum(), 1e-12)
    expect here.parted == sizes.count(size => size > 0.002)
  }
}

test "curves that part are a disagreement, even if no verdict is split" {
  swept = run(Plan { ship: :barge, limits: [Limit { measure: :draft, bound: 9 }] }, 1, 1, 10)
  expect swept.disputes.is_empty() and not swept.methods_agree()
}

test "a load that sinks is counted, though it has no curves to compare" {
  found = study.run(Plan { ..barge(), cargo: [Cargo { name: "ore", tonnes: 2000, height: 1 }] })
  var swept = Sweep {}
  swept.add_verdict(1, found)
  swept.add_gaps(1, found)
  expect swept.failed == 1 and swept.compared == 0 and swept.methods_agree()
  expect swept.write("", 5).contains("No load floats by both methods")
}

fn barge_with_vent(height: Height, offset: Metres) -> Plan {
  Plan { ..barge(), openings: [Opening { name: "vent", height, offset }] }
}

test "the widest gap between flooding angles is that of the loads by themselves, with dry as 80" {
  // One strip keeps this vent dry in every load, and clipping does in the lighter ones.
  given = barge_with_vent(8, 0)
  gaps_by_load = List.filled_by(20, index => {
    found = study.run(invented.load(given, 1, index + 1), 1)
    clipped = curve_in(found.by_clipping)
    expect found.by_strips.curve?.flooding is none
    80.0 - (clipped.opening_angles[0] else 80.0)
  })

  widest = gaps_by_load.find_max_by(gap => gap) else panic("there are loads")
  expect gaps_by_load.has(0.0) and gaps_by_load[widest] > 1.0
  expect run(given, 20, 1, 1).widest_flooding_gap
    == FloodingGap { degrees: gaps_by_load[widest], load: widest + 1 }
}

test "of loads whose flooding angles are equally far apart, the first that floats is named" {
  var swept = Sweep {}
  for index, tonnes in [2000, 100, 200] {
    cargo = Cargo { name: "ore", tonnes: loading.Tonnes(tonnes), height: 1 }
    swept.add_gaps(index + 1, study.run(Plan { ..barge_with_vent(25, 0), cargo: [cargo] }))
  }

  expect swept.write("", 5).contains("flooding angles differ by up to 0.000 degrees, in load 2.\n")
}
