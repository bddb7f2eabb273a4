fn gm_finding(value: F64?) -> Finding { Finding(Limit { measure: :gm, bound: 0.15 }, value) }
fn draft_finding(value: F64?) -> Finding { Finding(Limit { measure: :draft, bound: 4.5 }, value) }

test "a value that would round up to a floor misses it, and is shown as missing it" {
  finding = gm_finding(each(0.14996, 0.149999999, 0.15, 0.1500000001))
  expect not finding.is_met and finding.figure == 0.1499
}

test "a value that would round down to a ceiling misses it, and is shown as missing it" {
  finding = draft_finding(each(4.50004, 4.500000001, 4.5, 4.4999999999))
  expect not finding.is_met and finding.figure == 4.5001
}

test "a value that's barely on the safe side is met" {
  expect gm_finding(0.150002).is_met and gm_finding(0.150002).figure == 0.15
  expect draft_finding(4.499998).is_met and draft_finding(4.499998).figure == 4.5
}

test "a negative value is rounded down too, and not toward zero" {
  expect Finding(Limit { measure: :gm, bound: 0 }, -0.00001).figure == -0.0001
}

test "a ship that sinks doesn't meet even a generous limit" {
  expect not judge([Limit { measure: :draft, bound: 100 }], none)[0].is_met
}

test "one missed limit decides a method's verdict" {
  (met, missed) = (gm_finding(1.0), gm_finding(0.0))
  expect verdict([met, met], [met, met]) == :pass
  expect verdict([met, met], [met, missed]) == :only_clipping_passes
  expect verdict([missed, met], [met, met]) == :only_strips_pass
  expect verdict([missed, met], [met, missed]) == :miss
}
