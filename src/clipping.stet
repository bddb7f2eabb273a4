// The new method: finds a hull's balanced waterline by clipping its sections.
import ./hull { Floating, Heel, Section }
import ./polygon { Cut, Moments }

// The share of the ship's weight that may be left unbalanced. The arithmetic's own noise is some
// hundreds of times smaller.
const balance = 1e-12

data Immersed { volume: Moments = Moments {}, waterplane: Cut = Cut {} }

fn immerse(sections: [Section], waterline: F64) -> Immersed {
  var total = Immersed {}
  for section in sections {
    wet = polygon.clip_below(section.outline, waterline)
    total.volume.add(polygon.area(wet), times: section.length)
    total.waterplane.add(polygon.cut_along(wet, waterline), times: section.length)
  }

  total
}

// Returns none if the whole hull holds no more than `volume`.
pub fn float(sections: [Section], volume: F64, heel_degrees: F64) -> Floating? {
  require volume > 0.0

  if sections.sum(s => polygon.area(s.outline).size * s.length) <= volume { return none }

  heel = Heel(heel_degrees)
  heeled = sections.map(s => Section { ..s, outline: s.outline.map(p => heel.to_water(p)) })
  (waterline, immersed) = find_waterline(heeled, volume)
  Floating {
    waterline,
    buoyancy: heel.to_ship(immersed.volume.centre()),
    waterplane_inertia: immersed.waterplane.inertia(),
  }
}

// Uses Newton's method, since the waterplane's area is how fast the volume grows. A step that would
// leave the range that's known to hold the answer halves that range instead.
fn find_waterline(sections: [Section], volume: F64) -> (F64, Immersed) {
  heights = sections.flat_map(section => section.outline.map(point => point.z))
  var low = heights.min() else panic("a hull that floats has corners")
  var high = heights.max() else panic("a hull that floats has corners")
  var waterline = (low + high) / 2.0
  for _ in 0..200 {
    immersed = immerse(sections, waterline)
    excess = immersed.volume.size - volume
    if excess.abs() <= balance * volume { return (waterline, immersed) }

    if excess < 0.0 { low = waterline } else { high = waterline }
    step = waterline - excess / immersed.waterplane.size
    waterline = if low < step < high { step } else { (low + high) / 2.0 }
  }

  panic("no waterline balances {volume} m^3")
}
