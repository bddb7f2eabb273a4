// The older Rust module, which is the crate in old_stability/. older.rs answers this port.
import ./hull { Floating, Section }

// A hull whose sections have been cut into thin upright strips.
pub foreign type StripHull

pub type StripCount = Int where 1 <= it <= 10_000

pub port Older {
  StripHull.cut(sections: [Section], strips_per_section: StripCount) -> StripHull

  // Returns none if the whole hull holds less than `volume`.
  StripHull.float(self, volume: F64, heel_degrees: F64) readonly -> Floating?
}
