// The older Rust module, which is the crate in old_stability/. older.rs answers this port.
import ./hull { Floating, Point, Section }

// A hull whose sections have been cut into thin upright strips.
pub foreign type StripHull

pub type StripCount = Int where 1 <= it <= 10_000

// What a tank's table gives, in m^3, m and m^4.
pub data Contents { volume: F64, centre: Point, surface_inertia: F64 }

pub port Older {
  // Returns none if there's no such table, or the sounding is outside it.
  tank_contents(ship: Str, tank: Str, sounding_mm: Int) readonly -> Contents?

  StripHull.cut(sections: [Section], strips_per_section: StripCount) -> StripHull

  // Returns none if the whole hull holds less than `volume`.
  StripHull.float(self, volume: F64, heel_degrees: F64) readonly -> Floating?
}
