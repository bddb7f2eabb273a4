//! The Rust side of older.stet, which passes each call on to the crate in old_stability/.

// stet writes this module, which has the types of older.stet.
mod stet;

use old_stability::{strips, tanks};
use stet::*;

pub fn tank_contents(ship: &str, tank: &str, sounding_mm: i64) -> Option<Contents> {
    tanks::contents(ship, tank, sounding_mm).map(|found| Contents {
        volume: found.volume,
        centre: Point { y: found.centre_y, z: found.centre_z },
        surface_inertia: found.surface_inertia,
    })
}

pub struct StripHull(strips::Hull);

impl StripHull {
    pub fn cut(sections: &[Section], strips_per_section: i64) -> StripHull {
        let mut hull = strips::Hull::default();
        for section in sections {
            let outline: Vec<_> = section.outline.iter().map(|point| (point.y, point.z)).collect();
            hull.add_section(section.length, &outline, strips_per_section as usize);
        }
        StripHull(hull)
    }

    pub fn float(&self, volume: f64, heel_degrees: f64) -> Option<Floating> {
        self.0.float(volume, heel_degrees).map(|found| Floating {
            waterline: found.waterline,
            buoyancy: Point { y: found.buoyancy_y, z: found.buoyancy_z },
            waterplane_inertia: found.waterplane_inertia,
        })
    }
}
