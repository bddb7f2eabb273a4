//! Estimates a hull's submerged volume by cutting its sections into thin upright strips.
//!
//! Each strip is taken to be a rectangle, as tall as the section is at the strip's middle, and wet
//! up to where the water crosses that middle. This gets worse as the water comes to lie along the
//! strips, and is of no use at 90 degrees.

/// Enough to find a waterline to a picometre.
const HALVINGS: usize = 44;

struct Strip {
    y: f64,
    bottom: f64,
    top: f64,
    plan_area: f64,
}

#[derive(Default)]
pub struct Hull {
    strips: Vec<Strip>,
}

pub struct Floating {
    /// The water's height above the keel's centre, measured plumb.
    pub waterline: f64,
    pub buoyancy_y: f64,
    pub buoyancy_z: f64,
    pub waterplane_inertia: f64,
}

/// The water's surface in the ship's axes, where z = height + slope * y.
#[derive(Clone, Copy)]
struct Water {
    height: f64,
    slope: f64,
}

impl Strip {
    fn wet_height(&self, water: Water) -> f64 {
        (water.height + water.slope * self.y).min(self.top).max(self.bottom) - self.bottom
    }
}

impl Hull {
    /// Adds a stretch of the hull, whose outline is a list of (y, z).
    pub fn add_section(&mut self, length: f64, outline: &[(f64, f64)], strip_count: usize) {
        let (port, starboard) = extent(outline.iter().map(|&(y, _)| y));
        let width = (starboard - port) / strip_count as f64;
        for index in 0..strip_count {
            let y = port + (index as f64 + 0.5) * width;
            for pair in crossings(outline, y).chunks_exact(2) {
                let (bottom, top) = (pair[0], pair[1]);
                self.strips.push(Strip { y, bottom, top, plan_area: width * length });
            }
        }
    }

    /// Finds how the hull floats with this much under water, or None if it holds less.
    pub fn float(&self, volume: f64, heel_degrees: f64) -> Option<Floating> {
        let heel = heel_degrees.to_radians();
        let water = self.water_for(volume, heel.tan())?;
        let (buoyancy_y, buoyancy_z) = self.centre_under(water);
        Some(Floating {
            waterline: water.height * heel.cos(),
            buoyancy_y,
            buoyancy_z,
            waterplane_inertia: self.plan_inertia(water) / heel.cos().powi(3),
        })
    }

    fn volume_under(&self, water: Water) -> f64 {
        self.strips.iter().map(|strip| strip.wet_height(water) * strip.plan_area).sum()
    }

    fn water_for(&self, volume: f64, slope: f64) -> Option<Water> {
        let ends = self.strips.iter().flat_map(|s| [s.bottom, s.top].map(|z| z - slope * s.y));
        let (mut low, mut high) = extent(ends);
        if self.volume_under(Water { height: high, slope }) <= volume {
            return None;
        }

        for _ in 0..HALVINGS {
            let height = (low + high) / 2.0;
            if self.volume_under(Water { height, slope }) < volume {
                low = height;
            } else {
                high = height;
            }
        }
        Some(Water { height: (low + high) / 2.0, slope })
    }

    fn centre_under(&self, water: Water) -> (f64, f64) {
        let (mut volume, mut y_moment, mut z_moment) = (0.0, 0.0, 0.0);
        for strip in &self.strips {
            let height = strip.wet_height(water);
            let part = height * strip.plan_area;
            volume += part;
            y_moment += part * strip.y;
            z_moment += part * (strip.bottom + height / 2.0);
        }
        (y_moment / volume, z_moment / volume)
    }

    /// The waterplane's second moment about its own axis, as it looks from above the deck.
    fn plan_inertia(&self, water: Water) -> f64 {
        let (mut area, mut first, mut second) = (0.0, 0.0, 0.0);
        for strip in &self.strips {
            let surface = water.height + water.slope * strip.y;
            if strip.bottom < surface && surface < strip.top {
                area += strip.plan_area;
                first += strip.plan_area * strip.y;
                second += strip.plan_area * strip.y * strip.y;
            }
        }
        if area > 0.0 { second - first * first / area } else { 0.0 }
    }
}

fn extent(values: impl Iterator<Item = f64>) -> (f64, f64) {
    values.fold((f64::INFINITY, f64::NEG_INFINITY), |(low, high), x| (low.min(x), high.max(x)))
}

/// The heights at which an upright line at y crosses the outline, lowest first.
fn crossings(outline: &[(f64, f64)], y: f64) -> Vec<f64> {
    let edges = outline.iter().zip(outline.iter().cycle().skip(1));
    let mut heights: Vec<f64> = edges
        .filter(|(from, to)| (from.0 <= y) != (to.0 <= y))
        .map(|(from, to)| from.1 + (to.1 - from.1) * (y - from.0) / (to.0 - from.0))
        .collect();
    heights.sort_by(f64::total_cmp);
    heights
}
