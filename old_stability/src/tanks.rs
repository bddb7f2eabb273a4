//! The tank tables, which give a tank's contents for a sounding taken with the ship upright.

pub struct Contents {
    pub volume: f64,
    pub centre_y: f64,
    pub centre_z: f64,
    /// The second moment of the liquid's surface, in m^4. An empty or full tank has none.
    pub surface_inertia: f64,
}

/// Reads a tank's table, on a straight line between its rows. Returns None if there's no
/// such table, or the sounding is outside it.
pub fn contents(ship: &str, tank: &str, sounding_mm: i64) -> Option<Contents> {
    let (rows, side) = table(ship, tank)?;
    let (below, above) = rows
        .windows(2)
        .map(|pair| (pair[0], pair[1]))
        .find(|(below, above)| (below.0..=above.0).contains(&sounding_mm))?;

    let share = (sounding_mm - below.0) as f64 / (above.0 - below.0) as f64;
    let between = |low: f64, high: f64| low + (high - low) * share;
    let is_slack = 0 < sounding_mm && sounding_mm < rows[rows.len() - 1].0;
    Some(Contents {
        volume: between(below.1, above.1),
        centre_y: side * between(below.2, above.2),
        centre_z: between(below.3, above.3),
        surface_inertia: if is_slack { between(below.4, above.4) } else { 0.0 },
    })
}

/// A port tank shares its table with the starboard one, and has -1 as its side.
fn table(ship: &str, tank: &str) -> Option<(&'static [Row], f64)> {
    Some(match (ship, tank) {
        ("barge", "ballast") => (BARGE_BALLAST, 1.0),
        ("coaster", "fore-peak") => (FORE_PEAK, 1.0),
        ("coaster", "ballast-port") => (DOUBLE_BOTTOM, -1.0),
        ("coaster", "ballast-starboard") => (DOUBLE_BOTTOM, 1.0),
        ("coaster", "fuel-port") => (FUEL, -1.0),
        ("coaster", "fuel-starboard") => (FUEL, 1.0),
        ("coaster", "fresh-water") => (FRESH_WATER, 1.0),
        _ => return None,
    })
}

/// The sounding in mm, the volume, the centre's y and z, and the surface's inertia. The first and
/// last rows have the inertia of a tank that's all but empty or full, so that it doesn't fade away
/// in the readings next to them.
type Row = (i64, f64, f64, f64, f64);

#[rustfmt::skip]
const BARGE_BALLAST: &[Row] = &[
    (   0,   0.000, 0.000, 0.000, 125.000),
    ( 500,  30.000, 0.000, 0.250, 125.000),
    (1000,  60.000, 0.000, 0.500, 125.000),
    (1500,  90.000, 0.000, 0.750, 125.000),
    (2000, 120.000, 0.000, 1.000, 125.000),
];

#[rustfmt::skip]
const FORE_PEAK: &[Row] = &[
    (   0,   0.000, 0.000, 1.000,   0.072),
    ( 250,   0.700, 0.000, 1.131,   0.171),
    ( 500,   1.600, 0.000, 1.271,   0.333),
    ( 750,   2.700, 0.000, 1.417,   0.576),
    (1000,   4.000, 0.000, 1.567,   0.915),
    (1250,   5.500, 0.000, 1.720,   1.365),
    (1500,   7.200, 0.000, 1.875,   1.944),
    (1750,   9.100, 0.000, 2.032,   2.667),
    (2000,  11.200, 0.000, 2.190,   3.549),
    (2250,  13.500, 0.000, 2.350,   4.608),
    (2500,  16.000, 0.000, 2.510,   5.859),
    (2750,  18.700, 0.000, 2.672,   7.317),
    (3000,  21.600, 0.000, 2.833,   9.000),
    (3250,  24.700, 0.000, 2.996,  10.923),
    (3500,  28.000, 0.000, 3.158,  13.101),
];

#[rustfmt::skip]
const DOUBLE_BOTTOM: &[Row] = &[
    (   0,   0.000, 2.000, 0.000, 133.333),
    ( 100,  10.125, 2.025, 0.050, 143.585),
    ( 200,  20.500, 2.050, 0.101, 154.350),
    ( 300,  31.125, 2.076, 0.152, 165.640),
    ( 400,  42.000, 2.102, 0.203, 177.467),
    ( 500,  53.125, 2.127, 0.255, 189.844),
    ( 600,  64.500, 2.153, 0.307, 202.783),
    ( 700,  76.125, 2.180, 0.359, 216.298),
    ( 800,  88.000, 2.206, 0.412, 230.400),
    ( 900, 100.125, 2.233, 0.465, 245.102),
    (1000, 112.500, 2.259, 0.519, 260.417),
];

#[rustfmt::skip]
const FUEL: &[Row] = &[
    (   0,   0.000, 3.300, 1.000,   1.707),
    ( 500,   4.125, 3.325, 1.253,   2.047),
    (1000,   8.500, 3.351, 1.510,   2.430),
    (1500,  13.125, 3.377, 1.771,   2.858),
    (2000,  18.000, 3.404, 2.037,   3.333),
    (2500,  23.125, 3.431, 2.306,   3.859),
    (3000,  28.500, 3.458, 2.579,   4.437),
];

#[rustfmt::skip]
const FRESH_WATER: &[Row] = &[
    (   0,   0.000, 0.000, 3.000,  54.000),
    ( 500,   9.000, 0.000, 3.250,  54.000),
    (1000,  18.000, 0.000, 3.500,  54.000),
    (1500,  27.000, 0.000, 3.750,  54.000),
    (2000,  36.000, 0.000, 4.000,  54.000),
];
