//! The older stability module. Lengths are in metres, with y to starboard and z up from the keel.

pub mod strips;
pub mod tanks;
