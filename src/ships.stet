// The ships, which are invented. The Rust module has their tank tables. The tanks' plain dimensions
// are kept here, so that there's something to check its answers against.
import ./hull { Point, Section }

pub type Metres = Decimal(3)

pub table Ship | light_tonnes: F64 | light_height: F64 | half_breadth: Metres | description: Str {
  barge        | 307.5             | 2.5               | 5                    | "a box, 40 by 10 by 5 m"
  coaster      | 520.0             | 4.1               | 5.5                  | "a flush-decked cargo ship, 60 by 11 by 5.5 m"
}

// Densities are in tonnes to the cubic metre. The range only has to hold the liquids below.
pub type Density = F64 where least_density <= it <= 2.0
pub const least_density = 0.5
pub const sea_water = 1.025
const fresh_water = 1.0
const diesel = 0.85

pub fn Ship.sections(self) -> List<Section> {
  match self {
    :barge => [Section.box(40.0, 10.0, 5.0)]
    :coaster => [  // From stern to bow.
      coaster_section(5.0, [0.3, 0.5, 0.9, 1.9, 3.6, 4.4]),
      coaster_section(5.0, [1.4, 2.1, 2.9, 4.0, 4.9, 5.2]),
      coaster_section(5.0, [3.2, 4.2, 4.9, 5.3, 5.5, 5.5]),
      coaster_section(25.0, [4.2, 5.1, 5.5, 5.5, 5.5, 5.5]),
      coaster_section(5.0, [3.5, 4.5, 5.1, 5.5, 5.5, 5.5]),
      coaster_section(5.0, [2.2, 3.1, 3.9, 4.5, 4.9, 5.2]),
      coaster_section(5.0, [0.9, 1.6, 2.2, 2.8, 3.4, 4.1]),
      coaster_section(5.0, [0.2, 0.5, 0.8, 1.2, 1.6, 2.3]),
    ]
  }
}

fn coaster_section(length: F64, half_breadths: [F64; 6]) -> Section {
  heights = [0.0, 0.4, 1.0, 2.0, 3.5, 5.5]
  Section.mirrored(length, List.filled_by(6, i => Point { y: half_breadths[i], z: heights[i] }))
}

// A level span across the ship, by its distances to starboard of the centreline.
pub data Span { from: F64, to: F64 }

pub fn Span.breadth(self) -> F64 { @to - @from }
pub fn Span.middle(self) -> F64 { (@from + @to) / 2.0 }

// A tank has flat sides, and is no narrower at its top than at its bottom.
pub data Tank {
  name: Text,
  density: Density,
  length: F64,
  floor: F64,     // the bottom's height above the keel
  depth: Metres,  // its table runs from 0 to this
  bottom: Span,
  top: Span,
}

fn Tank.on_port_side(self, name: Str) -> Tank {
  Tank {
    ..self,
    name,
    bottom: Span { from: -@bottom.to, to: -@bottom.from },
    top: Span { from: -@top.to, to: -@top.from },
  }
}

fn centred(breadth: F64) -> Span { Span { from: -breadth / 2.0, to: breadth / 2.0 } }

pub fn Ship.tanks(self) -> List<Tank> {
  match self {
    :barge => [
      Tank {
        name: "ballast",
        density: sea_water,
        length: 12.0,
        floor: 0.0,
        depth: 2,
        bottom: centred(5.0),
        top: centred(5.0),
      },
    ]
    :coaster => coaster_tanks()
  }
}

fn coaster_tanks() -> List<Tank> {
  peak = Tank {
    name: "fore-peak",
    density: sea_water,
    length: 4.0,
    floor: 1.0,
    depth: 3.5,
    bottom: centred(0.6),
    top: centred(3.4),
  }

  ballast = Tank {
    name: "ballast-starboard",
    density: sea_water,
    length: 25.0,
    floor: 0.0,
    depth: 1,
    bottom: Span { from: 0.0, to: 4.0 },
    top: Span { from: 0.0, to: 5.0 },
  }

  fuel = Tank {
    name: "fuel-starboard",
    density: diesel,
    length: 5.0,
    floor: 1.0,
    depth: 3,
    bottom: Span { from: 2.5, to: 4.1 },
    top: Span { from: 2.5, to: 4.7 },
  }

  water = Tank {
    name: "fresh-water",
    density: fresh_water,
    length: 3.0,
    floor: 3.0,
    depth: 2,
    bottom: centred(6.0),
    top: centred(6.0),
  }

  [peak, ballast.on_port_side("ballast-port"), ballast, fuel.on_port_side("fuel-port"), fuel, water]
}
