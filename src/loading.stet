// Adds up a ship, her cargo and her tanks, and corrects for free surfaces.
import ./curve { Weight }
import ./hull { Point }
import ./polygon { Moments }
import ./ships { Metres, Ship, sea_water }
import ./tanks { Reading, Sounding }

pub type Tonnes = Decimal(3)

// Cargo has to be somewhere near the ship. That catches a figure in the wrong unit, and keeps the
// arithmetic's noise far below what limits.stet allows for. cargo_line.stet says why 25 m.
pub type CargoTonnes = Tonnes where it >= 0
pub type Height = Metres where 0 <= it <= 25
pub type Offset = Metres where -100 <= it <= 100

pub data Cargo { name: Text, tonnes: CargoTonnes, height: Height, offset: Offset = 0 }

// One line of the table of weights. A free surface moment is in tonne-metres.
pub data Item { name: Text, tonnes: F64, centre: Point, free_surface_moment: F64 = 0.0 }

pub type Loading { pub readonly ship: Ship, pub readonly items: List<Item> }
  // No free surface offsets another.
  claim every item in @items { item.free_surface_moment >= 0.0 }

// Every slack tank has at least this free surface moment, which keeps a proof clear of underflow.
// It's the least inertia times the least density, less some room for rounding.
const least_moment = 0.0004
claim 0.0 < least_moment < tanks.least_inertia * ships.least_density

pub spec fn Loading.has_free_surface(self) -> Bool {
  any item in @items { item.free_surface_moment >= least_moment }
}

pub fn weigh(ship: Ship, cargo: [Cargo], soundings: [Sounding]) -> Loading {
  claim if succeeds {
    result.ship == ship and result.items.size == 1 + cargo.size + soundings.size
  }

  // Each tank has its own line, with the free surface that was read for its sounding.
  claim if succeeds {
    every i in 0..soundings.size {
      any Reading.take_at(_, asked) returned reading {
        identical(asked, soundings[i])
          and identical(
            result.items[1 + cargo.size + i].free_surface_moment,
            reading.contents.surface_inertia * asked.tank.density,
          )
      }
    }
  }

  claim if succeeds and any sounding in soundings { sounding.is_slack() } {
    result.has_free_surface()
  }

  light = Item {
    name: "light ship",
    tonnes: ship.light_tonnes,
    centre: Point { y: 0.0, z: ship.light_height },
  }

  var items = [light] + cargo.map(cargo_item)
  for at, sounding in soundings {
    invariant every i in 0..at {
      if soundings[i].is_slack() {
        items[1 + cargo.size + i].free_surface_moment >= least_moment
      }
    }

    items.push(tank_item(Reading.take_at(ship, sounding)))
  }

  Loading { ship, items }
}

fn cargo_item(cargo: Cargo) -> Item {
  centre = Point { y: F64(cargo.offset), z: F64(cargo.height) }
  Item { name: cargo.name, tonnes: F64(cargo.tonnes), centre }
}

fn tank_item(reading: Reading) -> Item {
  claim identical(
    result.free_surface_moment,
    reading.contents.surface_inertia * reading.sounding.tank.density,
  )
  claim if reading.sounding.is_slack() { result.free_surface_moment >= least_moment }

  Sounding { tank, metres } = reading.sounding
  Item {
    name: "{tank.name} at {metres} m",
    tonnes: reading.contents.volume * tank.density,
    centre: reading.contents.centre,
    free_surface_moment: reading.contents.surface_inertia * tank.density,
  }
}

pub fn Loading.total(self) -> Item {
  claim identical(result.free_surface_moment, @items.sum(item => item.free_surface_moment))
  claim result.free_surface_moment >= 0.0
  claim every item in @items { result.free_surface_moment >= item.free_surface_moment }
  claim result.tonnes > 0.0

  var mass = Moments {}
  for item in @items { mass.add(Moments.at(item.centre, item.tonnes)) }
  free_surface_moment = @items.sum(item => item.free_surface_moment)
  Item { name: "total", tonnes: mass.size, centre: mass.centre(), free_surface_moment }
}

// Liquid that's free to run to the low side acts as if the centre of gravity were this much higher.
pub fn Item.free_surface_correction(self) -> F64 { @free_surface_moment / @tonnes }

// Under a far greater weight, which would sink either ship, or at a far greater height, a free
// surface's rise could be too small for a float to hold.
const most_tonnes = 10_000.0
const most_height = 1000.0

pub fn Loading.weight(self) -> Weight {
  spec solid = @total()
  claim identical(result.gravity.z, solid.centre.z + solid.free_surface_moment / solid.tonnes)

  // **A free surface always counts against me.**
  claim not (result.gravity.z < solid.centre.z)
  claim if @has_free_surface()
      and solid.tonnes <= most_tonnes
      and solid.centre.z.abs() <= most_height {
    result.gravity.z > solid.centre.z
  }

  total = @total()
  proof is_raised(total.centre.z, total.free_surface_moment, total.tonnes)
  Weight {
    volume: total.tonnes / sea_water,
    gravity: Point { y: total.centre.y, z: total.centre.z + total.free_surface_correction() },
  }
}

// In metres. It's a little under least_moment / most_tonnes.
const least_rise = 3e-8

proof fn is_raised(height: F64, moment: F64, tonnes: F64) {
  claim if moment >= least_moment and 0.0 < tonnes <= most_tonnes and height.abs() <= most_height {
    height + moment / tonnes > height
  }

  if moment >= least_moment and 0.0 < tonnes <= most_tonnes and height.abs() <= most_height {
    prove moment / tonnes >= least_moment / most_tonnes
    prove height + moment / tonnes >= height + least_rise
    prove height + least_rise > height
  }
}
