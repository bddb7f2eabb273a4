// Adds up a ship, her cargo and her tanks, and corrects for free surfaces.
import ./curve { Weight }
import ./hull { Point }
import ./polygon { Moments }
import ./ships { Metres, Ship, sea_water }
import ./tanks { Reading, Sounding }

pub type Tonnes = Decimal(3)

// Cargo has to be somewhere near the ship. That catches a figure in the wrong unit, and keeps the
// arithmetic's noise far below what limits.stet allows for.
pub type CargoTonnes = Tonnes where it >= 0
pub type Height = Metres where 0 <= it <= 100
pub type Offset = Metres where -100 <= it <= 100

pub data Cargo { name: Text, tonnes: CargoTonnes, height: Height, offset: Offset = 0 }

// One line of the table of weights. A free surface moment is in tonne-metres.
pub data Item { name: Text, tonnes: F64, centre: Point, free_surface_moment: F64 = 0.0 }

pub data Loading { ship: Ship, items: List<Item> }

pub fn weigh(ship: Ship, cargo: [Cargo], soundings: [Sounding]) -> Loading {
  light = Item {
    name: "light ship",
    tonnes: ship.light_tonnes,
    centre: Point { y: 0.0, z: ship.light_height },
  }

  var items = [light] + cargo.map(cargo_item)
  for sounding in soundings { items.push(tank_item(Reading.take_at(ship, sounding))) }

  Loading { ship, items }
}

fn cargo_item(cargo: Cargo) -> Item {
  centre = Point { y: F64(cargo.offset), z: F64(cargo.height) }
  Item { name: cargo.name, tonnes: F64(cargo.tonnes), centre }
}

fn tank_item(reading: Reading) -> Item {
  Item {
    name: "{reading.tank.name} at {reading.sounding} m",
    tonnes: reading.contents.volume * reading.tank.density,
    centre: reading.contents.centre,
    free_surface_moment: reading.contents.surface_inertia * reading.tank.density,
  }
}

pub fn Loading.total(self) -> Item {
  var mass = Moments {}
  for item in @items { mass.add(Moments.at(item.centre, item.tonnes)) }
  free_surface_moment = @items.sum(item => item.free_surface_moment)
  Item { name: "total", tonnes: mass.size, centre: mass.centre(), free_surface_moment }
}

// Liquid that's free to run to the low side acts as if the centre of gravity were this much higher.
pub fn Item.free_surface_correction(self) -> F64 { @free_surface_moment / @tonnes }

pub fn Loading.weight(self) -> Weight {
  total = @total()
  Weight {
    volume: total.tonnes / sea_water,
    gravity: Point { y: total.centre.y, z: total.centre.z + total.free_surface_correction() },
  }
}
