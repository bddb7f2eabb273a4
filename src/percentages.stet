// Finds the sounding that fills a tank to a percentage of its volume.
import ./ships { Metres, Ship, Tank }
import ./tanks { Reading, Sounding, WrongAnswer }

pub type Thousandths = Decimal(3)
pub type Percentage = Thousandths where 0 <= it <= 100

pub fn sounding_for(ship: Ship, tank: Tank, percentage: Percentage) -> Sounding {
  Sounding(tank, Metres.units(nearest(read_volumes(ship, tank), percentage)))
}

// Returns the table's volume at each millimetre, in whole millilitres. Those hold the tables'
// figures exactly, where floating point's noise would settle a tie either way.
fn read_volumes(ship: Ship, tank: Tank) -> List<Size> {
  var volumes = List<Size>()
  for millimetres in 0..tank.depth.units + 1 {
    volume = millilitres(Reading.take_at(ship, Sounding(tank, Metres.units(millimetres))))
    if volumes.last() is some(below) and volume <= below {
      fail WrongAnswer { tank: tank.name, fault: :volume }
    }

    volumes.push(volume)
  }

  volumes
}

fn millilitres(reading: Reading) -> Size {
  (reading.contents.volume * 1e6).round().to_int() else panic("a checked volume fits its tank")
}

// Returns the position of the volume that's nearest to a percentage of the last one.
fn nearest(volumes: [Size], percentage: Percentage) -> Size {
  require not volumes.is_empty()

  var best = 0
  for at in 0..volumes.size {
    if gap(volumes, at, percentage) <= gap(volumes, best, percentage) { best = at }
  }

  best
}

// This is scaled by the units in 100%, so that nothing is divided or rounded.
fn gap(volumes: [Size], at: Size, percentage: Percentage) -> Int {
  (volumes[at] * Thousandths(100).units - volumes[volumes.size - 1] * percentage.units).abs()
}
