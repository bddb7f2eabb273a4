// Finds the sounding that fills a tank to a percentage of its volume.
import ./ships { Metres, Ship, Tank }
import ./tanks { Reading, Sounding, WrongAnswer }

pub type Thousandths = Decimal(3)
pub type Percentage = Thousandths where 0 <= it <= 100

pub fn sounding_for(ship: Ship, tank: Tank, percentage: Percentage) -> Sounding {
  // It's chosen from this very tank's table.
  claim if succeeds {
    any read_volumes(aboard, asked) returned volumes {
      aboard == ship
        and identical(asked, tank)
        and identical(result.tank, tank)
        and is_rising(volumes)
        and is_nearest(volumes, percentage, result.metres.units)
    }
  }

  // **0% is an empty tank, and 100% is a full one.**
  claim if succeeds and percentage == 0 { result.metres == 0 }
  claim if succeeds and percentage == 100 { result.metres == tank.depth }

  // **Any other percentage is a slack tank,** so its free surface counts.
  claim if succeeds and 0 < percentage < 100 { result.is_slack() }

  Sounding(tank, Metres.units(nearest(read_volumes(ship, tank), percentage)))
}

// **A larger percentage never gives a smaller sounding.**
pub proof fn more_is_never_shallower(volumes: [Size], less: Percentage, more: Percentage) {
  require volumes.size >= 3, is_rising(volumes), less <= more

  claim nearest(volumes, less) <= nearest(volumes, more)
}

spec fn is_rising(volumes: [Size]) -> Bool {
  every upper in 0..volumes.size {
    every lower in 0..upper { volumes[lower] < volumes[upper] }
  }
}

// Says that 0% and 100% get the table's ends. Any other share gets a position between them, where
// no volume is nearer to it than the chosen one, and no deeper one is as near.
spec fn is_nearest(volumes: [Size], percentage: Percentage, chosen: Int) -> Bool {
  top = volumes.size - 1
  if percentage == 0 { return chosen == 0 }
  if percentage == 100 { return chosen == top }
  if not (0 < chosen < top) { return false }
  share = percentage.units * volumes[top]
  least = (100_000 * volumes[chosen] - share).abs()
  every at in 1..top {
    distance = (100_000 * volumes[at] - share).abs()
    if at > chosen { distance > least } else { distance >= least }
  }
}

// Returns the table's volume at each millimetre, in whole millilitres. Those hold the tables'
// figures exactly, where floating point's noise would settle a tie either way.
fn read_volumes(ship: Ship, tank: Tank) -> List<Size> {
  claim if succeeds { is_rising(result) }
  claim if succeeds and tank.depth >= 0 { result.size == tank.depth.units + 1 }
  claim if succeeds {
    every at in 0..result.size {
      any Reading.take_at(aboard, asked) returned reading {
        aboard == ship
          and identical(asked.tank, tank)
          and asked.metres.units == at
          and millilitres(reading) == result[at]
      }
    }
  }

  var volumes = List<Size>()
  for millimetres in 0..tank.depth.units + 1 {
    volume = millilitres(Reading.take_at(ship, Sounding(tank, Metres.units(millimetres))))
    if volumes.last() is some(below) and volume <= below {
      fail WrongAnswer { tank: tank.name, fault: :volume }
    }

    volumes.push(volume)
  }

  volumes
}

fn millilitres(reading: Reading) -> Size {
  (reading.contents.volume * 1e6).round().to_int() else panic("a checked volume fits its tank")
}

// Returns the position of the volume that's nearest to a percentage of the last one. The first and
// last have no free surface, so they're kept for 0% and 100%.
fn nearest(volumes: [Size], percentage: Percentage) -> Size {
  require volumes.size >= 3
  claim is_nearest(volumes, percentage, result)

  top = volumes.size - 1
  if percentage == 0 { return 0 }
  if percentage == 100 { return top }

  var best = 1
  for at in 1..top {
    if gap(volumes, at, percentage) <= gap(volumes, best, percentage) { best = at }
  }

  best
}

// This is scaled by the units in 100%, so that nothing is divided or rounded.
fn gap(volumes: [Size], at: Size, percentage: Percentage) -> Int {
  (volumes[at] * Thousandths(100).units - volumes[volumes.size - 1] * percentage.units).abs()
}
