// Invents loads for a ship, from nearly empty to nearly awash, and from stiff to unstable.
import random { Rng }
import ./loading { Cargo, Tonnes }
import ./plan { Plan }
import ./ships { Metres, Ship, Tank }
import ./tanks { Sounding }

// With the deck cargo and full tanks, this leaves her just afloat.
table most_tonnes_in_hold(ship: Ship) -> Int {
  :barge   => 1400
  :coaster => 1900
}

// Keeps the ship, openings and limits of `given`. A seed and a number always give the same load.
pub fn load(given: Plan, seed: Int, number: Int) -> Plan {
  claim succeeds and result.ship == given.ship and result.limits == given.limits
  claim succeeds and result.openings == given.openings

  var rng = random.stream(seed, number)
  hold = Cargo {
    name: "hold",
    tonnes: Tonnes(rng.between(0, most_tonnes_in_hold(given.ship))),
    height: Metres.units(rng.between(1500, 4500)),
  }

  deck = Cargo {
    name: "deck",
    tonnes: Tonnes(rng.between(0, 150)),
    height: Metres.units(rng.between(6000, 9000)),
    offset: if rng.chance(0.5) { 0 } else { Metres.units(rng.between(-2000, 2000)) },
  }

  soundings = given.ship.tanks().map(tank => Sounding(tank, draw_metres(tank, edit rng)))
  Plan { ..given, cargo: [hold, deck], soundings }
}

fn draw_metres(tank: Tank, edit rng: Rng) -> Metres {
  match rng.below(4) {
    0 => 0
    1 => tank.depth
    else => Metres.units(rng.between(0, tank.depth.units))
  }
}
