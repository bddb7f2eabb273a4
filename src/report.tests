import ./loading { Cargo, Tonnes }
import ./plan { Plan }
import ./ships { Metres }

type Millimetres = Int where 0 <= it <= 5000

fn cargo_at(kilograms: Int, millimetres: Int) -> Cargo {
  Cargo {
    name: "parcel",
    tonnes: Tonnes.units(kilograms),
    height: 1,
    offset: Metres.units(millimetres),
  }
}

test "a load that balances is heeled to starboard, and one more parcel decides the side" (
  parcels: [(u16, Millimetres); 4],
) {
  to_port = parcels.map(((kilograms, out)) => cargo_at(kilograms, -out))
  to_starboard = parcels.map(((kilograms, out)) => cargo_at(kilograms, out))
  for (offset, side) in [(0, "starboard"), (1000, "starboard"), (-1000, "port")] {
    cargo = to_port + to_starboard + [cargo_at(1, offset)]
    expect write(study.run(Plan { ship: :barge, cargo }, 2), 80).contains("heeling to {side}:")
  }
}
