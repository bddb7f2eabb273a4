# The load of coaster.plan, with her openings. The vent floods her before 30 degrees, so she fails.
ship coaster

#     name        tonnes  height  offset to starboard
cargo grain-aft   620     2.9
cargo grain-fore  540     3.0
cargo timber      90      6.4     0.4

#    name               sounding
tank fore-peak          0
tank ballast-port       0.35
tank ballast-starboard  0.35
tank fuel-port          2.6
tank fuel-starboard     2.4
tank fresh-water        1.5

#       name   height  offset to starboard
opening hatch  6.1     3.5
opening vent   6.3     -4.5

limit draft <= 4.2
limit list <= 2
limit gm >= 0.15
limit gz 30 >= 0.2
limit max-gz >= 0.25
limit peak-angle >= 25
limit vanishing-angle >= 60
limit flooding-angle >= 25
limit area 0 30 >= 0.055
limit area 0 40 >= 0.09
limit area 30 40 >= 0.03
