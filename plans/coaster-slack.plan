# The coaster with containers on deck and her double bottom just short of full. This fails, and it's
# the free surfaces that do it: with both ballast tanks pressed up to 1.0, it passes.
ship coaster

cargo hold        700  3.2
cargo containers  330  7.0

tank fore-peak          0
tank ballast-port       0.9
tank ballast-starboard  0.9
tank fuel-port          1.5
tank fuel-starboard     1.5
tank fresh-water        1.0

limit gm >= 0.15
limit gz 30 >= 0.35
limit area 0 30 >= 0.055
