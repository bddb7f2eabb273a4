# The coaster of coaster.plan on arrival, with a tenth of her fuel and fresh water left. The report
# gives the sounding that each percentage stands for.
ship coaster

#     name        tonnes  height  offset to starboard
cargo grain-aft   620     2.9
cargo grain-fore  540     3.0
cargo timber      90      6.4     0.4

#    name               sounding or percentage
tank fore-peak          0%
tank ballast-port       0.35
tank ballast-starboard  0.35
tank fuel-port          10%
tank fuel-starboard     10%
tank fresh-water        10%

limit draft <= 4.2
limit list <= 2
limit gm >= 0.15
limit gz 30 >= 0.2
limit max-gz >= 0.25
limit peak-angle >= 25
limit vanishing-angle >= 60
limit area 0 30 >= 0.055
limit area 0 40 >= 0.09
limit area 30 40 >= 0.03
