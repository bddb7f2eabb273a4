# The deep barge, with openings. docs/barge-by-hand.md works out when each one reaches the water.
ship barge

cargo sand 1209.5 2.5
tank ballast 2.0

#       name      height  offset to starboard
opening door      4.5     5
opening vent      6       -4
opening funnel    9       0
opening masthead  25      0

limit gm >= 0.15
limit gz 5 >= 0.1
limit flooding-angle >= 5.7
