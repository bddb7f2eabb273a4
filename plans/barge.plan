# The box barge at half her depth. docs/barge-by-hand.md works this load out by hand.
ship barge

cargo sand 656 3.5
tank ballast 1.0

limit draft <= 3
limit gm >= 1
limit gz 30 >= 0.5
limit area 0 30 >= 0.055
