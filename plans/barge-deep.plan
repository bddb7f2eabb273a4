# The box barge at four fifths of her depth. docs/barge-by-hand.md works this load out by hand.
ship barge

cargo sand 1209.5 2.5
tank ballast 2.0

limit gm >= 1
limit gz 30 >= 0.5
