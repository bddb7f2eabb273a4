# The box barge at a fifth of her depth. docs/barge-by-hand.md works this load out by hand.
ship barge

cargo stores 41 5
tank ballast 1.0

limit gm >= 1
limit gz 30 >= 0.5
