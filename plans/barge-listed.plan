# The box barge, listed to port. docs/barge-by-hand.md works this load out by hand.
ship barge

cargo sand 440.75 3
cargo crane 41 6 -5
tank ballast 0.5

limit gm >= 1
limit list <= 7
