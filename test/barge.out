For study only. Don't use these results to load or operate a real ship.

The barge is a box, 40 by 10 by 5 m, in sea water and held on an even keel.

Weight                Tonnes  Height m  Offset m  Free surface t m
light ship           307.500     2.500     0.000             0.000
sand                 656.000     3.500     0.000             0.000
ballast at 1.000 m    61.500     0.500     0.000           128.125
total               1025.000     3.020     0.000           128.125
Free surfaces raise the centre of gravity by 0.1250 m, to 3.1450 m.

                  Clipping  Strips
Upright draft m     2.5000  2.5000
GM m                1.4383  1.4383
Rests at degrees      0.00    0.00

Righting lever (GZ) in metres, heeling to starboard:
Heel  Clipping   Strips  Gap mm
   0    0.0000   0.0000    0.00  |
   5    0.1265   0.1265   -0.01  |#####
  10    0.2588   0.2587   -0.01  |##########
  15    0.4032   0.4032   -0.02  |################
  20    0.5675   0.5674   -0.03  |#######################
  25    0.7610   0.7610   -0.04  |###############################
  30    0.9405   0.9405    0.00  |######################################
  35    0.9885   0.9885    0.01  |########################################
  40    0.9547   0.9547    0.01  |#######################################
  45    0.8697   0.8697   -0.04  |###################################
  50    0.7508   0.7507   -0.05  |##############################
  55    0.6080   0.6080   -0.05  |#########################
  60    0.4484   0.4483   -0.04  |##################
  65    0.2767   0.2767    0.00  |###########
  70    0.0970   0.0970   -0.04  |####
  75   -0.0877  -0.0876    0.07  |----
  80   -0.2746  -0.2746   -0.08  |-----------
The curves agree within 2.00 mm at every whole degree.

Limit                Clipping       Strips
draft <= 3.0000        2.5001  met  2.5001  met
gm >= 1.0000           1.4383  met  1.4382  met
gz 30 >= 0.5000        0.9404  met  0.9404  met
area 0 30 >= 0.0550    0.2260  met  0.2260  met
These figures are rounded against the load, so one that's exactly on a limit misses it.

PASS: every limit is met, by both methods.
