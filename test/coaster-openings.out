For study only. Don't use these results to load or operate a real ship.

The coaster is a flush-decked cargo ship, 60 by 11 by 5.5 m, in sea water and held on an even keel.

Weight                          Tonnes  Height m  Offset m  Free surface t m
light ship                     520.000     4.100     0.000             0.000
grain-aft                      620.000     2.900     0.000             0.000
grain-fore                     540.000     3.000     0.000             0.000
timber                          90.000     6.400     0.400             0.000
fore-peak at 0.000 m             0.000     1.000     0.000             0.000
ballast-port at 0.350 m         37.477     0.178    -2.089           175.842
ballast-starboard at 0.350 m    37.477     0.178     2.089           175.842
fuel-port at 2.600 m            20.570     2.361    -3.436             3.378
fuel-starboard at 2.400 m       18.785     2.252     3.426             3.191
fresh-water at 1.500 m          27.000     3.750     0.000            54.000
total                         1911.308     3.313     0.016           412.254
Free surfaces raise the centre of gravity by 0.2157 m, to 3.5283 m.

                   Clipping  Strips
Upright draft m      3.7072  3.7071
GM m                 1.1268  1.1309
Rests at degrees       0.79    0.79
Floods at degrees     29.42   29.42

The heel at which each opening reaches the water, in degrees:
Opening  Height m  Offset m  Clipping  Strips
hatch       6.100     3.500     32.94   32.94
vent        6.300    -4.500     29.42   29.42

Righting lever (GZ) in metres, heeling to starboard:
Heel  Clipping   Strips  Gap mm
   0   -0.0155  -0.0155    0.00  |-
   5    0.0834   0.0834    0.02  |######
  10    0.1854   0.1853   -0.03  |##############
  15    0.2957   0.2956   -0.03  |#######################
  20    0.4155   0.4155    0.01  |################################
  25    0.4913   0.4913    0.03  |######################################
  30    0.5190   0.5191    0.10  |flooded
  35    0.5092   0.5093    0.05  |flooded
  40    0.4692   0.4693    0.06  |flooded
  45    0.4043   0.4043    0.08  |flooded
  50    0.3194   0.3194    0.04  |flooded
  55    0.2188   0.2188    0.03  |flooded
  60    0.1071   0.1072    0.07  |flooded
  65   -0.0123  -0.0122    0.03  |flooded
  70   -0.1363  -0.1362    0.01  |flooded
  75   -0.2624  -0.2624   -0.01  |flooded
  80   -0.3888  -0.3887    0.05  |flooded
The curves agree within 2.00 mm at every whole degree.

Limit                       Clipping           Strips
draft <= 4.2000               3.7072  met      3.7072  met
list <= 2.0000                0.7891  met      0.7881  met
gm >= 0.1500                  1.1267  met      1.1309  met
gz 30 >= 0.2000                 none  MISSED     none  MISSED
max-gz >= 0.2500              0.5179  met      0.5179  met
peak-angle >= 25.0000        29.4167  met     29.4171  met
vanishing-angle >= 60.0000   64.4960  met     64.4990  met
flooding-angle >= 25.0000    29.4175  met     29.4179  met
area 0 30 >= 0.0550           0.1456  met      0.1457  met
area 0 40 >= 0.0900           0.1456  met      0.1457  met
area 30 40 >= 0.0300            none  MISSED     none  MISSED
These figures are rounded against the load, so one that's exactly on a limit misses it.

FAIL: both methods find a limit that isn't met.
