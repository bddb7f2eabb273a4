// Whole reports, word for word, for outcomes that the sample plans don't have.
import server/scenarios { CommandResult }
import ../main { run_on }

const listed_coaster = """
  ship coaster
  cargo grain 1160 3
  cargo timber 90 6.4 -0.4
  tank fore-peak 0
  tank ballast-port 0.35
  tank ballast-starboard 0.35
  tank fuel-port 2.6
  tank fuel-starboard 2.4
  tank fresh-water 1.5

  """

test "a ship that capsizes has her curve and her flooding angle, and meets no limit"
    with scenarios {
  text = "ship barge\ncargo mast 700 25\ntank ballast 0\nopening door 3.5 -5\nlimit draft <= 3\n"
  expect run_on(text, "check plan --step 40") == CommandResult {
    exit_code: 1,
    stdout: """
      For study only. Don't use these results to load or operate a real ship.

      The barge is a box, 40 by 10 by 5 m, in sea water and held on an even keel.

      Weight                Tonnes  Height m  Offset m  Free surface t m
      light ship           307.500     2.500     0.000             0.000
      mast                 700.000    25.000     0.000             0.000
      ballast at 0.000 m     0.000     0.000     0.000             0.000
      total               1007.500    18.133     0.000             0.000
      Free surfaces raise the centre of gravity by 0.0000 m, to 18.1328 m.

                         Clipping    Strips
      Upright draft m      2.4573    2.4573
      GM m               -13.5129  -13.5129
      Rests at degrees   capsizes  capsizes
      Floods at degrees     11.78     11.78

      The heel at which each opening reaches the water, in degrees:
      Opening  Height m  Offset m  Clipping  Strips
      door        3.500    -5.000     11.78   11.78

      Righting lever (GZ) in metres, heeling to starboard:
      Heel  Clipping    Strips  Gap mm
         0    0.0000    0.0000    0.00  |
        40   -8.6561   -8.6561   -0.03  |flooded
        80  -15.0285  -15.0284    0.04  |flooded
      The curves agree within 2.00 mm at every whole degree.

      Limit            Clipping          Strips
      draft <= 3.0000      none  MISSED    none  MISSED
      These figures are rounded against the load, so one that's exactly on a limit misses it.

      FAIL: both methods find a limit that isn't met.

      """,
  }
}

test "a ship that's loaded exactly to her deck sinks, and has no curve" with scenarios {
  text = "ship barge\ncargo ore 1619.5 2\ntank ballast 100%\nlimit draft <= 9\n"
  expect run_on(text, "check plan") == CommandResult {
    exit_code: 1,
    stdout: """
      For study only. Don't use these results to load or operate a real ship.

      The barge is a box, 40 by 10 by 5 m, in sea water and held on an even keel.

      Weight                Tonnes  Height m  Offset m  Free surface t m
      light ship           307.500     2.500     0.000             0.000
      ore                 1619.500     2.000     0.000             0.000
      ballast at 2.000 m   123.000     1.000     0.000             0.000
      total               2050.000     2.015     0.000             0.000
      Free surfaces raise the centre of gravity by 0.0000 m, to 2.0150 m.

                        Clipping  Strips
      Upright draft m      sinks   sinks
      GM m                 sinks   sinks
      Rests at degrees     sinks   sinks

      She sinks by one method or both, so there are no two curves to compare.

      Limit            Clipping          Strips
      draft <= 9.0000      none  MISSED    none  MISSED
      These figures are rounded against the load, so one that's exactly on a limit misses it.

      FAIL: both methods find a limit that isn't met.

      """,
  }
}

test "a loll counts as a list, and a negative GM can meet its limit" with scenarios {
  text = """
    ship barge
    cargo sand 700 5.77
    tank ballast 0
    limit list <= 15
    limit gm >= -0.2
    limit vanishing-angle >= 30
    """
  expect run_on(text, "check plan --step 10") == CommandResult {
    exit_code: 1,
    stdout: """
      For study only. Don't use these results to load or operate a real ship.

      The barge is a box, 40 by 10 by 5 m, in sea water and held on an even keel.

      Weight                Tonnes  Height m  Offset m  Free surface t m
      light ship           307.500     2.500     0.000             0.000
      sand                 700.000     5.770     0.000             0.000
      ballast at 0.000 m     0.000     0.000     0.000             0.000
      total               1007.500     4.772     0.000             0.000
      Free surfaces raise the centre of gravity by 0.0000 m, to 4.7720 m.

                        Clipping   Strips
      Upright draft m     2.4573   2.4573
      GM m               -0.1521  -0.1522
      Rests at degrees     16.67    16.68

      Righting lever (GZ) in metres, heeling to starboard:
      Heel  Clipping   Strips  Gap mm
         0    0.0000   0.0000    0.00  |
        10   -0.0173  -0.0173   -0.01  |
        20    0.0248   0.0248   -0.03  |#
        30    0.1483   0.1482   -0.03  |###
        40   -0.0679  -0.0679   -0.03  |-
        50   -0.4744  -0.4744   -0.01  |----------
        60   -0.9435  -0.9435    0.00  |--------------------
        70   -1.4199  -1.4199    0.03  |------------------------------
        80   -1.8707  -1.8706    0.04  |----------------------------------------
      The curves agree within 2.00 mm at every whole degree.

      Limit                       Clipping           Strips
      list <= 15.0000              16.6719  MISSED  16.6768  MISSED
      gm >= -0.2000                -0.1521  met     -0.1522  met
      vanishing-angle >= 30.0000   37.9091  met     37.9091  met
      These figures are rounded against the load, so one that's exactly on a limit misses it.

      FAIL: both methods find a limit that isn't met.

      """,
  }
}

test "a limit between the methods' GMs is marked, and gives no pass" with scenarios {
  text = "{listed_coaster}limit gm >= 1.096\n"
  expect run_on(text, "check plan --step 40") == CommandResult {
    exit_code: 3,
    stdout: """
      For study only. Don't use these results to load or operate a real ship.

      The coaster is a flush-decked cargo ship, 60 by 11 by 5.5 m, in sea water and held on an even keel.

      Weight                          Tonnes  Height m  Offset m  Free surface t m
      light ship                     520.000     4.100     0.000             0.000
      grain                         1160.000     3.000     0.000             0.000
      timber                          90.000     6.400    -0.400             0.000
      fore-peak at 0.000 m             0.000     1.000     0.000             0.000
      ballast-port at 0.350 m         37.477     0.178    -2.089           175.842
      ballast-starboard at 0.350 m    37.477     0.178     2.089           175.842
      fuel-port at 2.600 m            20.570     2.361    -3.436             3.378
      fuel-starboard at 2.400 m       18.785     2.252     3.426             3.191
      fresh-water at 1.500 m          27.000     3.750     0.000            54.000
      total                         1911.308     3.345    -0.022           412.254
      Free surfaces raise the centre of gravity by 0.2157 m, to 3.5607 m.

                        Clipping  Strips
      Upright draft m     3.7072  3.7071
      GM m                1.0944  1.0985
      Rests at degrees      1.16    1.16

      Righting lever (GZ) in metres, heeling to port:
      Heel  Clipping   Strips  Gap mm
         0   -0.0222  -0.0222    0.00  |--
        40    0.4433   0.4433    0.06  |####################################
        80   -0.4219  -0.4218    0.05  |----------------------------------
      The curves agree within 2.00 mm at every whole degree.

      Limit         Clipping          Strips
      gm >= 1.0960    1.0943  MISSED  1.0984  met  the methods disagree
      These figures are rounded against the load, so one that's exactly on a limit misses it.

      NO PASS: THE METHODS DISAGREE. Strips pass this load, and clipping fails it.

      """,
  }
}

test "curves that part are listed at every whole degree, and don't change the verdict"
    with scenarios {
  text = "ship barge\ntank ballast 0\nlimit gm >= 1\n"
  expect run_on(text, "check plan --step 80 --strips 50") == CommandResult {
    exit_code: 0,
    stdout: """
      For study only. Don't use these results to load or operate a real ship.

      The barge is a box, 40 by 10 by 5 m, in sea water and held on an even keel.

      Weight               Tonnes  Height m  Offset m  Free surface t m
      light ship          307.500     2.500     0.000             0.000
      ballast at 0.000 m    0.000     0.000     0.000             0.000
      total               307.500     2.500     0.000             0.000
      Free surfaces raise the centre of gravity by 0.0000 m, to 2.5000 m.

                        Clipping  Strips
      Upright draft m     0.7500  0.7500
      GM m                8.9861  8.9817
      Rests at degrees      0.00    0.00

      Righting lever (GZ) in metres, heeling to starboard:
      Heel  Clipping  Strips  Gap mm
         0    0.0000  0.0000    0.00  |
        80    0.4931  0.4926   -0.44  |#########
      THE CURVES PART by more than 2.00 mm at 52, 56, 59, 61 to 63, 66 to 68, 70 to 72, 74 to 79 degrees.

      Limit         Clipping       Strips
      gm >= 1.0000    8.9861  met  8.9816  met
      These figures are rounded against the load, so one that's exactly on a limit misses it.

      PASS: every limit is met, by both methods.

      """,
  }
}

test "a comparison names a split load, and exits with 3 though no curves part" with scenarios {
  text = "{listed_coaster}limit gm >= 2.73\n"
  expect run_on(text, "compare plan --loads 4 --seed 2 --step 40") == CommandResult {
    exit_code: 3,
    stdout: """
      For study only. Don't use these results to load or operate a real ship.

      Clipping against 200 strips to a section, for the coaster, on loads 1 to 4 of seed 2.

      The gap between the righting levers, over 4 loads afloat:
      Heel  Mean mm  Widest mm  In load  Loads that part
         0     0.00       0.00        1                0
        40     0.05       0.07        1                0
        80     0.04       0.08        2                0
      The curves agree within 2.00 mm at every whole degree.

      Both methods pass     1
      Both methods fail     2
      The methods disagree  1
      Load 2, on gm >= 2.7300:
        NO PASS: THE METHODS DISAGREE. Strips pass this load, and clipping fails it.

      """,
  }
}
