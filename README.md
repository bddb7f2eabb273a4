# righting
`righting` is for a chief mate who is studying loading plans. You give it the cargo, the tank soundings and your own stability limits. It works out the ship's draft and righting curve, and tells you whether those limits are met. **It's for study only.** The ships, tanks and loads are invented.

The righting curve shows GZ at each angle of heel from 0° to 80°. GZ, or the righting lever, is the level distance between the ship's weight pulling down and her buoyancy pushing up, and while it's positive she turns back toward upright. GM, or the metacentric height, says how fast that lever grows as she first heels, so a larger GM means a stiffer ship.

Every load is worked out by two methods, and passes only if both pass it. *Clipping* cuts the hull's sections off at the waterline as polygons. *Strips* is the older method that it replaces, which cuts them into thin strips. That one is a Rust module, in old_stability/, and it also holds the tank tables.

## Checking a load
You need Stet and cargo to build the program. If you move it, keep out/righting.foreign beside it.

```
stet release -o out/righting
```

This plan, plans/barge.plan, loads a barge with 656 t of sand, centred 3.5 m above her keel, and 1 m of water in her ballast tank.

```
# The box barge at half her depth. docs/barge-by-hand.md works this load out by hand.
ship barge

cargo sand 656 3.5
tank ballast 1.0

limit draft <= 3
limit gm >= 1
limit gz 30 >= 0.5
limit area 0 30 >= 0.055
```

This command checks it, and prints the curve at every tenth degree.

```
out/righting check plans/barge.plan --step 10
```

```
For study only. Don't use these results to load or operate a real ship.

The barge is a box, 40 by 10 by 5 m, in sea water and held on an even keel.

Weight                Tonnes  Height m  Offset m  Free surface t m
light ship           307.500     2.500     0.000             0.000
sand                 656.000     3.500     0.000             0.000
ballast at 1.000 m    61.500     0.500     0.000           128.125
total               1025.000     3.020     0.000           128.125
Free surfaces raise the centre of gravity by 0.1250 m, to 3.1450 m.

                  Clipping  Strips
Upright draft m     2.5000  2.5000
GM m                1.4383  1.4383
Rests at degrees      0.00    0.00

Righting lever (GZ) in metres, heeling to starboard:
Heel  Clipping   Strips  Gap mm
   0    0.0000   0.0000    0.00  |
  10    0.2588   0.2587   -0.01  |##########
  20    0.5675   0.5674   -0.03  |#######################
  30    0.9405   0.9405    0.00  |######################################
  40    0.9547   0.9547    0.01  |#######################################
  50    0.7508   0.7507   -0.05  |##############################
  60    0.4484   0.4483   -0.04  |##################
  70    0.0970   0.0970   -0.04  |####
  80   -0.2746  -0.2746   -0.08  |-----------
The curves agree within 2.00 mm at every whole degree.

Limit                Clipping       Strips
draft <= 3.0000        2.5001  met  2.5001  met
gm >= 1.0000           1.4383  met  1.4382  met
gz 30 >= 0.5000        0.9404  met  0.9404  met
area 0 30 >= 0.0550    0.2260  met  0.2260  met
These figures are rounded against the load, so one that's exactly on a limit misses it.

PASS: every limit is met, by both methods.
```

The last line is the verdict. The ballast tank is *slack*, which means neither empty nor full, so its water has a *free surface* that runs to the low side. The program allows for that by raising her centre of gravity.

| Exit code | Meaning |
|-|-|
| 0 | Both methods pass the load. For `compare`, they agree throughout. |
| 1 | Both methods fail the load. |
| 2 | The plan or the command line is refused. |
| 3 | The methods disagree on a verdict. `compare` also gives this if any curves part. |
| 4 | The Rust module gave an impossible answer. |
| 5 | The report couldn't be written. |

## Writing a plan
A plan names its ship first. It needs at least one limit and one line for each of her tanks, and may have any number of cargoes and openings. There are more samples in plans/.

### Limits
A limit is a bound that you set on one figure, as in `limit gm >= 0.15`. A load that's exactly on a limit misses it.

| Limit | The figure |
|-|-|
| `draft <= 4.2` | The upright draft, in metres |
| `list <= 2` | The angle that she rests at, whether list or loll, in degrees |
| `gm >= 0.15` | GM after the free surface correction, in metres |
| `gz 30 >= 0.2` | GZ at a whole number of degrees, in metres |
| `area 0 30 >= 0.055` | The area under the curve between two whole angles, in metre-radians |
| `vanishing-angle >= 60` | The angle at which the lever is first lost, however briefly |
| `flooding-angle >= 40` | The least heel at which an opening touches the water, however briefly, or 80 if they all stay dry. The plan needs an opening. |
| `max-gz >= 0.25` | The largest lever between the angle that she rests at and her flooding or vanishing angle, whichever is first |
| `peak-angle >= 25` | The angle of that largest lever |

### Tanks
A tank's line gives its sounding, which is the depth of liquid in metres, or a percentage of its volume, as in `tank fuel-port 98%`. Only 0% is empty and only 100% is full. Any other percentage stands for the nearest slack sounding in whole millimetres, which the report shows.

| Ship | Her tanks, and their depths |
|-|-|
| `barge`, 40 × 10 × 5 m | `ballast` 2 m |
| `coaster`, 60 × 11 × 5.5 m | `fore-peak` 3.5 m, `ballast-port` and `ballast-starboard` 1 m, `fuel-port` and `fuel-starboard` 3 m, `fresh-water` 2 m |

### Openings
An opening is a vent or a door that would let the sea in. `opening vent 6.3 -4.5` is one that's 6.3 m above the keel and 4.5 m from the centreline. It's taken to be on both sides, and has to be from 0 to 25 m up and within half the ship's breadth.

From her flooding angle on, `gz` has no figure and is missed, and so is an `area` that begins there. An `area` that runs past that angle is the lesser of the area up to it and the whole.

### Cargo
`cargo crane 12 6 -1.5` is 12 t, centred 6 m above the keel and 1.5 m to port. Leave out the last number for cargo on the centreline.

So that a slip doesn't lose weight, the name has to be one word that isn't a number, such as `hold-1`, with no pasted space in it. The height has to be from 0 to 25 m, and can't begin with three digits. That refuses `cargo hold 1 80 3`, `cargo 330 7.0 0` and `cargo grain 1 000 3`.

## Comparing the two methods
`compare` runs both methods on many invented loads, which keep your plan's ship, openings and limits. It shows the gap between the curves at each angle, and names every load on which the verdicts differ. The curves *part* where they're more than 2 mm apart ([why 2 mm](docs/tolerance.md)). `invent` prints one of those loads as a plan, so that you can check it by itself.

```
out/righting compare plans/barge.plan --strips 50 --loads 500
out/righting invent plans/barge.plan 81
```

Without those options, there are 200 strips to a section and 200 loads.

## What it doesn't catch or allow for
- **A slip that leaves a good line isn't caught.** `cargo hold 1 20 3` is read as 1 t, 20 m up and 3 m to starboard.
- **Only your own limits count.** A heavy list doesn't fail a plan that has no limit on list, and a plan that's cut short is judged by the limits that are left.
- **`peak-angle` is judged only on the side that she lists to,** and the other side's may be less.
- **A percentage is judged only at the sounding shown,** so the tank may hold up to a millimetre more or less than the share.
- **Liquid can shift further than the correction allows for,** since it's the usual upright one. With the barge's tank half full and no cargo, the lever at 24° is 11 mm too long.
- **She's held on an even keel as she heels, and that can make a lever too long.** It adds 10 mm at 60° for the coaster with `cargo ore 300 3` and empty tanks.
- **The two methods could share a mistake.** They use the same hull, sum of the weights, reading of the curve and search for the openings' angles. The barge worked by hand covers those, apart from the coaster's own hull.

## What is proved
These rules hold for every run that finishes without a panic, for the plan as it was read and the curves as they were computed.

- **No load passes through rounding.** A method passes a load only if every limit's unrounded figure is on the safe side by half a millionth, and always does if they're all safe by two millionths. A rounded figure never looks good when its limit is missed, or bad when it's met.
- **`check` gives that verdict,** in its last line and its exit code, whenever it exits with 0, 1 or 3. If the methods disagree, it names the one that passed the load.
- **`compare` hides no disagreement.** If it exits with 0 or 3, it has judged every load asked for and named each one on which the verdicts differ. The code is 0 only if no verdicts differ and no curves part.
- **A ship that's found to sink, capsize or flood at rest meets no limit.**
- **No lever beyond the flooding angle helps `gz` or `area`.** The search for `max-gz` and `peak-angle` keeps no point beyond that angle, or beyond the first loss of the lever that it finds. That it finds every loss, and that the two figures are then read from those points, are only tested.
- **Openings never help.** Any limit but `flooding-angle` that's met on a curve with its openings is met on that curve without them. That they change nothing else about the curve is only tested.
- **A sounding below 0 or above its tank's depth is refused** by all three commands. So is a plan that leaves out a tank, has no limit, or has a limit on flooding and no opening. That each Rust table runs to that same depth, and that the exit code is 2, are only tested.
- **The sounding found for a percentage is the right one.** It's empty for 0%, full for 100%, and otherwise the slack one with the nearest volume. From the same table, a larger percentage never gives a smaller sounding. Converting the volumes to millilitres, and that the plan then uses the sounding found, are only tested.
- **Free surfaces never lower the centre of gravity,** and both methods use the corrected centre. A slack tank always raises it, for any load of up to 10,000 t whose centre is within 1,000 m of the keel.
- **No answer from Rust about a tank is used unchecked.** Rust itself isn't proved, so its answer is checked on every call against the tank's shape: the volume to 0.5% of the full tank's, the centre to 5 mm, and a slack tank's free surface to 0.5% of its top's. Working out that shape is only tested.
- Every report begins with the words "For study only."

## What is only tested
- Turning a plan's lines into weights, soundings, openings and limits is only tested, and that includes the guards on a cargo's line. So are inventing loads, printing the reports' tables, and that a valid plan gets its report.
- The sum of the weights, the waterline and the curve are tested against [the barge worked by hand](docs/barge-by-hand.md). Clipping matches it to a billionth of a metre at every degree, from light ship to nearly awash, and ever thinner strips close in on clipping for both ships.
- The searches for the list, peak, vanishing and flooding angles rely on bounds on how far a curve can stray between two angles, and both hulls are tested against those. The strips can break such a bound, the more so the fewer they are, and then miss a brief loss of the lever or touch of the water. But a pass always needs clipping's answer too.
- Tests show that floating point's error is far below the half a millionth that's allowed for it, and that an overloaded ship sinks however her cargo is split.
- Every millimetre of every tank table is tested against the tank's shape. The program makes further checks on every call to Rust, and that those catch a wrong answer is only tested.

[NOTES.md](NOTES.md) lists those checks, and the other fine rules. To run the proofs and the tests, use `stet prove` and `stet test --scripts`.
