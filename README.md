# righting
Works out a ship's draft and righting curve for a loading plan, and says whether your own stability limits are met. **It's for study only.** The ships, tanks and loads are invented.

It finds the balanced waterline at each heel from 0° to 80° by clipping the hull's sections as polygons, and corrects for free surfaces. It also works every load out with the older Rust module that it replaces (old_stability/), which cuts the sections into thin strips, and tells you where the two differ. That module still holds the tank tables.

## Running it
Building needs cargo as well as Stet. Keep out/righting.foreign beside the program.

    stet release -o out/righting

    out/righting check plans/coaster.plan          # draft, curve, limits and verdict
    out/righting check plans/coaster-arrival.plan  # tanks given as percentages
    out/righting check plans/coaster-slack.plan    # a load that its free surfaces fail
    out/righting check plans/coaster-openings.plan # a load that a vent fails
    out/righting check plans/barge.plan --step 1   # the box barge, at every degree
    out/righting compare plans/coaster.plan        # both methods, on 200 invented loads
    out/righting compare plans/barge.plan --strips 50 --loads 500   # coarse strips part from clipping
    out/righting invent plans/barge.plan 81        # load 81 of that comparison, as a plan

`compare` keeps the plan's ship, openings and limits, and invents the cargo and soundings, at about 30 coaster loads a second. Each opening adds about a seventh to that time. It shows the gap at each angle and the widest between the flooding angles, and names every load on which the verdicts differ. The curves *part* where they're more than 2 mm apart ([why 2 mm](docs/tolerance.md)).

| Exit code | Meaning |
|-|-|
| 0 | Both methods pass the load. For `compare`, they agree throughout |
| 1 | Both methods fail the load |
| 2 | The plan or the command line is refused |
| 3 | The methods disagree on a verdict. For `compare`, also if any curves part |
| 4 | The Rust module gave an impossible answer |
| 5 | The report couldn't be written |

## A plan
    ship barge                 # first: barge or coaster
    cargo sand 656 3.5         # a name, tonnes, and metres above the keel
    cargo crane 12 6 -1.5      # the same, 1.5 m to port of the centreline
    tank ballast 1.0           # for every tank, a sounding in metres or a percentage such as 50%
    opening vent 6.3 -4.5      # a name, a height and an offset, for any number of them
    limit gm >= 0.15           # one limit or more

These rules keep a slip in a cargo's line from losing its weight:
- Its name is one word, and its height is from 0 to 25 m, both included. So write `hold-1`: `cargo hold 1 80 3` is refused, since it would mean 1 t at 80 m.
- Its name can't read as a number, as a weight would, so `cargo 330 7.0 0` is refused. `20ft-boxes` is good, and an opening's name may be a number.
- Neither its name nor an opening's can hold anything that Unicode counts as white space or a control character, such as a pasted no-break space. The message gives the first one's code, as in `U+00A0`. Names such as `blé` are good.
- Its height can't begin with three digits, as `000`, `025` and `000.5` do, so `cargo grain 1 000 3` is refused. Write thousands with no space. `03.5` is good.

**Any other slip that leaves a good line isn't caught.** `cargo hold 1 20 3` is read as 1 t, 20 m up and 3 m to starboard.

A tank's line may give a percentage in place of the metres, as in `tank fuel-port 98%`, and a plan may mix the two. It's a share of the full tank's volume, from 0 to 100, with at most three decimal places and the `%` straight after the number. **Only 0% is empty and only 100% is full,** so any other percentage is a slack tank, and its free surface counts. It stands for the sounding in whole millimetres, from 1 mm up to 1 mm short of the table's top, at which the table's volume is nearest to that share, or the deeper of two that are equally near. The report gives that sounding, as in `fuel-port at 2.947 m`, and judges the load at it, so the tank may hold up to a millimetre more or less than the share.

An opening is from 0 to 25 m up and within half the ship's breadth, and is taken to be on both sides. Her *flooding angle* is the least heel at which any of them touches the water, however briefly. From there on, `gz` has no figure and is missed, and so is an `area` that begins there. An `area` that runs past it is the lesser of the area up to it and the whole. If she floods by the angle that she rests at, she meets no limit.

| Limit | On |
|-|-|
| `draft <= 4.2` | the upright draft, in metres |
| `list <= 2` | the angle that she rests at, whether list or loll, in degrees |
| `gm >= 0.15` | the metacentric height after the free surface correction, in metres |
| `gz 30 >= 0.2` | the righting lever at a whole number of degrees, in metres |
| `max-gz >= 0.25` | the largest lever between the angle that she rests at and her flooding or vanishing angle, whichever is first |
| `peak-angle >= 25` | the angle of that lever. It's judged only on the side that she lists to, and the other side's may be less |
| `vanishing-angle >= 60` | the angle at which the lever is first lost, however briefly |
| `flooding-angle >= 40` | her flooding angle, or 80 if every opening stays dry. The plan needs an opening |
| `area 0 30 >= 0.055` | the area under the curve between two whole angles, in metre-radians |

| Ship | Tanks, and the depths that their tables run to |
|-|-|
| `barge`, 40 × 10 × 5 m | `ballast` 2 m |
| `coaster`, 60 × 11 × 5.5 m | `fore-peak` 3.5 m, `ballast-port` and `ballast-starboard` 1 m, `fuel-port` and `fuel-starboard` 3 m, `fresh-water` 2 m |

NOTES.md has the finer rules.

## How far to trust it
**Proved,** for runs that finish without a panic

These rules hold for the plan as it was read, and for the curves as they were computed. Three jobs that they rely on are only tested: turning the plan's lines into its weights, soundings, openings and limits; computing a curve, with its levers, areas and angles; and printing the reports' tables.

- **No pass through rounding.** A method passes a load only if, on its own curve, every limit's unrounded figure is on the safe side by at least half a millionth. It always passes a load whose figures are all on the safe side by two millionths.
- A limit's rounded figure never looks good when the limit is missed, or bad when it's met.
- **`check` gives that verdict.** If it exits with 0, 1 or 3, that's the code for the verdict. The report's last line says the same, and names the method that passed if they disagree.
- **`compare` hides no disagreement.** If it exits with 0 or 3, it has judged every load asked for by the plan's limits, and its report names each one on which the verdicts differ. The code is 0 if no verdicts differ and no curves part, and otherwise 3.
- **The search for `max-gz` and `peak-angle` stops in time.** It keeps no point beyond the flooding angle, or beyond the first loss of the lever that it finds. That it finds every loss, and that the two figures are then read from those points, are only tested.
- **No lever beyond the flooding angle helps `gz` or `area`.** They're met only if they begin before that angle, and an area that runs past it counts for no more than the area up to it. The flooding angle is the least of the openings' angles.
- **Openings never help.** Any limit but `flooding-angle` that's met on a curve with its openings is also met on that curve without them. That they change nothing else about the curve is only tested.
- **A ship that's found to sink, capsize or flood at rest meets no limit.**
- **A plan with a sounding below 0 or above its tank's depth is refused,** by all three commands. So is one that leaves out a tank, has no limit, or has a limit on flooding and no opening. That each Rust table runs to that same depth, and that the exit code is 2, are only tested.
- **The sounding found for a percentage above 0 and below 100 is a slack one.** Of the slack soundings in that tank's table, it has the nearest volume, or is the deeper of two. 0% is an empty tank and 100% is a full one, and from the same table a larger percentage never gives a smaller sounding. The volumes are compared in millilitres. Converting them to those, and that the plan then uses the sounding found, are only tested.
- **Free surfaces raise the centre of gravity,** and never lower it. The rise is the sum of each tank's checked inertia times its density, divided by the ship's weight. A slack tank always gives some rise, for any load of up to 10,000 t whose centre is within 1,000 m of the keel. Both methods are given that raised centre, for GM and at every angle of heel.
- **No answer from Rust about a tank is used unchecked,** or if it's further from the tank's shape than the 0.5% and 5 mm given below. Working out that shape, and the check against the two boxes, are only tested.
- Every report begins with the words "For study only."

**Checked on every call to Rust**
- A tank's volume, centre and free surface lie between those of two boxes, as broad as the tank's bottom and its top, and a slack tank always has a free surface.
- They're also close to what the tank's own shape gives at that sounding. The volume is within 0.5% of the full tank's, the centre within 5 mm in height and across, and a slack tank's free surface inertia within 0.5% of that of the tank's top. The figures used are still Rust's.
- For a tank that's given as a percentage, every millimetre of its table is checked in those ways, and has to hold more than the one below.
- The strips' waterline, centre of buoyancy and upright waterplane are possible for a hull of that size.

**Only tested**
- The sum of the weights, clipping, the waterline and the curve. The barge matches [the answers worked by hand](docs/barge-by-hand.md) to a billionth of a metre at every degree: at half depth, light, deep and listed, and for generated loads from light ship to nearly awash. Ever thinner strips close in on clipping for both ships.
- That a ship sinks unless her draft clears the deck, however her cargo is split.
- That floating point's error is far below the half a millionth that's allowed for it.
- The searches for the list, peak and vanishing angles, which look closer wherever the curve could hide a zero or its peak. They rely on bounds on how far a curve can stray between two angles, and both hulls are tested against them. The strips can break one of those, the more so the fewer they are, and their search can then miss a brief crossing of zero. But a pass always needs clipping's answer too.
- The search for each opening's angle, which looks closer wherever the opening could dip under and come out again. Both hulls are tested against the bound that it relies on, and the strips can miss a very brief touch here too. The barge matches the formulas worked by hand to a millionth of a degree, for generated drafts and openings. Where an opening only just grazes the water, its angle can be a few ten-thousandths of a degree early.
- Every millimetre of every tank table, against the tank's shape, and that an answer just outside the bounds is caught at each of them.
- The rules for a cargo's line, and that no white space after its name or between its weight's thousands makes it lighter. Each of Unicode's white space characters is tried in each gap of generated lines.
- That a valid plan is accepted and gets its report.
- That a plan with percentages gets the same report as that plan with the soundings shown. Once a line is read, only its sounding is kept.
- Inventing loads, and the tables in the reports.

The free surface correction is the usual upright one, and **liquid can shift further than it allows for.** With the barge's tank half full and no cargo, the lever at 24° is 11 mm too long.

She's held on an even keel as she heels, and **that can make a lever too long:** by 10 mm at 60 degrees, for the coaster with `cargo ore 300 3` and empty tanks.

The two methods share the hull, the sum of the weights, the reading of the curve and the search for the openings' angles, so their agreeing says nothing about those. The barge worked by hand covers them, apart from the coaster's own hull.
