# Notes

## Rules that must always hold
1. A load that misses one of my limits never gets a pass through rounding. Where a tank is given as a percentage, that's the load at the sounding that the report shows.
2. If the two methods disagree on the verdict, I'm told.
3. A sounding outside its tank's table is refused.
4. Nothing that the Rust module says about a tank is used until it has been checked. It's never used if it's further from the tank's shape than 0.5% of the full volume, 5 mm for the centre in height or across, or for a slack tank 0.5% of the inertia of its top.
5. A box-shaped barge matches the answer worked by hand.
6. A slack tank's free surface always counts against me.
7. Every report says that its results are for study only.
8. No lever beyond the vanishing angle or the flooding angle ever helps a load to meet `max-gz` or `peak-angle`, and none beyond the flooding angle helps it to meet `gz` or `area`.
9. A limit that a method finds missed without the openings is never met by it with them.
10. A ship that floods at rest meets no limit.
11. A plan with percentages gets the same report as that plan with the soundings that the report shows.
12. 0% is an empty tank and 100% is a full one. Any other percentage is a slack tank, whose free surface counts, and a larger percentage never gives a smaller sounding.
13. No white space, after a cargo's name or between its weight's thousands, ever makes it lighter than I wrote.

## Other rules that a user would notice
### Reading a plan
- `compare` and `invent` refuse any plan that `check` would, even though they replace its cargo and soundings.
- Lines end with LF or CR LF, and spaces, tabs, form feeds and carriage returns part their words. A comment that goes on past any other line break is refused.
- Weights, lengths and percentages may have three decimal places, and limits four, not counting zeros at the end. More are refused, and never rounded. A `%` comes straight after its number, and every range includes its ends.
- Neither a cargo's name nor an opening's can hold Unicode white space or a control character (category Cc, so the zero-width space U+200B is allowed). The message gives the first one's code, as in `U+00A0`.
- A cargo's name counts as a number if it has a weight's form, with any sign or exponent, as `-5` and `1e3` do. One with too many places for a weight, or too large for one, is a name. An opening's name is one word, and may be a number or repeat.
- Cargo can't weigh less than nothing, and is within 100 m of the centreline.
- A percentage is a share of the volume that the tank's table gives when full. The nearest sounding goes by the table's volumes, taken to the millilitre, and is the deeper of two that are equally near.

### Checking Rust's answers
- A tank's volume, centre and free surface also have to lie between those of two boxes, as broad as its bottom and its top, and only a slack tank has a free surface. The tanks have no frames or pipes, and an empty one's centre is the middle of its floor.
- For a tank that's given in metres, only the answer for that sounding is checked. For a percentage, all three commands check every millimetre of the table as they read its line, and the volume has to rise at each one.
- The strips' waterline, centre of buoyancy and upright waterplane have to be possible for a hull of that size.

### The curve and its limits
- The hull has no superstructure, and the curve is that of the watertight hull, even beyond the flooding angle. The sea is 1.025 t/m³, ballast is sea water, fuel is 0.85 t/m³ and fresh water 1.0.
- She sinks unless her upright draft is a millionth of a metre below the deck. She capsizes if no angle up to 80° has a positive lever. She floods at rest if her flooding angle is no more than the angle that she rests at, each as it was found. In each case no limit has a figure.
- The curve is for the side that she lists to, or starboard if the load is centred to within a millionth of a metre.
- A lever of a billionth of a metre or less counts as lost. One that lasts to 80° is taken to vanish there, and a limit of 80° or more on the peak, vanishing or flooding angle is refused.
- The printed curve, `gz` and `area` give what's at the angles named, even beyond the vanishing angle. Any negative lever counts against an area.
- The list, peak and vanishing angles are found to a few thousandths of a degree, erring against the load. So `list <= 0` is never met, and a flat peak is placed where the lever first comes within a billionth of a metre of its largest.
- An opening's angle is measured from upright, by each method's own waterlines, and is 0 if it's already under. A ship that capsizes still has her angles.
- An opening's angle is found to a millionth of a degree, erring against the load, so one that touches at exactly 45° has flooded her by 45°. Being within a hundred-billionth of a metre of the water counts as touching, so a graze can be a few ten-thousandths of a degree early.
- Unless she floods at rest, openings don't change `draft`, `list`, `gm` or `vanishing-angle`. If they're all dry at 80°, they cut off no lever, even the one there.

### The reports
- In the table of limits, a figure is moved a millionth against the load and then rounded against it, so a draft of exactly 2.5 m shows as 2.5001. The rest of a report rounds to the nearest.
- Curves that part are reported by `check` at every whole degree, whatever `--step` is, but don't change its verdict.
- A row of the curve is marked as flooded from the lesser of the two methods' flooding angles.
- With openings, `compare` gives the widest gap between the flooding angles, and the first load that has it, over the loads afloat by both methods and with dry as 80°. That never changes its exit code.
