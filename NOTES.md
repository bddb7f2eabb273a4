# Notes

## Rules that must always hold
1. A load that misses one of my limits never gets a pass through rounding. Where a tank is given as a percentage, that's the load at the sounding that the report shows.
2. If the two methods disagree on the verdict, I'm told.
3. A sounding outside its tank's table is refused.
4. Nothing that the Rust module says about a tank is used until it has been checked. It's never used if it's further from the tank's shape than 0.5% of the full volume, 5 mm for the centre in height or across, or for a slack tank 0.5% of the inertia of its top.
5. A box-shaped barge matches the answer worked by hand.
6. A slack tank's free surface always counts against me.
7. Every report says that its results are for study only.
8. No lever beyond the vanishing angle or the flooding angle ever helps a load to meet `max-gz` or `peak-angle`, and none beyond the flooding angle helps it to meet `gz` or `area`.
9. A limit that a method finds missed without the openings is never met by it with them.
10. A ship that floods at rest meets no limit.
11. A plan with percentages gets the same report as that plan with the soundings that the report shows.
12. 0% is an empty tank and 100% is a full one. Any other percentage is a slack tank, whose free surface counts, and a larger percentage never gives a smaller sounding.
13. No white space, after a cargo's name or between its weight's thousands, ever makes it lighter than I wrote.

## Other rules that a user would notice
- Only the plan's own limits count. A heavy list doesn't fail a plan that has no limit on list.
- She's held on an even keel. A plan gives no fore-and-aft positions, and each report of a load says so.
- A load that's exactly on a limit misses it.
- A split verdict is no pass. The report gives both methods' answers.
- A ship that sinks or capsizes meets no limit, not even one on draft alone.
- The curve is for the side that she lists to, or starboard if the load is centred to within a millionth of a metre. Any negative lever counts against an area.
- The hull has no superstructure, and is watertight but for the plan's openings. The curve is that of the watertight hull, even beyond the flooding angle. The sea is 1.025 t/m³, ballast is sea water, fuel is 0.85 t/m³ and fresh water 1.0.
- She sinks unless her upright draft is a millionth of a metre below the deck.
- The free surface correction raises the centre of gravity by the upright free surface moments, at every heel, even where the liquid would shift further. A tank is slack unless its sounding is exactly 0 or the top of its table.
- The tanks have no frames or pipes to allow for. For a tank that's given in metres, only the answer for that sounding is checked, so a wrong row goes unnoticed until it's affected. An empty tank's centre is the middle of its floor.
- `compare` and `invent` refuse any plan that `check` would, even though they replace its cargo and soundings.
- Every tank needs one sounding or percentage, since a forgotten tank could hide a free surface. A plan with no limit is refused, so that it can't pass by default.
- A percentage is a share of the volume that the tank's table gives when full, from 0 to 100 with at most three decimal places. Its number is read like any other in a plan, so zeros at the end don't count as places.
- To find the sounding that's nearest to a percentage, the table's volumes are taken to the millilitre.
- For a percentage, all three commands check every millimetre of that tank's table as they read its line. A table whose volume doesn't rise at each one is an impossible answer.
- Lines end with LF or CR LF. A comment that goes on past any other line break is refused, since it could hide a statement.
- Spaces, tabs, form feeds and carriage returns part a line's words. The control characters that a name can't hold are Unicode's category Cc, so a format character such as the zero-width space, U+200B, is allowed in one.
- Weights and lengths may have three decimal places, and limits four. More are refused, and never rounded.
- A cargo's name counts as a number if it has a weight's form, with any sign or exponent, as `-5` and `1e3` do. One with too many places for a weight, such as `1.2345`, or too large for one, is a name.
- Cargo can't weigh less than nothing, and is within 100 m of the centreline.
- In the table of limits, a figure is moved a millionth against the load and then rounded against it, so a draft of exactly 2.5 m shows as 2.5001. The rest of a report rounds to the nearest.
- `max-gz` and `peak-angle` count only the levers from the angle that she rests at to her flooding angle or her vanishing angle, whichever comes first, however briefly the lever is lost there. A lever of a billionth of a metre or less counts as lost. Each method goes by its own curve. The printed curve, `gz` and `area` give what's at the angles named, even beyond the vanishing angle.
- The list, peak and vanishing angles are found to a few thousandths of a degree, erring against the load. So `list <= 0` is never met, and a flat peak is placed where the lever first comes within a billionth of a metre of its largest.
- The curve ends at 80°, where the strips are still usable. A lever that lasts that far is taken to vanish there, and a limit of 80° or more on the peak, vanishing or flooding angle is refused. She capsizes if no angle up to there has a positive lever.
- Curves that part are reported by `check` at every whole degree, whatever `--step` is, but don't change its verdict.
- The strips' own search may miss a very brief crossing, of zero or of the water, since a pass needs clipping's answer too.
- An opening is from 0 to 25 m up and within half the ship's breadth, ends included. Its name is one word, and may repeat. It's taken to be on both sides, whatever its sign.
- An opening's angle is the least heel from upright at which it touches the balanced waterline, however briefly, and is 0 if it's already under. It's dry if it doesn't by 80°. The least of these is her flooding angle. Each method goes by its own waterlines, and a ship that capsizes still has her angles.
- Those angles are found to a millionth of a degree, erring against the load, so an opening that touches at exactly 45° has flooded her by 45°. Being within a hundred-billionth of a metre of the water counts as touching, so one that only just grazes it can be a few ten-thousandths of a degree early.
- If every opening is dry, `flooding-angle` is taken as 80 and no other limit is affected. That limit is refused in a plan with no opening.
- `gz` at or beyond the flooding angle is missed, with no figure, and so is an `area` that begins there or beyond. An `area` that runs past it is the lesser of the area up to it and the whole area named. `draft`, `list`, `gm` and `vanishing-angle` keep their figures.
- She floods at rest if her flooding angle is no more than the angle that she rests at, each as it was found. Then no limit has a figure.
- A row of the curve is marked as flooded from the lesser of the two methods' flooding angles.
- `compare` gives the widest gap between the flooding angles, and the first load that has it, over the loads afloat by both methods and with dry as 80°. That never changes its exit code.
