# Reviews

## 2027-01-06, of 6e7a147
**No bug was found.**

### What was tried
- 2,000 random plans for both ships, from light to nearly awash, with lists, slack tanks, percentages and openings. Each sounding and every kind of limit was compared with a separate model, which shares only the hulls and the tank tables and works at every 0.05°. All but one matched. That one floods at rest by less than the model's step, and the program was right. Each plan also ran with 1 to 50 strips, with no panic.
- `compare` against `invent` and `check` on 300 loads with 4 strips. It named exactly the 20 split verdicts. With 200 strips, no curves parted on 5,000 barge loads.
- The ends of the ranges, a kilogram short of sinking, huge and oddly written numbers, odd names, line ends and encodings, and a plan given twice in one file.
- A plan cut short at every byte, reached through a link, or piped from `invent`. Also a full disk, a missing Rust module, and a copy of the program with a wrong row in a tank's table, which gave exit 4 when that row was used.
- 100,000 cargo lines or limits took under a second, and 1,000 openings 10 s. The slowest was an opening that stays within 3 millionths of a metre of the water at every heel: 1 s, or 35 s with 10,000 strips.

### For the owner to decide
Each of these keeps to the written rules, but gives a PASS that could mislead. Plans are for the barge with `tank ballast 0`, unless they say otherwise.

1. **A space in a cargo's line can lose most of its weight.** README.md warns of `cargo hold 1 20 3`, for 25 t or less. But a space between the thousands does the same to far more. `cargo grain 1 000 3` is read as 1 t at the keel, and passes `draft <= 3` at 0.7525 m. With `1000` she draws 3.1891 m and fails. `1 025` is read as 1 t too, and `1 200` is refused. The table of weights does show the 1 t. Should a height that's written like `000` or `025` be refused?
2. **A plan that's cut short among its limits can pass.** plans/coaster-openings.plan fails, but passes if the file ends after its first, second or third limit, or within a number, as in `limit gm >= 0.`. The report lists only the limits that were read. Should a plan have to mark its end?
3. **The upright free surface correction can pass a load that the liquid's real shift would fail.** With no cargo and `tank ballast 1`, `gz 24 >= 1.99` is met at 1.9928 m. With the liquid level in the heeled tank, the lever is 1.9814 m. README.md warns of it. Is the usual correction enough?
4. **Taking a percentage to the nearest millimetre can remove a free surface.** With `cargo sand 656 5.5` and `gm >= 0.3`, `tank ballast 99.9%` fails at 0.2101 m, and `99.99%` passes at 0.3281 m. That tank is full from 99.975%. The ticket asks for the nearest sounding and README.md warns of it, but SPEC.md allows no pass through rounding. Should anything under 100% stay slack?
5. **A heavy list can pass, and even helps `peak-angle`,** since angles are measured from upright. `cargo sand 656 2 2` rests at 24.84°, and passes `gm >= 0.15`, `peak-angle >= 25` and `vanishing-angle >= 60`. The coaster with empty tanks, `cargo ore 520.542 1.919 4.642` and `cargo parcel 0.001 2 -3.32` rests at 69.93° and loses her lever at 70.71°. She passes `gm >= 0.15` and `vanishing-angle >= 60`, and also `gz 72 >= 0`, beyond that loss. NOTES.md allows both. Should a plan need a limit on list?
