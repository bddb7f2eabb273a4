# Reviews

## 2027-01-06, of 6e7a147
**No bug was found.**

### What was tried
- 2,000 random plans for both ships, from light to nearly awash, with lists, slack tanks, percentages and openings. Each sounding and every kind of limit was compared with a separate model, which shares only the hulls and the tank tables and works at every 0.05°. All but one matched. That one floods at rest by less than the model's step, and the program was right. Each plan also ran with 1 to 50 strips, with no panic.
- `compare` against `invent` and `check` on 300 loads with 4 strips. It named exactly the 20 split verdicts. With 200 strips, no curves parted on 5,000 barge loads.
- The ends of the ranges, a kilogram short of sinking, huge and oddly written numbers, odd names, line ends and encodings, and a plan given twice in one file.
- A plan cut short at every byte, reached through a link, or piped from `invent`. Also a full disk, a missing Rust module, and a copy of the program with a wrong row in a tank's table, which gave exit 4 when that row was used.
- 100,000 cargo lines or limits took under a second, and 1,000 openings 10 s. The slowest was an opening that stays within 3 millionths of a metre of the water at every heel: 1 s, or 35 s with 10,000 strips.

### For the owner to decide
Each of these keeps to the written rules, but gives a PASS that could mislead. Plans are for the barge with `tank ballast 0`, unless they say otherwise.

1. **A space in a cargo's line can lose most of its weight.** README.md warns of `cargo hold 1 20 3`, for 25 t or less. But a space between the thousands does the same to far more. `cargo grain 1 000 3` is read as 1 t at the keel, and passes `draft <= 3` at 0.7525 m. With `1000` she draws 3.1891 m and fails. `1 025` is read as 1 t too, and `1 200` is refused. The table of weights does show the 1 t. Should a height that's written like `000` or `025` be refused?
2. **A plan that's cut short among its limits can pass.** plans/coaster-openings.plan fails, but passes if the file ends after its first, second or third limit, or within a number, as in `limit gm >= 0.`. The report lists only the limits that were read. Should a plan have to mark its end?
3. **The upright free surface correction can pass a load that the liquid's real shift would fail.** With no cargo and `tank ballast 1`, `gz 24 >= 1.99` is met at 1.9928 m. With the liquid level in the heeled tank, the lever is 1.9814 m. README.md warns of it. Is the usual correction enough?
4. **Taking a percentage to the nearest millimetre can remove a free surface.** With `cargo sand 656 5.5` and `gm >= 0.3`, `tank ballast 99.9%` fails at 0.2101 m, and `99.99%` passes at 0.3281 m. That tank is full from 99.975%. The ticket asks for the nearest sounding and README.md warns of it, but SPEC.md allows no pass through rounding. Should anything under 100% stay slack?
5. **A heavy list can pass, and even helps `peak-angle`,** since angles are measured from upright. `cargo sand 656 2 2` rests at 24.84°, and passes `gm >= 0.15`, `peak-angle >= 25` and `vanishing-angle >= 60`. The coaster with empty tanks, `cargo ore 520.542 1.919 4.642` and `cargo parcel 0.001 2 -3.32` rests at 69.93° and loses her lever at 70.71°. She passes `gm >= 0.15` and `vanishing-angle >= 60`, and also `gz 72 >= 0`, beyond that loss. NOTES.md allows both. Should a plan need a limit on list?

## 2027-01-06, a second review, of 5186b15
**One bug was found.**

### Bug: a no-break space after a cargo's name loses its weight, and the load passes
**Input.** plans/coaster-slack.plan, with its containers written as `cargo containers 330 7.0 0`, where the space before `330` is a no-break space (U+00A0), as pasted text can have:

    sed 's/^cargo containers .*/cargo containers\xc2\xa0330 7.0 0/' plans/coaster-slack.plan > /tmp/pasted.plan
    tmp/main check /tmp/pasted.plan

**The right answer** is FAIL with exit 1, as with a plain space, where `gz 30 >= 0.35` is missed at 0.3020 m. Refusing the line with exit 2 would do too. On the screen the line is just as README.md asks, so proofreading can't find the slip. README.md says that a name is one word, and warns only of a space within a name, for 25 t or less. This loses any weight.

**The program** prints PASS and exits with 0, with `gz 30` met at 0.8295 m. It takes the 330 t at 7 m to be 7 t at the keel. The only sign is the row `containers 330   7.000   0.000` in the table of weights. `compare` and `invent` accept the plan too.

U+202F, U+2009 and U+3000 do the same. It takes a line with an offset of 0 or to starboard. With no offset or one to port, or with the no-break space in any other gap, the line is refused.

### What was tried
- About 3,000 loads built to be hard for the searches, against a separate model: curves that only just touch zero, a GM of nearly 0, and ships that are all but awash. List, largest lever, peak and vanishing angle matched, but for two loads with a lever under 2 billionths of a metre, whose peak is placed early, against the load. The slowest took 2.4 s.
- The printed curve, its side, its `|flooded` marks, the total weight and the openings' angles of 600 random plans, against that model. Also every figure in `compare`'s table of gaps, against `invent` and `check` on its 40 loads. All matched.
- `compare` on 12,000 coaster loads with openings. No curves parted and no verdicts split, and it used 14 MB. The strips' GM was at most 22 mm out over 350 weights, as docs/tolerance.md says. A load that sinks by only one method gave exit 3.
- Odd command lines and extreme seeds, closed input and output, the program run through a link or with no environment, and a plan replaced during `compare`. Killing the Rust module's process gave a panic with exit 101, and no report.

### For the owner to decide
These also keep to the written rules, and follow on from the five above.

6. **A cargo with no name loses its weight.** `cargo 330 7.0 0`, in place of the containers above, is 7 t at the keel, named `330`, and the plan passes. Should a name that's a number be refused?
7. **A limit on list doesn't cure case 5 for `peak-angle`,** since only the side that she lists to is judged. The coaster with empty tanks and `cargo ore 1700 3.15 0.04` passes `list <= 2` and `peak-angle >= 25`, at 1.42° and 25.12°. To port her peak is at 24.66°, and with the same cargo centred she fails at 24.88°. Should that limit take the lesser of the two sides?
8. **A ship with no freeboard can pass.** The barge with `cargo ore 1742 2` has her deck 1.2 mm above the water, and passes all of plans/coaster.plan's limits but the one on draft. Should a plan with no limit on draft get a warning?
9. **Holding her on an even keel can flatter the coaster.** With empty tanks and `cargo ore 300 3`, `gz 40 >= 1.13` is met at 1.1308 m. If she floats level when upright and is free to trim as she heels, the model gives 1.1250 m. Over four loads the most was 10 mm, at 60°. The even keel is settled, and each report mentions it. Should README.md say that it can lengthen a lever?
