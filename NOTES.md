# Notes

## Open questions about the spec
- **Does trim matter?** The spec speaks of one draft and of heel alone. So she is held on an even keel, a plan gives no fore-and-aft positions, and each report of a load says so.
- **Is a load that lands exactly on a limit a pass?** No. The arithmetic can't tell it from one that misses by a hair, and the spec fears a wrong pass more than a wrong fail.
- **Whose verdict stands when the methods disagree?** Neither's. The report gives both, and the load doesn't pass.
- **Can a ship that sinks or capsizes meet a limit?** No, not even a limit on draft alone.

## Rules that must always hold
1. A load that misses one of my limits never gets a pass through rounding.
2. If the two methods disagree on the verdict, I'm told.
3. A sounding outside its tank's table is refused.
4. Nothing that the Rust module says about a tank is used until it has been checked.
5. A box-shaped barge matches the answer worked by hand.
6. A slack tank's free surface always counts against me.
7. Every report says that its results are for study only.
