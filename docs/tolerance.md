# Why the tolerance is 2 mm
The curves are said to part at an angle where their righting levers differ by more than 2 mm. The tolerance has to be wider than the error that strips are expected to have, or it would raise false alarms, and narrow enough to show any difference that matters. It's used only for that. A disagreement on the verdict is reported however small the gap.

## What the strips should get wrong
Clipping is exact for a hull that's made of polygons, apart from floating point. Both methods use the same hull and the same centre of gravity, and each finds its own waterline. So the whole gap should come from taking each strip to be a rectangle.

Take a box of depth D, with a wet area A in each section, strips of width w and a heel φ, where t = tan φ.
- Each strip that the water crosses loses its sloping top. Together they put the moment about the keel out by at most t D w² / 24.
- Where the water meets the deck or the bottom, a strip's area is out by at most t w² / 8. There are two such places, each about D / 2 from the middle of the waterplane, which makes t D w² / 8.
- The sideways moment is out by at most D w² / 12, which counts for little at a large heel.

So at a large heel, the lever is out by up to about **t D w² / 6A**. That's worst for a light ship at 80°. For the barge, with 200 strips, it's 5.67 × 5 × 0.05² / (6 × 7.5) = **1.6 mm**, which rounds up to 2. The coaster has a larger wet area, but isn't a box, so her error is only measured.

## What they do get wrong
This is the widest gap at any whole degree, over 100 weights from light ship to nearly awash.

| Strips to a section | 50 | 100 | 200 (usual) | 400 |
|-|-:|-:|-:|-:|
| Barge, mm | 6.07 | 1.60 | 0.45 | 0.12 |
| Coaster, mm | 5.49 | 1.01 | 0.28 | 0.08 |

Halving the width cuts the gap about fourfold, as w² says it should. So the strips close in on clipping's answer, and the gap is theirs. src/gaps.tests repeats this for fewer weights.

## What matters
2 mm is a hundredth of the 0.2 m that's commonly asked for at 30°. Forgetting one slack double-bottom tank in the loaded coaster would move that lever by some 50 mm.

## What it doesn't cover
The tolerance is for levers, and not for GM. The strips count each strip as wholly in the waterplane or wholly out of it, so where the coaster's sides flare, their GM is out in proportion to w and not w². That's 4 mm in plans/coaster.plan, and about 22 mm when she's nearly empty. The report shows both GMs, and a limit that falls between them is marked as a disagreement.

Nor is it for flooding angles. `compare` gives the widest gap between those, which is 0.002° for plans/coaster-openings.plan, and a limit that falls between them is marked as a disagreement.
