# The barge, worked by hand
This is plans/barge.plan. The barge is a box 40 m long, 10 m broad and 5 m deep, in sea water of 1.025 t/m³. Her tank is 12 m long and 5 m broad, on the bottom, and has 1 m of sea water in it.

## Upright
| | Tonnes | Height, m | Moment, t·m |
|-|-:|-:|-:|
| Light ship | 307.5 | 2.5 | 768.75 |
| Sand | 656.0 | 3.5 | 2296.00 |
| Ballast, 12 × 5 × 1 × 1.025 | 61.5 | 0.5 | 30.75 |
| Total | 1025.0 | 3.02 | 3095.50 |

- She displaces 1025 / 1.025 = 1000 m³, so her **draft is 1000 / (40 × 10) = 2.5 m**, and KB is 1.25 m.
- The tank's free surface moment is 1.025 × 12 × 5³ / 12 = 128.125 t·m. That raises KG by 128.125 / 1025 = 0.125 m, to 3.145 m.
- BM is 10² / (12 × 2.5) = 3.3333 m, so **GM is 1.25 + 3.3333 − 3.145 = 1.4383 m**.

## Until the deck's edge goes under
That happens when tan φ = 2.5 / 5, at 26.57°. Until then, the wall-sided formula is exact:

    GZ = (GM + BM tan²φ / 2) sin φ
    area from 0 = GM (1 − cos φ) + BM (1 / cos φ + cos φ − 2) / 2

At 20°, GZ is (1.43833 + 0.22079) × 0.34202 = **0.5675 m**, and the area is **0.0932 m·rad**.

## After that
She's half under water, so the waterline always passes through the middle of the section. What's under it is a rectangle and a triangle. With c = cot φ, their centre is 2.5 − 5c²/24 to the low side and 2.5 − 5c/12 above the keel, so:

    GZ = (2.5 − 5c²/24) cos φ − (0.645 + 5c/12) sin φ

At 45°, GZ is (2.29167 − 1.06167) / √2 = **0.8697 m**.

| Heel | 10° | 20° | 30° | 40° | 50° | 60° | 70° | 80° |
|-|-:|-:|-:|-:|-:|-:|-:|-:|
| GZ, m | 0.2588 | 0.5675 | 0.9405 | 0.9547 | 0.7508 | 0.4484 | 0.0970 | −0.2746 |

The same formula peaks at **0.9885 m at 35.01°**, and comes back to zero at **72.64°**.
