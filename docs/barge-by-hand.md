# The barge, worked by hand
This is plans/barge.plan. The barge is a box 40 m long, 10 m broad and 5 m deep, in sea water of 1.025 t/m³. Her tank is 12 m long and 5 m broad, on the bottom, and has 1 m of sea water in it.

## Upright
| | Tonnes | Height, m | Moment, t·m |
|-|-:|-:|-:|
| Light ship | 307.5 | 2.5 | 768.75 |
| Sand | 656.0 | 3.5 | 2296.00 |
| Ballast, 12 × 5 × 1 × 1.025 | 61.5 | 0.5 | 30.75 |
| Total | 1025.0 | 3.02 | 3095.50 |

- She displaces 1025 / 1.025 = 1000 m³, so her **draft is 1000 / (40 × 10) = 2.5 m**, and KB is 1.25 m.
- The tank's free surface moment is 1.025 × 12 × 5³ / 12 = 128.125 t·m. That raises KG by 128.125 / 1025 = 0.125 m, to 3.145 m.
- BM is 10² / (12 × 2.5) = 3.3333 m, so **GM is 1.25 + 3.3333 − 3.145 = 1.4383 m**.

## Until the deck's edge goes under
That happens when tan φ = 2.5 / 5, at 26.57°. Until then, the wall-sided formula is exact:

    GZ = (GM + BM tan²φ / 2) sin φ
    area from 0 = GM (1 − cos φ) + BM (1 / cos φ + cos φ − 2) / 2

At 20°, GZ is (1.43833 + 0.22079) × 0.34202 = **0.5675 m**, and the area is **0.0932 m·rad**.

## After that
She's half under water, so the waterline always passes through the middle of the section. What's under it is a rectangle and a triangle. With c = cot φ, their centre is 2.5 − 5c²/24 to the low side and 2.5 − 5c/12 above the keel, so:

    GZ = (2.5 − 5c²/24) cos φ − (0.645 + 5c/12) sin φ

At 45°, GZ is (2.29167 − 1.06167) / √2 = **0.8697 m**.

| Heel | 10° | 20° | 30° | 40° | 50° | 60° | 70° | 80° |
|-|-:|-:|-:|-:|-:|-:|-:|-:|
| GZ, m | 0.2588 | 0.5675 | 0.9405 | 0.9547 | 0.7508 | 0.4484 | 0.0970 | −0.2746 |

The same formula peaks at **0.9885 m at 35.01°**, and comes back to zero at **72.64°**.

# Light, deep and listed
At half depth the waterline never leaves the middle of the section, so the load above doesn't try the search for it. These do. They are plans/barge-light.plan, plans/barge-deep.plan and plans/barge-listed.plan.

## Upright
| | Light | Deep | Listed |
|-|-:|-:|-:|
| Light ship, tonnes at height | 307.5 at 2.5 | 307.5 at 2.5 | 307.5 at 2.5 |
| Cargo | 41 at 5 | 1209.5 at 2.5 | 440.75 at 3 |
| Crane, 5 m to port | | | 41 at 6 |
| Ballast | 61.5 at 0.5 | 123 at 1, pressed up | 30.75 at 0.25 |
| Tonnes | 410 | 1640 | 820 |
| Moment, t·m | 1004.5 | 3915.5 | 2344.6875 |
| Free surface moment, t·m | 128.125 | 0 | 128.125 |
| KG, both moments over the tonnes | 2.7625 | 2.3875 | 3.015625 |
| e, the centre of gravity's offset | 0 | 0 | 41 × 5 / 820 = 0.25 |
| **Draft** T, tonnes / 410 | **1** | **4** | **2** |
| BM, 100 / 12T | 8.3333 | 2.0833 | 4.1667 |
| **GM**, T / 2 + BM − KG | **6.0708** | **1.6958** | **2.1510** |

## At any draft and heel
The wet part of the section keeps its area, A = 10T. So its centre, y to the low side and z above the keel, comes from its shape with no search. Let t = tan φ, and let S be the smaller of the wet area A and the dry area 50 − A.

1. **The water meets both sides,** up to t = S / 50. Then y = BM t and z = T / 2 + BM t² / 2.
2. **S is a triangle in a corner,** up to t = 12.5 / S. Its sides are b = √(2S / t) across and h = b t upright.
   - Below half depth it's the wet part, in the low bilge: y = 5 − b / 3 and z = h / 3.
   - Above half depth it's the dry part, under the high edge of the deck, and comes off the whole section: y = S (5 − b / 3) / A and z = (125 − S (5 − h / 3)) / A.
3. **The water meets the deck and the bottom.** The wet part is a trapezium of mean width w = A / 5: y = 5 − w / 2 − 25 / (24 w t²) and z = 2.5 − 25 / (12 w t).

Then, heeling toward the load:

    GZ = (y − e) cos φ − (KG − z) sin φ

| Load | Heel | Shape | y | z | GZ, m |
|-|-:|-|-:|-:|-:|
| Light | 10° | 1 | 1.46939 | 0.62955 | **1.0767** |
| | 30° | 2, from 11.31° | 3.03811 | 1.13270 | **1.8162** |
| | 60° | 3, from 51.34° | 3.82639 | 1.89859 | **1.1650** |
| Deep | 10° | 1 | 0.36735 | 2.03239 | **0.3001** |
| | 30° | 2, from 11.31° | 0.75953 | 2.15817 | **0.5431** |
| | 60° | 3, from 51.34° | 0.95660 | 2.34965 | **0.4455** |
| Listed | 10° | 1 | 0.73470 | 1.06477 | **0.1386** |
| | 30° | 2, from 21.80° | 2.22547 | 1.60187 | **1.0039** |
| | 60° | 3, from 32.01° | 2.91319 | 2.19930 | **0.6246** |

The listed load rests where t (GM + BM t² / 2) = e, so t = 0.11476. The other figures here come from stepping the formula for GZ by a ten-thousandth of a degree, with none of the program's code.

| | Light | Deep | Listed |
|-|-:|-:|-:|
| List | 0° | 0° | 6.547°, to port |
| Largest lever, m | 1.82344 | 0.54493 | 1.10383 |
| At | 27.445° | 32.862° | 37.255° |
| Vanishes | beyond 80° | beyond 80° | 76.896° |
| Area from 0° to 30°, m·rad | 0.66801 | 0.19087 | 0.19646 |

# Openings
An opening that's z above the keel and y to the low side is reached when the water at y has risen to z. The three shapes above give the water's height there:

| Shape | The waterline passes through | Its height at y |
|-|-|-|
| 1 | the centreline, at her draft | T + y t |
| 2, below half depth | the bottom, b from the low side | √(2S t) − (5 − y) t |
| 2, above half depth | the deck, b from the high side | 5 − √(2S t) + (5 + y) t |
| 3 | half depth, w from the low side | 2.5 + (y − 5 + w) t |

plans/barge-openings.plan is the deep load, where T = 4, S = 10 and w = 8. Her deck's edge goes under at t = 0.2, which is 11.31°, and her bilge comes out at t = 1.25, which is 51.34°.

- **Before her deck goes under.** The door is 4.5 m up and 5 m out. 4 + 5t = 4.5, so t = 0.1, and **she floods at 5.7106°**.
- **After it.** The vent is 6 m up and 4 m out. 5 − √(20t) + 9t = 6 is a quadratic in √t, so √t = (√20 + √56) / 18 = 0.664192 and t = 0.441151. Without the door, **she floods at 23.8047°**. Turning her upright waterline about the centreline would have given 26.57°, which flatters her.
- **After her bilge comes out too.** The funnel is 9 m up on the centreline. 2.5 + 3t = 9, so t = 2.16667, which is **65.2249°**.
- The masthead would need t = 7.5. That's 82.41°, so it's **dry**.

The water can also rise and fall again. With the light load, S = 10, and its height at y = 2.5 is √(20t) − 2.5t. That's greatest at t = 0.8, where it's exactly 2 m. So an opening there only grazes the water, and floods her at **38.66°**, while one a millimetre higher is dry.
