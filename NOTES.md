# Notes

## Open questions
The spec leaves these open. Each says what the program does today.

- **What is "most alike"?** The pair with the most bumps minus passes. Counting bumps alone would
  let two restless, unrelated columns beat two quiet ones that always agree. But a pair that bumps
  at all beats one that never does.
- **"How often they moved together", out of what?** Out of the changes where neither has a gap.
  Standing still, even together, isn't moving together, so it counts but adds no color.
- **Does a step reach across a missing value?** No. The change into it and the change out of it are
  both gaps, since nobody knows which way either went.
- **What does one pair of figures do for a whole stretch?** It acts out one real change, of the kind
  that is commonest there, and the caption counts all of them. The net change over the stretch could
  show a bump that never happened.

## Rules that must always hold
1. Every step matches my data: up to one wall for a rise, down to the other for a fall, standing
   still for an unchanged value, and a gap for a missing one.
2. They bump when both dodge the same way, stride free when they dodge opposite ways, and do neither
   at any other time.
3. The final colors say how often they moved together: untouched for never, the same purple for
   always, and in proportion between.
4. No other pair of my columns moves more alike than the one that's picked, and if I choose the
   pair, I get that pair.
5. Bunching a long file loses no change and counts none twice.
6. Whatever is in my file, I get a picture that opens or a message that says what's wrong, and my
   file is never overwritten.
