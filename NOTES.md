# Notes

## Open questions
- Should figures be drawn out of scale, so that a protractor is no help? The spec doesn't say. They
  are to scale, and the question asks for a reason at each step.
- Is adding two adjacent angles a fact that a class has to have covered? Here it is (`adjacent`), so
  a key never uses it unless it's permitted.

## Rules that must always hold
1. Every given and derived angle is a whole number of degrees, and is the angle that's drawn.
2. The key uses only the facts that my class has covered.
3. Each step follows from the givens and the steps before it, and the last one finds x. No other
   answer fits.
4. Any equal sides or parallel lines that the key relies on are marked, and every mark is true.
5. x is as many deductions away as I asked for. The permitted facts offer no shorter way.
6. I can read every label: none touches another label or a line, or runs off the picture.
