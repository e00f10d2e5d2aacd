# Notes

## Open questions about the spec
- It doesn't say whether the player may move bins. Here she may, since a bin that's fixed under a
  pad would give away which machine belongs there.
- It doesn't ask for progress to be kept, so nothing is saved and every day is open from the start.

## Rules that must always hold
1. No rubbish appears or vanishes. What's on the belts and in the bins weighs exactly what the cart
   has delivered, material by material, even after crushing.
2. A machine does what its label says. It looks at a piece as it is now, and not at its name, its
   past or what came before it.
3. A bin is paid when it's as pure as its buyer asks, and never otherwise.
4. Rewinding tells the truth. A piece's trail is the way that it really went, with the tests that
   really decided it.
5. No machine or bin is in two places at once, so nothing is sold twice.
6. Every day can be won, and none is won by the line that it starts with.
