# Notes

## Open questions about the spec
- **What repeats every quarter turn?** A grain moves as the stage turns, so I took it to mean that the
  whole view after 90° is the earlier view turned by 90°, pixel for pixel.
- **How large is "large enough to see clearly"?** Area alone would let in long slivers. I took it to
  mean that a circle 1/30 as wide as the picture, and at least 12 pixels wide, fits inside the grain.
- **Which pixels does the key count?** Those of the round field of view in the loop's first frame.
- **How does a set of frames pause?** The quiz repeats a frame, so any player will pause there.

## Rules that must always hold
1. Every grain looks exactly the same after a quarter turn, so the loop has no jump.
2. A mineral that doesn't split light is black at every angle.
3. The quiz asks only about grains that are large enough to see clearly, and the key names the
   mineral of the grain that's marked.
4. The key's shares are counts of the pixels that were drawn, each counted once.
5. The grains fill the view with no gaps, in the proportions that I gave, and earlier minerals get
   their own shapes while later ones take the space that's left.
6. The colors are the ones that a real slice would show, as on a Michel-Lévy chart.
7. The same table and options make the same lesson, and no file of mine is ever overwritten.
