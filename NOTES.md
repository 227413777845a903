# Notes

## Open questions about the spec
- **What repeats every quarter turn?** A grain moves as the stage turns, so I took it to mean that the
  whole view after 90° is the earlier view turned by 90°, pixel for pixel.
- **How large is "large enough to see clearly"?** Area alone would let in long slivers. I took it to
  mean that a circle 1/30 as wide as the picture, and at least 12 pixels wide, fits inside the grain.
- **Which pixels does the key count?** Those of the round field of view in the loop's first frame.
- **How does a set of frames pause?** The quiz repeats a frame, so any player will pause there.
- **May the quiz's outline cover a mineral that "stays black"?** I took it to be a mark on the picture.
  It's drawn over the neighbors of its grain, even black ones, and never over the grain. A small black
  speck inside that grain can be hidden altogether. If it kept off black minerals, it would have gaps,
  and one black grain couldn't be told from the next.
- **Should a seed grow the same rock at every size?** It doesn't, so a small trial doesn't preview a
  large lesson, and its key won't fit. Growing every rock at the largest size would be much slower.
- **Should a frame show each grain fully dark?** The key's dark angles are exact, and usually fall
  between frames. At its darkest frame a grain can still pass 0.5% of its light with the usual step,
  and 25% with `--step 30`. Grains could be lined up with the step, but would look less natural.
- **Which spreadsheets' files should be read?** One with semicolons, decimal commas, percent signs or
  an encoding other than UTF-8 is refused. They could be guessed, at some risk of misreading a number.
- **Should a very large lesson be refused?** Nothing checks for room first. The largest options come to
  about a terabyte, and the run stops with 3 when the disk is full.

## Rules that must always hold
1. Every grain looks exactly the same after a quarter turn, so the loop has no jump.
2. A mineral that doesn't split light is black at every angle.
3. The quiz asks only about grains that are large enough to see clearly, and the key names the
   mineral of the grain that's marked.
4. The key's shares are counts of the pixels that were drawn, each counted once.
5. The grains fill the view with no gaps, in the proportions that I gave, and earlier minerals get
   their own shapes while later ones take the space that's left.
6. The colors are the ones that a real slice would show, as on a Michel-Lévy chart.
7. The same table and options make the same lesson, and no file of mine is ever overwritten.
8. The key accepts a mineral for a grain exactly when it's the grain's own or it fits, as README.md
   defines that.

## Other rules
- A grain's birefringence is its mineral's times sin² of a random tilt, as for a mineral with one
  optic axis. Minerals have no color of their own, and absorb no light.
- An untwinned grain is dark when its length is level or upright. A twinned grain's two sets of layers
  lean 12° to 33° to either side of its length.
- The slice is slightly wider than the view, so a counted share can differ a little from the table's.
  Each share is rounded by itself, so they may not add up to exactly 100%.
- A pixel on a dark boundary line counts for the grain that it's in.
- The quiz asks about one grain of each mineral, in a random order, before it repeats a mineral. It
  never repeats a grain, and skips one that shows less than 60% of its mineral's birefringence.
- The quiz also skips a twinned grain unless each of its sets of layers plainly covers about a third
  of the smallest circle that counts as clear: 100 pixels at the usual size.
- A mineral that has no suitable grain isn't asked about, and there's no warning if others fill the quiz.
- On a twinned grain, the quiz pauses where the set of layers that covers more of it is brightest.
- Column names ignore case, and blank rows and columns are skipped. An unknown column, a value in a
  column that has no name, or a mineral that's listed twice, is refused.
- A table that can't be read is told to use commas if its first line that isn't blank has a semicolon
  or a tab, and no comma. For this, a blank line is one with nothing but spaces or tabs.
- A run that fails partway leaves its frames, the last of which may be cut short, and no key.txt.
  Delete the folder to try again.
- If a file with one of the lesson's names turns up in the folder during a run, it is kept, and the
  run stops with 3.
