# Notes

## Open questions about the spec
None.

## Rules that must always hold
1. Between crossed filters, every grain looks exactly the same after a quarter turn, so the loop has
   no jump: the whole view after 90° is the earlier view turned by 90°, pixel for pixel.
2. Between crossed filters, a mineral that doesn't split light is black at every angle. The quiz's
   outline is a mark on the picture, and may lie over a black neighbor, or hide a black speck, but
   never over its own grain.
3. The quiz asks only about grains that are large enough to see clearly, and the key names the
   mineral of the grain that's marked. A grain is large enough if a circle 1/30 as wide as the
   picture, and at least 12 pixels wide, fits inside it at its pause. That goes for `--ask` too.
4. The key's shares are counts of the pixels that were drawn, each counted once. They're the pixels
   of the round field of view in the loop's first frame.
5. The grains fill the view with no gaps, in the proportions that I gave, and earlier minerals get
   their own shapes while later ones take the space that's left.
6. The crossed view's colors are the ones that a real slice would show, as on a Michel-Lévy chart. The
   table's colors don't tint it.
7. The same table and options make the same lesson, and no file of mine is ever overwritten.
8. The key accepts a mineral for a grain exactly when it's the grain's own or it fits, as README.md
   defines that. With `--plain`, a mineral fits only if both of its colors are alike too.
9. In plain light, the view after a half turn is the earlier view turned by 180°, pixel for pixel, and
   an opaque mineral is black except under another grain's outline.
10. At any angle, each pixel shows the same grain in both views.
11. Without `--plain`, the table's colors change nothing in a lesson. With it, the crossed pictures,
    quiz grains, map and shares are the same as without it.
12. The students' papers, quiz.txt and colors.svg, give away nothing about the grains or proportions.
13. With `--ask`, either the quiz asks about that mineral or I'm warned that it doesn't, and never both.
14. `--ask` changes the last question at most. The other questions, the loops, the students' papers and
    the shares are the same as without it.
15. A striped quiz grain that has any retardation shows more than two bands. Apart from its two largest,
    the rest together plainly cover as much as each set of layers has to.
16. If the quiz has questions, and none about the mineral, `--ask` takes its suitable grain with the most
    pixels, and warns only if there's none. For `--ask`, rule 3's circle may fit anywhere in the grain.

## Other rules
- The quiz pauses by repeating a frame, so any player will pause there.
- In a quiz of over 100,000 frames, which takes `--plain` and nearly the largest options, every frame's
  name has six digits, so that the names still sort in order.
- A seed may grow another rock at another size.
- The key's dark angles are exact, and may fall between frames.
- A table with semicolons, decimal commas, percent signs or an encoding other than UTF-8 is refused.
- Nothing checks for disk room. A run stops with 3 when the disk is full.
- A grain's birefringence is its mineral's times sin² of a random tilt, as for a mineral with one
  optic axis.
- In plain light, a grain mixes its two colors in linear light. The part that's `color_across` is sin² of
  the angle between its length and level, times the part of its mineral's birefringence that it shows.
- Boundaries, cracks and mottle darken both views alike. In plain light, twins don't show, a twinned
  grain goes by its length and not by its layers, and thickness makes no difference.
- An untwinned grain is dark when its length is level or upright. A twinned grain's two sets of layers
  lean 12° to 33° to either side of its length.
- The slice is slightly wider than the view, so a counted share can differ a little from the table's.
  Each share is rounded by itself, so they may not add up to exactly 100%.
- A pixel on a dark boundary line counts for the grain that it's in.
- The quiz asks about one grain of each mineral, in a random order, before it repeats a mineral. It
  never repeats a grain, and skips one that shows less than 60% of its mineral's birefringence.
  `--ask` may then replace the last question. It never adds one, even to a quiz that's short or empty,
  so an empty quiz always gets its warning.
- Except for `--ask`, the quiz tries rule 3's circle only at the point that's farthest from a grain's edge.
  That has to stay, since keys have been printed for the grains that it chooses.
- The quiz also skips a twinned grain unless each of its sets of layers plainly covers about a third
  of the smallest circle that counts as clear: 100 pixels at the usual size. Pixels that are blurred
  or on a dark boundary don't count.
- A band ends where the other set of layers makes up more than half of a pixel. So a stripe that's too
  thin to cover any pixel plainly still parts the bands beside it. A band that a neighbor or the rim cuts
  in pieces is still one band, and the largest bands are those that plainly cover the most.
- A mineral that has no suitable grain isn't asked about, and there's no warning if others fill the quiz,
  unless `--ask` names it.
- Two names are the same mineral, in the table or for `--ask`, if they differ only in case, in spaces at
  either end, or in how an accented letter is encoded.
- On a twinned grain, the quiz pauses where the set of layers that covers more of it is brightest.
- A question's turn in plain light starts at the angle of its first crossed frame, so the stage never
  jumps. It has the question's caption and outline, and nothing is dimmed.
- Column names ignore case, and blank rows and columns are skipped. An unknown column, a value in a
  column that has no name, or a mineral that's listed twice, is refused.
- A table that can't be read is told to use commas if its first line that isn't blank has a semicolon
  or a tab, and no comma. For this, a blank line is one with nothing but spaces or tabs.
- A run that fails partway leaves its frames, the last of which may be cut short, and no key.txt.
  Delete the folder to try again.
- If a file with one of the lesson's names turns up in the folder during a run, it is kept, and the
  run stops with 3.
