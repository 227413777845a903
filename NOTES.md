# Notes

## Open questions about the spec
None.

## Rules that must always hold
1. The view repeats pixel for pixel, so a loop has no jump. Between crossed filters, the view after 90°
   is the earlier one turned by 90°. In plain light, the view after 180° is the earlier one turned by
   180°. At any angle, each pixel shows the same grain in both views.
2. At every angle, a mineral that doesn't split light is black between crossed filters, and an opaque
   one is black in plain light. The quiz's outline is a mark on the picture, and may lie over a black
   neighbor, or hide a black speck, but never over its own grain.
3. The quiz, with or without `--ask`, asks only about grains that can be seen clearly. At its pause, a
   grain has room for a circle 1/30 as wide as the picture, and at least 12 pixels wide. If it's striped
   and has any retardation, it shows more than two bands.
4. The key names the mineral of the grain that's marked, and accepts another exactly when it fits, as
   README.md defines that.
5. The key's shares are counts of the pixels that were drawn, each counted once. They're the pixels
   of the round field of view in the loop's first frame.
6. The grains fill the view with no gaps, in the table's proportions, and earlier minerals get their
   own shapes while later ones take the space that's left.
7. The crossed view's colors are the ones that a real slice would show, as on a Michel-Lévy chart. The
   table's colors never tint it, and count only with `--plain`.
8. The same table and options make the same lesson, and no file is ever overwritten.
9. The students' papers, quiz.txt and colors.svg, give away nothing about the grains or proportions.
10. With `--ask`, either the quiz asks about that mineral or there's a warning, and never both. It changes
    the last question at most: if the quiz has questions and none is about the mineral, the last goes to
    its suitable grain with the most pixels, if it has one. For this, rule 3's circle may fit anywhere.

## Other rules
### The rock and its light
- A grain's birefringence is its mineral's times sin² of a random tilt, as for a mineral with one
  optic axis.
- An untwinned grain is dark when its length is level or upright. A twinned grain's two sets of layers
  lean 12° to 33° to either side of its length.
- In plain light, a grain mixes its two colors in linear light. The part that's `color_across` is sin² of
  the angle between its length and level, times the part of its mineral's birefringence that it shows.
  A twinned grain goes by its length, and not by its layers.
- Boundaries, cracks and mottle darken both views alike.
- The slice is slightly wider than the view, so a counted share can differ a little from the table's.
  Each share is rounded by itself, so they may not add up to exactly 100%.
- A pixel on a dark boundary line counts for the grain that it's in.

### The quiz
- The quiz asks about one grain of each mineral, in a random order, before it repeats a mineral, and it
  never repeats a grain. A mineral that has no suitable grain is left out, with no warning if others
  fill the quiz and `--ask` doesn't name it.
- `--ask` never adds a question, even to a quiz that's short or empty. So an empty quiz always gets the
  warning for `--ask`.
- The one place where the quiz's own choice tries the circle is the point farthest from the grain's edge.
- A twinned grain hides its twins unless the sharp pixels of each set of layers cover about a third of
  rule 3's circle, which is 100 pixels at the usual size. A striped grain needs as many outside its two
  largest bands, which are those with the most. A pixel is sharp unless it's blurred or on a dark boundary.
- A band ends where the other set of layers makes up more than half of a pixel. So a stripe that's too
  thin to have any sharp pixel still parts the bands beside it. A band that a neighbor or the rim cuts
  in pieces is still one band.
- On a twinned grain, the quiz pauses where the set of layers that covers more of it is brightest.
- The quiz pauses by repeating a frame, so any player will pause there.
- A question's turn in plain light starts at the angle of its first crossed frame, so the stage never
  jumps. It has the question's caption, and nothing is dimmed.

### The table
- Two names are the same mineral, in the table or for `--ask`, if they differ only in case, in spaces at
  either end, or in how an accented letter is encoded.
- Column names ignore case, and blank rows and columns are skipped. An unknown column, or a value in a
  column that has no name, is refused.
- A table that can't be read is told to use commas if its first line that isn't blank has a semicolon
  or a tab, and no comma. For this, a blank line is one with nothing but spaces or tabs.

### The files
- In a quiz of over 100,000 frames, which takes `--plain` and nearly the largest options, every frame's
  name has six digits, so that the names still sort in order.
- A run that fails partway leaves its frames, the last of which may be cut short, and no key.txt.
- If a file with one of the lesson's names turns up in the folder during a run, it is kept, and the
  run stops with 3.
