# Rock Slice on a Turntable

`rockslice` is for a geology instructor who has more students than microscopes. It grows a rock from
your table of minerals, and shows a thin slice of it turning between crossed polarizing filters. Grains
take their interference colors, twins show as stripes, and each grain or stripe goes dark four times a
turn. It saves a lesson, which has a loop of frames, a quiz that pauses on some of the grains, a sheet
for the students and an answer key.

## Making a lesson
From the top of this project, build the program, and run it on the sample granite:

    stet build -o tmp/rockslice
    tmp/rockslice rocks/granite.csv --out tmp/granite

After a few seconds, the second command prints this:

    Grew 157 grains.
    The loop has 72 frames.
    The quiz has 5 questions in 259 frames.

The key is in tmp/granite/key.txt, and it starts like this:

    ANSWER KEY

    Grain  Mineral      Pauses at  Retardation        Dark at (and every 90° after)
        1  Plagioclase       140°  218 nm, order 1    53°, and its twin at 3°
        2  Orthoclase        265°  181 nm, order 1    84°, and its twin at 38°
        3  Hornblende         55°  461 nm, order 1    36°, and its twin at 8°
        4  Muscovite         200°  1,162 nm, order 3  63°
        5  Garnet            355°  none               every angle

Hand out quiz.txt, and play the frames at about 12 a second, in any player or video encoder that takes
numbered pictures. The lesson's folder holds these files:

| File | What it is |
|-|-|
| loop/00000.ppm, … | One clockwise turn. The view is 4 mm across, and the filters are level and upright. |
| plain/00000.ppm, … | With `--plain`, the same turn in plain light. |
| quiz/00000.ppm, … | For each question, a grain is outlined, the stage turns at least a quarter from its last stop, and it pauses where the grain's color shows best. |
| quiz.txt | A sheet for the students, with the minerals to choose from, and how to read an outline that has other grains inside it. |
| colors.svg | With `--plain`, a chart for the students of each mineral's two colors. |
| key.txt | Each grain's mineral, retardation and dark angles, any other right answers, and each mineral's share of the pixels. |
| key.svg | A map of the pixels that were counted, with the quiz's grains numbered. |

The folder has to be new or empty. With the usual options, a lesson takes about 350 MB, or 830 MB with
`--plain`. The same table and options always make the same lesson.

## Writing your table
The table is a CSV file in UTF-8, with commas between its cells and points in its numbers. It needs only the
first four columns. You can start from rocks/granite.csv or rocks/gabbro.csv, or from this:

    name,proportion,order,birefringence,twins,shape,grain_mm
    Magnetite,4,1,0,none,blocky,0.18
    Plagioclase,44,2,0.009,striped,lath,0.36
    Augite,30,3,0.028,simple,irregular,0.4

| Column | Meaning |
|-|-|
| name | Any name, real or made up. A mineral that's listed twice is refused. |
| proportion | Its part of the area. They needn't add up to 100. With 0, it's only a wrong choice on the sheet. |
| order | Lower numbers crystallize first and get their own shapes. Equal numbers grow together. |
| birefringence | How strongly it splits light, from 0 to 1. Garnet is 0, quartz 0.009 and calcite 0.172. |
| twins | `none` (the default), `simple` for two halves, or `striped`. |
| shape | `blocky` (the default), `lath` or `irregular`. |
| grain_mm | A typical grain's size, from 0.05 to 4. The default is 0.5. |
| color | Its own color when a grain's length lies level, written `#rrggbb`. The default is colorless, `#ffffff`. |
| color_across | Its color when the length is upright. The default is the same as `color`. |

A mineral with `#000000` for both colors is opaque, and its birefringence has to be 0. One with two
different colors needs a birefringence above 0.

## Options
| Option | Default | Meaning |
|-|-|-|
| `--seed` | 1 | Another number grows another rock. |
| `--thickness` | 30 | The slice's thickness, from 1 to 100 µm. |
| `--size` | 600 | A picture's width and height, from 200 to 2160 pixels. |
| `--step` | 5 | Degrees for each frame. It has to divide 90, and be at most 30. |
| `--questions` | 5 | Up to 99. If too few grains are clear enough, it warns and asks fewer. |
| `--pause` | 24 | The frames in each pause, up to 600. |
| `--plain` | off | Adds plain light. That's 360 ÷ step more frames for the loop, and as many for each question. |
| `--ask` | none | A mineral of your table for the quiz to ask about. If it can't, it warns. |

If you repeat an option, the last one counts, except that a second `--ask` is refused. The command exits with 2
for a bad table or option or a folder that isn't empty, and with 3 if it can't save.

Here are some more lessons to try:

    tmp/rockslice rocks/gabbro.csv --out tmp/gabbro --seed 7 --questions 8 --size 400
    tmp/rockslice rocks/granite.csv --out tmp/both --plain
    tmp/rockslice rocks/granite.csv --out tmp/quartz --ask Quartz

## Limits to know about
- **A seed may grow another rock at another `--size`.** A small trial doesn't preview a large lesson, and
  its key won't fit that lesson's frames.
- **A dark angle may fall between frames.** The key's angles are exact. At its darkest frame, a grain can
  still pass 0.5% of its light with the usual step, and 25% with `--step 30`.
- **Semicolons, decimal commas, percent signs and other encodings are refused,** and so are tabs between
  cells. Save the table as UTF-8 with commas, and write `0.009` and `44`, not `0,009` or `44%`.
- **Nothing checks for disk room.** A frame takes 3 bytes for each pixel, and the largest options come to
  about a terabyte, or 1.5 with `--plain`. If the disk fills up, the run stops with 3. Delete its folder before
  you try again.
- **A grain can show the chart's two colors the wrong way round.** Its length is its whole crystal's, so a grain
  that the rim or a neighbor cuts short may look longest in another direction.
- **The map's colors nearly repeat from the ninth mineral on.** In key.svg, the ninth looks much like the first,
  and the tenth like the second.
- **`--ask ilmenit` doesn't match `İlmenit`.** Case does matter for the Turkish İ, so type that letter as your
  table has it.

## Which grains the quiz asks about
The quiz passes over a grain that's too small or thin to see clearly, shows under 60% of its mineral's
birefringence, or hides its twins. A striped grain hides them if it shows little more than two bands, and so
could pass for two halves.

A grain is large enough if a circle 1/30 as wide as the picture, and at least 12 pixels wide, fits in it at its
pause. The quiz tries that circle at just one place in each grain, so it can pass over one that's only just wide
enough.

## Plain light
`--plain` also shows the slice with the upper filter out, where each mineral has the colors that your table
gives it. A grain has its `color` when its length lies level, and goes toward its `color_across` as it turns
upright. It gets as far as the part of its mineral's birefringence that it shows, so a grain that's cut to show
none never changes. Twins don't show, and the thickness makes no difference.

Each question then begins with one whole turn in plain light, with its grain outlined. The crossed pictures,
the quiz's grains, the map and the shares are the same as without the option.

## Asking about this week's mineral
`--ask NAME` has the quiz ask about one mineral of your table. Case doesn't matter, and a name that isn't in
the table is refused. So is a second `--ask`, even for the same name.

If a question is already about a grain of that mineral, the lesson is the same as without the option. Being
under `Also accept` doesn't count. Otherwise the last question is about the mineral's grain that covers the most
pixels at 0°, or in a tie, the one that comes first, reading in rows from the top left. Like any question, it
passes over a grain that's dull, hides its twins, or is too small or thin, but here the circle may fit anywhere
in the grain. The other questions, the loops, the students' papers and the shares stay the same.

If that leaves no grain, as with proportion 0, you get the same lesson as without the option, and a warning on
standard error. The command still exits with 0.

## When more than one answer is right
The sheet tells students that an outlined grain shows from 60% to 100% of its mineral's highest
retardation. So another mineral of your table, even one with proportion 0, *fits* a grain when both of these hold:
- The grain's retardation is in that mineral's range, in any of these three ways:
  - It's from 60% of that mineral's highest, rounded down, up to that highest. These are the whole
    nanometers that the key and the sheet print, so a highest of 1,801 nm allows 1,080 to 1,801.
  - It's over 3,300 nm, and so is that highest. Such grains are all much the same pale gray.
  - It's 10 nm or less, including none, and so is that 60% limit. Such grains all look black.
- It has the same kind of twins as the grain's own mineral. If the grain's retardation is 10 nm or less,
  twins can't be seen, and don't count.

With `--plain`, its colors have to be alike too. Its `color` has to be within 32 of the `color` of the grain's own
mineral in each of red, green and blue (0 to 255, with 32 included), and the same goes for `color_across`.

If another mineral fits any grain, the key gets a last column, `Also accept`, which lists them in the sheet's
order, and the command prints how many grains have several answers. The sheet doesn't say which they are.

The rule goes by the table's numbers. An eye may still confuse more, such as two pale grains just under
3,300 nm, or two dark ones just over 10 nm. A tilted grain also gets only part of the way to its `color_across`.

## What's proved
The compiler proves the rules below for every slice, size and angle, as long as the program doesn't crash. They
say no more than their words do, and the next section lists what they leave to the tests.

These hold for the crossed loop's pictures:
- After a quarter turn, the field of view is the same picture turned by a quarter, pixel for pixel.
- Every pixel of a mineral whose birefringence is 0 is pure black.
- Each mineral's count is the number of pixels that show it at 0°. Each pixel of the view is counted once,
  and a share is worked out to the nearest tenth of a percent.
- A grain's retardation is its mineral's birefringence times the thickness and the part that its tilt
  shows, to the nearest nanometer, and its tint is worked out from that same retardation.

These hold for the plain loop's pictures:
- After a half turn, the field of view is the same picture turned by 180°, pixel for pixel.
- Every pixel of an opaque mineral is pure black.
- Each pixel takes its color from the same place in the same grain as it does in the crossed view.

These hold for the quiz's pictures, with their outline and dimming:
- The field of view repeats in the same way, for the same question and dimming: after a quarter turn between
  crossed filters, and after a half turn in plain light.
- The grain that's asked about looks exactly as it does in that view's loop, and every pixel that's above,
  below or beside it is the outline's yellow.
- The outline reaches no more than 3 pixels plus 1/240 of the picture across or down from that grain.
  Beyond it, the view is the loop's, dimmed to about 40% to 50% in a pause.
- A mineral whose birefringence is 0 is pure black between crossed filters, and an opaque one is in plain
  light, except within that reach of another grain that's being asked about.

These hold for the quiz's questions:
- In the list of frames to make, each question has one pause, in order, of the length that you asked for. No
  pause in that list is in plain light, and without `--plain` no frame is.
- At its pause, every quiz grain has room for a circle that's at least 12 pixels and 1/30 of the picture wide.

These hold for `--ask`, once the name has been found in your table:
- A run that finishes warns you exactly when no question is about that mineral.
- Only the last question can change, and none does if one is already about the mineral.
- The new grain is of that mineral, and is black or shows at least 60% of its birefringence.
- The search of a whole grain finds a place for the circle whenever there is one.

These hold for the key's answers:
- The minerals that are found for `Also accept` are exactly those of your table that have another name and fit
  the grain, with or without `--plain`.
- A mineral fits every grain of its own that shows at least 60% of its birefringence, however the numbers round.
- If such a grain of its own could be 10 nm or less, a mineral fits every grain that is. If one could be over
  3,300 nm, it fits every grain that is and has its kind of twins. With `--plain`, the colors still count.

These hold for the saved files:
- Each frame that a loop sends to be saved is the picture at its number times the step, and a PPM has exactly
  its picture's pixels.
- The sheet, chart and key are saved only after every frame is safely on the disk, so a power cut can't leave
  a key without its frames.

The compiler checks that the program only reads files and makes new ones, so it can't replace or remove one
of yours. (A disk that has no way to claim a name in one step could still lose a file that appears at the
very moment of a save.)

## What's only tested
Everything else is only tested, and nothing proves that the program never crashes. The proofs about pictures
and grains all rely on two things that are only tested: where the round field of view is, and which grain lies
under each pixel. The tests also check the following.

- **The input.** The table is read rightly, two minerals with the same name are refused, your options are passed
  on, and the name for `--ask` is matched.
- **The rock.** The grains grow in their order, shapes and proportions, with their twins. The program also checks,
  at each pixel that it draws, that no gap is in view.
- **The colors.** A tint is the right color, and reaches the pixels. The tests compare it with named points of the
  Michel-Lévy chart, the published CIE observer and the textbook formula for each pixel, but not with photographs.
  In plain light, a grain's color is the right mix of the table's two.
- **The quiz's grains.** Each is black or shows at least 60% of its birefringence, its twins can be seen, and a
  striped one shows more than two bands. Its pause lights it.
- **The frames.** The quiz's saved frames follow the list of frames to make. The dial's angle, ticks, caption and
  scale bar are right.
- **Plain light.** With `--plain`, each question begins with a whole plain turn and no jump. The option changes no
  crossed picture, quiz grain, map or share, and without it the table's colors change nothing. colors.svg has the
  table's colors, and gives nothing else away.
- **`--ask`.** It prefers the largest suitable grain, pauses in the right place, and searches the whole of each of
  the mineral's grains before it gives up. The warning has the right words, and the rest of the saved lesson stays
  the same.
- **The key.** It prints the counts and shares that were worked out, and lists `Also accept` in the sheet's order.
  The command prints the right number of grains that have several answers.
- **The files.** They're named and written rightly, and they agree. The tests read them as a student would: a
  frame's number and angle are the key's, and its outline is around the grain that has that number on the map.
  That grain has the key's mineral and the color of the key's retardation, and the sheet has the same thickness
  and questions.
- **A failing disk.** The run says that it failed, and leaves no key without its frames.

To run the proofs and the tests, use `stet prove --thorough` and then `stet test --thorough --scripts`.
