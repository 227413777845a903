# Reviews
Each review describes the commit that it names. Both bugs below have since been fixed, and so have the gaps about
a second `--ask`, answers that no eye could rule out, and a black groundmass. The other gaps still stand.

## 2027-01-07, at c28a748

### One bug: `--ask` passes over a grain that's large enough
It then warns that the mineral has no clear grain, or asks about a smaller one.

    rockslice rocks/granite.csv --out tmp/a --seed 217 --ask Muscovite

- **Right:** no warning, and question 5 is about the muscovite at column 208, row 379 of the first frame. It covers
  2,099 pixels, shows 93% of its birefringence (1,117 nm) and has no twins. Rule 3 of NOTES.md asks for room for a
  circle 20 pixels wide. One of radius 10 fits in it at every angle that I measured, 3° apart. At 30°, where it
  would pause, it fits in 18 places, such as around column 186, row 329.
- **It did:** ask nothing about muscovite, and print `the quiz doesn't ask about Muscovite, which has no grain that's
  clear enough.` With `--step 3`, the rock is the same, and it asks about that very grain.

The second case gives no warning:

    rockslice rocks/granite.csv --out tmp/b --seed 228 --ask Muscovite

- **Right:** the ticket and README.md choose the suitable grain with the most pixels. That's the one at column 173,
  row 255, with 2,219 pixels and 1,107 nm. The circle fits in it in 57 places at 315°, where it would pause.
- **It did:** ask about one of 1,378 pixels and 1,200 nm, at the rim. With `--step 10`, it asks about the right one.

These are narrow misses, and a test in quiz.tests allows two pixels of slack, but README.md and NOTES.md allow none.
I asked for the mineral that was left out on each of the granite's first 400 seeds. Nine got a smaller grain, and
both warnings (217 and 261) were false. With the row `Biotite,3,2,0.05,none,lath,0.3,#553311,#ccaa66` added, 16 of
the 51 warnings on the first 300 seeds were false.

### Known gaps, for the owner to decide
README.md names each of these, so I don't count them as bugs.
- **A second `--ask` silently cancels the first.** On the granite, `--seed 3 --ask Hornblende --ask Quartz` has no
  question about hornblende, and no warning.
- **The key can reject an answer that no eye could rule out.** In a table of calcite (0.172) and rutile (0.287), grains
  of high order are all much the same pale gray, yet there's no `Also accept`. With garnet (0) and leucite (0.001) at
  `--thickness 5`, no pixel in view is brighter than 4 of 255, and the key accepts only one of the two.
- **A small trial doesn't preview the lesson.** The granite's seed 1 has 138 grains at size 200 and 157 at 600, and
  all five answers differ.
- **A dark angle may be in no frame.** On the granite, `--seed 367 --step 30 --ask Muscovite` gives 69°, and the
  nearest frame is at 60°.
- **Nothing checks for disk room.** I didn't fill a disk. A limit on file size stopped the run with 3, and left no key.

### What else I tried, and found nothing wrong
- Tables: a byte order mark, each kind of line ending, blank, short and long rows, repeated columns, extreme numbers,
  names with markup or in other scripts, 5,000 minerals, a table cut short or doubled, and the program's own output.
- Files: a pipe and a link for the table, a link, `.`, a file and a used folder for `--out`, a key.txt put there
  during a run, and two runs into one folder at once, 20 times.
- 140 lessons with `--ask` and `--plain`, against the same without `--ask`. Each asked or warned, never both, and kept
  the key's other questions, the loops and the students' papers.
- Whether a striped quiz grain could pass for two halves. On 400 seeds of each sample, all had at least four bands.
- Size 2160 with `--step 30`, and the finest and coarsest grains, which took up to 8 seconds.

The two cases above were seen in the built program. The counts over hundreds of seeds, and the figures 57 and 1,378,
come from a throwaway caller of the same modules.

## 2027-01-07, second review, at 977b889
This one looked at rocks that are unlike the two samples, and at what a student sees in the frames. The code is the
same as in the review above, so that bug and those gaps still stand.

### One bug: a striped quiz grain can show just two halves, and the key rejects the answer that the sheet leads to
Save this as coarse.csv, and run `rockslice coarse.csv --out tmp/c --seed 111`.

    name,proportion,order,birefringence,twins,shape,grain_mm
    Orthoclase,40,1,0.007,simple,blocky,1.5
    Quartz,35,2,0.009,none,irregular,1.5
    Microcline,25,3,0.007,striped,blocky,1.5

- **It did:** outline, as grain 2, one of about 4,800 pixels that's one light half and one dark half, with no other
  band (quiz/00078.ppm, around column 414, row 515). The sheet gives both feldspars 210 nm, and tells them apart only
  as `two halves` and `striped`, so a student who reads it rightly answers Orthoclase. The key says Microcline, with
  no `Also accept`, and there's no warning.
- **Right:** a question that can be answered from the sheet. The ticket and README.md say that the quiz passes over a
  grain that hides its twins, and this one hides its stripes. It does meet the test in NOTES.md, of 100 pixels for
  each set of layers, so that line allows too much as well.

Grain 3 of seed 48 is the same, with or without `--plain`. Of the first 200 seeds, 8 have such a question. With every
`grain_mm` at 1, 2 or 3, it's 3, 8 and 6 of them. I found none in the sample granite, even with grains four times
as large, or in a like table at the default 0.5 mm.

### For the owner to decide
- **A grain can show the chart's two colors the wrong way round.** Its "length" is its crystal's, which the rim or a
  neighbor can cut short. On the granite, with `--seed 117 --plain`, grain 5 is a hornblende at the rim. In
  plain/00033.ppm (column 334, row 553), it's 52 pixels wide and 32 high, yet has the pale color that colors.svg gives
  for `Length upright`. Standing upright, it's dark green. Of 161 hornblende questions on 200 seeds, 6 were plainly
  long in a direction over 45° from their crystal's. A real slice can do this too, but no paper says so.
- **A question about a black groundmass seems to mark the crystals in it.** Under the columns
  `name,proportion,order,birefringence,shape,grain_mm`, take `Olivine,15,1,0.036,blocky,0.6` and
  `Glass,85,2,0,irregular,4`, with `--step 15`. Question 1 has yellow lines around the olivines, which are dimmed but
  are still the only lit grains. The answer is Glass, and the main hint is that the view's rim is yellow too.
- **From the ninth mineral on, the map's colors nearly repeat.** In key.svg, the first and ninth are `#de8e60` and
  `#d59551`, and the second and tenth are `#62e3d7` and `#5de0ec`.
- **Case does matter for the Turkish İ.** `--ask ilmenit` is refused with 2 for a table that has `İlmenit`.

### What else I tried, and found nothing wrong
- Options: before and after the table, joined, repeated and just out of range, and zero, negative and 64-bit seeds.
- Folders named with `..`, `/./`, braces or bytes that aren't UTF-8. A dangling link, or `..` after a missing folder,
  stops with 3.
- One core against four, which made the same bytes, and a quiz of 3,019 frames with a limit of 32 open files.
- The saved frames at `--size 201 --step 1 --thickness 100`: the quarter turn, the count of the view's pixels, and
  the key's dark angles.
- Laths inside large late grains, a trace mineral, and eleven minerals in eleven orders. Each share was within 0.2
  points of the table's.
- key.svg and colors.svg in a browser, with a long name in capitals, and with a map of 4,537 grains.
- Size 2160 with `--step 30 --pause 1 --questions 99`, on laths that leave many pockets: up to 16 seconds and 220 MB.

Each named case was seen in the built program. The counts over 200 seeds come from a throwaway caller of the same
modules.
