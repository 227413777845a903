# Reviews

## 2027-01-07, at c28a748

### One bug: `--ask` passes over a grain that's large enough
It then warns that the mineral has no clear grain, or asks about a smaller one.

    rockslice rocks/granite.csv --out tmp/a --seed 217 --ask Muscovite

- **Right:** no warning, and question 5 is about the muscovite at column 208, row 379 of the first frame. It covers
  2,099 pixels, shows 93% of its birefringence (1,117 nm) and has no twins. Rule 3 of NOTES.md asks for room for a
  circle 20 pixels wide. One of radius 10 fits in it at every angle that I measured, 3° apart. At 30°, where it
  would pause, it fits in 18 places, such as around column 186, row 329.
- **It did:** ask nothing about muscovite, and print `the quiz doesn't ask about Muscovite, which has no grain that's
  clear enough.` With `--step 3`, the rock is the same, and it asks about that very grain.

The second case gives no warning:

    rockslice rocks/granite.csv --out tmp/b --seed 228 --ask Muscovite

- **Right:** the ticket and README.md choose the suitable grain with the most pixels. That's the one at column 173,
  row 255, with 2,219 pixels and 1,107 nm. The circle fits in it in 57 places at 315°, where it would pause.
- **It did:** ask about one of 1,378 pixels and 1,200 nm, at the rim. With `--step 10`, it asks about the right one.

These are narrow misses, and a test in quiz.tests allows two pixels of slack, but README.md and NOTES.md allow none.
I asked for the mineral that was left out on each of the granite's first 400 seeds. Nine got a smaller grain, and
both warnings (217 and 261) were false. With the row `Biotite,3,2,0.05,none,lath,0.3,#553311,#ccaa66` added, 16 of
the 51 warnings on the first 300 seeds were false.

### Known gaps, for the owner to decide
README.md names each of these, so I don't count them as bugs.
- **A second `--ask` silently cancels the first.** On the granite, `--seed 3 --ask Hornblende --ask Quartz` has no
  question about hornblende, and no warning.
- **The key can reject an answer that no eye could rule out.** In a table of calcite (0.172) and rutile (0.287), grains
  of high order are all much the same pale gray, yet there's no `Also accept`. With garnet (0) and leucite (0.001) at
  `--thickness 5`, no pixel in view is brighter than 4 of 255, and the key accepts only one of the two.
- **A small trial doesn't preview the lesson.** The granite's seed 1 has 138 grains at size 200 and 157 at 600, and
  all five answers differ.
- **A dark angle may be in no frame.** On the granite, `--seed 367 --step 30 --ask Muscovite` gives 69°, and the
  nearest frame is at 60°.
- **Nothing checks for disk room.** I didn't fill a disk. A limit on file size stopped the run with 3, and left no key.

### What else I tried, and found nothing wrong
- Tables: a byte order mark, each kind of line ending, blank, short and long rows, repeated columns, extreme numbers,
  names with markup or in other scripts, 5,000 minerals, a table cut short or doubled, and the program's own output.
- Files: a pipe and a link for the table, a link, `.`, a file and a used folder for `--out`, a key.txt put there
  during a run, and two runs into one folder at once, 20 times.
- 140 lessons with `--ask` and `--plain`, against the same without `--ask`. Each asked or warned, never both, and kept
  the key's other questions, the loops and the students' papers.
- Whether a striped quiz grain could pass for two halves. On 400 seeds of each sample, all had at least four bands.
- Size 2160 with `--step 30`, and the finest and coarsest grains, which took up to 8 seconds.

The two cases above were seen in the built program. The counts over hundreds of seeds, and the figures 57 and 1,378,
come from a throwaway caller of the same modules.
