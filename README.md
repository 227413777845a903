# Rock Slice on a Turntable

`rockslice` grows a rock from your table of minerals, and shows a thin slice of it turning between
crossed polarizing filters. Grains take their interference colors, twins show as stripes, and each
goes dark four times a turn. It saves a loop of frames, a quiz and an answer key.

    stet build -o tmp/rockslice
    tmp/rockslice rocks/gabbro.csv --out tmp/gabbro
    tmp/rockslice rocks/granite.csv --out tmp/granite --seed 7 --questions 8 --size 400

The folder has to be new or empty. With the usual options, a lesson takes a few seconds and about
350 MB, and the same table and options always make the same one.

| File | What it is |
|-|-|
| loop/00000.ppm, … | One clockwise turn. The view is 4 mm across, and the filters are level and upright. |
| quiz/00000.ppm, … | For each question, the stage turns at least a quarter with a grain outlined, and pauses where its color shows best. |
| quiz.txt | A sheet for the students, with the minerals to choose from. |
| key.txt | Each grain's mineral, retardation and dark angles, and each mineral's share of the pixels. |
| key.svg | A map of the pixels that were counted, with the quiz's grains numbered. |

Play the frames at about 12 a second, in any player or video encoder that takes numbered pictures.

## The table
It's a CSV file, as a spreadsheet saves. Only the first four columns are needed.

    name,proportion,order,birefringence,twins,shape,grain_mm
    Magnetite,4,1,0,none,blocky,0.18
    Plagioclase,44,2,0.009,striped,lath,0.36
    Augite,30,3,0.028,simple,irregular,0.4

| Column | Meaning |
|-|-|
| name | Any name, real or made up. |
| proportion | Its part of the area. They needn't add up to 100. With 0, it's only a wrong choice on the sheet. |
| order | Lower numbers crystallize first and get their own shapes. Equal numbers grow together. |
| birefringence | How strongly it splits light, from 0 to 1. Garnet is 0, quartz 0.009 and calcite 0.172. |
| twins | `none` (the default), `simple` for two halves, or `striped`. |
| shape | `blocky` (the default), `lath` or `irregular`. |
| grain_mm | A typical grain's size, from 0.05 to 4. The default is 0.5. |

| Option | Default | Meaning |
|-|-|-|
| `--seed` | 1 | Another number grows another rock. |
| `--thickness` | 30 | The slice's thickness, from 1 to 100 µm. |
| `--size` | 600 | A picture's width and height, from 200 to 2160 pixels. |
| `--step` | 5 | Degrees for each frame. It has to divide 90, and be at most 30. |
| `--questions` | 5 | Up to 99. If too few grains are clear enough, it warns and asks fewer. |
| `--pause` | 24 | The frames in each pause, up to 600. |

It exits with 2 for a bad table or option or a folder that isn't empty, and with 3 if it can't save.

## What's proved, and what's tested
These are proved for every slice, size and angle. They're about the pictures that are drawn, before
the quiz adds its outline and dimming:
- After a quarter turn, the field of view is the same picture turned by a quarter, pixel for pixel.
- Every pixel of a mineral whose birefringence is 0 is pure black.
- Each mineral's count is the number of pixels that show it at 0°. Each pixel of the view is counted once,
  and a share is the nearest tenth of a percent.

Every quiz grain is checked, on each run, to hold a circle that's at least 12 pixels and 1/30 of the
picture wide where the stage pauses. It's proved that no grain is chosen without passing that check.

The rest is only tested: reading the table, growing the grains in their order and proportions with no
gaps, the colors (against named points of the Michel-Lévy chart), that other grains do light up, that
the quiz finds enough grains, its outlines and pauses, that the key names the outlined grain's
mineral, and writing the pictures and numbers into files. That the program never panics isn't proved.
