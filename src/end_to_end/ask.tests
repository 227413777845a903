// What --ask changes in a lesson, and when it warns. Its refusals are in refusals.tests.
import server/scenarios { CommandResult }
import ../papers
import ../samples
import ../viewer
import ./saved
import ./tables { coarse_rock, columns, olivine_rock, two_black_minerals }
import ./tool { printed_for, quick, run, small, with_table }

const finer = "--size 300 --step 10 --pause 2"
const one_ambiguous = "More than one mineral fits 1 of the quiz's grains.\n"

test "--ask puts its mineral in the key, and the printed counts follow" with scenarios {
  with_table(olivine_rock, () => {
    (options, mineral, grains, counts) = each(
      (
        "--seed 5 --questions 2 --ask Olivine",
        "Olivine",
        54,
        "The quiz has 2 questions in 26 frames.\n",
      ),
      (
        "--seed 1 --questions 2 --ask olivine",
        "Olivine",
        73,
        "The quiz has 2 questions in 31 frames.\n{one_ambiguous}",
      ),
      (
        "--seed 2 --questions 2 --ask Olivine",
        "Olivine",
        54,
        "The quiz has 2 questions in 23 frames.\n{one_ambiguous}",
      ),
      (
        "--seed 3 --questions 1 --ask Garnet",
        "Garnet",
        59,
        "The quiz has 1 question in 12 frames.\n{one_ambiguous}",
      ),
      (
        "--seed 8 --questions 2 --ask Olivine --plain",
        "Olivine",
        70,
        "The plain loop has 36 frames.\nThe quiz has 2 questions in 96 frames.\n",
      ),
    )
    expect run("{finer} {options}") == CommandResult {
      exit_code: 0,
      stdout: "Grew {grains} grains.\nThe loop has 36 frames.\n{counts}",
    }

    [answer] = saved.answers().filter(given => given.mineral == mineral)
      else panic("one question is about the mineral")
    map = saved.text("key.svg")
    expect papers.mapped_minerals(map).get(papers.badge(map, answer.number)) == answer.mineral
  })
}

test "with --ask, the last pause outlines the new grain, at the key's angle" with scenarios {
  with_table(two_black_minerals, () => {
    _ = printed_for("{quick} --questions 2 --ask Magnetite {each("", "--plain")}")
    (answer, map) = (saved.answers()[1], saved.text("key.svg"))
    badge = papers.badge(map, 2)
    expect papers.mapped_minerals(map).get(badge) == "Magnetite"

    frames = saved.frames("quiz")
    pause = frames[frames.size - 1]
    expect viewer.text_in(pause, :top_right) == "{answer.pause}°"
    inside = viewer.outlined_with(pause, viewer.turned(200, badge, answer.pause)) else []
    expect inside.size >= 113  // A circle that's 12 wide.
  })
}

test "being under Also accept doesn't count as being asked about" with scenarios {
  with_table(two_black_minerals, () => {
    (option, last, other) =
      each(("", "Garnet", "Magnetite"), ("--ask Magnetite", "Magnetite", "Garnet"))
    _ = printed_for("{quick} --questions 2 {option}")
    expect saved.answers().map(answer => answer.mineral) == ["Quartz", last]
    expect saved.other_answers() == ["", other]
  })
}

test "--ask takes the largest muscovite, though it's only just wide enough" with scenarios {
  set_time_limit(120s)
  with_table(samples.granite_table, () => {
    (seed, step, grains, frames, retardation, pause) = each(
      (217, 5, 146, 151, 1117, 30),
      (217, 15, 146, 45, 1117, 300),
      (228, 5, 163, 136, 1107, 315),
      (228, 15, 163, 46, 1107, 315),
    )
    expect run("--seed {seed} --step {step} --pause 1 --ask Muscovite") == CommandResult {
      exit_code: 0,
      stdout: "Grew {grains} grains.\nThe loop has {360 / step} frames.\nThe quiz has 5 questions in {frames} frames.\n",
    }

    last = saved.answers()[4]
    expect last.mineral == "Muscovite" and last.retardation == retardation and last.pause == pause
  })
}

test "--ask for a mineral with no grains warns by the table's name, and changes nothing"
    with scenarios {
  with_table(olivine_rock, () => {
    expect run("{finer} --seed 5 --questions 2 --ask {each("Calcite", "CALCITE")}")
      == CommandResult {
        exit_code: 0,
        stdout: "Grew 54 grains.\nThe loop has 36 frames.\nThe quiz has 2 questions in 25 frames.\n{one_ambiguous}",
        stderr: "rockslice: the quiz doesn't ask about Calcite, which has no grain that's clear enough.\n",
      }

    expect run("{finer} --seed 5 --questions 2", "usual").stderr == ""
    expect saved.files("out/quiz") == saved.files("usual/quiz")
    for name in ["key.txt", "key.svg", "quiz.txt"] {
      expect scenarios.read_file("usual/{name}") == saved.text(name)
    }
  })
}

test "if the only striped grain looks like two halves, even --ask passes over it" with scenarios {
  with_table(coarse_rock, () => {
    (option, warning) = each(
      ("", ""),
      (
        "--ask Microcline",
        "rockslice: the quiz doesn't ask about Microcline, which has no grain that's clear enough.\n",
      ),
    )
    expect run("--seed 48 --step 30 --pause 1 --questions 3 {option}") == CommandResult {
      exit_code: 0,
      stdout: "Grew 7 grains.\nThe loop has 12 frames.\nThe quiz has 3 questions in 14 frames.\n",
      stderr: warning,
    }

    expect saved.retardations("Microcline").is_empty()
  })
}

test "an empty quiz gets the warning for --ask too" with scenarios {
  (row, options, wanted) =
    each(("Chert,1,1,0.01,0.05", small, 2), ("Chert,100,1,0.009,0.05\n", quick, 5))
  with_table("{columns},grain_mm\n{row}", () => {
    expect run("{options} --ask chert") == CommandResult {
      exit_code: 0,
      stdout: "Grew 4,956 grains.\nThe loop has 12 frames.\nThe quiz has 0 questions in 0 frames.\n",
      stderr: """
        rockslice: too few grains are clear enough for {wanted} questions. Try another --seed or grain_mm.
        rockslice: the quiz doesn't ask about Chert, which has no grain that's clear enough.

        """,
    }
  })
}
