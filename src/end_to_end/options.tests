// The help, and the ways of giving options and tables that are accepted.
import server/scenarios { CommandResult, read_file_bytes, run_command }
import ./saved
import ./tables { albite_rock, two_black_minerals }
import ./tool { printed_for, quick, run, small, with_table }

test "the help names the table's columns" with scenarios {
  with_table(albite_rock, () => {
    help = run_command("--help").stdout
    expect help.starts_with("usage") and help.contains("name, proportion, order and birefringence")
  })
}

test "the help gives --plain, its columns and its disk room" with scenarios {
  with_table(albite_rock, () => {
    expect run_command("--help").stdout.contains(each("\n  --plain ", "color_across", "830 MB"))
  })
}

test "the help gives --ask, and doesn't offer to repeat it" with scenarios {
  with_table(albite_rock, () => {
    result = run_command(each("--help", "-h"))
    expect result.exit_code == 0 and result.stdout.contains("\n  --ask NAME ")
    expect result.stdout.contains("or warn if it can't\n") and not result.stdout.contains("repeat")
  })
}

test "the seed and the thickness each change the picture" with scenarios {
  with_table(albite_rock, () => {
    expect run(small, "a").exit_code == 0
    expect run("{small} {each("--seed -2", "--thickness 60")}", "b").exit_code == 0
    expect read_file_bytes("a/loop/00000.ppm") != read_file_bytes("b/loop/00000.ppm")
  })
}

test "of any other option that's repeated, the last counts" with scenarios {
  with_table(albite_rock, () => {
    earlier =
      "-o other --seed 9 --thickness 60 --size 300 --step 15 --questions 4 --pause 1 --plain"
    later = "rock.csv {small} --seed 2 --thickness 20 --plain --ask Garnet"
    repeated = run_command("{earlier} {later} -o out")
    expect repeated.exit_code == 0 and repeated == run_command("{later} -o once")
    expect saved.files("out/quiz") == saved.files("once/quiz")
  })
}

// What the command prints for three questions about `two_black_minerals`.
const three_questions = """
  Grew 54 grains.
  The loop has 12 frames.
  The quiz has 3 questions in 15 frames.
  More than one mineral fits 2 of the quiz's grains.

  """

test "options that come before the table give way to those after it" with scenarios {
  with_table(two_black_minerals, () => {
    earlier = "--seed 9 --size 300 --questions 7"
    expect run_command("{earlier} rock.csv --out out {quick} --seed 1 --questions 3")
      == CommandResult { exit_code: 0, stdout: three_questions }
  })
}

test "a spreadsheet's export makes a lesson, with its mark, spaces and blank cells" with scenarios {
  rows = "\u{feff},,,,\r\n,Order, Name ,PROPORTION,Birefringence\r\n"
    + ",1,Garnet,20,0\r\n,,,,\r\n,1, Magnetite ,15,0\r\n,2,Quartz,65,0.009\r\n"
  with_table(rows, () => {
    expect printed_for("{quick} --questions 3") == three_questions
  })
}
