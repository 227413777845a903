// These tests run the real main on a simulated machine.
import server/scenarios { CommandResult, read_file_bytes, run_command, start_command }

const rock = """
  name,proportion,order,birefringence,twins
  Garnet,25,1,0,none
  Albite,75,2,0.009,striped
  """

fn with_tool(scene: fn()) {
  scenarios.run(
    main,
    autostart: false,
    files: [("rock.csv", rock), ("bad.csv", "name,proportion\n")],
    scene,
  )
}

// A lesson that's as small as can be.
const small = "rock.csv --size 200 --step 30 --questions 2 --pause 3"

test "the loop is one whole turn" with scenarios {
  with_tool(() => {
    expect run_command("{small} -o out").stdout.contains("The loop has 12 frames.")
    var rng = random.new(1)
    scope = microscope.prepare(edit rng, minerals.parse(rock), 200, 30)
    for number in 0..12 {
      expect read_file_bytes("out/loop/{number.zero_pad(5)}.ppm") == scope.frame(30 * number).ppm()
    }

    expect read_file_bytes("out/loop/00012.ppm") is none
  })
}

test "the quiz pauses by repeating a frame" with scenarios {
  with_tool(() => {
    result = run_command("{small} -o out")
    var frames = List<List<u8>>()
    while read_file_bytes("out/quiz/{frames.size.zero_pad(5)}.ppm") is some(frame) {
      frames.push(frame)
    }

    expect result.stdout.ends_with("The quiz has 2 questions in {frames.size} frames.\n")
      and result.stderr == ""
    expect frames.chunks_by(frame => frame).map(run => run.size).filter(size => size > 1) == [3, 3]
  })
}

test "a rock of specks gets its loop, an empty quiz and a warning" with scenarios {
  with_tool(() => {
    scenarios.write_file(
      "rock.csv",
      "name,proportion,order,birefringence,grain_mm\nA,1,1,0.01,0.05",
    )
    result = run_command("{small} -o out")
    expect result.exit_code == 0 and result.stdout.contains("0 questions in 0 frames")
    expect result.stderr.contains("too few grains are clear enough for 2 questions")
    expect read_file_bytes("out/loop/00011.ppm") is not none
  })
}

test "the seed and the thickness each change the picture" with scenarios {
  with_tool(() => {
    expect run_command("{small} -o a").exit_code == 0
    expect run_command("{small} -o b {each("--seed -2", "--thickness 60")}").exit_code == 0
    expect read_file_bytes("a/loop/00000.ppm") != read_file_bytes("b/loop/00000.ppm")
  })
}

test "a missing or bad table is refused" with scenarios {
  with_tool(() => {
    expect run_command("x -o out")
      == CommandResult { exit_code: 2, stderr: "rockslice: \"x\": no such file or folder\n" }
    expect run_command("bad.csv -o out")
      == CommandResult { exit_code: 2, stderr: "rockslice: bad.csv: the order column is missing\n" }
  })
}

test "an option that's out of range is refused" with scenarios {
  with_tool(() => {
    (name, value) =
      each(("--step", 7), ("--step", 0), ("--step", 45), ("--size", 199), ("--thickness", 0))
    result = run_command("rock.csv -o out {name} {value}")
    expect result.exit_code == 2 and result.stderr.contains(name)
  })
}

test "a folder that has files is left alone" with scenarios {
  with_tool(() => {
    expect run_command("{small} -o .") == CommandResult {
      exit_code: 2,
      stderr: "rockslice: . isn't empty, so choose a new folder\n",
    }

    expect read_file_bytes("loop/00000.ppm") is none
  })
}

test "of two runs into one folder, just one makes its lesson" with scenarios {
  with_tool(() => {
    first = start_command("{small} -o out")
    second = start_command("{small} -o out --seed 2")
    expect [first.wait_for_exit(1m), second.wait_for_exit(1m)].count(code => code == 0) == 1
  })
}

test "a full disk is reported" with scenarios {
  with_tool(() => {
    scenarios.set_disk_fault(:full)
    result = run_command("{small} -o out")
    expect result.exit_code == 3 and result.stderr.contains("the lesson is incomplete")
  })
}

test "the help names the table's columns" with scenarios {
  with_tool(() => {
    help = run_command("--help").stdout
    expect help.starts_with("usage") and help.contains("name, proportion, order and birefringence")
  })
}
