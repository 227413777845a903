// Tables, options and folders that are refused with exit code 2.
import server/scenarios { CommandResult, read_file_bytes, run_command }
import ../samples
import ./tables { albite_rock, columns, olivine_rock }
import ./tool { expect_untouched_disk, quick, run, small, with_table }

type AskedName = Int where 0 <= it <= 3

// Each has a name, and says whether an = joins that to its option.
type Asks = List<(AskedName, Bool)> where 2 <= it.size <= 4

test "a missing or bad table is refused" with scenarios {
  with_table("name,proportion\n", () => {
    expect run_command("x -o out")
      == CommandResult { exit_code: 2, stderr: "rockslice: \"x\": no such file or folder\n" }
    expect run("") == CommandResult {
      exit_code: 2,
      stderr: "rockslice: rock.csv: the order column is missing\n",
    }
  })
}

test "a table with semicolons or tabs is refused, and told to use commas" with scenarios {
  rows = each(
    "name;proportion;order;birefringence\n",
    "\"name\";\"proportion\";\"order\";\"birefringence\"\n\"Quartz\";60;1;0,009\n",
    "\nname\tproportion\torder\tbirefringence\nQuartz\t60\t1\t0.009\n",
  )
  with_table(rows, () => {
    expect run(small) == CommandResult {
      exit_code: 2,
      stderr: "rockslice: rock.csv: cells must be separated by commas, and numbers written with a point\n",
    }
  })
}

test "a mineral that's listed twice is refused by its line, counting blank ones" with scenarios {
  with_table("{columns}\nQuartz,60,2,0.009\n\nQUARTZ,40,1,0.009\n", () => {
    expect run(quick) == CommandResult {
      exit_code: 2,
      stderr: "rockslice: rock.csv: line 4: QUARTZ is listed twice\n",
    }
  })
}

test "a bad color is refused with or without --plain, and nothing is saved" with scenarios {
  (rows, message) = each(
    (
      "Quartz,60,2,0.009,,\nBiotite,40,1,0.045,brown,#e8d8a0\n",
      "color: must be written #rrggbb, on line 3",
    ),
    (
      "Garnet,40,1,0,,#f0c8c0\nQuartz,60,2,0.009,,\n",
      "line 2: Garnet has two different colors, so its birefringence must be above 0",
    ),
    (
      "Quartz,60,2,0.009,,\nGarnet,40,1,0,#f0c8c0,\nHematite,0,1,0.28,#000000,\n",
      "line 4: Hematite is opaque, so its birefringence must be 0",
    ),
  )
  with_table("{columns},color,color_across\n{rows}", () => {
    expect run("{small} {each("", "--plain")}")
      == CommandResult { exit_code: 2, stderr: "rockslice: rock.csv: {message}\n" }
    expect_untouched_disk()
  })
}

test "an option that's out of range is refused" with scenarios {
  with_table(albite_rock, () => {
    (name, value) =
      each(("--step", 7), ("--step", 0), ("--step", 45), ("--size", 199), ("--thickness", 0))
    result = run("{name} {value}")
    expect result.exit_code == 2 and result.stdout == "" and result.stderr.contains(name)
  })
}

test "--ask for a mineral that isn't in the table is refused, and nothing is saved" with scenarios {
  with_table(olivine_rock, () => {
    name = each("Zircon", "")
    expect run("--size 300 --step 10 --pause 2 --seed 5 --questions 2 --ask={name}")
      == CommandResult { exit_code: 2, stderr: "rockslice: --ask: \"{name}\" isn't in rock.csv\n" }
    expect_untouched_disk()
  })
}

test "a second --ask is refused" with scenarios {
  with_table(samples.granite_table, () => {
    expect run("{quick} --seed 3 --ask Hornblende --ask Quartz")
      == CommandResult { exit_code: 2, stderr: "rockslice: --ask can be given only once\n" }
  })
}

test "more than one --ask saves nothing, whatever their names and places" (asks: Asks)
    with scenarios {
  with_table(albite_rock, () => {
    words = asks.map(((name, is_joined)) => {
      "--ask{if is_joined { "=" } else { " " }}{["Garnet", "garnet", "Albite", "Zircon"][name]}"
    })

    split = each(0, 1, words.size)
    (before, after) = (words[..split].join(" "), words[split..].join(" "))
    expect run_command("{before} rock.csv {small} -o out {after}")
      == CommandResult { exit_code: 2, stderr: "rockslice: --ask can be given only once\n" }
    expect_untouched_disk()
  })
}

test "a folder that has files is left alone" with scenarios {
  with_table(albite_rock, () => {
    expect run(small, ".") == CommandResult {
      exit_code: 2,
      stderr: "rockslice: . isn't empty, so choose a new folder\n",
    }

    expect read_file_bytes("loop/00000.ppm") is none
  })
}
