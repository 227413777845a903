// These tests run the real main on a simulated machine.
import server/scenarios { CommandResult, run_command }

const rock = """
  name,proportion,order,birefringence,twins
  Garnet,25,1,0,none
  Albite,75,2,0.009,striped
  """

fn with_tool(scene: fn()) {
  scenarios.run(
    main,
    autostart: false,
    files: [("rock.csv", rock), ("bad.csv", "name,proportion\n")],
    scene,
  )
}

test "the minerals are listed" with scenarios {
  with_tool(() => {
    expect run_command("rock.csv") == CommandResult { stdout: "Garnet\nAlbite\n" }
  })
}

test "a missing or bad table is refused" with scenarios {
  with_tool(() => {
    expect run_command("x")
      == CommandResult { exit_code: 2, stderr: "rockslice: \"x\": no such file or folder\n" }
    expect run_command("bad.csv")
      == CommandResult { exit_code: 2, stderr: "rockslice: bad.csv: the order column is missing\n" }
  })
}
