// Runs the real main on a simulated machine. The tests in this folder look only at what it prints
// and saves, as the instructor and her students do.
import server/scenarios { CommandResult, run_command }
import ../main

// The options for a lesson that takes little time to make.
pub const quick = "--size 200 --step 30 --pause 1"

// The same, but its pauses are long enough to be told from the other frames.
pub const small = "--size 200 --step 30 --pause 3 --questions 2"

// Plays the scene on a machine whose one file, rock.csv, holds this table.
pub fn with_table(rows: Str, scene: fn()) {
  scenarios.run(main.main, autostart: false, files: [("rock.csv", rows)], scene)
}

pub fn run(options: Str, folder: Str = "out") -> CommandResult {
  run_command("rock.csv --out {folder} {options}")
}

// Expects a lesson with no warning, and returns what the command printed.
pub fn printed_for(options: Str, folder: Str = "out") -> Text {
  result = run(options, folder)
  expect result.exit_code == 0 and result.stderr == ""
  result.stdout
}

pub fn expect_untouched_disk() {
  scenarios.main_host().edit_disk(disk => { expect disk.changes_tried == 0 })
}
