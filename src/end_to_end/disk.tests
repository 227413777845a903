// A disk that fails, a power cut, and two runs at once.
import server/scenarios { read_file_bytes, start_command }
import ./saved
import ./tables { albite_rock }
import ./tool { quick, run, small, with_table }

// Makes a lesson, and then makes it again while one of its changes to the disk fails.
fn check_each_failing_change(options: Str, change_count: Int) {
  with_table(albite_rock, () => {
    expect run(options, "whole").exit_code == 0
    change = each(0..change_count)
    scenarios.main_host().edit_disk(disk => {
      expect disk.changes_tried <= change_count  // So each of a run's changes has its turn to fail.
      disk.failing_changes = [change]
    })

    result = run(options)
    if result.exit_code != 0 {
      expect result.exit_code == 3 and result.stdout == ""
      expect result.stderr.contains("the lesson is incomplete")
    }

    if result.exit_code == 0 or read_file_bytes("out/key.txt") is not none {
      for name in ["key.txt", "key.svg", "quiz.txt", "colors.svg"] {
        expect read_file_bytes("out/{name}") == read_file_bytes("whole/{name}")
      }

      for folder in ["loop", "plain", "quiz"] {
        expect saved.files("out/{folder}") == saved.files("whole/{folder}")
      }
    }
  })
}

test "a run that fails at any point says so, and leaves no key without its lesson" with scenarios {
  set_time_limit(120s)
  check_each_failing_change("{quick} --questions 1", change_count: 80)
}

test "with --plain too, a run that fails at any point leaves no key without its lesson"
    with scenarios {
  set_time_limit(120s)
  check_each_failing_change("{quick} --questions 1 --plain", change_count: 150)
}

test "a full disk is reported" with scenarios {
  with_table(albite_rock, () => {
    scenarios.set_disk_fault(:full)
    result = run(small)
    expect result.exit_code == 3 and result.stderr.contains("the lesson is incomplete")
  })
}

test "a finished lesson keeps its frames through a power cut" with scenarios {
  with_table(albite_rock, () => {
    expect run(small).exit_code == 0
    (loop_frames, quiz_frames) = (saved.files("out/loop"), saved.files("out/quiz"))
    scenarios.power_loss()
    expect read_file_bytes("out/key.txt") is not none
    expect saved.files("out/loop").map(file => file.size) == loop_frames.map(file => file.size)
    expect saved.files("out/quiz").map(file => file.size) == quiz_frames.map(file => file.size)
  })
}

test "of two runs into one folder, just one makes its lesson" with scenarios {
  with_table(albite_rock, () => {
    first = start_command("rock.csv {small} -o out")
    second = start_command("rock.csv {small} -o out --seed 2")
    expect [first.wait_for_exit(1m), second.wait_for_exit(1m)].count(code => code == 0) == 1
  })
}
