// Saves a lesson's files.
import file_details
import io
import ./census
import ./color_chart
import ./key
import ./key_map
import ./marking
import ./microscope { Microscope, View }
import ./quiz { Question }
import ./reel { PauseFrames, Shot }
import ./sheet
import ./stage { Step }

pub data FolderInUse {}

// The frames in each of a lesson's folders. A lesson may have no plain loop.
pub data FrameCounts { crossed: Int, plain: Int?, quiz: Int }

// Makes the folder if it's missing. It has to be empty, so that no frame of an earlier lesson ends
// up in this one.
pub fn reserve_folder(folder: Path) {
  io.make_folders(folder)
  if not io.list_names(folder).is_empty() { fail FolderInUse {} }

  // If two runs get this far, only one can make this.
  file_details.make_folder("{folder}/loop", 0o777) catch io.Error { reason: :exists, .. } {
    fail FolderInUse {}
  }
}

// Saves the whole lesson in a folder that has been reserved.
pub fn save(
  folder: Path,
  scope: Microscope,
  questions: [Question],
  step: Step,
  pause_frames: PauseFrames,
  has_plain: Bool,
) -> FrameCounts {
  shots = reel.shots(questions, step, pause_frames, has_plain)
  counts = FrameCounts {
    crossed: save_loop(folder, scope, step, :crossed),
    plain: if has_plain { save_loop(folder, scope, step, :plain) } else { none },
    quiz: save_quiz(folder, scope, questions, shots),
  }

  io.sync_tree(folder)
  save_papers(folder, scope, questions, has_plain)
  counts
}

// Saves one whole turn, and returns the number of frames.
pub fn save_loop(folder: Path, scope: Microscope, step: Step, view: View) -> Int {
  claim before save_frame(_, number, _, ppm) {
    0 <= number * step < 360 and ppm == scope.frame(number * step, view: view).ppm()
  }

  claim if succeeds { save_frame.calls.size * step == 360 }

  frames: Path = match view {
    :crossed => "{folder}/loop"
    :plain => "{folder}/plain"
  }

  io.make_folders(frames)
  for number in 0..360 / step {
    invariant save_frame.calls.size == number

    save_frame(frames, number, 360 / step, scope.frame(number * step, view: view).ppm())
  }

  prove 360 / step * step == 360
  360 / step
}

// Saves the quiz's frames, and returns how many there are.
pub fn save_quiz(folder: Path, scope: Microscope, questions: [Question], shots: [Shot]) -> Int {
  io.make_folders("{folder}/quiz")
  total = shots.sum(shot => shot.frame_count)
  var saved = 0
  for shot in shots {
    ppm = marking.draw(scope, questions, shot).ppm()
    for _ in 0..shot.frame_count {
      save_frame("{folder}/quiz", saved, total, ppm)
      saved += 1
    }
  }

  saved
}

// Call this last, so that a run that stops early leaves no key.txt.
pub fn save_papers(folder: Path, scope: Microscope, questions: [Question], has_plain: Bool) {
  handout = sheet.text(scope.slice.minerals, scope.slice.thickness, questions.size, has_plain)
  io.save_new("{folder}/quiz.txt", handout)
  if has_plain {
    io.save_new("{folder}/colors.svg", color_chart.svg(scope.slice.minerals))
  }

  counted = census.of(scope)
  io.save_new("{folder}/key.svg", key_map.svg(scope, questions, counted))
  io.save_new("{folder}/key.txt", key.text(scope, questions, counted, has_plain))
}

// This doesn't sync the frame, since it's much quicker to sync hundreds of them at once.
fn save_frame(folder: Path, number: Int, total: Int, ppm: [u8]) {
  io.create_new("{folder}/{frame_name(number, total)}", none).add(ppm)
}

// All of a folder's names are equally long, so that a player that sorts them keeps their order.
fn frame_name(number: Int, total: Int) -> Text {
  digits = max("{total - 1}".size, 5)
  "{number.zero_pad(digits)}.ppm"
}
