// rockslice MINERALS --out FOLDER
//
// Reads a table of minerals, grows a rock from it, and saves a lesson about a slice of that rock.
import cli
import file_details
import io
import random
import system
import ./ask
import ./lesson { FrameCounts }
import ./light { Thickness }
import ./look_alikes
import ./microscope { Microscope }
import ./minerals { Mineral }
import ./quiz { Question, QuestionCount }
import ./reel { PauseFrames }
import ./stage { PictureSide, Step }

// Shows a rock slice turning between crossed polarizing filters. MINERALS is a CSV file with the
// columns name, proportion, order and birefringence, and optionally twins, shape, grain_mm, color
// and color_across. With the usual options, a lesson takes about 350 MB of disk room, or 830 MB
// with --plain.
data Options {
  table_file: cli.File,
  out: cli.File,                 // a new or empty folder for the lesson
  seed: Int = 1,                 // another number grows another rock
  thickness: Thickness = 30,     // the slice's thickness in micrometers
  size: PictureSide = 600,       // each picture's width and height in pixels
  step: Step = 5,                // the degrees that the stage turns in each frame
  questions: QuestionCount = 5,  // how many grains the quiz asks about
  pause: PauseFrames = 24,       // how many frames each pause lasts
  plain: Bool,                   // also show plain light, with the upper filter out
  ask: List<Text>,               // have the quiz ask about this mineral, or warn if it can't
}

Options is cli.Cli {
  table_file as "MINERALS", out as "-o --out FOLDER", ask as "--ask NAME"
}

// No file is ever overwritten or removed. Each of these calls only reads, syncs or makes something
// new, apart from `add`, which writes to a file that one of them has opened.
claim never uses files except [
  files.read,
  io.make_folders,
  file_details.make_folder,
  io.save_new,
  io.create_new,
  io.File.add,
  io.sync_tree,
]

// `asked_for` is the position in `rock` of the mineral that --ask names.
fn make_lesson(options: Options, rock: [Mineral], asked_for: Size?) {
  // The papers are saved only once the frames are on the disk, so no power cut leaves a key without
  // its frames.
  claim before lesson.save_papers(folder: saved_in) { io.sync_tree(saved_in) returned _ }
  claim before io.File.add(_, _) { io.sync_tree never called }

  // With or without --ask, no quiz is saved with a grain that's too small to see clearly.
  claim before lesson.save_quiz(scope: shown, questions: saved) {
    every question in saved { quiz.is_large_enough(shown, question) }
  }

  // Either the quiz that was saved asks about the mineral, or there's a warning, and never both.
  claim if succeeds { lesson.save_quiz returned _ }
  claim if succeeds and asked_for is some(wanted) {
    every lesson.save_quiz(scope: shown, questions: saved) returned _ {
      ask.asks_about(shown, saved, wanted) == (warn_left_out never called)
    }
  }

  folder = options.out.path()
  lesson.reserve_folder(folder)

  var rng = random.new(options.seed)
  scope = microscope.prepare(edit rng, rock, options.size, options.thickness)
  var questions = quiz.choose(edit rng, scope, options.step, options.questions)
  if asked_for is some(mineral) {
    ask.include_mineral(edit questions, scope, options.step, mineral)
  }

  counts = lesson.save(folder, scope, questions, options.step, options.pause, options.plain)
  print_summary(scope, questions, counts, options.plain)

  if questions.size < options.questions { warn_too_few(options.questions) }
  if asked_for is some(mineral) and not ask.asks_about(scope, questions, mineral) {
    warn_left_out(rock[mineral].name)
  }
}

fn print_summary(scope: Microscope, questions: [Question], counts: FrameCounts, has_plain: Bool) {
  Console.print("Grew {scope.slice.grains.size.with_noun("grain", "grains")}.")
  Console.print("The loop has {counts.crossed} frames.")
  if counts.plain is some(count) { Console.print("The plain loop has {count} frames.") }
  Console.print(
    "The quiz has {questions.size.with_noun("question", "questions")} in {counts.quiz} frames."
  )

  ambiguous = look_alikes.question_count(scope.slice, questions, has_plain)
  if ambiguous > 0 {
    Console.print("More than one mineral fits {ambiguous} of the quiz's grains.")
  }
}

fn warn_too_few(wanted: QuestionCount) {
  io.print_error(
    "rockslice: too few grains are clear enough for {wanted.with_noun("question", "questions")}. Try another --seed or grain_mm."
  )
}

// This is a function of its own so that make_lesson's claim can name it, and tell this warning from
// any other.
fn warn_left_out(name: Str) {
  io.print_error(
    "rockslice: the quiz doesn't ask about {name}, which has no grain that's clear enough."
  )
}

// Prints the message on standard error, with any control characters escaped, and returns the code.
fn report(exit_code: u8, message: Str) -> u8 {
  io.report(exit_code, "rockslice: {system.unquoted_line(message)}")
}

fn main() -> u8 {
  options = cli.read<Options>("rockslice", prints_help: false) catch e {
    if e.reason is not :help { return cli.report(e) }

    // `ask` is a List only so that a second one can be refused, so the help mustn't offer that.
    for line in e.help { Console.print("{line}".replace(" (can be repeated)", "")) }
    return 0
  }

  if options.ask.size > 1 { return report(2, "--ask can be given only once") }

  text = io.read_text(options.table_file.path()) catch e { return report(2, "{e}") }
  rock = minerals.parse(text) catch e {
    return report(2, "{options.table_file.text()}: {e.message}")
  }

  var asked_for: Size? = none
  if options.ask.first() is some(name) {
    asked_for = minerals.find(rock, name)
    if asked_for is none {
      return report(2, "--ask: \"{name}\" isn't in {options.table_file.text()}")
    }
  }

  make_lesson(options, rock, asked_for) catch e {
    return match e {
      lesson.FolderInUse(_) => report(2, "{options.out.text()} isn't empty, so choose a new folder")
      io.Error(reason) => report(3, "the lesson is incomplete: {reason}")
    }
  }

  0
}
