// rockslice MINERALS --out FOLDER
//
// Reads a table of minerals, grows a rock from it, and saves a lesson about a slice of that rock.
import cli
import file_details
import io
import random
import system
import ./ask
import ./command_line { Options, Refusal }
import ./lesson { FrameCounts }
import ./look_alikes
import ./microscope { Microscope }
import ./minerals { Mineral }
import ./quiz { Question, QuestionCount }

// No file is ever overwritten or removed. Each of these calls only reads, syncs or makes something
// new, apart from `add`, which writes to a file that one of them has opened.
claim never uses files except [
  files.read,
  io.make_folders,
  file_details.make_folder,
  io.save_new,
  io.create_new,
  io.File.add,
  io.sync_tree,
]

// `asked_for` is the position in `rock` of the mineral that --ask names.
fn make_lesson(options: Options, rock: [Mineral], asked_for: Size?) {
  // The papers are saved only once the frames are on the disk, so no power cut leaves a key without
  // its frames.
  claim before lesson.save_papers(folder: saved_in) { io.sync_tree(saved_in) returned _ }
  claim before io.File.add(_, _) { io.sync_tree never called }

  // With or without --ask, no quiz is saved with a grain that's too small to see clearly.
  claim before lesson.save_quiz(scope: shown, questions: saved) {
    every question in saved { quiz.is_large_enough(shown, question) }
  }

  // Either the quiz that was saved asks about the mineral, or there's a warning, and never both.
  claim if succeeds { lesson.save_quiz returned _ }
  claim if succeeds and asked_for is some(wanted) {
    every lesson.save_quiz(scope: shown, questions: saved) returned _ {
      ask.asks_about(shown, saved, wanted) == (warn_left_out never called)
    }
  }

  folder = options.out.path()
  lesson.reserve_folder(folder)

  var rng = random.new(options.seed)
  scope = microscope.prepare(edit rng, rock, options.size, options.thickness)
  var questions = quiz.choose(edit rng, scope, options.step, options.questions)
  if asked_for is some(mineral) {
    ask.include_mineral(edit questions, scope, options.step, mineral)
  }

  counts = lesson.save(folder, scope, questions, options.step, options.pause, options.plain)
  print_summary(scope, questions, counts, options.plain)

  if questions.size < options.questions { warn_too_few(options.questions) }
  if asked_for is some(mineral) and not ask.asks_about(scope, questions, mineral) {
    warn_left_out(rock[mineral].name)
  }
}

fn print_summary(scope: Microscope, questions: [Question], counts: FrameCounts, has_plain: Bool) {
  Console.print("Grew {scope.slice.grains.size.with_noun("grain", "grains")}.")
  Console.print("The loop has {counts.crossed} frames.")
  if counts.plain is some(count) { Console.print("The plain loop has {count} frames.") }
  Console.print(
    "The quiz has {questions.size.with_noun("question", "questions")} in {counts.quiz} frames."
  )

  ambiguous = look_alikes.question_count(scope.slice, questions, has_plain)
  if ambiguous > 0 {
    Console.print("More than one mineral fits {ambiguous} of the quiz's grains.")
  }
}

fn warn_too_few(wanted: QuestionCount) {
  io.print_error(
    "rockslice: too few grains are clear enough for {wanted.with_noun("question", "questions")}. Try another --seed or grain_mm."
  )
}

// This is a function of its own so that make_lesson's claim can name it, and tell this warning from
// any other.
fn warn_left_out(name: Str) {
  io.print_error(
    "rockslice: the quiz doesn't ask about {name}, which has no grain that's clear enough."
  )
}

fn read_table(file: cli.File) -> List<Mineral> {
  text = io.read_text(file.path()) catch e { fail Refusal { message: "{e}" } }
  minerals.parse(text) catch e { fail Refusal { message: "{file.text()}: {e.message}" } }
}

fn run_tool() {
  options = command_line.read()
  rock = read_table(options.table_file)
  make_lesson(options, rock, options.asked_mineral(rock)) catch lesson.FolderInUse(_) {
    fail Refusal { message: "{options.out.text()} isn't empty, so choose a new folder" }
  }
}

// Prints the message on standard error, with any control characters escaped, and returns the code.
fn report(exit_code: u8, message: Str) -> u8 {
  io.report(exit_code, "rockslice: {system.unquoted_line(message)}")
}

fn main() -> u8 {
  run_tool() catch e {
    return match e {
      cli.Error(stop) => command_line.report(stop)
      Refusal(refusal) => report(2, refusal.message)
      io.Error(reason) => report(3, "the lesson is incomplete: {reason}")
    }
  }

  0
}
