// Reads the options, and prints the help.
import cli
import ./light { Thickness }
import ./minerals { Mineral }
import ./quiz { QuestionCount }
import ./reel { PauseFrames }
import ./stage { PictureSide, Step }

// Shows a rock slice turning between crossed polarizing filters. MINERALS is a CSV file with the
// columns name, proportion, order and birefringence, and optionally twins, shape, grain_mm, color
// and color_across. With the usual options, a lesson takes about 350 MB of disk room, or 830 MB
// with --plain.
pub data Options {
  table_file: cli.File,
  out: cli.File,                 // a new or empty folder for the lesson
  seed: Int = 1,                 // another number grows another rock
  thickness: Thickness = 30,     // the slice's thickness in micrometers
  size: PictureSide = 600,       // each picture's width and height in pixels
  step: Step = 5,                // the degrees that the stage turns in each frame
  questions: QuestionCount = 5,  // how many grains the quiz asks about
  pause: PauseFrames = 24,       // how many frames each pause lasts
  plain: Bool,                   // also show plain light, with the upper filter out
  ask: List<Text>,               // have the quiz ask about this mineral, or warn if it can't
}

Options is cli.Cli {
  table_file as "MINERALS", out as "-o --out FOLDER", ask as "--ask NAME"
}

// Why the command won't make a lesson from the options, the table or the folder that it was given.
pub data Refusal { message: Text }

// Of any other option that's repeated, the last counts. `ask` is a List only so that a second one
// can be refused, since it would silently cancel the first.
pub fn read() -> Options {
  options = cli.read<Options>("rockslice", prints_help: false)
  if options.ask.size > 1 { fail Refusal { message: "--ask can be given only once" } }
  options
}

// Prints the help, or what's wrong with the command line, and returns the exit code.
pub fn report(stop: cli.Error) -> u8 {
  if stop.reason is not :help { return cli.report(stop) }

  // The generated help offers to repeat any List, which `read` refuses for --ask.
  for line in stop.help { Console.print("{line}".replace(" (can be repeated)", "")) }
  0
}

// Returns the position in `rock` of the mineral that --ask names, or none without that option.
pub fn Options.asked_mineral(self, rock: [Mineral]) -> Size? {
  name = try @ask.first()
  minerals.find(rock, name)
    else fail Refusal { message: "--ask: \"{name}\" isn't in {@table_file.text()}" }
}
