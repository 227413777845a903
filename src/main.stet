// rockslice MINERALS
//
// Reads a table of minerals, and lists them.
import cli
import io
import system
import ./minerals

// Shows a rock slice turning between crossed polarizing filters.
data Options { table_file: cli.File }

Options is cli.Cli { table_file as "MINERALS" }

// Prints the message on standard error, with any control characters escaped, and returns the code.
fn report(exit_code: u8, message: Str) -> u8 {
  io.report(exit_code, "rockslice: {system.unquoted_line(message)}")
}

fn main() -> u8 {
  options = cli.read<Options>("rockslice") catch e { return cli.report(e) }
  text = io.read_text(options.table_file.path()) catch e { return report(2, "{e}") }
  rock = minerals.parse(text) catch e {
    return report(2, "{options.table_file.text()}: {e.message}")
  }

  for mineral in rock { Console.print(mineral.name) }
  0
}
