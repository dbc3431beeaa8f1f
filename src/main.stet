import cli
import io
import ./statement

// Prints the lines of a card statement.
data Options { file: cli.File }

Options is cli.Cli { file as "STATEMENT" }

fn main() -> u8 {
  options = cli.read<Options>("two-phones") catch e { return cli.report(e) }
  text = io.read_text(options.file.path()) catch e { return io.report(2, "two-phones: {e}") }
  lines = statement.parse("card", text) catch e { return io.report(1, "two-phones: {e.message}") }
  for line in lines { Console.print("{line.date} {line.amount} {line.wording}") }
  0
}
