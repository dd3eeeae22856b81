// offplan [FILE] --on DATE
//
// Reads a sale as JSON, from the named file or standard input, and prints its report.
import cli
import io
import json
import system
import ./calendar { Day }
import ./report { report }
import ./sale { RefusedEvent, Sale }
import ./terms { Flaw }

// Says where the sale of an unbuilt apartment stands.
data Options {
  file: cli.File?,
  on: Day,  // the day to report on, as YYYY-MM-DD
}

Options is cli.Cli { file as "FILE", on as "--on DATE" }

fn run(options: Options) -> Text {
  input = io.reader_or_stdin(options.file?.path()).read_all()
  decoded = json.decode_strict<Sale>(input)
  report(decoded.replay(options.on), decoded.left_out(options.on))
}

fn complain(exit_code: u8, message: Str) -> u8 {
  io.report(exit_code, "offplan: {system.unquoted_line(message)}")
}

fn main() -> u8 {
  options = cli.read<Options>("offplan") catch e { return cli.report(e) }
  text = run(options) catch e {
    return match e {
      Flaw(flaw) => complain(1, "the terms are refused: {flaw}")
      RefusedEvent(event) => complain(1, "{event}")
      json.Error(problem) => complain(2, "{problem}")
      io.Error(problem) => complain(2, "{problem}")
    }
  }

  io.with_stdout(add => add(text)) catch e { return complain(3, "the output is incomplete: {e}") }

  0
}
