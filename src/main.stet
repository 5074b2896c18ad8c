// braking STUDY
import cli
import io
import system
import ./study { InvalidStudy }

// Compares a metro line's permitted speeds with those of the older module.
data Options { file: cli.FileOrDash }

Options is cli.Cli { file as "STUDY" }

fn run(options: Options) -> Text {
  line = study.parse(io.reader_or_stdin(options.file.path()).read_all())
  "The line is {study.line_end(line.slopes)} m long.\n"
}

fn main() -> u8 {
  options = cli.read<Options>("braking") catch e { return cli.report(e) }
  output = run(options) catch e {
    return match e {
      InvalidStudy(invalid) => io.report(1, "braking: {system.unquoted_line(invalid.message)}")
      io.Error(error) => io.report(2, "braking: {error}")
    }
  }

  io.write_stdout(output) catch e {
    return io.report(3, "braking: the report is incomplete: {e}")
  }

  0
}
