// braking STUDY [--step METRES] [--tolerance KMH]
import cli
import io
import system
import ./comparison
import ./legacy { InvalidRates }
import ./profile
import ./refusals
import ./report
import ./study { InvalidStudy }

// Compares a metro line's permitted speeds with those of the older module.
data Options {
  file: cli.FileOrDash,                 // a JSON file, or - for standard input
  step: report.Step = 100,              // the distance between rows of the speed profiles
  tolerance: comparison.Tolerance = 0,  // the widest difference that counts as the same
}

Options is cli.Cli {
  file as "STUDY", step as "--step METRES", tolerance as "--tolerance KMH"
}

fn run(options: Options) -> Text {
  // The new calculation gets the older module's rates, and both get the study that was read.
  claim before profile.permitted_speeds(given, bands) {
    study.parse returned given and legacy.braking_rates returned bands
  }

  claim before legacy.permitted_speeds(given) { study.parse returned given }

  // Neither gives speeds for a slope on which the brakes can't hold a standing train.
  claim before report.render(_, given, _, _) {
    any legacy.braking_rates returned bands {
      refusals.all_hold(given.slopes, bands) and refusals.all_hold(given.sections, bands)
    }
  }

  // The two profiles aren't swapped, and the report is of them, that study and the user's
  // tolerance.
  claim before comparison.pair(first, second) {
    legacy.permitted_speeds returned first and profile.permitted_speeds returned second
  }

  claim before report.render(points, given, _, tolerance) {
    comparison.pair returned points
      and study.parse returned given
      and tolerance == options.tolerance
  }

  line = study.parse(io.reader_or_stdin(options.file.path()).read_all())
  rates = legacy.braking_rates()
  refusals.check(line, rates)
  newer = profile.permitted_speeds(line, rates)
  older = legacy.permitted_speeds(line)
  report.render(comparison.pair(older, newer), line, options.step, options.tolerance)
}

fn main() -> u8 {
  options = cli.read<Options>("braking") catch e { return cli.report(e) }
  output = run(options) catch e {
    return match e {
      InvalidStudy(invalid) => io.report(1, "braking: {system.unquoted_line(invalid.message)}")
      InvalidRates(invalid) =>
        io.report(2, "braking: legacy/speed_table.c: {system.unquoted_line(invalid.message)}")
      io.Error(error) => io.report(2, "braking: {error}")
    }
  }

  io.write_stdout(output) catch e {
    return io.report(3, "braking: the report is incomplete: {e}")
  }

  0
}
