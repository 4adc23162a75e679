// The command: it reads the logs and writes the results. No other module uses a port.
import cli
import io
import system
import ./bands { BandWidth, usual_band_width }
import ./card { card }
import ./curve { Percentile, SampleCount, usual_min_samples, usual_percentile }
import ./diagram { diagram }
import ./logbook as log { Logbook }
import ./overwrite { Product }
import ./polar { Grouping, Polar, Settings, TargetPolar }
import ./polar_file { polar_file }
import ./report { account_table, report }
import ./simulator
import ./skip { Skip }
import ./steady { Tolerance, usual_tolerance }
import ./target_winds { TargetWinds }
import ./targets { Targets }

// There's one way to write a file, and it's only taken once that file is known not to be a log.
claim never uses files except [files.read, io.save_or_print]

claim before io.save_or_print(out, _) {
  if out is some(path) { last refuse_to_overwrite_log(path, _) returned _ }
}

// Draws a boat's polar diagram from its instrument logs.
type Command =
  | draw(logs: Logs, DrawOptions)  // draw the diagram from CSV logs, where - is standard input
  | targets(logs: Logs, TargetOptions)  // list the speeds to aim for, by true wind and angle
  | sample(SampleOptions)  // print the log of a made-up practice, to try the program on

type Logs = List<cli.FileOrDash> where it.size > 0

data DrawOptions {
  out: cli.File?,  // where to save the SVG, in place of printing it
  title: Text = "Boat speed polar",  // the diagram's heading
  band: BandWidth?,  // the width of a wind band, in knots (4 by default)
  winds: TargetWinds?,  // draw these true winds in place of bands, as in 6,8,10
  min_samples: SampleCount = usual_min_samples,  // the fewest steady samples that a 5° sector needs
  percentile: Percentile = usual_percentile,  // which of a sector's speeds counts as good
  // how much change counts as steady, in percent of the usual
  tolerance: Tolerance = usual_tolerance,
  skips: List<Skip>,  // leave out the rows in a stretch, as in 14:05:00/14:20:00
} where band is none or winds is none, "--band and --winds can't be used together"

data TargetOptions {
  out: cli.File?,  // where to save the targets, in place of printing them
  format: Format = :card,  // a card for the crew, or a polar file for the navigator
  winds: TargetWinds = TargetWinds.usual(),  // the true winds to give targets for
  min_samples: SampleCount = usual_min_samples,  // the fewest steady samples that a 5° sector needs
  percentile: Percentile = usual_percentile,  // which of a sector's speeds counts as good
  // how much change counts as steady, in percent of the usual
  tolerance: Tolerance = usual_tolerance,
  skips: List<Skip>,  // leave out the rows in a stretch, as in 14:05:00/14:20:00
}

type Format = card | pol

data SampleOptions {
  hours: Hours = 12,  // how long the boat sails
  seed: Int = 1,      // each seed gives a different log
}

type Hours = Int where 1 <= it <= 1000

Command is cli.Cli

DrawOptions is cli.Cli {
  out as "-o --out", winds as "--winds KNOTS", skips as "--skip FROM/TO"
}

TargetOptions is cli.Cli {
  out as "-o --out", format as "--format", winds as "--winds KNOTS", skips as "--skip FROM/TO"
}

SampleOptions is cli.Cli

type Failure = no_curves | no_targets | bad_input(Text) | write_failed(Text)

fn read_logs(logs: Logs, skips: List<Skip>) -> Logbook {
  claim if succeeds {
    Logbook.add_file.calls.size == logs.size and Logbook.add_file never failed
  }

  // A stretch that skips nothing is never accepted.
  claim if succeeds {
    result.skips == skips and every skip in skips { result.has_row_in(skip) }
  }

  var logbook = Logbook.new(skips)
  for log in logs {
    bytes = io.reader_or_stdin(log.path()).read_all() catch e {
      fail Failure.bad_input(e.unquoted())
    }

    logbook.add_file(bytes.utf8_lossy()) catch e {
      fail Failure.bad_input("{log.text()}: {e.message()}")
    }
  }

  if logbook.idle_skips.first() is some(skip) {
    rows = if skip.from.has_date { "with a date" } else { "without a date" }
    fail Failure.bad_input("--skip {skip} skips nothing: no usable row {rows} is in that stretch")
  }

  logbook
}

fn draw(logs: Logs, options: DrawOptions) {
  // The analysis is of these logs, with these options, and it's what is reported and drawn.
  claim before Polar.of(logbook, grouping, settings) {
    last read_logs(logs, options.skips) returned read
      and identical(read, logbook)
      and match grouping {
        :bands(width) => options.winds is none and width == (options.band else 4)
        :winds(winds) => options.winds == winds
      }
      and settings.tolerance == options.tolerance
      and settings.recipe.min_samples == options.min_samples
      and settings.recipe.percentile == options.percentile
  }

  claim before report(polar) { last Polar.of returned made and identical(made, polar) }
  claim before diagram(polar, settings, _) {
    last Polar.of(_, _, settings) returned made and identical(made, polar)
  }

  claim before write(_, text) { last diagram returned picture and picture == text }
  claim if succeeds { write returned _ }

  grouping: Grouping = if options.winds is some(winds) {
    :winds(winds)
  } else {
    :bands(options.band else usual_band_width)
  }

  settings = Settings.new(options.min_samples, options.percentile, options.tolerance)
  polar = Polar.of(read_logs(logs, options.skips), grouping, settings)
  io.print_error(report(polar).trim_end())
  if polar.groups.is_empty() { fail Failure.no_curves }

  save(options.out?.path(), :diagram, diagram(polar, settings, options.title))
}

fn list_targets(logs: Logs, options: TargetOptions) {
  // The analysis is the one that `draw` makes of these winds, and both forms are made from it.
  claim before TargetPolar.of(logbook, winds, settings) {
    last read_logs(logs, options.skips) returned read
      and identical(read, logbook)
      and winds == options.winds
      and settings.tolerance == options.tolerance
      and settings.recipe.min_samples == options.min_samples
      and settings.recipe.percentile == options.percentile
  }

  claim before account_table(account) {
    last TargetPolar.of returned made and identical(made.account, account)
  }

  claim before Targets.of(winds) { last TargetPolar.of returned made and made.winds == winds }
  claim before card(targets) { last Targets.of returned made and identical(made, targets) }
  claim before polar_file(targets) { last Targets.of returned made and identical(made, targets) }
  claim before write(_, text) {
    match options.format {
      :card => last card returned made and made == text
      :pol => last polar_file returned made and made == text
    }
  }

  claim if succeeds { write returned _ }

  settings = Settings.new(options.min_samples, options.percentile, options.tolerance)
  polar = TargetPolar.of(read_logs(logs, options.skips), options.winds, settings)
  io.print_error(account_table(polar.account).trim_end())
  targets = Targets.of(polar.winds)
  if targets.winds.is_empty() { fail Failure.no_targets }

  text = match options.format {
    :card => card(targets)
    :pol => polar_file(targets)
  }

  save(options.out?.path(), :targets, text)
}

// Only a plain file with something in it can lose anything.
fn refuse_to_overwrite_log(path: Path, product: Product) {
  claim never uses files except [files.read]
  claim if succeeds {
    any io.stat(asked) returned found {
      asked == path
        and if found is some(stat) and stat.kind is :file and stat.size > 0 {
          any io.read(from, _) returned contents { from == path and product.has_its_form(contents) }
        }
    }
  }

  contents = {
    stat = io.stat(path) else return
    if stat.kind is not :file or stat.size == 0 { return }
    io.read(path)
  } catch e {
    fail Failure.write_failed(e.unquoted())
  }

  if product.refusal_to_replace(contents) is some(message) { fail Failure.bad_input(message) }
}

fn print_sample(options: SampleOptions) {
  write(none, simulator.practice_log(options.hours * 3600, options.seed))
}

fn save(path: Path?, product: Product, text: Str) {
  if path is some(file) { refuse_to_overwrite_log(file, product) }
  write(path, text)
}

// Prints the text if there's no path.
fn write(path: Path?, text: Str) {
  io.save_or_print(path, add => add(text)) catch e { fail Failure.write_failed(e.unquoted()) }
}

fn report_error(exit_code: u8, message: Str) -> u8 {
  io.report(exit_code, "polar: {system.unquoted_line(message)}")
}

fn main() -> u8 {
  claim before draw(logs, options) {
    any cli.read<Command>(_, _, _, _, _) returned command {
      command is :draw(given_logs, given_options)
        and identical(given_logs, logs)
        and identical(given_options, options)
    }
  }

  claim before list_targets(logs, options) {
    any cli.read<Command>(_, _, _, _, _) returned command {
      command is :targets(given_logs, given_options)
        and identical(given_logs, logs)
        and identical(given_options, options)
    }
  }

  command = cli.read<Command>("polar") catch e { return cli.report(e) }
  match command {
    :draw(logs, options) => draw(logs, options)
    :targets(logs, options) => list_targets(logs, options)
    :sample(options) => print_sample(options)
  } catch failure {
    return match failure {
      :no_curves => report_error(1, "no angle has enough steady samples, so nothing was drawn")
      :no_targets => report_error(1, "no target has enough steady samples")
      :bad_input(message) => report_error(2, message)
      :write_failed(message) => report_error(3, message)
    }
  }

  0
}
