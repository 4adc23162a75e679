// The command: it reads the logs and writes the results. No other module uses a port.
import cli
import io
import system
import ./log { Logbook }
import ./polar { Polar, Settings }
import ./simulator

// Draws a boat's polar diagram from its instrument logs.
type Command =
  | draw(logs: Logs)       // draw the diagram from CSV logs, where - is standard input
  | sample(SampleOptions)  // print the log of a made-up practice, to try the program on

type Logs = List<cli.FileOrDash> where it.size > 0

data SampleOptions {
  hours: Hours = 12,  // how long the boat sails
  seed: Int = 1,      // each seed gives a different log
}

type Hours = Int where 1 <= it <= 1000

Command is cli.Cli
SampleOptions is cli.Cli

type Failure = bad_input(Text) | write_failed(Text)

fn read_logs(logs: Logs) -> Logbook {
  var logbook = Logbook.new()
  for log in logs {
    bytes = io.reader_or_stdin(log.path()).read_all() catch e {
      fail Failure.bad_input(e.unquoted())
    }

    logbook.add_log(bytes.utf8_lossy()) catch e {
      fail Failure.bad_input("{log.text()}: {e.message()}")
    }
  }

  logbook
}

fn draw(logs: Logs) {
  polar = Polar.of(read_logs(logs), Settings {})
  io.print_error("{polar.rows} rows, {polar.used} used")
}

fn print_sample(options: SampleOptions) {
  log = simulator.practice_log(options.hours * 3600, options.seed)
  io.with_stdout(add => add(log)) catch e { fail Failure.write_failed(e.unquoted()) }
}

fn report_error(exit_code: u8, message: Str) -> u8 {
  io.report(exit_code, "polar: {system.unquoted_line(message)}")
}

fn main() -> u8 {
  command = cli.read<Command>("polar") catch e { return cli.report(e) }
  match command {
    :draw(logs) => draw(logs)
    :sample(options) => print_sample(options)
  } catch failure {
    return match failure {
      :bad_input(message) => report_error(2, message)
      :write_failed(message) => report_error(3, message)
    }
  }

  0
}
