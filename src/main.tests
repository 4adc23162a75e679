// These tests run the real main on a simulated machine.
import server/scenarios { CommandResult, run_command }

const short_log = "time,bsp,aws,awa\n1,5.5,12,30\n2,5.5,,30\n"

fn with_tool(scene: fn()) {
  files = [("short.csv", short_log.bytes), ("gps.csv", "time,sog,aws,awa\n".bytes)]
  scenarios.run(main, autostart: false, files: files, scene)
}

test "rows are counted across files and standard input" with scenarios {
  with_tool(() => {
    expect run_command("draw short.csv -", input: short_log)
      == CommandResult { stderr: "4 rows, 0 used\n" }
  })
}

test "a log that can't be read stops the run, and is named" with scenarios {
  with_tool(() => {
    expect run_command("draw short.csv lost.csv")
      == CommandResult { exit_code: 2, stderr: "polar: lost.csv: no such file or folder\n" }
    expect run_command("draw gps.csv") == CommandResult {
      exit_code: 2,
      stderr: "polar: gps.csv: no column has the boat speed: name it one of bsp, stw, boatspeed\n",
    }
  })
}

test "the sample is a log that can be drawn" with scenarios {
  with_tool(() => {
    sample = run_command("sample --hours 1")
    expect sample.exit_code == 0
    expect run_command("draw -", input: sample.stdout).stderr.starts_with("3600 rows")
  })
}
