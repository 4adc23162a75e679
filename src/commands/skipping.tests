// Leaving out a stretch of time with `--skip`.
import server/scenarios { CommandResult, read_file, run_command, write_file }
import ../main { beat, reach, with_tool }
import ../sailing { Truth, cells, log_of, log_of_legs }

const motoring = Truth { boat: 6.5, wind: 9.8, angle: 30.0 }

// A minute under engine from noon, and a minute of sailing from 12:02.
fn dated_monday() -> Text {
  log_of(120, at => {
    (minute, truth) = if at < 60 { ("00", motoring) } else { ("02", beat) }
    "2026-09-21T12:{minute}:{(at % 60).zero_pad(2)}Z,{cells(truth)}"
  })
}

test "the time under engine is skipped, and makes no best angle" with scenarios {
  with_tool(() => {
    write_file("day.csv", log_of_legs([beat, motoring], rows: 60))
    expect run_command("targets day.csv").stdout.contains("*30°")
    expect run_command("targets day.csv --skip 100/159") == CommandResult {
      exit_code: 0,
      stdout: """
        Targets by true wind, with speeds in knots
        Wind   Tack       Upwind  AWA  Speed   VMG  Downwind  AWA  Speed  VMG
        10 kn  Port            –    –      –     –         –    –      –    –
        10 kn  Starboard    *45°  28°   6.00  4.24         –    –      –    –

        Angle   10 kn
        45°    S 6.00

        * at the edge of the data, so a better angle may lie beyond it
        P, S: measured only on port, or only on starboard

        """,
      stderr: """
        Log rows
        used                            40
        skipped                         60
        near a gap or an end of a log   20
        total                          120

        """,
    }

    drawn = run_command("draw day.csv --skip 100/159 {each("", "--winds 10")}")
    expect drawn.stdout.contains(">skipped</text>") and drawn.stdout.contains(">*45°</text>")
    expect not drawn.stdout.contains("*30°")
  })
}

test "sailing counts up to a skipped stretch, and from the first row after it" with scenarios {
  with_tool(() => {
    write_file("day.csv", log_of_legs([reach], rows: 60))
    skips = each("--skip 30/39", "--skip 0:00:30/39", "--skip 33/39 --skip 30/35 --skip 34/34")
    enough = run_command("targets day.csv {skips} --min-samples 30 --format pol")
    expect enough.exit_code == 0 and enough.stdout == "TWA\\TWS\t10\n90\t6.00\n"
    thin = run_command("targets day.csv {skips} --min-samples 31")
    expect thin.exit_code == 1 and thin.stdout == "" and thin.stderr.contains("no target")
  })
}

test "a skipped speed isn't in even the fastest sample" with scenarios {
  with_tool(() => {
    log = log_of(60, at => {
      truth = Truth { ..reach, boat: if 30 <= at <= 39 { 6.2 } else { 6.0 } }
      "14:05:{at.zero_pad(2)},{cells(truth)}"
    })

    result =
      run_command("targets - --skip 14:05:30/14:05:39 --percentile 100 --format pol", input: log)
    expect result.exit_code == 0 and result.stdout == "TWA\\TWS\t10\n90\t6.00\n"
  })
}

test "a stretch with dates takes only its own day's rows, in any zone" with scenarios {
  with_tool(() => {
    write_file("mon.csv", dated_monday())
    write_file("tue.csv", log_of(120, at => if at < 60 {
      "{1_790_078_400 + at},{cells(Truth { ..reach, boat: 6.6 })}"
    } else {
      "{1_790_078_460 + at},{cells(Truth { boat: 7.5, wind: 9.8, angle: 150.0 })}"
    }))

    monday = "2026-09-21T14:00:00+02:00/2026-09-21T14:01:00+02:00"
    tuesday = "2026-09-22T12:02:00/2026-09-22T12:03:00"
    result = run_command("targets mon.csv tue.csv --skip {monday} --skip {tuesday} --format pol")
    expect result.exit_code == 0 and result.stdout == "TWA\\TWS\t10\n45\t6.00\n90\t6.60\n"
  })
}

test "with every row skipped, nothing is drawn, and a repeat is still a repeat" with scenarios {
  with_tool(() => {
    write_file("day.csv", log_of_legs([reach], rows: 60))
    alone = run_command("draw day.csv --skip 0/59 -o out.svg")
    expect alone.exit_code == 1 and alone.stderr.contains("\nskipped  60\n")
    expect read_file("out.svg") is none
    expect run_command("draw day.csv day.csv --skip 0/59") == CommandResult {
      exit_code: 1,
      stderr: """
        Log rows
        used                        0
        repeat of an earlier row   60
        skipped                    60
        total                     120
        polar: no angle has enough steady samples, so nothing was drawn

        """,
    }
  })
}

test "a stretch that skips nothing is quoted as it was typed, and nothing is written"
    with scenarios {
  with_tool(() => {
    write_file("mon.csv", dated_monday())
    (stretch, rows) = each(
      ("12:00:00/12:01:00", "without a date"),
      ("2026-09-21 12:01:00/2026-09-21T14:01:59+02:00", "with a date"),
    )
    others = each("", "--skip 2026-09-21T12:00:00/2026-09-21T12:02:00 -o saved")
    expect run_command("{each("targets", "draw")} mon.csv {others} --skip '{stretch}'")
      == CommandResult {
        exit_code: 2,
        stderr: "polar: --skip {stretch} skips nothing: no usable row {rows} is in that stretch\n",
      }

    expect read_file("saved") is none
  })
}

test "a stretch that's unreadable, half dated or backward is refused" with scenarios {
  with_tool(() => {
    stretch = each("39/30", "30", "noon/one", "30/2026-09-21T12:00:00Z")
    result = run_command("{each("draw", "targets")} tacks.csv --skip {stretch}")
    expect result.exit_code == 2 and result.stdout == ""
    expect result.stderr.starts_with("polar: --skip must be two times in order")
  })
}
