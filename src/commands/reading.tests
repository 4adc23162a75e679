// Which logs the commands read or refuse, and which of their rows count.
import server/scenarios { CommandResult, run_command, write_file }
import ../main { beat, metric_log, reach, with_tool }
import ../sailing { Truth, cells, log_of, log_of_legs }

test "a log that can't be read stops the run, and is named" with scenarios {
  with_tool(() => {
    expect run_command("draw short.csv lost.csv")
      == CommandResult { exit_code: 2, stderr: "polar: lost.csv: no such file or folder\n" }
    expect run_command("draw gps.csv") == CommandResult {
      exit_code: 2,
      stderr: "polar: gps.csv: no column has the boat speed: name it one of bsp, stw, boatspeed\n",
    }
  })
}

test "a log with a column missing stops the run, though the one before it is good" with scenarios {
  with_tool(() => {
    write_file("day.csv", log_of_legs([Truth { wind: 9.5 }]))
    write_file("gps.csv", "time,sog,aws,awa\n100,{cells(Truth { wind: 9.5 })}\n")
    result = run_command("draw day.csv gps.csv")
    expect result.exit_code == 2 and result.stdout == ""
    expect result.stderr.starts_with("polar: gps.csv: no column has the boat speed")
  })
}

test "a log may be separated by tabs, with another tab inside a quoted cell" with scenarios {
  with_tool(() => {
    legs = [
      Truth { boat: 5.8, wind: 9.5, angle: -45.0 },
      Truth { boat: 5.2, wind: 9.5, angle: -150.0 },
    ]
    var log = "\"Time\"\t\"Crew\"\t\"Boat Speed\"\t\"AWS\"\t\"AWA\"\r\n"
    for number, leg in legs {
      (speed, angle) = leg.apparent_wind()
      values = "\"{leg.boat.to_fixed(2)}\"\t{speed.to_fixed(2)}\t{(angle + 360.0).to_fixed(1)}"
      for second in 0..40 {
        log.add("{number * 100 + second}\t\"helm\tbow\"\t{values}\r\n")
      }
    }

    result = run_command("targets -", input: log)
    expect result.exit_code == 0
    expect result.stdout == """
      Targets by true wind, with speeds in knots
      Wind   Tack       Upwind  AWA  Speed   VMG  Downwind   AWA  Speed   VMG
      10 kn  Port         *45°  29°   5.80  4.10     *150°  125°   5.20  4.50
      10 kn  Starboard       –    –      –     –         –     –      –     –

      Angle   10 kn
      45°    P 5.80
      150°   P 5.20

      * at the edge of the data, so a better angle may lie beyond it
      P, S: measured only on port, or only on starboard

      """
  })
}

test "a log may be separated by bars" with scenarios {
  with_tool(() => {
    log = log_of_legs([Truth { boat: 6.4, wind: 11.5, angle: 90.0 }])
    write_file("day.txt", log.replace(",", "|"))
    result = run_command("targets day.txt --format pol")
    expect result.exit_code == 0 and result.stdout == "TWA\\TWS\t12\n90\t6.40\n"
  })
}

test "a header may have units, and the speed that's read is the one in knots" with scenarios {
  with_tool(() => {
    header = "Time (s),BSP (m/s),Boat Speed [Kts],AWS(kn),AWA (°)"
    log = log_of(40, at => "{at},3.09,{cells(Truth { boat: 6.0 })}", header)
    result = run_command("draw -", input: log)
    expect result.exit_code == 0 and result.stderr.contains("4.24")
  })
}

test "a log whose speed is only in another unit is refused, and told why" with scenarios {
  with_tool(() => {
    write_file("metric.csv", "Time,BSP (m/s),AWS (kn),AWA (deg)\n0,3.09,14.86,28.4\n")
    expect run_command("draw metric.csv") == CommandResult {
      exit_code: 2,
      stderr: "polar: metric.csv: speeds must be in knots, and the boat speed has another unit\n",
    }
  })
}

test "a log that gives another unit under its header is refused" with scenarios {
  with_tool(() => {
    write_file("metric.csv", log_of(41, at => if at == 0 {
      "s,M/S,kn,deg"
    } else {
      "{at - 1},{cells(beat)}"
    }))

    expect run_command("{each("draw", "targets")} metric.csv") == CommandResult {
      exit_code: 2,
      stderr: "polar: metric.csv: speeds must be in knots, and the boat speed has another unit\n",
    }
  })
}

// A leg from a logger that puts the wind's speed before the boat's.
fn wind_first_log(first_second: Int, truth: Truth) -> Text {
  var columns = cells(truth).split(',').map(cell => copy cell)
  columns.swap(0, 1)
  log_of(40, at => "{first_second + at},{columns.join(",")}", "time,aws,bsp,awa")
}

test "each of the logs in a file is read by its own header" with scenarios {
  with_tool(() => {
    week = log_of_legs([reach])
      + "\u{feff}"
      + wind_first_log(200, Truth { boat: 6.5, wind: 11.8, angle: 120.0 }).replace(",", ";")
      + wind_first_log(400, Truth { boat: 5.0, wind: 7.8, angle: 60.0 })
    expect run_command("targets - --format pol", input: week) == CommandResult {
      exit_code: 0,
      stdout: "TWA\\TWS\t8\t10\t12\n60\t5.00\t\t\n90\t\t6.00\t\n120\t\t\t6.50\n",
      stderr: """
        Log rows
        used                            60
        header of another log            2
        near a gap or an end of a log   60
        total                          122

        """,
    }
  })
}

test "a log in km/h is refused, though it follows one in knots" with scenarios {
  with_tool(() => {
    write_file("week.csv", log_of_legs([reach]) + metric_log())
    expect run_command("{each("draw", "targets --format pol")} week.csv") == CommandResult {
      exit_code: 2,
      stderr: "polar: week.csv: speeds must be in knots, and the boat speed has another unit\n",
    }
  })
}

test "the rows before 10:00 count, though their hour has one digit" with scenarios {
  with_tool(() => {
    log = log_of(40, at => {
      clock = if at < 20 { "9:59:{40 + at}" } else { "10:00:{(at - 20).zero_pad(2)}" }
      "{clock},{cells(Truth { boat: 6.0 })}"
    })

    result = run_command("draw -", input: log)
    expect result.exit_code == 0 and result.stderr.contains("4.24")
  })
}

test "a clock time may have a decimal comma, in a log and in --skip" with scenarios {
  with_tool(() => {
    for (name, minute, zone, truth) in [
      ("a.csv", "9:00", "", reach),
      ("b.csv", "2026-09-21 14:00", "+02:00", Truth { ..beat, boat: 5.0 }),
    ] {
      log = log_of(50, at => "{minute}:{at.zero_pad(2)}.5{zone},{cells(truth)}")
      write_file(name, log.replace(",", ";").replace(".", ","))
    }

    skip = each("", "--skip 9:00:20,5/9:00:29,5")
    result = run_command("targets a.csv b.csv {skip} --format pol")
    expect result.exit_code == 0 and result.stdout == "TWA\\TWS\t10\n45\t5.00\n90\t6.00\n"
    expect result.stderr.contains("\nskipped                         10\n") == (skip != "")
  })
}

test "two exports of one outing count once, though they round differently" with scenarios {
  with_tool(() => {
    // Both are of 6 knots at 45°, in a true wind of 10.
    write_file("a.csv", log_of(30, at => "2026-09-21T14:13:{20 + at}Z,6.00,14.86,28.4"))
    write_file("b.csv", log_of(30, at => "{1_790_000_000 + at},6.0,14.9,28"))
    expect run_command("draw a.csv b.csv") == CommandResult {
      exit_code: 1,
      stderr: """
        Log rows
        used                            0
        repeat of an earlier row       30
        near a gap or an end of a log  20
        too few samples at that angle  10
        total                          60
        polar: no angle has enough steady samples, so nothing was drawn

        """,
    }
  })
}

test "two logs with the same times of day both count" with scenarios {
  with_tool(() => {
    write_file(
      "monday.csv",
      log_of(30, at => "14:00:{at.zero_pad(2)},{cells(Truth { boat: 6.0 })}"),
    )
    write_file(
      "tuesday.csv",
      log_of(30, at => "14:00:{at.zero_pad(2)},{cells(Truth { boat: 6.2 })}"),
    )
    result = run_command("draw monday.csv tuesday.csv")
    expect result.exit_code == 0 and result.stderr.contains("6.20")
  })
}

test "an impossible or missing value costs only its own row" with scenarios {
  with_tool(() => {
    // The other rows leave just the 20 samples that a sector needs.
    truth = Truth { boat: 6.0, wind: 9.5, angle: 90.0 }
    write_file("day.csv", log_of(43, at => match at {
      22 => "22,99.99,11.24,57.7"
      26 => "26,6.00,,57.7"
      30 => "30,6.00,11.24,361"
      else => "{at},{cells(truth)}"
    }))

    result = run_command("targets day.csv --percentile 100 --format pol")
    expect result.exit_code == 0 and result.stdout == "TWA\\TWS\t10\n90\t6.00\n"
  })
}

test "a minute of zeros from the wind sensor makes no target" with scenarios {
  with_tool(() => {
    log = log_of(160, at => match at {
      50..=79 => "{at},6.00,0,0"
      80..=109 => "{at},6.00,0.0,58.5"
      else => "{at},{cells(reach)}"
    })

    expect run_command("targets - --format pol", input: log) == CommandResult {
      exit_code: 0,
      stdout: "TWA\\TWS\t10\n90\t6.00\n",
      stderr: """
        Log rows
        used                            60
        no wind reading                 60
        near a gap or an end of a log   40
        total                          160

        """,
    }
  })
}
