// The diagram and the report that `draw` makes.
import server/scenarios { CommandResult, read_file, run_command }
import ../main { short_log, with_tool }
import ../sailing { Truth, cells, log_of, log_of_legs }

test "the report on two tacks has their best angles, the lead and the account" with scenarios {
  with_tool(() => {
    result = run_command("draw tacks.csv")
    expect result.exit_code == 0
    expect result.stderr == """
      Best angles to the true wind, with speeds in knots
      Wind     Tack       Upwind  Speed   VMG  Downwind  Speed  VMG
      8–12 kn  Port         *45°   4.50  3.18         –      –    –
      8–12 kn  Starboard    *45°   5.00  3.54         –      –    –
      * at the edge of the data, so a better angle may lie beyond it

      Starboard minus port, in knots
      Wind     Beating  Reaching  Running  Mean wind, P / S
      8–12 kn    +0.50         –        –       10.0 / 10.0

      Log rows
      used                            67
      near a gap or an end of a log   20
      turning                         10
      just before or after a turn     20
      turning slowly                   3
      total                          120

      """
  })
}

test "the diagram lists the best angles and the account of rows" with scenarios {
  with_tool(() => {
    picture = run_command("draw tacks.csv").stdout
    for words in [
      "8–12 kn", "*45°", "3.18", "3.54", "Log rows: 120", "used", "67", "turning slowly", "turning",
    ] {
      expect picture.contains(">{words}</text>")
    }
  })
}

test "--winds draws and reports the speeds for a stated wind" with scenarios {
  with_tool(() => {
    log = log_of_legs([Truth { boat: 6.3, wind: 10.5 }])
    result = run_command("draw - --winds 10 -o out.svg", input: log)
    expect result.exit_code == 0 and result.stdout == ""
    expect result.stderr.contains("\n10 kn  Starboard    *45°   6.00  4.24")
    expect read_file("out.svg") is some(picture) and picture.contains(">10 kn, starboard tack<")
  })
}

test "with too little data, the rows of every log are still accounted for" with scenarios {
  with_tool(() => {
    expect run_command("draw short.csv -", input: short_log) == CommandResult {
      exit_code: 1,
      stderr: """
        Log rows
        used                           0
        missing or unreadable value    2
        repeat of an earlier row       1
        near a gap or an end of a log  1
        total                          4
        polar: no angle has enough steady samples, so nothing was drawn

        """,
    }
  })
}

test "an angle that a slow tack only passed through isn't the best" with scenarios {
  with_tool(() => {
    // A minute at 45° and a minute of tacking, by turns.
    log = log_of(540, at => {
      side = if at / 120 % 2 == 0 { 1.0 } else { -1.0 }
      angle = side * (45.0 - 1.5 * F64(max(at % 120 - 60, 0)))
      "{at},{cells(Truth { angle })}"
    })

    result = run_command("draw - --min-samples 5", input: log)
    expect result.exit_code == 0
    expect result.stderr.lines()[2..4].map(line => line.words().list()[2..4].join(" "))
      == ["Port *45°", "Starboard *45°"]
  })
}

test "a long, slow luff leaves nothing to draw" with scenarios {
  with_tool(() => {
    log = log_of(80, at => "{at},{cells(Truth { angle: 170.0 - 1.5 * F64(at) })}")
    result = run_command("draw - --min-samples 1", input: log)
    expect result.exit_code == 1 and result.stderr.contains("\nturning slowly                 60\n")
  })
}

test "a sweep at half a degree a second is steady sailing" with scenarios {
  with_tool(() => {
    log = log_of(137, at => "{at},{cells(Truth { angle: 170.2 - 0.5 * F64(at) })}")
    result = run_command("draw - --min-samples 1", input: log)
    expect result.exit_code == 0
      and result.stderr.contains("\nused                           117\n")
  })
}
