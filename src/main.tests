// These tests run the real main on a simulated machine. So do those in commands/, which has a file
// for each subject, and uses the helpers here.
import server/scenarios { CommandResult, read_file, run_command }
import ./curve { Curve }
import ./sailing { Truth, cells, log_of, log_of_legs }
import ./samples { Offset, Start, band_for, bunched, curve_over }
import ./target_winds { TargetWind }
import ./units { Speed }

pub const short_log = "time,bsp,aws,awa\n1,5.5,12,30\n2,5.5,,30\n"

// A minute on each tack, in 10 knots of true wind.
pub fn two_tacks() -> Text {
  (starboard, port) = (Truth { boat: 5.0, angle: 45.0 }, Truth { boat: 4.5, angle: -45.0 })
  log_of(120, at => "{at},{cells(if at < 60 { starboard } else { port })}")
}

pub fn with_tool(scene: fn()) {
  log = two_tacks()
  files = [
    ("short.csv", short_log.bytes),
    ("gps.csv", "time,sog,aws,awa\n".bytes),
    ("tacks.csv", log.bytes),
  ]

  scenarios.run(main, autostart: false, files: files, scene)
}

test "the report on two tacks has their best angles, the lead and the account" with scenarios {
  with_tool(() => {
    result = run_command("draw tacks.csv")
    expect result.exit_code == 0
    expect result.stderr == """
      Best angles to the true wind, with speeds in knots
      Wind     Tack       Upwind  Speed   VMG  Downwind  Speed  VMG
      8–12 kn  Port         *45°   4.50  3.18         –      –    –
      8–12 kn  Starboard    *45°   5.00  3.54         –      –    –
      * at the edge of the data, so a better angle may lie beyond it

      Starboard minus port, in knots
      Wind     Beating  Reaching  Running  Mean wind, P / S
      8–12 kn    +0.50         –        –       10.0 / 10.0

      Log rows
      used                            67
      near a gap or an end of a log   20
      turning                         10
      just before or after a turn     20
      turning slowly                   3
      total                          120

      """
  })
}

test "an angle that a slow tack only passed through isn't the best" with scenarios {
  with_tool(() => {
    // A minute at 45° and a minute of tacking, by turns.
    log = log_of(540, at => {
      side = if at / 120 % 2 == 0 { 1.0 } else { -1.0 }
      angle = side * (45.0 - 1.5 * F64(max(at % 120 - 60, 0)))
      "{at},{cells(Truth { angle })}"
    })

    result = run_command("draw - --min-samples 5", input: log)
    expect result.exit_code == 0
    expect result.stderr.lines()[2..4].map(line => line.words().list()[2..4].join(" "))
      == ["Port *45°", "Starboard *45°"]
  })
}

test "a long, slow luff leaves nothing to draw" with scenarios {
  with_tool(() => {
    log = log_of(80, at => "{at},{cells(Truth { angle: 170.0 - 1.5 * F64(at) })}")
    result = run_command("draw - --min-samples 1", input: log)
    expect result.exit_code == 1 and result.stderr.contains("\nturning slowly                 60\n")
  })
}

test "a sweep at half a degree a second is steady sailing" with scenarios {
  with_tool(() => {
    log = log_of(137, at => "{at},{cells(Truth { angle: 170.2 - 0.5 * F64(at) })}")
    result = run_command("draw - --min-samples 1", input: log)
    expect result.exit_code == 0
      and result.stderr.contains("\nused                           117\n")
  })
}

test "with too little data, the rows of every log are still accounted for" with scenarios {
  with_tool(() => {
    expect run_command("draw short.csv -", input: short_log) == CommandResult {
      exit_code: 1,
      stderr: """
        Log rows
        used                           0
        missing or unreadable value    2
        repeat of an earlier row       1
        near a gap or an end of a log  1
        total                          4
        polar: no angle has enough steady samples, so nothing was drawn

        """,
    }
  })
}

test "each option reaches the analysis" with scenarios {
  with_tool(() => {
    expect run_command("draw tacks.csv --band 3").stderr.contains("9–12 kn")
    expect run_command("draw tacks.csv --min-samples 35").exit_code == 0
    expect run_command("draw tacks.csv --min-samples 36").exit_code == 1
    expect run_command("draw tacks.csv --min-samples 36 --tolerance 1000").exit_code == 0
    expect run_command("draw tacks.csv --min-samples 0").exit_code == 2

    log = run_command("sample --hours 1").stdout
    expect run_command("draw - --percentile 50", input: log).stderr
      != run_command("draw -", input: log).stderr
  })
}

test "the sample is a log that can be drawn" with scenarios {
  with_tool(() => {
    sample = run_command("sample --hours 1")
    drawn = run_command("draw -", input: sample.stdout)
    expect sample.exit_code == 0 and drawn.exit_code == 0
    expect drawn.stderr.ends_with(" 3,600\n")
  })
}

test "the diagram lists the best angles and the account of rows" with scenarios {
  with_tool(() => {
    picture = run_command("draw tacks.csv").stdout
    for words in [
      "8–12 kn", "*45°", "3.18", "3.54", "Log rows: 120", "used", "67", "turning slowly", "turning",
    ] {
      expect picture.contains(">{words}</text>")
    }
  })
}

test "--winds draws and reports the speeds for a stated wind" with scenarios {
  with_tool(() => {
    log = log_of_legs([Truth { boat: 6.3, wind: 10.5 }])
    result = run_command("draw - --winds 10 -o out.svg", input: log)
    expect result.exit_code == 0 and result.stdout == ""
    expect result.stderr.contains("\n10 kn  Starboard    *45°   6.00  4.24")
    expect read_file("out.svg") is some(picture) and picture.contains(">10 kn, starboard tack<")
  })
}

test "--winds can't go with --band, even the usual one" with scenarios {
  with_tool(() => {
    result = run_command("draw tacks.csv --winds 10 --band {each(2, 4)}")
    expect result.exit_code == 2 and result.stdout == ""
    expect result.stderr.contains("--band and --winds can't be used together")
  })
}

test "winds that are too close are refused" with scenarios {
  with_tool(() => {
    result = run_command("{each("targets", "draw")} tacks.csv --winds 8,9")
    expect result.exit_code == 2 and result.stdout == ""
    expect result.stderr.starts_with("polar: --winds must be whole knots from 2 to 60")
  })
}

pub const beat = Truth { boat: 6.0, wind: 9.8, angle: 45.0 }
pub const reach = Truth { boat: 6.0, wind: 9.8, angle: 90.0 }

// The reach, in km/h.
pub fn metric_log() -> Text {
  in_km_per_hour = Truth { ..reach, boat: 1.852 * reach.boat, wind: 1.852 * reach.wind }
  log_of(40, at => "{200 + at},{cells(in_km_per_hour)}", "time,bsp (km/h),aws (km/h),awa")
}

test "any card or polar file can be replaced, with either line ending" (
  wind: TargetWind,
  start: Start,
  port: List<(Offset, Speed)>,
  starboard: List<(Offset, Speed)>,
) {
  curves =
    [port, starboard].map(points => Curve.fit(bunched(start, points), Recipe { min_samples: 1 }))

  // A run at the wind's own speed has no AWA.
  run = curve_over([(180, 180)], _ => 2000)
  targets = Targets.of([band_for(2, run, run), band_for(wind, curves[0], curves[1])])
  for text in [card(targets), polar_file(targets)] {
    expect holds_targets(text) and holds_targets(text.replace("\n", "\r\n"))
  }
}
