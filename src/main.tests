// These tests run the real main on a simulated machine. So do those in commands/, which has a file
// for each subject, and uses the helpers here.
import server/scenarios { CommandResult, read_file, run_command, write_file }
import ./curve { Curve }
import ./sailing { Truth, cells, log_of, log_of_legs }
import ./samples { Offset, Start, band_for, bunched, curve_over }
import ./target_winds { TargetWind }
import ./units { Speed }

pub const short_log = "time,bsp,aws,awa\n1,5.5,12,30\n2,5.5,,30\n"

// A minute on each tack, in 10 knots of true wind.
pub fn two_tacks() -> Text {
  (starboard, port) = (Truth { boat: 5.0, angle: 45.0 }, Truth { boat: 4.5, angle: -45.0 })
  log_of(120, at => "{at},{cells(if at < 60 { starboard } else { port })}")
}

pub fn with_tool(scene: fn()) {
  log = two_tacks()
  files = [
    ("short.csv", short_log.bytes),
    ("gps.csv", "time,sog,aws,awa\n".bytes),
    ("tacks.csv", log.bytes),
  ]

  scenarios.run(main, autostart: false, files: files, scene)
}

test "the report on two tacks has their best angles, the lead and the account" with scenarios {
  with_tool(() => {
    result = run_command("draw tacks.csv")
    expect result.exit_code == 0
    expect result.stderr == """
      Best angles to the true wind, with speeds in knots
      Wind     Tack       Upwind  Speed   VMG  Downwind  Speed  VMG
      8–12 kn  Port         *45°   4.50  3.18         –      –    –
      8–12 kn  Starboard    *45°   5.00  3.54         –      –    –
      * at the edge of the data, so a better angle may lie beyond it

      Starboard minus port, in knots
      Wind     Beating  Reaching  Running  Mean wind, P / S
      8–12 kn    +0.50         –        –       10.0 / 10.0

      Log rows
      used                            67
      near a gap or an end of a log   20
      turning                         10
      just before or after a turn     20
      turning slowly                   3
      total                          120

      """
  })
}

test "an angle that a slow tack only passed through isn't the best" with scenarios {
  with_tool(() => {
    // A minute at 45° and a minute of tacking, by turns.
    log = log_of(540, at => {
      side = if at / 120 % 2 == 0 { 1.0 } else { -1.0 }
      angle = side * (45.0 - 1.5 * F64(max(at % 120 - 60, 0)))
      "{at},{cells(Truth { angle })}"
    })

    result = run_command("draw - --min-samples 5", input: log)
    expect result.exit_code == 0
    expect result.stderr.lines()[2..4].map(line => line.words().list()[2..4].join(" "))
      == ["Port *45°", "Starboard *45°"]
  })
}

test "a long, slow luff leaves nothing to draw" with scenarios {
  with_tool(() => {
    log = log_of(80, at => "{at},{cells(Truth { angle: 170.0 - 1.5 * F64(at) })}")
    result = run_command("draw - --min-samples 1", input: log)
    expect result.exit_code == 1 and result.stderr.contains("\nturning slowly                 60\n")
  })
}

test "a sweep at half a degree a second is steady sailing" with scenarios {
  with_tool(() => {
    log = log_of(137, at => "{at},{cells(Truth { angle: 170.2 - 0.5 * F64(at) })}")
    result = run_command("draw - --min-samples 1", input: log)
    expect result.exit_code == 0
      and result.stderr.contains("\nused                           117\n")
  })
}

test "with too little data, the rows of every log are still accounted for" with scenarios {
  with_tool(() => {
    expect run_command("draw short.csv -", input: short_log) == CommandResult {
      exit_code: 1,
      stderr: """
        Log rows
        used                           0
        missing or unreadable value    2
        repeat of an earlier row       1
        near a gap or an end of a log  1
        total                          4
        polar: no angle has enough steady samples, so nothing was drawn

        """,
    }
  })
}

test "each option reaches the analysis" with scenarios {
  with_tool(() => {
    expect run_command("draw tacks.csv --band 3").stderr.contains("9–12 kn")
    expect run_command("draw tacks.csv --min-samples 35").exit_code == 0
    expect run_command("draw tacks.csv --min-samples 36").exit_code == 1
    expect run_command("draw tacks.csv --min-samples 36 --tolerance 1000").exit_code == 0
    expect run_command("draw tacks.csv --min-samples 0").exit_code == 2

    log = run_command("sample --hours 1").stdout
    expect run_command("draw - --percentile 50", input: log).stderr
      != run_command("draw -", input: log).stderr
  })
}

test "the sample is a log that can be drawn" with scenarios {
  with_tool(() => {
    sample = run_command("sample --hours 1")
    drawn = run_command("draw -", input: sample.stdout)
    expect sample.exit_code == 0 and drawn.exit_code == 0
    expect drawn.stderr.ends_with(" 3,600\n")
  })
}

test "the diagram lists the best angles and the account of rows" with scenarios {
  with_tool(() => {
    picture = run_command("draw tacks.csv").stdout
    for words in [
      "8–12 kn", "*45°", "3.18", "3.54", "Log rows: 120", "used", "67", "turning slowly", "turning",
    ] {
      expect picture.contains(">{words}</text>")
    }
  })
}

test "--winds draws and reports the speeds for a stated wind" with scenarios {
  with_tool(() => {
    log = log_of_legs([Truth { boat: 6.3, wind: 10.5 }])
    result = run_command("draw - --winds 10 -o out.svg", input: log)
    expect result.exit_code == 0 and result.stdout == ""
    expect result.stderr.contains("\n10 kn  Starboard    *45°   6.00  4.24")
    expect read_file("out.svg") is some(picture) and picture.contains(">10 kn, starboard tack<")
  })
}

test "--winds can't go with --band, even the usual one" with scenarios {
  with_tool(() => {
    result = run_command("draw tacks.csv --winds 10 --band {each(2, 4)}")
    expect result.exit_code == 2 and result.stdout == ""
    expect result.stderr.contains("--band and --winds can't be used together")
  })
}

const light_beat = Truth { boat: 4.4, wind: 5.6, angle: -50.0 }
const port_beat = Truth { boat: 5.8, wind: 9.6, angle: -45.0 }
const starboard_beat = Truth { boat: 6.2, wind: 9.6, angle: 45.0 }

test "the card for two winds has each one's best angles and targets" with scenarios {
  with_tool(() => {
    log = log_of_legs([
      light_beat,
      port_beat,
      starboard_beat,
      Truth { boat: 5.5, wind: 9.6, angle: 150.0 },
    ])
    result = run_command("targets -", input: log)
    expect result.exit_code == 0
    expect result.stdout == """
      Targets by true wind, with speeds in knots
      Wind   Tack       Upwind  AWA  Speed   VMG  Downwind   AWA  Speed   VMG
      6 kn   Port         *50°  29°   4.40  2.83         –     –      –     –
      6 kn   Starboard       –    –      –     –         –     –      –     –
      10 kn  Port         *45°  29°   5.80  4.10         –     –      –     –
      10 kn  Starboard    *45°  28°   6.20  4.38     *150°  122°   5.50  4.76

      Angle    6 kn   10 kn
      45°         –    6.00
      50°    P 4.40       –
      150°        –  S 5.50

      * at the edge of the data, so a better angle may lie beyond it
      P, S: measured only on port, or only on starboard

      """
    expect result.stderr == """
      Log rows
      used                            80
      near a gap or an end of a log   80
      total                          160

      """
  })
}

test "two thin tacks make no target, and a line after the account says so" with scenarios {
  with_tool(() => {
    log = log_of_legs([light_beat, port_beat, starboard_beat], rows: 39)
    expect run_command("targets - --winds 10", input: log) == CommandResult {
      exit_code: 1,
      stderr: """
        Log rows
        used                             0
        near a gap or an end of a log   60
        not near a target wind          19
        too few samples at that angle   38
        total                          117
        polar: no target has enough steady samples

        """,
    }
  })
}

test "a dot between two multiples of 5° makes no target, though it's drawn" with scenarios {
  with_tool(() => {
    log = log_of_legs([Truth { angle: 47.0 }])
    (listed, drawn) =
      (run_command("targets -", input: log), run_command("draw - --winds 10", input: log))
    expect listed.exit_code == 1 and listed.stdout == "" and drawn.exit_code == 0
    expect listed.stderr.strip_suffix("polar: no target has enough steady samples\n")
        is some(account)
      and account.starts_with("Log rows\n")
      and drawn.stderr.ends_with(account)
  })
}

test "winds that are too close are refused" with scenarios {
  with_tool(() => {
    result = run_command("{each("targets", "draw")} tacks.csv --winds 8,9")
    expect result.exit_code == 2 and result.stdout == ""
    expect result.stderr.starts_with("polar: --winds must be whole knots from 2 to 60")
  })
}

test "a polar file has an empty cell for each missing target" with scenarios {
  with_tool(() => {
    log = log_of_legs([
      light_beat,
      port_beat,
      starboard_beat,
      Truth { boat: 6.5, wind: 9.6, angle: 88.0 },
      Truth { boat: 7.0, wind: 9.6, angle: 93.0 },
      Truth { boat: 6.8, wind: 9.6, angle: 105.0 },
      Truth { boat: 6.6, wind: 13.6, angle: 45.0 },
    ])
    result = run_command("targets - --format pol", input: log)
    expect result.exit_code == 0
    expect result.stdout
      == "TWA\\TWS\t6\t10\t14\n45\t\t6.00\t6.60\n50\t4.40\t\t\n90\t\t6.70\t\n105\t\t6.80\t\n"
  })
}

test "speeds are scaled to the wind before a good one is chosen" with scenarios {
  with_tool(() => {
    log = log_of_legs([
      Truth { boat: 6.3, wind: 10.5, angle: 90.0 },
      Truth { boat: 5.9, wind: 9.6, angle: 90.0 },
      Truth { boat: 6.48, wind: 10.8, angle: 120.0 },
      Truth { boat: 6.2, wind: 9.6, angle: 120.0 },
    ])
    result = run_command("targets - --format pol", input: log)
    expect result.exit_code == 0 and result.stdout == "TWA\\TWS\t10\n90\t6.00\n120\t6.20\n"
  })
}

test "a sample that's just a knot from a wind belongs only to the stronger one" with scenarios {
  with_tool(() => {
    log = log_of_legs([
      Truth { boat: 4.0, wind: 7.0, angle: 180.0 },
      Truth { boat: 4.5, wind: 9.0, angle: 180.0 },
      Truth { boat: 5.5, wind: 11.0, angle: 180.0 },
    ])
    result = run_command("targets - --winds 6,10,12 --format pol", input: log)
    expect result.exit_code == 0 and result.stdout == "TWA\\TWS\t10\t12\n180\t4.50\t5.50\n"
    expect result.stderr.contains("\nnot near a target wind          20\n")
  })
}

// The words of each line in the first table, below its title and its headings.
fn first_table(text: Str) -> List<List<Str>> {
  text.cut_text("\n\n").0
    .lines()[2..]
    .filter(line => not line.starts_with("*"))
    .map(line => line.words().list())
}

// The card's second table, as a polar file would have it.
fn as_polar_file(printed: Str) -> Text {
  table = printed.split_text("\n\n").list()[1].replace("Angle", `TWA\TWS`).replace("°", "")
  table.lines()
    .map(line => {
      line.words().filter(word => word is not ("kn" | "P" | "S")).join("\t").replace("–", "") + "\n"
    })
    .join("")
}

test "the card, the polar file and the diagram agree, whatever the options" with scenarios {
  with_tool(() => {
    option = each("", "--min-samples 5", "--percentile 50", "--tolerance 150")
    write_file("day.csv", simulator.practice_log(4 * 3600, 1))
    arguments = "day.csv --winds 6,9,12,14 {option}"
    drawn = run_command("draw {arguments}")
    listed = run_command("targets {arguments}")
    exported = run_command("targets {arguments} --format pol")
    expect exported.stdout == as_polar_file(listed.stdout)

    without_awa = first_table(listed.stdout).map(row => row[..4] + row[5..8] + row[9..])
    expect without_awa.size == 8 and without_awa == first_table(drawn.stderr)
    expect listed.stderr.starts_with("Log rows\n") and listed.stderr.ends_with(" 14,400\n")
    expect exported.stderr == listed.stderr and drawn.stderr.ends_with(listed.stderr)
  })
}

pub const beat = Truth { boat: 6.0, wind: 9.8, angle: 45.0 }
pub const reach = Truth { boat: 6.0, wind: 9.8, angle: 90.0 }

test "a boat that drops off the plane is told to sail as deep as it planes" with scenarios {
  with_tool(() => {
    log = log_of_legs(List.filled_by(13, step => {
      angle = 120.0 + 5.0 * F64(step)
      Truth { boat: if angle <= 140.0 { 12.0 } else { 8.0 }, wind: 13.8, angle }
    }))

    result = run_command("targets -", input: log)
    expect result.exit_code == 0
    expect first_table(result.stdout)[1].join(" ") == "14 kn Starboard – – – – 140° 82° 12.00 9.19"

    rows = List.filled_by(13, at => "{120 + 5 * at}\t{if at < 5 { "12.00" } else { "8.00" }}\n")
    expect as_polar_file(result.stdout) == "TWA\\TWS\t14\n{rows.join("")}"
  })
}

test "a change of half the speed isn't smoothed over, and one of just a fifth is" with scenarios {
  with_tool(() => {
    log = log_of_legs([
      Truth { boat: 3.0, wind: 9.8, angle: 35.0 },
      Truth { boat: 6.0, wind: 9.8, angle: 40.0 },
      Truth { boat: 6.1, wind: 9.8, angle: 45.0 },
      Truth { boat: 6.2, wind: 9.8, angle: 50.0 },
      Truth { boat: 10.0, wind: 13.8, angle: 135.0 },
      Truth { boat: 10.0, wind: 13.8, angle: 140.0 },
      Truth { boat: 8.0, wind: 13.8, angle: 145.0 },
      Truth { boat: 8.0, wind: 13.8, angle: 150.0 },
    ])
    result = run_command("targets - --format pol", input: log)
    expect result.exit_code == 0
    expect result.stdout
      == "TWA\\TWS\t10\t14\n35\t3.00\t\n40\t6.00\t\n45\t6.10\t\n50\t6.20\t\n"
        + "135\t\t10.00\n140\t\t9.22\n145\t\t8.45\n150\t\t7.68\n"
  })
}

// The reach, in km/h.
pub fn metric_log() -> Text {
  in_km_per_hour = Truth { ..reach, boat: 1.852 * reach.boat, wind: 1.852 * reach.wind }
  log_of(40, at => "{200 + at},{cells(in_km_per_hour)}", "time,bsp (km/h),aws (km/h),awa")
}

test "any card or polar file can be replaced, with either line ending" (
  wind: TargetWind,
  start: Start,
  port: List<(Offset, Speed)>,
  starboard: List<(Offset, Speed)>,
) {
  curves =
    [port, starboard].map(points => Curve.fit(bunched(start, points), Recipe { min_samples: 1 }))

  // A run at the wind's own speed has no AWA.
  run = curve_over([(180, 180)], _ => 2000)
  targets = Targets.of([band_for(2, run, run), band_for(wind, curves[0], curves[1])])
  for text in [card(targets), polar_file(targets)] {
    expect holds_targets(text) and holds_targets(text.replace("\n", "\r\n"))
  }
}
