// The card and the polar file that `targets` prints.
import server/scenarios { CommandResult, run_command, write_file }
import ../main { with_tool }
import ../sailing { Truth, cells, log_of, log_of_legs }
import ../simulator

const light_beat = Truth { boat: 4.4, wind: 5.6, angle: -50.0 }
const port_beat = Truth { boat: 5.8, wind: 9.6, angle: -45.0 }
const starboard_beat = Truth { boat: 6.2, wind: 9.6, angle: 45.0 }

// The words of each line in the first table, below its title and its headings.
fn first_table(text: Str) -> List<List<Str>> {
  text.cut_text("\n\n").0
    .lines()[2..]
    .filter(line => not line.starts_with("*"))
    .map(line => line.words().list())
}

// The card's second table, as a polar file would have it.
fn as_polar_file(printed: Str) -> Text {
  table = printed.split_text("\n\n").list()[1].replace("Angle", `TWA\TWS`).replace("°", "")
  table.lines()
    .map(line => {
      line.words().filter(word => word is not ("kn" | "P" | "S")).join("\t").replace("–", "") + "\n"
    })
    .join("")
}

test "the card for two winds has each one's best angles and targets" with scenarios {
  with_tool(() => {
    log = log_of_legs([
      light_beat,
      port_beat,
      starboard_beat,
      Truth { boat: 5.5, wind: 9.6, angle: 150.0 },
    ])
    result = run_command("targets -", input: log)
    expect result.exit_code == 0
    expect result.stdout == """
      Targets by true wind, with speeds in knots
      Wind   Tack       Upwind  AWA  Speed   VMG  Downwind   AWA  Speed   VMG
      6 kn   Port         *50°  29°   4.40  2.83         –     –      –     –
      6 kn   Starboard       –    –      –     –         –     –      –     –
      10 kn  Port         *45°  29°   5.80  4.10         –     –      –     –
      10 kn  Starboard    *45°  28°   6.20  4.38     *150°  122°   5.50  4.76

      Angle    6 kn   10 kn
      45°         –    6.00
      50°    P 4.40       –
      150°        –  S 5.50

      * at the edge of the data, so a better angle may lie beyond it
      P, S: measured only on port, or only on starboard

      """
    expect result.stderr == """
      Log rows
      used                            80
      near a gap or an end of a log   80
      total                          160

      """
  })
}

test "a polar file has an empty cell for each missing target" with scenarios {
  with_tool(() => {
    log = log_of_legs([
      light_beat,
      port_beat,
      starboard_beat,
      Truth { boat: 6.5, wind: 9.6, angle: 88.0 },
      Truth { boat: 7.0, wind: 9.6, angle: 93.0 },
      Truth { boat: 6.8, wind: 9.6, angle: 105.0 },
      Truth { boat: 6.6, wind: 13.6, angle: 45.0 },
    ])
    result = run_command("targets - --format pol", input: log)
    expect result.exit_code == 0
    expect result.stdout
      == "TWA\\TWS\t6\t10\t14\n45\t\t6.00\t6.60\n50\t4.40\t\t\n90\t\t6.70\t\n105\t\t6.80\t\n"
  })
}

test "the card, the polar file and the diagram agree, whatever the options" with scenarios {
  with_tool(() => {
    option = each("", "--min-samples 5", "--percentile 50", "--tolerance 150")
    write_file("day.csv", simulator.practice_log(4 * 3600, 1))
    arguments = "day.csv --winds 6,9,12,14 {option}"
    drawn = run_command("draw {arguments}")
    listed = run_command("targets {arguments}")
    exported = run_command("targets {arguments} --format pol")
    expect exported.stdout == as_polar_file(listed.stdout)

    without_awa = first_table(listed.stdout).map(row => row[..4] + row[5..8] + row[9..])
    expect without_awa.size == 8 and without_awa == first_table(drawn.stderr)
    expect listed.stderr.starts_with("Log rows\n") and listed.stderr.ends_with(" 14,400\n")
    expect exported.stderr == listed.stderr and drawn.stderr.ends_with(listed.stderr)
  })
}

test "at twice the tolerance, a boat that slowly gathers speed has a target" with scenarios {
  with_tool(() => {
    write_file("day.csv", log_of(60, at => {
      "{at},{cells(Truth { boat: 2.0 + 0.08 * F64(at), wind: 9.5, angle: 90.0 })}"
    }))

    result = run_command("targets day.csv --tolerance 200 --format pol")
    expect result.exit_code == 0 and result.stdout == "TWA\\TWS\t10\n90\t5.96\n"
  })
}

test "speeds are scaled to the wind before a good one is chosen" with scenarios {
  with_tool(() => {
    log = log_of_legs([
      Truth { boat: 6.3, wind: 10.5, angle: 90.0 },
      Truth { boat: 5.9, wind: 9.6, angle: 90.0 },
      Truth { boat: 6.48, wind: 10.8, angle: 120.0 },
      Truth { boat: 6.2, wind: 9.6, angle: 120.0 },
    ])
    result = run_command("targets - --format pol", input: log)
    expect result.exit_code == 0 and result.stdout == "TWA\\TWS\t10\n90\t6.00\n120\t6.20\n"
  })
}

test "a sample that's just a knot from a wind belongs only to the stronger one" with scenarios {
  with_tool(() => {
    log = log_of_legs([
      Truth { boat: 4.0, wind: 7.0, angle: 180.0 },
      Truth { boat: 4.5, wind: 9.0, angle: 180.0 },
      Truth { boat: 5.5, wind: 11.0, angle: 180.0 },
    ])
    result = run_command("targets - --winds 6,10,12 --format pol", input: log)
    expect result.exit_code == 0 and result.stdout == "TWA\\TWS\t10\t12\n180\t4.50\t5.50\n"
    expect result.stderr.contains("\nnot near a target wind          20\n")
  })
}

test "two thin tacks make no target, and a line after the account says so" with scenarios {
  with_tool(() => {
    log = log_of_legs([light_beat, port_beat, starboard_beat], rows: 39)
    expect run_command("targets - --winds 10", input: log) == CommandResult {
      exit_code: 1,
      stderr: """
        Log rows
        used                             0
        near a gap or an end of a log   60
        not near a target wind          19
        too few samples at that angle   38
        total                          117
        polar: no target has enough steady samples

        """,
    }
  })
}

test "a dot between two multiples of 5° makes no target, though it's drawn" with scenarios {
  with_tool(() => {
    log = log_of_legs([Truth { angle: 47.0 }])
    (listed, drawn) =
      (run_command("targets -", input: log), run_command("draw - --winds 10", input: log))
    expect listed.exit_code == 1 and listed.stdout == "" and drawn.exit_code == 0
    expect listed.stderr.strip_suffix("polar: no target has enough steady samples\n")
        is some(account)
      and account.starts_with("Log rows\n")
      and drawn.stderr.ends_with(account)
  })
}

test "a boat that drops off the plane is told to sail as deep as it planes" with scenarios {
  with_tool(() => {
    log = log_of_legs(List.filled_by(13, step => {
      angle = 120.0 + 5.0 * F64(step)
      Truth { boat: if angle <= 140.0 { 12.0 } else { 8.0 }, wind: 13.8, angle }
    }))

    result = run_command("targets -", input: log)
    expect result.exit_code == 0
    expect first_table(result.stdout)[1].join(" ") == "14 kn Starboard – – – – 140° 82° 12.00 9.19"

    rows = List.filled_by(13, at => "{120 + 5 * at}\t{if at < 5 { "12.00" } else { "8.00" }}\n")
    expect as_polar_file(result.stdout) == "TWA\\TWS\t14\n{rows.join("")}"
  })
}

test "a change of half the speed isn't smoothed over, and one of just a fifth is" with scenarios {
  with_tool(() => {
    log = log_of_legs([
      Truth { boat: 3.0, wind: 9.8, angle: 35.0 },
      Truth { boat: 6.0, wind: 9.8, angle: 40.0 },
      Truth { boat: 6.1, wind: 9.8, angle: 45.0 },
      Truth { boat: 6.2, wind: 9.8, angle: 50.0 },
      Truth { boat: 10.0, wind: 13.8, angle: 135.0 },
      Truth { boat: 10.0, wind: 13.8, angle: 140.0 },
      Truth { boat: 8.0, wind: 13.8, angle: 145.0 },
      Truth { boat: 8.0, wind: 13.8, angle: 150.0 },
    ])
    result = run_command("targets - --format pol", input: log)
    expect result.exit_code == 0
    expect result.stdout
      == "TWA\\TWS\t10\t14\n35\t3.00\t\n40\t6.00\t\n45\t6.10\t\n50\t6.20\t\n"
        + "135\t\t10.00\n140\t\t9.22\n145\t\t8.45\n150\t\t7.68\n"
  })
}
