// These tests run the real main on a simulated machine. So do those in commands/, which has a file
// for each subject, and uses the helpers here.
import server/scenarios { run_command }
import ./sailing { Truth, cells, log_of }

pub const beat = Truth { boat: 6.0, wind: 9.8, angle: 45.0 }
pub const reach = Truth { boat: 6.0, wind: 9.8, angle: 90.0 }

pub const short_log = "time,bsp,aws,awa\n1,5.5,12,30\n2,5.5,,30\n"

// A minute on each tack, in 10 knots of true wind.
pub fn two_tacks() -> Text {
  (starboard, port) = (Truth { boat: 5.0, angle: 45.0 }, Truth { boat: 4.5, angle: -45.0 })
  log_of(120, at => "{at},{cells(if at < 60 { starboard } else { port })}")
}

// The reach, in km/h.
pub fn metric_log() -> Text {
  in_km_per_hour = Truth { ..reach, boat: 1.852 * reach.boat, wind: 1.852 * reach.wind }
  log_of(40, at => "{200 + at},{cells(in_km_per_hour)}", "time,bsp (km/h),aws (km/h),awa")
}

pub fn with_tool(scene: fn()) {
  log = two_tacks()
  files = [
    ("short.csv", short_log.bytes),
    ("gps.csv", "time,sog,aws,awa\n".bytes),
    ("tacks.csv", log.bytes),
  ]

  scenarios.run(main, autostart: false, files: files, scene)
}

test "each option reaches the analysis" with scenarios {
  with_tool(() => {
    expect run_command("draw tacks.csv --band 3").stderr.contains("9–12 kn")
    expect run_command("draw tacks.csv --min-samples 35").exit_code == 0
    expect run_command("draw tacks.csv --min-samples 36").exit_code == 1
    expect run_command("draw tacks.csv --min-samples 36 --tolerance 1000").exit_code == 0
    expect run_command("draw tacks.csv --min-samples 0").exit_code == 2

    log = run_command("sample --hours 1").stdout
    expect run_command("draw - --percentile 50", input: log).stderr
      != run_command("draw -", input: log).stderr
  })
}

test "--winds can't go with --band, even the usual one" with scenarios {
  with_tool(() => {
    result = run_command("draw tacks.csv --winds 10 --band {each(2, 4)}")
    expect result.exit_code == 2 and result.stdout == ""
    expect result.stderr.contains("--band and --winds can't be used together")
  })
}

test "winds that are too close are refused" with scenarios {
  with_tool(() => {
    result = run_command("{each("targets", "draw")} tacks.csv --winds 8,9")
    expect result.exit_code == 2 and result.stdout == ""
    expect result.stderr.starts_with("polar: --winds must be whole knots from 2 to 60")
  })
}

test "the sample is a log that can be drawn" with scenarios {
  with_tool(() => {
    sample = run_command("sample --hours 1")
    drawn = run_command("draw -", input: sample.stdout)
    expect sample.exit_code == 0 and drawn.exit_code == 0
    expect drawn.stderr.ends_with(" 3,600\n")
  })
}
