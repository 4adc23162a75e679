// What `-o` saves, what it replaces, and what it leaves alone.
import server/scenarios { check_all_or_nothing, read_file, run_command, write_file }
import ../main { beat, metric_log, reach, short_log, two_tacks, with_tool }
import ../sailing { Truth, log_of_legs }

const card_title = "Targets by true wind, with speeds in knots"

test "the diagram is printed, or else saved" with scenarios {
  with_tool(() => {
    printed = run_command("draw tacks.csv --title 'Wind & Water'").stdout
    expect printed.starts_with("<svg") and printed.contains(">Wind &amp; Water</text>")
    expect run_command("draw tacks.csv --title 'Wind & Water' -o polar.svg").stdout == ""
    expect read_file("polar.svg") == printed
    expect run_command("draw tacks.csv -o nowhere/polar.svg").exit_code == 3
  })
}

test "an empty file or an earlier diagram is replaced" with scenarios {
  with_tool(() => {
    write_file("polar.svg", each("", run_command("draw tacks.csv --title Earlier").stdout))
    expect run_command("draw tacks.csv -o polar.svg").exit_code == 0
    expect read_file("polar.svg") == run_command("draw tacks.csv").stdout
  })
}

test "a diagram is replaced, whatever its title says" with scenarios {
  with_tool(() => {
    command = "draw tacks.csv --title '</svg>\n{short_log}' -o polar.svg"
    expect run_command(command).exit_code == 0 and run_command(command).exit_code == 0
  })
}

test "targets are saved in place of nothing, an empty file, a card or a polar file" with scenarios {
  with_tool(() => {
    command = "targets tacks.csv --format {each("card", "pol")}"
    printed = run_command(command).stdout
    expect run_command("{command} -o saved").stdout == "" and read_file("saved") == printed
    for earlier in [
      "",
      printed[..],
      card_title,
      "{card_title}\r\n \t\r\nAngle  6 kn\r\n",
      "{card_title}\nTWA\\TWS\t6\n45\t4.40\n{printed}",
      "TWA\\TWS\t6\t8\r\n45\t\t5.00\r\n",
    ] {
      write_file("saved", earlier)
      expect run_command("{command} -o saved").exit_code == 0 and read_file("saved") == printed
    }

    expect run_command("{command} -o nowhere/saved").exit_code == 3
  })
}

test "a card replaces a saved polar file, and a diagram then leaves it alone" with scenarios {
  with_tool(() => {
    write_file("day.csv", log_of_legs([Truth { wind: 9.5 }]))
    for command in ["targets day.csv --format pol", "targets day.csv"] {
      saved = run_command("{command} -o saved")
      expect saved.exit_code == 0 and saved.stdout == ""
      expect read_file("saved") == run_command(command).stdout
    }

    drawn = run_command("draw day.csv -o saved")
    expect drawn.exit_code == 2 and drawn.stdout == "" and drawn.stderr.contains("isn't a diagram")
    expect read_file("saved") == run_command("targets day.csv").stdout
  })
}

test "an earlier diagram is replaced by a whole new one, or not at all" with scenarios {
  with_tool(() => {
    earlier = run_command("draw tacks.csv --title Earlier").stdout
    write_file("polar.svg", earlier)
    expect run_command("draw short.csv -o polar.svg").exit_code == 1
    expect read_file("polar.svg") == earlier
    check_all_or_nothing("draw tacks.csv -o polar.svg")
  })
}

test "earlier targets are replaced by whole new ones, or not at all" with scenarios {
  with_tool(() => {
    earlier = run_command("targets tacks.csv").stdout
    write_file("saved", earlier)
    expect run_command("targets short.csv -o saved").exit_code == 1
    expect read_file("saved") == earlier
    check_all_or_nothing("targets tacks.csv --format pol -o saved")
  })
}

test "a log is never overwritten" with scenarios {
  with_tool(() => {
    write_file("day.log", two_tacks())
    arguments = each("day.log -o ./day.log", "- -o day.log", "-o short.csv tacks.csv")
    result = run_command("draw {arguments}", input: two_tacks())
    expect result.exit_code == 2
    expect result.stderr.ends_with("polar: --out names a log, which would be overwritten\n")
    expect read_file("day.log") == two_tacks() and read_file("short.csv") == short_log
  })
}

test "a log whose header has units isn't overwritten" with scenarios {
  with_tool(() => {
    log = "Time,BSP (kn),AWS (kn),AWA (deg)\n1,5.5,12,30\n"
    name = each("day.csv", "day.svg")
    write_file(name, log)
    result = run_command("draw tacks.csv -o {name}")
    expect result.exit_code == 2 and read_file(name) == log
    expect result.stderr.ends_with("polar: --out names a log, which would be overwritten\n")
  })
}

test "a log isn't overwritten, though it begins and ends as a diagram does" with scenarios {
  with_tool(() => {
    log = "<svg,time,bsp,aws,awa,note\n,1,5.5,12,30,</svg>\n"
    write_file("day.svg", log)
    result = run_command("draw tacks.csv -o day.svg")
    expect result.exit_code == 2 and read_file("day.svg") == log
    expect result.stderr.ends_with("polar: --out names a log, which would be overwritten\n")
  })
}

test "a log that the program can't read isn't overwritten, whatever it's called" with scenarios {
  with_tool(() => {
    log = each(
      "Time,BSP (m/s),AWS (m/s),AWA (deg)\n1,5.5,12,30\n",
      "Exported on Monday\n{short_log}",
      "1,5.5,12,30\n",
      "time,bsp,aws,awa\r1,5.5,12,30\r",
      "t\u{0}i\u{0}m\u{0}e\u{0}",
      "$IIMWV,30.0,R,12.0,N,A*3D\r\n",
      "<?xml version=\"1.0\"?><gpx></gpx>",
      "<svg></svg>\n{short_log}",
    )
    name = each("day.csv", "day.svg")
    write_file(name, log)
    result = run_command("draw tacks.csv -o {name}")
    expect result.exit_code == 2
    expect result.stderr.ends_with("isn't a diagram, and so may be a log\n")
    expect read_file(name) == log
  })
}

test "a diagram replaces neither a card nor a polar file" with scenarios {
  with_tool(() => {
    earlier = run_command("targets tacks.csv --format {each("card", "pol")}").stdout
    write_file("saved", earlier)
    expect run_command("draw tacks.csv -o saved").exit_code == 2 and read_file("saved") == earlier
  })
}

test "two diagrams with a log between them aren't replaced" with scenarios {
  with_tool(() => {
    write_file("mon.csv", log_of_legs([reach]))
    picture = "<svg xmlns=\"http://www.w3.org/2000/svg\">\n<circle r=\"5\"/>\n</svg>\n"
    contents = picture + log_of_legs([beat]) + picture
    write_file("both.svg", contents)
    result = run_command("draw mon.csv -o both.svg")
    expect result.exit_code == 2 and result.stdout == "" and read_file("both.svg") == contents
    expect result.stderr.contains("\npolar: --out names a file that isn't a diagram")
  })
}

test "targets replace nothing else, however it begins" with scenarios {
  with_tool(() => {
    contents = each(
      "{short_log}",
      "$IIMWV,30.0,R,12.0,N,A*3D\r\n",
      "<svg></svg>\n",
      "\n{card_title}\n",
      "{card_title}\r\nWind\r\n",
      "{card_title}\n45°  6.00\r1,5.5,12,30\r",
      "{card_title}\n45°  6.00  P\n",
      "TWA\\TWS\t6\n52\t4.4\n",
      "TWA\\TWS\t6\n45\t\n",
      "{card_title},time,bsp (m/s),aws,awa\n",
      "TWA\\TWS\n",
      "TWA\\TWS\t6\ttime\tbsp (m/s)\taws\tawa\n",
      "{card_title}\n{short_log}",
      "TWA\\TWS\t6\n45\t4.40\n{short_log}",
    )
    write_file("saved", contents)
    result = run_command("targets tacks.csv -o saved")
    expect result.exit_code == 2 and result.stdout == "" and read_file("saved") == contents
    expect result.stderr.contains("\npolar: --out names a ")
  })
}

test "a card with a log in km/h after it isn't replaced" with scenarios {
  with_tool(() => {
    write_file("mon.csv", log_of_legs([reach]))
    contents = run_command("targets mon.csv").stdout + metric_log()
    write_file("card.txt", contents)
    result = run_command("targets mon.csv -o card.txt")
    expect result.exit_code == 2 and result.stdout == "" and read_file("card.txt") == contents
    expect result.stderr.contains("\npolar: --out names a file that isn't a card or a polar file")
  })
}

// A log's header may be in any units, with any names, or lost altogether.
table LogPiece | cells: Str {
  header       | "time,bsp,aws,awa"
  metric       | "time,bsp (km/h),aws (km/h),awa"
  unknown      | "Wind,Angle,Speed"
  angle_first  | "Angle,Speed,Wind"
  units        | "s,kn,kn,deg"
  seconds      | "45,6.00,11.49,58.5"
  odd_second   | "46,6.00,11.49,58.50"
  late_second  | "200,6.00,11.49,58.50"
  whole        | "45,6,11,58"
  to_port      | "45,6.00,11.49,-58.50"
  clock        | "14:00:05,6.00,11.49,58.50"
  labeled      | "10 kn,Port,45°,6.00"
  with_degrees | "45°,6.00,11.49,14:00:05"
  nmea         | "$IIMWV,30.0,R,12.0,N,A*3D"
  starred      | "*,45,6.00,11.49"
  utf_16       | "4\u{0}5\u{0},\u{0}6\u{0}"
}

table Output | command: Str {
  diagram    | "draw tacks.csv"
  card       | "targets tacks.csv"
  polar_file | "targets tacks.csv --format pol"
}

type Separator = Int where 0 <= it <= 3

test "a result is replaced, but not once any line of a log has been added to it" (
  output: Output,
  piece: LogPiece,
  separator: Separator,
  is_followed: Bool,
  has_cr_lf: Bool,
) with scenarios {
  with_tool(() => {
    ending = if has_cr_lf { "\r\n" } else { "\n" }
    printed = run_command(output.command).stdout
    earlier = printed.replace("\n", ending)
    write_file("saved", earlier)
    expect run_command("{output.command} -o saved").exit_code == 0 and read_file("saved") == printed

    line = piece.cells.replace(",", [",", ";", "\t", " "][separator])
    contents = "{earlier}{line}{ending}{if is_followed { earlier[..] } else { "" }}"
    write_file("saved", contents)
    expect run_command("{output.command} -o saved").exit_code == 2
      and read_file("saved") == contents
  })
}
