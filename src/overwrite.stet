// What `-o` may replace. A log may be in any format, even one that this program can't read, so only
// an earlier result is safe to replace. This goes by what the file holds, since a log may come by
// standard input, and `-o *.csv` names one that isn't an input at all.
import ./card
import ./log_file { is_log }
import ./polar_file
import ./report { not_measured }

// What a command saves. It replaces only a file of the same kind.
pub table Product | description: Str {
  diagram         | "a diagram"
  targets         | "a card or a polar file"
}

// Why the product can't replace a file with these contents, or none if it can.
pub fn Product.refusal_to_replace(self, contents: [u8]) -> Text? {
  claim if result is none { @has_its_form(contents) }

  // Nearly any log would be refused below too. This gives a plainer message for one that the
  // program can read, and protects one that happens to begin with `<svg` and end with `</svg>`.
  if is_log(contents.utf8_lossy()) { return "--out names a log, which would be overwritten" }

  is_earlier_result = match self {
    :diagram => holds_diagram(contents)
    :targets => holds_targets(contents)
  }

  if is_earlier_result { return none }
  "--out names a file that isn't {@description}, and so may be a log"
}

// What's proved of a file that's replaced. A diagram has only white space after the end of any
// picture. Targets have the right beginning, and the forms of their other lines are only tested.
pub spec fn Product.has_its_form(self, contents: [u8]) -> Bool {
  match self {
    :diagram => is_one_picture(contents)
    :targets => holds_targets(contents)
  }
}

spec fn is_one_picture(contents: [u8]) -> Bool {
  contents.starts_with("<svg") and contents.contains("</svg>") and every at in 0..contents.size {
    if appears_at(contents, "</svg>", at) {
      every after in at + "</svg>".size..contents.size { contents[after].is_space() }
    }
  }
}

fn holds_diagram(contents: [u8]) -> Bool {
  contents.starts_with("<svg")
    and contents.find_bytes("</svg>") is some(at)
    and contents[at + "</svg>".size..].all(byte => byte.is_space())
}

fn holds_targets(contents: [u8]) -> Bool {
  claim if result {
    contents.starts_with("Targets by true wind, with speeds in knots")
      or contents.starts_with("TWA\\TWS\t")
  }

  line = contents.cut('\n').0
  first_line = line.strip_suffix("\r") else line
  (first_line == card.title.bytes or is_polar_file_header(first_line))
    and contents.utf8_lossy().lines().all(it => {
      it.trim().is_empty() or is_card_line(it) or is_polar_file_line(it)
    })
}

// The corner alone isn't enough, since a log's other columns may have any names.
fn is_polar_file_header(first_line: [u8]) -> Bool {
  winds = first_line.strip_prefix("{polar_file.corner}\t") else return false
  winds.split('\t').all(wind => is_whole_number(wind))
}

// Whether a polar file could have a line of this form. A log's row may be numbers and tabs too, so
// not just any number will do.
fn is_polar_file_line(text: Str) -> Bool {
  (angle, some(cells)) = text.cut('\t') else return false
  is_polar_file_header(text)
    or (is_target_angle(angle)
      and not cells.is_blank()
      and cells.split('\t').all(cell => cell.is_empty() or is_speed(cell)))
}

// Whether a card could have a line of this form, however wide its columns are.
fn is_card_line(line: Str) -> Bool {
  words = line.words().list()
  match words {
    ["Angle", _, ..] => words[1..].chunks(2).all(cells => is_wind(cells))
    [_, _, "Port" | "Starboard", ..] => words.size == 11
      and is_wind(words[..2])
      and words[3..].chunks(4).all(cells => are_steering_cells(cells))
    [first, _, ..] if first.ends_with("°") =>
      is_target_angle(first.trim_suffix("°")) and are_target_cells(words[1..])
    else => {
      phrase = words.join(" ")
      phrase == card.title or phrase == card.best_headings.join(" ") or card.notes.has(phrase)
    }
  }
}

fn is_wind(words: [Str]) -> Bool { words is [number, "kn"] and is_whole_number(number) }

fn are_steering_cells(cells: [Str]) -> Bool {
  [angle, awa, speed, vmg] = cells else return false
  cells.all(cell => cell == not_measured)
    or (is_degrees(angle.trim_prefix("*"))
      and (is_degrees(awa) or awa == not_measured)
      and is_speed(speed)
      and is_speed(vmg))
}

fn are_target_cells(words: [Str]) -> Bool {
  for at, word in words {
    is_tack = word is "P" | "S" and words.get(at + 1) is some(next) and is_speed(next)
    if not (is_tack or is_speed(word) or word == not_measured) { return false }
  }

  true
}

fn is_degrees(word: Str) -> Bool {
  word.strip_suffix("°") is some(number) and is_whole_number(number)
}

fn is_whole_number(word: [u8]) -> Bool { word.parse_digits(10) is not none }

fn is_speed(word: [u8]) -> Bool {
  word.cut('.') is (whole, some(hundredths))
    and is_whole_number(whole)
    and is_whole_number(hundredths)
    and hundredths.size == 2
}

fn is_target_angle(word: [u8]) -> Bool {
  word.parse_digits(10) is some(degrees) and degrees <= 180 and degrees % 5 == 0
}
