// The count of rejected rows. Each stage that drops rows records them here, and claims that what it
// passes on and what it rejects add up to what it was given.

// In the order that they're tried. A row is counted under the first that applies.
pub table Reason | label: Str {
  later_header   | "header of another log"
  malformed      | "malformed row"
  bad_time       | "unreadable time"
  missing_value  | "missing or unreadable value"
  out_of_range   | "impossible value"
  no_wind        | "no wind reading"
  repeated       | "repeat of an earlier row"
  skipped        | "skipped"
  near_gap       | "near a gap or an end of a log"
  stopped        | "boat stopped"
  calm           | "almost no wind"
  turning        | "turning"
  near_turn      | "just before or after a turn"
  spike          | "spike in an instrument"
  changing_speed | "speeding up or slowing down"
  changing_wind  | "gust or lull"
  turning_slowly | "turning slowly"
  unsettled      | "amid unsettled sailing"
  head_to_wind   | "head to wind, or under tow"
  off_target     | "not near a target wind"
  too_few        | "too few samples at that angle"
}

pub type Tally { counts: Map<Reason, Size> }

pub fn Tally.new() -> Tally {
  claim result.total() == 0

  Tally { counts: Map() }
}

pub spec fn Tally.total(self) -> Int { @counts.values().sum() }

pub fn Tally.count(self, reason: Reason) -> Size { @counts.get(reason) else 0 }

pub fn Tally.reject(edit self, reason: Reason, rows: Size = 1) {
  claim @total() == (old self).total() + rows
  claim @count(reason) == (old self).count(reason) + rows

  @counts[reason] = @count(reason) + rows
}

// The reasons that apply to any row, each with its count.
pub fn Tally.by_reason(self) -> List<(Reason, Size)> {
  claim result.sum(((_, rows)) => rows) == @total()

  @counts.map((reason, rows) => (reason, rows)).sorted_by(((reason, _)) => Int(reason))
}

test "reasons are listed in a fixed order, and only if they apply" {
  var tally = Tally.new()
  tally.reject(:repeated, 3)
  tally.reject(:malformed)
  tally.reject(:repeated)
  expect tally.by_reason() == [(:malformed, 1), (:repeated, 4)]
}
