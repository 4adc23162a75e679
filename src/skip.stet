// A stretch of time to leave out, such as one under engine.
import ./notation { time_of }

// It runs from `from` to `to`, and includes both.
pub type Skip {
  pub readonly as_typed: Text,
  pub readonly is_dated: Bool,
  pub readonly from: Moment,
  pub readonly to: Moment,
}
  claim @from <= @to

Skip is Shown {
  fn text(self) -> Text { @as_typed }
}

pub Skip is FromText {
  misfit = "must be two times in order, both with a date or both without, as in 14:05:00/14:20:00"

  fn read(text: Str) -> Skip? {
    (first, some(last)) = text.cut('/') else return none
    ends = (try time_of(first, :point_or_comma), try time_of(last, :point_or_comma))
    (is_dated, from, to) = match ends {
      ((_, some(from)), (_, some(to))) => (true, from, to)
      ((from, none), (to, none)) => (false, from, to)
      else => return none
    }

    if to < from { return none }
    Skip { as_typed: text, is_dated, from, to }
  }
}

// Whether it covers a row's time. Only a row with a date has an instant.
pub fn Skip.covers(self, time: Moment, instant: Moment?) -> Bool {
  @is_dated == (instant is not none) and @from <= (instant else time) <= @to
}
