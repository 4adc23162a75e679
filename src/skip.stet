// A stretch of time to leave out, such as one under engine.
import ./notation { LoggedTime, time_of }

// It runs from `from` to `to`, and includes both.
pub type Skip {
  pub readonly as_typed: Text,
  pub readonly from: LoggedTime,
  pub readonly to: LoggedTime,
}
  claim @from.has_date == @to.has_date and @from.moment <= @to.moment

Skip is Shown {
  fn text(self) -> Text { @as_typed }
}

pub Skip is FromText {
  misfit = "must be two times in order, both with a date or both without, as in 14:05:00/14:20:00"

  fn read(text: Str) -> Skip? {
    (first, some(last)) = text.cut('/') else return none
    (from, to) = (try time_of(first, :point_or_comma), try time_of(last, :point_or_comma))
    if from.has_date != to.has_date or to.moment < from.moment { return none }
    Skip { as_typed: text, from, to }
  }
}

// Every row is tried against every stretch, so the test that usually fails comes first.
pub fn Skip.covers(self, time: LoggedTime) -> Bool {
  @from.moment <= time.moment <= @to.moment and time.has_date == @from.has_date
}
