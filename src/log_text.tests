// What the tests of headers, rows, joined logs and the logbook share. They write their logs out by
// hand.
import ./sailing { logbook_of }
import ./wind { Reading }

pub const usual_header = "time,bsp,aws,awa\n"

// What the cells `5.5,12,-30` are read as.
pub fn reading_at(ms: Int) -> Reading {
  Reading {
    time: Moment.from_ms(ms),
    boat_speed: 5500,
    apparent_speed: 12_000,
    apparent_angle: 33_000,
  }
}

pub fn refusal(text: Str) -> Text {
  _ = logbook_of(text) catch e { return e.message() }
  panic("the log is refused")
}
