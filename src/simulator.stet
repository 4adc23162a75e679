// Makes up the log of a practice, to try the program on. The boat's real speeds are known, so tests
// can also check that the analysis finds them again.
import random
import time
import ./units { nearest }

const start_of_practice = 1_790_000_000  // in Unix time

// The boat's speed in knots when it's sailed perfectly. It's 4% slower to windward on port, where
// the angle is negative, as if its mast leaned to one side.
pub fn ideal_speed(wind: F64, angle: F64) -> F64 {
  pointing = 1.0 - (-(max(angle.abs() - 20.0, 0.0) / 17.0).pow(1.3)).exp()
  drive = 1.0 - 0.5 * ease(angle.abs(), 100.0, 185.0)
  rig = if angle < 0.0 { 0.96 + 0.04 * ease(-angle, 60.0, 120.0) } else { 1.0 }
  rig * pointing * (6.6 + 0.1 * wind) * (0.135 * wind * drive).tanh()
}

// Rises smoothly from 0 at `low` to 1 at `high`.
fn ease(x: F64, low: F64, high: F64) -> F64 {
  t = ((x - low) / (high - low)).clamp(0.0, 1.0)
  t * t * (3.0 - 2.0 * t)
}

// The shorter turn from one angle to another.
fn turn_between(from: F64, to: F64) -> F64 { (to - from + 180.0).floor_mod(360.0) - 180.0 }

type Boat {
  rng: random.Rng,
  course: F64 = 45.0,  // the true wind angle that the helm is aiming for
  seconds_to_turn: Int = 0,
  angle: F64 = 45.0,
  speed: F64 = 0.0,
  wander: F64 = 0.0,     // the helm's error
  gust: F64 = 0.0,       // as a share of the mean wind
  trim_loss: F64 = 0.0,  // as a share of the ideal speed
}

// The crew doesn't reach in a strong wind, which leaves a hole in the diagram.
fn Boat.start_leg(edit self, wind: F64) {
  degrees = match @rng.below(if wind > 15.5 { 2 } else { 4 }) {
    0 => @rng.between(35, 56)
    1 => @rng.between(135, 178)
    else => @rng.between(55, 140)
  }

  @course = F64(if @rng.chance(0.5) { degrees } else { -degrees })
  @seconds_to_turn = @rng.between(50, 130)
  @trim_loss = 0.03 * @rng.float()
}

// Sails for one second, and returns the wind that blew.
fn Boat.sail(edit self, mean_wind: F64) -> F64 {
  if @seconds_to_turn == 0 { @start_leg(mean_wind) }
  @seconds_to_turn -= 1

  @gust = 0.97 * @gust + 0.03 * @rng.normal()
  @wander = 0.97 * @wander + 1.0 * @rng.normal()
  turn = turn_between(@angle, @course + @wander).clamp(-15.0, 15.0)
  @angle = turn_between(0.0, @angle + turn)

  wind = mean_wind * (1.0 + @gust)
  @speed += (ideal_speed(wind, @angle) * (1.0 - @trim_loss) - @speed) / 5.0
  wind
}

// The cells after the time. The instruments are noisy, and now and then one of them fails.
fn Boat.instruments(edit self, wind: F64) -> Text {
  ahead = wind * @angle.to_radians().cos() + @speed
  abeam = wind * @angle.to_radians().sin()
  speed = (@speed + 0.06 * @rng.normal()).abs().to_fixed(2)
  felt = (ahead.hypot(abeam) + 0.3 * @rng.normal()).abs().to_fixed(1)
  vane = nearest(turn_between(0.0, abeam.atan2(ahead).to_degrees() + 1.5 * @rng.normal()))
  match @rng.below(1000) {
    0 | 1 => "{speed},,"
    2 => "99.99,{felt},{vane}"
    else => "{speed},{felt},{vane}"
  }
}

// A row a second, while the breeze builds from 5 knots to 19.
pub fn practice_log(seconds: Size, seed: Int) -> Text {
  var boat = Boat { rng: random.new(seed) }, log = "time,bsp,aws,awa\n"
  for second in 0..seconds {
    wind = boat.sail(5.0 + 14.0 * F64(second) / F64(seconds))
    stamp = time.format(Moment.from_seconds(start_of_practice + second))
    log.add("{stamp},{boat.instruments(wind)}\n")
  }

  log
}

test "a seed always gives the same log, with a row for each second" {
  log = practice_log(100, 7)
  expect log.lines().size == 101
  expect log == practice_log(100, 7) and log != practice_log(100, 8)
}
