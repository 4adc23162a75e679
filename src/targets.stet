// The speeds to aim for. They're read off each target wind's two curves, at every fifth degree.
import ./polar { Band }
import ./units { Angle, Side, Speed }

// `only_side` is none if both sides were measured.
pub data Target { speed: Speed, only_side: Side? }

pub fn target_at(band: Band, angle: Angle) -> Target? {
  match (band.port.speed_at(angle), band.starboard.speed_at(angle)) {
    (some(port), some(starboard)) => Target { speed: (port + starboard) / 2, only_side: none }
    (some(speed), none) => Target { speed, only_side: :port }
    (none, some(speed)) => Target { speed, only_side: :starboard }
    (none, none) => none
  }
}

// The winds and the angles that have any target. A wind can have a curve and yet no target, since a
// lone sector's dot may lie between two multiples of 5°.
pub type Targets { pub readonly bands: List<Band>, pub readonly angles: List<Angle> }

pub fn Targets.of(bands: [Band]) -> Targets {
  angles: List<Angle> = List.filled_by(37, step => 5 * step)
  Targets {
    bands: bands.filter(band => angles.any(angle => target_at(band, angle) is not none)),
    angles: angles.filter(angle => bands.any(band => target_at(band, angle) is not none)),
  }
}
