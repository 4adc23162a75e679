import ./samples { curve_over, curves_in }

test "both notes are there, even if no cell has a mark" {
  run = curve_over([(170, 180)], _ => 5000)
  expect card(Targets.of([curves_in(8, run, run)])) == """
    Targets by true wind, with speeds in knots
    Wind  Tack       Upwind  AWA  Speed  VMG  Downwind   AWA  Speed   VMG
    8 kn  Port            –    –      –    –      180°  180°   5.00  5.00
    8 kn  Starboard       –    –      –    –      180°  180°   5.00  5.00

    Angle  8 kn
    170°   5.00
    175°   5.00
    180°   5.00

    * at the edge of the data, so a better angle may lie beyond it
    P, S: measured only on port, or only on starboard

    """
}
