import ./samples { sample_in, winds_of }

test "each target wind has curves of its own, unless too little was sailed in it" {
  samples = [
    sample_in(5000, :port),
    sample_in(6999, :port),
    sample_in(7000, :port),
    sample_in(9000, :port),
    sample_in(9000, :starboard),
    sample_in(11_000, :starboard),
    sample_in(12_000, :starboard),
  ]
  winds = fit_target_winds(samples, winds_of("6,10,12"), Recipe { min_samples: 2 })
  expect winds.map(
    fitted => (fitted.title(), fitted.curves.port.used, fitted.curves.starboard.used)
  ) == [("6 kn", 2, 0), ("12 kn", 0, 2)]
}
