import ./samples { sample_in }

test "a wind on the boundary belongs to the stronger band, and empty bands are left out" {
  samples = [sample_in(7999, :port), sample_in(8000, :port), sample_in(20_000, :starboard)]
  bands = fit_bands(samples, 4, Recipe { min_samples: 1 })
  expect bands.map(band => (band.low, band.high, band.curves.port.used, band.curves.starboard.used))
    == [(4, 8, 1, 0), (8, 12, 1, 0), (20, 24, 0, 1)]
}

test "thin samples aren't pooled across bands or sides" {
  other = each(sample_in(9000, :starboard), sample_in(12_000, :port))
  samples = List.filled(19, sample_in(9000, :port)) + List.filled(19, other)
  expect fit_bands(samples, 4, Recipe {}).is_empty()
}
