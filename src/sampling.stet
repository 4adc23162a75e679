// The first and last steps of any analysis: taking a logbook's steady samples, and accounting for
// all its rows once curves have been fitted to them.
import ./logbook { Logbook }
import ./settled { is_settled_and_unskipped }
import ./steady { Sample, Tolerance, steady_samples }
import ./tally { Tally }

pub type Sampling { pub readonly rows: Size, pub readonly samples: List<Sample>, rejected: Tally }
  claim @samples.size + @rejected.total() == @rows

pub fn Sampling.of(logbook: Logbook, tolerance: Tolerance) -> Sampling {
  claim result.rows == logbook.rows
  claim any steady_samples(readings, skipped, judged_at, _) returned samples {
    readings == logbook.readings
      and identical(skipped, logbook.skipped)
      and judged_at == tolerance
      and samples == result.samples
  }

  claim every sample in result.samples {
    is_settled_and_unskipped(logbook.readings, logbook.skipped, sample, tolerance)
  }

  var rejected = logbook.rejected
  samples = steady_samples(logbook.readings, logbook.skipped, tolerance, edit rejected)
  Sampling { rows: logbook.rows, samples, rejected }
}

// What became of every row.
pub type Account { pub readonly rows: Size, pub readonly used: Size, pub readonly rejected: Tally }
  claim @used + @rejected.total() == @rows

// `used` samples are behind a curve, and `off_target` ones are near no target wind. The rest are in
// sectors that have too few.
pub fn Sampling.account(self, used: Size, off_target: Size = 0) -> Account {
  proved require used + off_target <= @samples.size
  claim result.rows == @rows and result.used == used

  var rejected = @rejected
  too_few = @samples.size - off_target - used
  if off_target > 0 { rejected.reject(:off_target, off_target) }
  if too_few > 0 { rejected.reject(:too_few, too_few) }
  Account { rows: @rows, used, rejected }
}
