// Times a program as it stands.
import ./program { Program }
import ./promises { always_takes, has_loop_of_unknown_length, takes_at_most }
import ./region { Region }
import ./timeline { Spread }
import ./timing_check { Fit }
import ./verify

pub fn measure(program: Program, found: Region) -> Spread {
  claim if succeeds { takes_at_most(program, result.slowest) }
  claim if succeeds and result.is_even() { always_takes(program, result.slowest) }
  claim if has_loop_of_unknown_length(program) { fails }

  spread = timeline.measure(program, found)
  evidence = verify.timing_evidence(program, found)
  fit: Fit = if spread.is_even() { :exactly } else { :at_most }
  if not timing_check.fits_delay(program, evidence, spread.slowest, fit) {
    panic("the measured delay failed its check")
  }

  proof timing_check.loops_are_counted(program, evidence, spread.slowest, fit)
  proof if fit == :exactly {
    timing_check.delay_is_exact(program, evidence, spread.slowest)
  }

  spread
}
