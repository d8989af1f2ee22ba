// Times a program as it stands.
import ./program { Program }
import ./promises { always_takes }
import ./region { Region }
import ./timeline { Spread }
import ./timing_check
import ./verify

pub fn measure(program: Program, found: Region) -> Spread {
  claim if succeeds and result.is_even() { always_takes(program, result.slowest) }

  spread = timeline.measure(program, found)
  if spread.is_even() {
    evidence = verify.timing_evidence(program, found)
    if not timing_check.has_delay(program, evidence, spread.slowest) {
      panic("the measured delay failed its check")
    }

    proof timing_check.delay_is_exact(program, evidence, spread.slowest)
  }

  spread
}
