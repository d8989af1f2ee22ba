import ./assembly
import ./liveness
import ./region
import ./samples
import ./schedule

test "a schedule that's split and joined again stays the same" (seed: u64) {
  for text in [samples.firmware(seed, 16), samples.lopsided(seed).text] {
    program = assembly.parse(text).program
    sites = schedule.sites_of(program, liveness.find(program))
    _ = timeline.build(program, region.find(program), nodes => {
      (pieces, times) = (Pieces(nodes, sites), timeline.slowest(nodes))
      expect pieces.split(times) == pieces.parts.map(part => timeline.slowest(part))
      expect pieces.join(pieces.split(times)) == times
      times
    })
  }
}
