import ./assembly
import ./liveness
import ./region
import ./samples
import ./schedule

fn rough_total(times: [Int], nodes: [Node], sites: [Site]) -> Int {
  var total = 0
  for position, node in nodes {
    waits = node.links.map(link => times[position] - times[link.from] - link.cycles)
    expect waits.all(wait => wait >= 0)
    total += rough_bytes(waits.max() else 0, sites[node.at].means)
  }

  total
}

test "waits only move if that's cheaper, and none falls below 0" (seed: u64) {
  for text in [samples.firmware(seed, 16), samples.lopsided(seed).text] {
    program = assembly.parse(text).program
    sites = schedule.sites_of(program, liveness.find(program))
    _ = timeline.build(program, region.find(program), nodes => {
      earliest = timeline.slowest(nodes)
      times = relocate(earliest, nodes, sites)
      expect times == earliest
        or rough_total(times, nodes, sites) < rough_total(earliest, nodes, sites)
      times
    })
  }
}
