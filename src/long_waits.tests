import ./assembly
import ./delay { Prices }
import ./liveness
import ./region
import ./samples
import ./schedule

fn rough_total(times: [Int], nodes: [Node], sites: [Site]) -> Int {
  var total = 0
  for position, node in nodes {
    waits = node.links.map(link => times[position] - times[link.from] - link.cycles)
    expect waits.all(wait => wait >= 0)
    total += rough_bytes(waits.max() else 0, sites[node.at].means)
  }

  total
}

test "waits only move if that's cheaper, and none falls below 0" (seed: u64) {
  for text in [samples.firmware(seed, 16), samples.lopsided(seed).text] {
    program = assembly.parse(text).program
    sites = schedule.sites_of(program, liveness.find(program))
    _ = timeline.build(program, region.find(program), nodes => {
      earliest = timeline.slowest(nodes)
      times = relocate(earliest, nodes, sites)
      expect times == earliest
        or rough_total(times, nodes, sites) < rough_total(earliest, nodes, sites)
      times
    })
  }
}

test "a fixed length is kept, and its waits can still be laid out" (seed: u64, surplus: u16) {
  var prices = Prices.new()
  for text in [samples.firmware(seed, 16), samples.lopsided(seed).text] {
    program = assembly.parse(text).program
    sites = schedule.sites_of(program, liveness.find(program))
    _ = timeline.build(program, region.find(program), nodes => {
      earliest = search.earliest_times(nodes, sites, edit prices)
      last = nodes.size - 1
      if last == 0 { return earliest }

      var longer = copy earliest
      longer[last] += taken_cycles + Int(surplus)
      times = relocate(longer, nodes, sites, :fixed)
      expect times[last] == longer[last]
      expect search.padding_bytes(times, nodes, sites, edit prices) is not none
      earliest
    })
  }
}
