import ./assembly
import ./liveness
import ./region
import ./samples
import ./schedule

fn bytes_at(node: Node, time: Int, times: [Int], sites: [Site], edit prices: Prices) -> Int? {
  arrivals = node.links.map(link => {
    Arrival { edge: link.edge, wait: time - times[link.from] - link.cycles }
  })

  laid_out = try landing.lay_out(arrivals, sites[node.at].is_fallen_into)
  laid_out.bytes(sites[node.at].means, edit prices)
}

// Returns the fewest bytes, up to `limit`, with which `times` can be finished by `deadline`.
fn fewest_bytes(
  nodes: [Node],
  sites: [Site],
  edit times: List<Int>,
  deadline: [Int],
  limit: Int,
  edit prices: Prices,
) -> Int {
  node = nodes.get(times.size) else return 0
  ready = node.links.map(link => times[link.from] + link.cycles).max() else 0
  var fewest = limit
  for time in ready..=deadline[times.size] {
    bytes = bytes_at(node, time, times, sites, edit prices) else continue
    if bytes >= fewest { continue }
    times.push(time)
    fewest = bytes + fewest_bytes(nodes, sites, edit times, deadline, fewest - bytes, edit prices)
    _ = times.pop()
  }

  fewest
}

// Returns how late each node can be, if the delay may be `extra` more than the slowest route's.
fn deadlines(nodes: [Node], extra: Int) -> List<Int> {
  var latest = List.filled(nodes.size, timeline.slowest(nodes)[nodes.size - 1] + extra)
  for position, node in reverse nodes {
    for link in node.links {
      latest[link.from] = min(latest[link.from], latest[position] - link.cycles)
    }
  }

  latest
}

test "small sections get within 1% of the bytes that trying all times finds" {
  var prices = Prices.new(), found = 0, fewest = 0
  for seed in u64(0)..150 {
    program = assembly.parse(samples.firmware(seed, 5)).program
    sites = schedule.sites_of(program, liveness.find(program))
    _ = timeline.build(program, region.find(program), nodes => {
      times = schedule.choose(nodes, sites, edit prices)
      if nodes.size > 9 { return times }

      var bytes = 0, start: List<Int> = [0]
      for position, node in nodes {
        bytes += bytes_at(node, times[position], times, sites, edit prices) else panic("no layout")
      }

      found += bytes
      fewest += fewest_bytes(nodes, sites, edit start, deadlines(nodes, 6), bytes, edit prices)
      times
    })
  }

  expect fewest > 500 and found * 100 <= fewest * 101
}
